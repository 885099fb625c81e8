// What a slip in `notes_seen_by` would let through. Only tests can call this.
pub fn everyones_notes() -> sql.Rows<Notes> { Notes.rows().read_only() }
