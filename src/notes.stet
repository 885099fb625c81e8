// A note on a submission is either shared with the group, or private to its author.
import error
import json { Json }
import sql { Row }
import uuid { Uuid }
import server/db { Page, PageRequest, Tx }
import server/http { Created }
import server/row
import server/row_ids { Id }
import server/verbs { Verbs }
import ./access { Member, Notes }
import ./inputs { Paging, Paragraphs }
import ./submissions

pub fn add_routes(edit router: http.Router<Text>) {
  router.change("POST /submissions/:id/notes", add_note)
  router.read("GET /notes", list_own)
  router.change("DELETE /notes/:id", delete_note)
}

pub type Visibility = private | group
pub Visibility is Json
pub Visibility is Row

// Its id is random, since a gap in a sequence would give away that a private note was written.
pub data Note is Json, Row {
  id: Id<Notes>,
  submission_id: Int,
  member_id: Int,
  visibility: Visibility,
  text: Text,
  written_at: Moment,
}

spec fn keeps_secrets_from(reader: Member, notes: [Note]) -> Bool {
  every note in notes {
    if note.visibility == :private { reader.id.to_int() == some(note.member_id) }
  }
}

// A proof can't see which rows a statement returns. So each note is looked at again on its way out,
// and a slip in the SQL gets a 500 and not a leak.
fn Note.check_shown_to(self, reader: Member) {
  if @visibility != :group and @member_id != access.id_of(reader) {
    fail error.other("a statement returned another member's private note")
  }
}

pub fn of_entry(edit tx: Tx, reader: Member, entry_id: Int, wanted: PageRequest) -> Page<Note> {
  claim if succeeds { keeps_secrets_from(reader, result.items) }

  live = access.live_versions(entry_id)
  rows = access.notes_seen_by(reader).where("submission_id in (select submission.id from {live})")
  page = tx.page<Note>(rows, "written_at, id", wanted)
  for note in page.items { note.check_shown_to(reader) }
  page
}

data NewNote is Json { visibility: Visibility, text: Paragraphs }

fn add_note(member: Member, edit tx: Tx, id: Int, new: NewNote) -> Created<Note> {
  claim if succeeds { keeps_secrets_from(member, [result.value]) }

  submission = submissions.find_to_extend(edit tx, member, id)
  note = row.required(tx.execute_one<Note>("""
    insert into {access.own_notes(member)} (id, submission_id, member_id, visibility, text)
    values (
      {uuid.v4(Random.bytes(16))}, {id}, {submission.member_id}, {new.visibility}, {new.text})
    returning *
    """))

  note.check_shown_to(member)
  Created(note)
}

// This includes those on withdrawn submissions, so that withdrawing costs a member no notes.
fn list_own(member: Member, paging: Paging) -> Page<Note> {
  claim if succeeds { keeps_secrets_from(member, result.items) }

  page = db.page<Note>(access.own_notes(member), "written_at, id", paging.page())
  for note in page.items { note.check_shown_to(member) }
  page
}

fn delete_note(member: Member, edit tx: Tx, id: Uuid) {
  tx.must_change("delete from {access.own_notes(member)} where id = {id}")
}
