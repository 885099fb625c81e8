// A note on a submission is either shared with the group, or private to its author.
import json { Json }
import sql { Row }
import uuid { Uuid }
import server/db { Page, PageRequest, Tx }
import server/http { Created }
import server/row
import server/row_ids { Id }
import server/verbs { Verbs }
import ./access { Member, Notes }
import ./inputs { Paging, Paragraphs }
import ./submissions

pub fn add_routes(edit router: http.Router<Text>) {
  router.change("POST /submissions/:id/notes", add_note)
  router.read("GET /notes", list_own)
  router.change("DELETE /notes/:id", delete_note)
}

pub type Visibility = private | group
pub Visibility is Json
pub Visibility is Row

// Its id is random, since a gap in a sequence would give away that a private note was written.
pub data Note is Json, Row {
  id: Id<Notes>,
  submission_id: Int,
  member_id: Int,
  visibility: Visibility,
  text: Text,
  written_at: Moment,
}

pub fn of_entry(edit tx: Tx, reader: Member, entry_id: Int, wanted: PageRequest) -> Page<Note> {
  live = access.live_submissions().where("entry_id = {entry_id}")
  rows = access.notes_seen_by(reader).where("submission_id in (select submission.id from {live})")
  tx.page<Note>(rows, "written_at, id", wanted)
}

data NewNote is Json { visibility: Visibility, text: Paragraphs }

fn add_note(member: Member, edit tx: Tx, id: Int, new: NewNote) -> Created<Note> {
  submission = submissions.find_to_extend(edit tx, member, id)
  Created(row.required(tx.execute_one<Note>("""
    insert into {access.own_notes(member)} (id, submission_id, member_id, visibility, text)
    values (
      {uuid.v4(Random.bytes(16))}, {id}, {submission.member_id}, {new.visibility}, {new.text})
    returning *
    """)))
}

// This includes those on withdrawn submissions, so that withdrawing costs a member no notes.
fn list_own(member: Member, paging: Paging) -> Page<Note> {
  db.page<Note>(access.own_notes(member), "written_at, id", paging.page())
}

fn delete_note(member: Member, edit tx: Tx, id: Uuid) {
  tx.must_change("delete from {access.own_notes(member)} where id = {id}")
}
