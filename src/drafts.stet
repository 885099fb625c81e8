// A draft is a paper in progress. It cites submissions, each in the coordinates it was written in.
import error
import format
import json { Json }
import sql { Row }
import server/db { Page, PageRequest, Tx }
import server/http { Created }
import server/row
import server/row_ids { Id }
import server/verbs { Verbs }
import ./access { Drafts, Member }
import ./inputs { Line, Paging, first_page }
import ./submissions { Submission }

pub fn add_routes(edit router: http.Router<Text>) {
  router.change("POST /drafts", add_draft)
  router.read("GET /drafts", list_drafts)
  router.query("GET /drafts/:id", show)
  router.change("DELETE /drafts/:id", delete_draft)
  router.query("GET /drafts/:id/citations", list_citations)
  router.change("PUT /drafts/:id/citations/:submission_id", add_citation)
  router.change("DELETE /drafts/:id/citations/:submission_id", delete_citation)
}

pub data Draft is Json, Row { id: Id<Drafts>, member_id: Int, title: Text }

fn find(edit tx: Tx, id: Int) -> Draft { error.found(tx.find<Draft>(access.drafts(), id)) }

// Fails with 404 if there's no such draft, whose list would otherwise just be empty.
fn check_exists(edit tx: Tx, id: Int) { _ = find(edit tx, id) }

// The drafts that cite any version of the entry, even one that's been withdrawn.
pub fn of_entry(edit tx: Tx, entry_id: Int, wanted: PageRequest) -> Page<Draft> {
  versions = access.submissions().where("entry_id = {entry_id}")
  citations = access.citations().where("submission_id in (select submission.id from {versions})")
  rows = access.drafts().where("id in (select citation.draft_id from {citations})")
  tx.page<Draft>(rows, "id", wanted)
}

data NewDraft is Json { title: Line }

fn add_draft(member: Member, edit tx: Tx, new: NewDraft) -> Created<Draft> {
  Created(row.required(tx.execute_one<Draft>("""
    insert into {access.own_drafts(member)} (member_id, title)
    values ({access.id_of(member)}, {new.title}) returning *
    """)))
}

fn list_drafts(_: Member, paging: Paging) -> Page<Draft> {
  db.page<Draft>(access.drafts(), "id", paging.page())
}

data WithCitations is Json { draft: format.Flat<Draft>, citations: Page<Submission> }

fn show(_: Member, edit tx: Tx, id: Int) -> WithCitations {
  WithCitations {
    draft: format.Flat(find(edit tx, id)),
    citations: cited_by(edit tx, id, first_page),
  }
}

fn delete_draft(member: Member, edit tx: Tx, id: Int) {
  tx.must_change("delete from {access.own_drafts(member)} where id = {id}")
}

fn list_citations(_: Member, edit tx: Tx, id: Int, paging: Paging) -> Page<Submission> {
  check_exists(edit tx, id)
  cited_by(edit tx, id, paging.page())
}

fn cited_by(edit tx: Tx, draft_id: Int, wanted: PageRequest) -> Page<Submission> {
  citations = access.citations().where("draft_id = {draft_id}")
  rows = submissions.all().where("id in (select citation.submission_id from {citations})")
  tx.page<Submission>(rows, "id", wanted)
}

// A citation that's already there stands, even if its submission has since been withdrawn.
fn add_citation(member: Member, edit tx: Tx, id: Int, submission_id: Int) {
  access.check_author(member, find(edit tx, id).member_id)
  submission = submissions.find(edit tx, submission_id)
  added = tx.execute_and_count("""
    insert into {access.own_citations(member)} (draft_id, submission_id)
    values ({id}, {submission_id}) on conflict (draft_id, submission_id) do nothing
    """)

  if added > 0 { submission.check_live() }
}

fn delete_citation(member: Member, edit tx: Tx, id: Int, submission_id: Int) {
  tx.must_change("""
    delete from {access.own_citations(member)}
    where draft_id = {id} and submission_id = {submission_id}
    """)
}
