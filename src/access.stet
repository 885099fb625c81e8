// Who is calling, and which rows they may reach. A statement takes each table from one of these
// functions, so a handler can't forget whose the rows are.

import error
import json { Json }
import keys
import sql { Row }
import uuid
import server/auth
import server/http { SignedIn, Staff }
import server/row_ids
import server/tables
import server/verbs

// ## Callers

// In order of rank, since the library knows a role by its number.
pub type Role = member | editor | admin
pub Role is Json
pub Role is Row

pub type Member = SignedIn<Text>
pub type Editor = verbs.HasRole<Text, 1>  // An editor or the admin.
pub type Admin = Staff<Text>

pub fn id_of(member: Member) -> Int {
  member.id.to_int() else panic("sign_in only returns the id of a member's row")
}

pub fn check_author(member: Member, author_id: Int) {
  if id_of(member) != author_id {
    fail error.forbidden("That's another member's.", code: "not_yours")
  }
}

// The first migration adds this member.
const admin_id: Str = "1"

data TokenOwner is Row { id: Int, role: Role }

// The admin's token is a setting. Every other is stored, as its hash.
pub fn sign_in(request: http.SignInRequest, admin_token: keys.Key) -> auth.SignIn<Text> {
  proof = auth.verify_key("ADMIN_TOKEN", request.bearer(), admin_token) catch e {
    return auth.key_unavailable(e)
  }

  if proof is not none {
    return auth.by_proof_lookup(proof, _ => :found(copy admin_id, Int(Role.admin)))
  }

  auth.by_hash(request.bearer(), hash => {
    owner = Members.whole().find_by_token<TokenOwner>("token_hash", hash) else return :unknown
    :found("{owner.id}", Int(owner.role))
  })
}

// ## Members

pub type Members {}
pub data Profile is Json, Row { id: Int, name: Text, role: Role }

Members is tables.Unowned {
  name = "member"
  Public = Profile
}

pub fn profiles() -> sql.Rows<Profile> { Members.readable() }

pub fn members_for_admin(admin: Admin) -> sql.Writable<Members, sql.Everyone> {
  Members.whole().for_staff(admin)
}

// ## Entries and submissions
// The whole group reads these. An entry is nobody's, and only its author changes a submission.

pub type Entries {}
Entries is tables.Shared { name = "entry" }

pub type Submissions {}
Submissions is tables.Shared { name = "submission" }

pub fn entries() -> sql.Rows<Entries> { Entries.rows().read_only() }

pub fn entries_to_add() -> sql.Writable<Entries, sql.Everyone> { Entries.rows() }

pub fn submissions() -> sql.Rows<Submissions> { Submissions.rows().read_only() }

// Those that haven't been withdrawn. An entry gathers only these, and what's attached to them.
pub fn live_submissions() -> sql.Rows<Submissions> { submissions().where("withdrawn_at is null") }

pub fn live_versions(entry_id: Int) -> sql.Rows<Submissions> {
  live_submissions().where("entry_id = {entry_id}")
}

pub fn own_submissions(member: Member) -> sql.Writable<Submissions, sql.Everyone> {
  Submissions.rows().restrict_to("member_id = {id_of(member)}")
}

// ## Examples
// The whole group reads these, and the submission's author changes them.

pub type Examples {}
Examples is tables.Shared { name = "example" }

// A reply that has a row's text needs its `Id`, so that it isn't repeated once the row is deleted.
pub Examples is row_ids.Table {
  Key = Int
  fn column() -> row_ids.Column { Examples.whole().ids_in("id") }
}

pub fn examples() -> sql.Rows<Examples> { Examples.rows().read_only() }

pub fn own_examples(member: Member) -> sql.Writable<Examples, sql.Everyone> {
  Examples.rows()
    .restrict_to("submission_id in (select submission.id from {own_submissions(member)})")
}

// ## Notes
// These two functions are the only ways to a note's text, and neither asks the caller's role.

pub type Notes {}

Notes is tables.Shared {
  name = "note"
  fixed = ["visibility"]
}

pub Notes is row_ids.Table {
  Key = uuid.Uuid
  fn column() -> row_ids.Column { Notes.whole().ids_in("id") }
}

pub fn notes_seen_by(reader: Member) -> sql.Rows<Notes> {
  Notes.rows().read_only().where("visibility = 'group' or member_id = {id_of(reader)}")
}

pub fn own_notes(member: Member) -> sql.Writable<Notes, sql.Everyone> {
  Notes.rows().restrict_to("member_id = {id_of(member)}")
}

// ## Drafts
// The whole group reads these, and a draft's author changes it and its citations.

pub type Drafts {}
Drafts is tables.Shared { name = "draft" }

pub Drafts is row_ids.Table {
  Key = Int
  fn column() -> row_ids.Column { Drafts.whole().ids_in("id") }
}

pub type Citations {}
Citations is tables.Shared { name = "citation" }

pub fn drafts() -> sql.Rows<Drafts> { Drafts.rows().read_only() }

pub fn own_drafts(member: Member) -> sql.Writable<Drafts, sql.Everyone> {
  Drafts.rows().restrict_to("member_id = {id_of(member)}")
}

pub fn citations() -> sql.Rows<Citations> { Citations.rows().read_only() }

pub fn own_citations(member: Member) -> sql.Writable<Citations, sql.Everyone> {
  Citations.rows().restrict_to("draft_id in (select draft.id from {own_drafts(member)})")
}

// ## Collections
// The whole group reads these, and a collection's author changes it and what it holds.

pub type Collections {}
Collections is tables.Shared { name = "collection" }

pub Collections is row_ids.Table {
  Key = Int
  fn column() -> row_ids.Column { Collections.whole().ids_in("id") }
}

pub type Collected {}
Collected is tables.Shared { name = "collected" }

pub fn collections() -> sql.Rows<Collections> { Collections.rows().read_only() }

pub fn own_collections(member: Member) -> sql.Writable<Collections, sql.Everyone> {
  Collections.rows().restrict_to("member_id = {id_of(member)}")
}

pub fn collected() -> sql.Rows<Collected> { Collected.rows().read_only() }

pub fn own_collected(member: Member) -> sql.Writable<Collected, sql.Everyone> {
  own = own_collections(member)
  Collected.rows().restrict_to("collection_id in (select collection.id from {own})")
}

// ## Claims
// The whole group reads these, and the submission's author changes them.

pub type Claims {}

Claims is tables.Shared {
  name = "claim"
  fixed = ["submission_id", "property", "written", "value"]
}

pub Claims is row_ids.Table {
  Key = Int
  fn column() -> row_ids.Column { Claims.whole().ids_in("id") }
}

pub fn claims() -> sql.Rows<Claims> { Claims.rows().read_only() }

pub fn own_claims(member: Member) -> sql.Writable<Claims, sql.Everyone> {
  own = own_submissions(member)
  Claims.rows().restrict_to("submission_id in (select submission.id from {own})")
}

// An editor may overrule anyone's claim, but the line above keeps its words as they were.
pub fn claims_for_editor(_: Editor) -> sql.Writable<Claims, sql.Everyone> { Claims.rows() }

// ## Computed values
// The whole group reads these, and they're nobody's.

pub type ComputedValues {}
ComputedValues is tables.Shared { name = "computed_value" }

pub fn computed_values() -> sql.Rows<ComputedValues> { ComputedValues.rows().read_only() }

pub fn computed_values_to_add() -> sql.Writable<ComputedValues, sql.Everyone> {
  ComputedValues.rows()
}

// ## Rulings
// The whole group reads these, and only editors make them.

pub type Rulings {}
Rulings is tables.Shared { name = "ruling" }

pub Rulings is row_ids.Table {
  Key = Int
  fn column() -> row_ids.Column { Rulings.whole().ids_in("id") }
}

pub fn rulings() -> sql.Rows<Rulings> { Rulings.rows().read_only() }

pub fn rulings_for_editor(_: Editor) -> sql.Writable<Rulings, sql.Everyone> { Rulings.rows() }
