// A submission is one member's version of a form. It's filed under the entry for its reduced form.
import error
import format
import json { Json }
import sql { Row }
import server/db { Db, Page, Tx }
import server/http { Created }
import server/row
import server/verbs { Verbs }
import ./access { Member, Submissions }
import ./forms { Form, ReducedForm, Reduction }
import ./inputs { Paging }

pub fn add_routes(edit router: http.Router<Text>) {
  router.change("POST /submissions", add_submission)
  router.read("GET /submissions", list_own)
  router.query("GET /submissions/:id", show)
  router.change("POST /submissions/:id/withdrawal", withdraw_submission)
}

pub data Submission is Row {
  id: Int,
  entry_id: Int,
  member_id: Int,
  reduction: format.Flat<Reduction>,
  submitted_at: Moment,
  withdrawn_at: Moment?,
}

pub Submission is Json { writes_null = true }

pub fn with_reduced_forms(versions: sql.Rows<Submissions>) -> sql.Rows<Submission> {
  """
    select submission.*, entry.reduced_a, entry.reduced_b, entry.reduced_c
    from {versions} join {access.entries()} on entry.id = submission.entry_id
    """
}

pub fn all() -> sql.Rows<Submission> { with_reduced_forms(access.submissions()) }

pub fn find(edit tx: Tx, id: Int) -> Submission { error.found(tx.find<Submission>(all(), id)) }

// Fails if it's been withdrawn, since nothing new may then refer to it.
pub fn Submission.check_live(self) {
  if @withdrawn_at is not none {
    fail error.conflict("That submission has been withdrawn.", code: "withdrawn")
  }
}

fn find_own(edit tx: Tx, member: Member, id: Int) -> Submission {
  submission = find(edit tx, id)
  access.check_author(member, submission.member_id)
  submission
}

// Finds a submission that the member may attach something to.
pub fn find_to_extend(edit tx: Tx, member: Member, id: Int) -> Submission {
  submission = find_own(edit tx, member, id)
  submission.check_live()
  submission
}

fn add_submission(member: Member, edit tx: Tx, form: Form) -> Created<Submission> {
  reduction = forms.reduce(form)
  entry_id = entry_for(edit tx, reduction.reduced)
  m = reduction.substitution
  id = row.required(tx.execute_one<Int>("""
    insert into {access.own_submissions(member)} (entry_id, member_id, a, b, c, p, q, r, s)
    values (
      {entry_id}, {access.id_of(member)}, {form.a}, {form.b}, {form.c}, {m.p}, {m.q}, {m.r}, {m.s})
    returning id
    """))

  Created(find(edit tx, id))
}

pub fn find_entry(edit tx: Tx, reduced: ReducedForm) -> Int? {
  tx.one<Int>("""
    select id from {access.entries()}
    where reduced_a = {reduced.a} and reduced_b = {reduced.b} and reduced_c = {reduced.c}
    """)
}

// Looking first saves a duplicate from using up an entry's number. If another transaction adds the
// same entry meanwhile, the conflict has this one run again, and it then finds that entry.
fn entry_for(edit tx: Tx, reduced: ReducedForm) -> Int {
  find_entry(edit tx, reduced) else row.required(tx.execute_one<Int>("""
    insert into {access.entries_to_add()} (reduced_a, reduced_b, reduced_c)
    values ({reduced.a}, {reduced.b}, {reduced.c})
    on conflict (reduced_a, reduced_b, reduced_c) do nothing returning id
    """))
}

fn list_own(member: Member, paging: Paging) -> Page<Submission> {
  db.page<Submission>(all().where("member_id = {access.id_of(member)}"), "id", paging.page())
}

fn show(_: Member, edit tx: Tx, id: Int) -> Submission { find(edit tx, id) }

// The row stays, so that whatever refers to it still can. Withdrawing it again changes nothing.
fn withdraw_submission(member: Member, edit tx: Tx, id: Int) -> Submission {
  // Every table's rows come from `sql.any_owned`, so it reaches only these two tables. It can't
  // remove a citation or a collected entry, and can neither read nor change a note.
  claim never uses sql.any_owned except [access.entries, access.submissions, access.own_submissions]

  // It writes once, and only after finding that this submission is the caller's.
  claim never uses Db.write except [Tx.execute]
  claim Tx.execute.calls.size <= 1
  claim if succeeds { Tx.execute called }
  claim before Tx.execute(_, _) {
    any find(_, asked) returned found { asked == id and found.member_id == access.id_of(member) }
  }

  _ = find_own(edit tx, member, id)
  tx.execute("""
    update {access.own_submissions(member)} set withdrawn_at = now()
    where id = {id} and withdrawn_at is null
    """)
  find(edit tx, id)
}
