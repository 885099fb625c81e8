// A worked example is a point and the integer that a submitted form gives there.
import error
import json { Json }
import sql { Row }
import server/db { Page, PageRequest, Tx }
import server/http { Created }
import server/row
import server/row_ids { Id }
import server/verbs { Verbs }
import ./access { Examples, Member }
import ./forms { Point, ReducedPoint }
import ./inputs { Paging, Paragraphs }
import ./submissions

pub fn add_routes(edit router: http.Router<Text>) {
  router.change("POST /submissions/:id/examples", add_example)
  router.read("GET /examples", list_own)
  router.change("DELETE /examples/:id", delete_example)
}

pub data Example is Row {
  id: Id<Examples>,
  submission_id: Int,
  member_id: Int,
  point: Point,
  reduced_point: ReducedPoint,
  value: Text,  // It may have 28 digits, which many JSON readers would round if it were a number.
  comment: Text?,
}

pub Example is Json { writes_null = true }

fn all() -> sql.Rows<Example> {
  """
    select example.*, submission.member_id
    from {access.examples()} join {access.submissions()} on submission.id = example.submission_id
    """
}

pub fn of_entry(edit tx: Tx, entry_id: Int, wanted: PageRequest) -> Page<Example> {
  live = access.live_versions(entry_id)
  tx.page<Example>(all().where("submission_id in (select submission.id from {live})"), "id", wanted)
}

// This includes those on withdrawn submissions, so that withdrawing costs a member no examples.
fn list_own(member: Member, paging: Paging) -> Page<Example> {
  db.page<Example>(all().where("member_id = {access.id_of(member)}"), "id", paging.page())
}

// `value` is what the member worked out, if they want it checked.
data NewExample is Json { point: Point, value: i128? = none, comment: Paragraphs? = none }

fn add_example(member: Member, edit tx: Tx, id: Int, new: NewExample) -> Created<Example> {
  reduction = submissions.find_to_extend(edit tx, member, id).reduction.value
  value = reduction.form.value_at(new.point)
  if new.value is some(stated) and stated != value {
    fail error.new(422, "The form has another value at that point.", code: "wrong_value")
  }

  translated = reduction.translate(new.point)
  digits: Text = "{value}"
  example_id = row.required(tx.execute_one<Int>("""
    insert into {access.own_examples(member)}
      (submission_id, x, y, reduced_x, reduced_y, value, comment)
    values (
      {id}, {new.point.x}, {new.point.y}, {translated.x}, {translated.y},
      {digits}::text::numeric, {new.comment})
    returning id
    """))

  Created(row.required(tx.find<Example>(all(), example_id)))
}

fn delete_example(member: Member, edit tx: Tx, id: Int) {
  tx.must_change("delete from {access.own_examples(member)} where id = {id}")
}
