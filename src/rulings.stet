// An editor settles a conflict by ruling on the value of one property of an entry.
import error
import json { Json }
import sql { Row }
import server/db { Page, PageRequest, Tx }
import server/http { Created }
import server/row
import server/row_ids { Id }
import server/verbs { Verbs }
import ./access { Editor, Rulings }
import ./claims
import ./inputs { Line, Paragraphs }
import ./spelling { ListedProperty, normal_value }

pub fn add_routes(edit router: http.Router<Text>) {
  router.change("POST /entries/:id/rulings", add_ruling)
}

pub data Ruling is Json, Row {
  id: Id<Rulings>,
  entry_id: Int,
  editor_id: Int,
  property: Text,
  accepted: Text,
  rejected: List<Text>,
  reason: Text,
  is_current: Bool,
  ruled_at: Moment,
}

pub fn of_entry(edit tx: Tx, entry_id: Int, wanted: PageRequest) -> Page<Ruling> {
  tx.page<Ruling>(access.rulings().where("entry_id = {entry_id}"), "id", wanted)
}

// A later ruling can reject more, since it leaves these overruled.
type Rejected = List<Line> where it.size <= 100, "must have at most 100 values"

// The editor names the values to reject, so one that's claimed while they decide isn't overruled
// unseen. It stays in conflict with the ruling.
data NewRuling is Json {
  property: ListedProperty,
  accepted: Line,
  rejected: Rejected,
  reason: Paragraphs,
}

fn add_ruling(editor: Editor, edit tx: Tx, id: Int, new: NewRuling) -> Created<Ruling> {
  accepted = normal_value(new.accepted)
  rejected = new.rejected.map(value => normal_value(value))
  if rejected.has(accepted) {
    fail error.bad_request("A value can't be both accepted and rejected.")
  }

  property = claims.find_property(edit tx, id, new.property)
    else fail error.not_found("That entry has no claim or ruling on that property.")

  live = access.live_versions(id)
  tx.execute("""
    update {access.claims_for_editor(editor)} set is_overruled = (value <> {accepted})
    where submission_id in (select submission.id from {live}) and property = {property}
    and (value = {accepted} or value = any({rejected}::text[]))
    """)

  rulings = access.rulings_for_editor(editor)
  tx.execute("""
    update {rulings} set is_current = false
    where entry_id = {id} and property = {property} and is_current
    """)

  Created(row.required(tx.execute_one<Ruling>("""
    insert into {rulings} (entry_id, editor_id, property, accepted, rejected, reason)
    values (
      {id}, {access.id_of(editor.caller)}, {property}, {accepted}, {rejected}::text[], {new.reason})
    returning *
    """)))
}
