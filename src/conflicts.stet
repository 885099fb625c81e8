// Claims that give one property of an entry different values conflict, and go to the editors.
// So does one that differs from the ruling, or from a computed value until there's a ruling.
import json { Json }
import sql { Row }
import server/db { Page }
import server/http
import server/verbs { Verbs }
import ./access { Editor }
import ./inputs { Paging }

pub fn add_routes(edit router: http.Router<Text>) { router.read("GET /conflicts", list_conflicts) }

// Only a member's has a `claim_id` and `written`.
pub data Position is Row {
  entry_id: Int,
  property: Text,
  value: Text,
  claim_id: Int?,
  written: Text?,
}

// All that's now held to be true, by a member, by a ruling or else by computation. Conflicts are
// worked out from this whenever they're read, so no route can forget to open or close one.
// A ruling displaces a computed value by a sort. With `not exists`, Postgres compares every pair if
// it last counted the rulings when there were few.
pub fn positions() -> sql.Rows<Position> {
  """
    select submission.entry_id, claim.property, claim.value, claim.id as claim_id, claim.written
    from {access.claims()} join {access.live_submissions()} on submission.id = claim.submission_id
    where not claim.is_overruled
    union all
    (select distinct on (entry_id, property) entry_id, property, value, null::bigint, null::text
      from (
        select entry_id, property, accepted as value, 1 as rank from {access.rulings()} where is_current
        union all
        select entry_id, property, value, 2 from {access.computed_values()}) ranked
      order by entry_id, property, rank)
    """
}

data Conflict is Row {
  entry_id: Int,
  property: Text,
  values: List<Text>,
  written: List<Text>,
  computed: Text?,
}

Conflict is Json { writes_null = true }

fn list_conflicts(_: Editor, paging: Paging) -> Page<Conflict> {
  rows: sql.Rows<Conflict> = """
    select entry_id, property, array_agg(distinct value order by value) as values,
      array(
        select spelling
        from unnest(array_agg(held.written), array_agg(held.claim_id)) quoted (spelling, id)
        where id is not null group by spelling order by min(id)) as written,
      (select value from {access.computed_values()}
        where computed_value.entry_id = held.entry_id
        and computed_value.property = held.property) as computed
    from {positions()} held group by entry_id, property having count(distinct value) > 1
    """

  db.page<Conflict>(rows, "entry_id, property", paging.page())
}
