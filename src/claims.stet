// A claim gives a value to a property of a submission's whole class, as in "class number" is "3".
// Claims that give one property of an entry different values conflict, and go to the editors.
// So does one that differs from a computed value, until there's a ruling.
import error
import json { Json }
import sql { Row }
import server/db { Page, PageRequest, Tx }
import server/http { Created }
import server/row
import server/row_ids { Id }
import server/verbs { Verbs }
import ./access { Claims, Editor, Member, Submissions }
import ./class_group { Class }
import ./computed
import ./forms { ReducedForm }
import ./inputs { Line, Paging }
import ./spelling { TypedProperty, normal_property, normal_value }
import ./submissions

pub fn add_routes(edit router: http.Router<Text>) {
  router.change_after("POST /submissions/:id/claims", check_claim, add_claim)
  router.read("GET /claims", list_own)
  router.change("DELETE /claims/:id", delete_claim)
  router.read("GET /conflicts", list_conflicts)
}

// Only a member's has a `claim_id` and `written`.
data Position is Row { entry_id: Int, property: Text, value: Text, claim_id: Int?, written: Text? }

// All that's now held to be true, by a member, by a ruling or else by computation. Conflicts are
// worked out from this whenever they're read, so no route can forget to open or close one.
// A ruling displaces a computed value by a sort. With `not exists`, Postgres compares every pair if
// it last counted the rulings when there were few.
fn positions() -> sql.Rows<Position> {
  """
    select submission.entry_id, claim.property, claim.value, claim.id as claim_id, claim.written
    from {access.claims()} join {access.live_submissions()} on submission.id = claim.submission_id
    where not claim.is_overruled
    union all
    (select distinct on (entry_id, property) entry_id, property, value, null::bigint, null::text
      from (
        select entry_id, property, accepted as value, 1 as rank from {access.rulings()} where is_current
        union all
        select entry_id, property, value, 2 from {access.computed_values()}) ranked
      order by entry_id, property, rank)
    """
}

// The property that an editor means, among those of an entry's claims and rulings. An exact match
// comes first, since an earlier release may have saved a spelling that isn't normal today.
pub fn find_property(edit tx: Tx, entry_id: Int, sent: Str) -> Text? {
  tx.one<Text>("""
    select property from (
      select entry_id, property from {live_claims()} live
      union all
      select entry_id, property from {access.rulings()} where is_current) listed
    where entry_id = {entry_id} and property in ({sent}, {normal_property(sent)})
    order by (property = {sent}) desc limit 1
    """)
}

type Standing = undisputed | disputed | accepted | overruled | withdrawn
Standing is Json
Standing is Row

pub data Claim is Row {
  id: Id<Claims>,
  entry_id: Int,
  submission_id: Int,
  member_id: Int,
  property: Text,  // As it's compared.
  written: Text,   // As its author sent it.
  value: Text,
  standing: Standing,
  computed: Text?,
}

pub Claim is Json { writes_null = true }

fn claims_on(versions: sql.Rows<Submissions>) -> sql.Rows<Claim> {
  """
    select claim.*, submission.entry_id, submission.member_id,
      case
        when submission.withdrawn_at is not null then 'withdrawn'
        when claim.is_overruled then 'overruled'
        when exists (
          select 1 from {access.rulings()}
          where ruling.entry_id = submission.entry_id and ruling.property = claim.property
          and ruling.is_current and ruling.accepted = claim.value) then 'accepted'
        when exists (
          select 1 from {positions()} other
          where other.entry_id = submission.entry_id and other.property = claim.property
          and other.value <> claim.value) then 'disputed'
        else 'undisputed'
      end as standing,
      (select value from {access.computed_values()}
        where computed_value.entry_id = submission.entry_id
        and computed_value.property = claim.property and submission.withdrawn_at is null) as computed
    from {access.claims()} join {versions} on submission.id = claim.submission_id
    """
}

fn live_claims() -> sql.Rows<Claim> { claims_on(access.live_submissions()) }

pub fn of_entry(edit tx: Tx, entry_id: Int, wanted: PageRequest) -> Page<Claim> {
  tx.page<Claim>(live_claims().where("entry_id = {entry_id}"), "id", wanted)
}

// This includes those on withdrawn submissions, so that withdrawing costs a member no claims.
fn list_own(member: Member, paging: Paging) -> Page<Claim> {
  own = access.submissions().where("member_id = {access.id_of(member)}")
  db.page<Claim>(claims_on(own), "id", paging.page())
}

data NewClaim is Json { property: TypedProperty, value: Line }

data CheckedClaim { submission_id: Int, new: NewClaim, computed: Int? }

// A class number can take 50 ms, so it's worked out before the transaction, which may be run many
// times. A submission's form never changes.
fn check_claim(
  _: Member,
  take _key: http.CallKey,
  request: http.Request,
  id: Int,
  new: NewClaim,
) -> CheckedClaim {
  unchecked = CheckedClaim { submission_id: id, new, computed: none }
  property = computed.Property.listed_as(normal_property(new.property)) else return unchecked
  reduced = error.found(
    db.one<ReducedForm>(
      "select reduced_a, reduced_b, reduced_c from {submissions.all()} filed where id = {id}"
    )
  )

  class = Class.of(reduced) else return unchecked
  CheckedClaim { ..unchecked, computed: request.compute(() => property.value_for(class)) }
}

fn add_claim(member: Member, edit tx: Tx, checked: CheckedClaim) -> Created<Claim> {
  (id, new) = (checked.submission_id, checked.new)
  property = normal_property(new.property)
  entry_id = submissions.find_to_extend(edit tx, member, id).entry_id
  if checked.computed is some(value) { computed.save(edit tx, entry_id, property, value) }

  claim_id = tx.execute_one<Int>("""
    insert into {access.own_claims(member)} (submission_id, property, written, value)
    values ({id}, {property}, {new.property}, {normal_value(new.value)})
    on conflict (submission_id, property) do nothing returning id
    """)
    else fail error.conflict("That submission has a claim on that property.", code: "claimed")

  Created(row.required(tx.find<Claim>(live_claims(), claim_id)))
}

fn delete_claim(member: Member, edit tx: Tx, id: Int) {
  tx.must_change("delete from {access.own_claims(member)} where id = {id}")
}

data Conflict is Row {
  entry_id: Int,
  property: Text,
  values: List<Text>,
  written: List<Text>,
  computed: Text?,
}

Conflict is Json { writes_null = true }

fn list_conflicts(_: Editor, paging: Paging) -> Page<Conflict> {
  rows: sql.Rows<Conflict> = """
    select entry_id, property, array_agg(distinct value order by value) as values,
      array(
        select spelling
        from unnest(array_agg(held.written), array_agg(held.claim_id)) quoted (spelling, id)
        where id is not null group by spelling order by min(id)) as written,
      (select value from {access.computed_values()}
        where computed_value.entry_id = held.entry_id
        and computed_value.property = held.property) as computed
    from {positions()} held group by entry_id, property having count(distinct value) > 1
    """

  db.page<Conflict>(rows, "entry_id, property", paging.page())
}
