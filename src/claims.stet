// A claim gives a value to a property of a submission's whole class, as in "class number" is "3".
// spelling.stet says how those are compared, and conflicts.stet says when claims conflict.
import error
import json { Json }
import sql { Row }
import server/db { Page, PageRequest, Tx }
import server/http { Created }
import server/row
import server/row_ids { Id }
import server/verbs { Verbs }
import ./access { Claims, Member, Submissions }
import ./class_group { Class }
import ./computed
import ./conflicts
import ./forms { ReducedForm }
import ./inputs { Line, Paging }
import ./spelling { TypedProperty, normal_property, normal_value }
import ./submissions

pub fn add_routes(edit router: http.Router<Text>) {
  router.change_after("POST /submissions/:id/claims", compute_value, add_claim)
  router.read("GET /claims", list_own)
  router.change("DELETE /claims/:id", delete_claim)
}

// The property that an editor means, among those of an entry's claims and rulings. An exact match
// comes first, since an earlier release may have saved a spelling that isn't normal today.
pub fn find_property(edit tx: Tx, entry_id: Int, sent: Str) -> Text? {
  tx.one<Text>("""
    select property from (
      select entry_id, property from {live_claims()} live
      union all
      select entry_id, property from {access.rulings()} where is_current) listed
    where entry_id = {entry_id} and property in ({sent}, {normal_property(sent)})
    order by (property = {sent}) desc limit 1
    """)
}

type Standing = undisputed | disputed | accepted | overruled | withdrawn
Standing is Json
Standing is Row

pub data Claim is Row {
  id: Id<Claims>,
  entry_id: Int,
  submission_id: Int,
  member_id: Int,
  property: Text,  // As it's compared.
  written: Text,   // As its author sent it.
  value: Text,
  standing: Standing,
  computed: Text?,
}

pub Claim is Json { writes_null = true }

fn claims_on(versions: sql.Rows<Submissions>) -> sql.Rows<Claim> {
  """
    select claim.*, submission.entry_id, submission.member_id,
      case
        when submission.withdrawn_at is not null then 'withdrawn'
        when claim.is_overruled then 'overruled'
        when exists (
          select 1 from {access.rulings()}
          where ruling.entry_id = submission.entry_id and ruling.property = claim.property
          and ruling.is_current and ruling.accepted = claim.value) then 'accepted'
        when exists (
          select 1 from {conflicts.positions()} other
          where other.entry_id = submission.entry_id and other.property = claim.property
          and other.value <> claim.value) then 'disputed'
        else 'undisputed'
      end as standing,
      (select value from {access.computed_values()}
        where computed_value.entry_id = submission.entry_id
        and computed_value.property = claim.property and submission.withdrawn_at is null) as computed
    from {access.claims()} join {versions} on submission.id = claim.submission_id
    """
}

fn live_claims() -> sql.Rows<Claim> { claims_on(access.live_submissions()) }

pub fn of_entry(edit tx: Tx, entry_id: Int, wanted: PageRequest) -> Page<Claim> {
  tx.page<Claim>(claims_on(access.live_versions(entry_id)), "id", wanted)
}

// This includes those on withdrawn submissions, so that withdrawing costs a member no claims.
fn list_own(member: Member, paging: Paging) -> Page<Claim> {
  own = access.submissions().where("member_id = {access.id_of(member)}")
  db.page<Claim>(claims_on(own), "id", paging.page())
}

data NewClaim is Json { property: TypedProperty, value: Line }

// `computed` is the catalog's own value for the claim's property, if it has one.
data ClaimToAdd { submission_id: Int, new: NewClaim, computed: Int? }

// A class number can take 50 ms, so it's worked out before the transaction, which may be run many
// times. A submission's form never changes.
fn compute_value(
  _: Member,
  take _key: http.CallKey,
  request: http.Request,
  id: Int,
  new: NewClaim,
) -> ClaimToAdd {
  as_sent = ClaimToAdd { submission_id: id, new, computed: none }
  property = computed.Property.listed_as(normal_property(new.property)) else return as_sent
  reduced = error.found(
    db.one<ReducedForm>(
      "select reduced_a, reduced_b, reduced_c from {submissions.all()} filed where id = {id}"
    )
  )

  class = Class.of(reduced) else return as_sent
  ClaimToAdd { ..as_sent, computed: request.compute(() => property.values_for([class])[0]) }
}

fn add_claim(member: Member, edit tx: Tx, to_add: ClaimToAdd) -> Created<Claim> {
  (id, new) = (to_add.submission_id, to_add.new)
  property = normal_property(new.property)
  entry_id = submissions.find_to_extend(edit tx, member, id).entry_id
  if to_add.computed is some(value) { computed.save(edit tx, entry_id, property, value) }

  claim_id = tx.execute_one<Int>("""
    insert into {access.own_claims(member)} (submission_id, property, written, value)
    values ({id}, {property}, {new.property}, {normal_value(new.value)})
    on conflict (submission_id, property) do nothing returning id
    """)
    else fail error.conflict("That submission has a claim on that property.", code: "claimed")

  Created(row.required(tx.find<Claim>(live_claims(), claim_id)))
}

fn delete_claim(member: Member, edit tx: Tx, id: Int) {
  tx.must_change("delete from {access.own_claims(member)} where id = {id}")
}
