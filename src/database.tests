import json
import keys
import sql
import server/db { Schema }
import server/scenarios
import server/test_db
import ./main
import ./scenes { admin, column, invisibles, rule, server_keys, standings }

with scenarios, Keys, keys.KeyChecks = server_keys()

// Starts the server on rows from the first release, whose last step was "create_ruling".
fn after_upgrade(inserts: [Sql], scene: fn()) {
  test_db.run(main.main, Migrations.steps[..17], inserts: inserts, scene)
}

const two_submissions: Sql = """
  insert into entry (reduced_a, reduced_b, reduced_c) values (1, 0, 1);
  insert into submission (entry_id, member_id, a, b, c, p, q, r, s)
  values (1, 1, 1, 0, 1, 1, 0, 0, 1), (1, 1, 1, 0, 1, 1, 0, 0, 1)
  """

const with_odd_spaces: Sql = """
  insert into claim (submission_id, property, value)
  values (1, 'class number', '1'), (2, 'class\u{a0}number', '1 \u{2009}or 2'),
    (1, 'class group', 'C1'), (1, 'class\u{a0}group', 'C1');
  insert into ruling (entry_id, editor_id, property, accepted, rejected, reason)
  values (1, 1, 'class group', 'C2', array[]::text[], 'First'),
    (1, 1, 'class\u{a0}group', 'C1', array[]::text[], 'Second')
  """

test "claims and rulings that were saved with odd spaces meet the others" {
  after_upgrade([two_submissions, with_odd_spaces], () => {
    expect admin().get("/conflicts").json_at("items")
      == `[{"entry_id":1,"property":"class number","values":["1","1 or 2"],"written":["class number"]}]`
    entry = admin().get("/entries/1")
    expect entry.int_at("claims.items.size") == 4
    expect entry.text_at("claims.items.2.standing") == "accepted"
    expect entry.json_at("rulings.items.0.is_current") == "false"
  })
}

// Each submission spells one property in two ways, so the second claims can't be respaced.
const with_both_spellings: Sql = """
  insert into claim (submission_id, property, value)
  values (1, 'class group', 'C1'), (1, 'class\u{a0}group', 'C1'),
    (2, 'class group', 'C1'), (2, 'class\u{a0}group', 'C2')
  """

test "an editor can settle a conflict between claims that kept an odd spelling" {
  after_upgrade([two_submissions, with_both_spellings], () => {
    listed = admin().get("/conflicts").text_at("items.0.property")
    expect rule(admin(), 1, listed, "C1", ["C2"]).status() == 201
    expect admin().get("/conflicts").json_at("items") == "[]"
  })
}

test "a saved claim is quoted as it was listed" {
  after_upgrade([two_submissions, with_both_spellings], () => {
    expect column(admin().get("/entries/1/claims"), "written")
      == ["class group", "class\u{a0}group", "class group", "class\u{a0}group"]
  })
}

test "a property that was saved with invisible characters meets one without them" {
  (plain, pasted) = each(
    ("class group", "{invisibles()} class {invisibles()} group {invisibles()}"),
    ("période", "pe\u{ad}\u{301}riode"),
  )

  claims: Sql = """
    insert into claim (submission_id, property, value)
    values (1, {plain}, '1'), (2, {pasted}, '2'), (2, {invisibles()}, '3')
    """

  after_upgrade([two_submissions, claims], () => {
    expect admin().get("/conflicts").text_at("items.0.property") == plain
    expect admin().get("/entries/1/claims").text_at("items.2.property") == invisibles()
  })
}

const with_rulings_to_merge: Sql = """
  insert into entry (reduced_a, reduced_b, reduced_c) values (1, 0, 2);
  insert into ruling (entry_id, editor_id, property, accepted, rejected, reason)
  values (2, 1, 'class group', 'C1', array[]::text[], 'Another entry'),
    (1, 1, 'genus', 'principal', array[]::text[], 'Another property'),
    (1, 1, 'class\u{a0}group', 'C2', array[]::text[], 'First'),
    (1, 1, 'class gr\u{ad}oup', 'C1', array[]::text[], 'Second')
  """

test "an upgrade only replaces a ruling by a later one on its own entry and property" {
  after_upgrade([two_submissions, with_rulings_to_merge], () => {
    expect test_db.rows("select reason from ruling where not is_current") == [["First"]]
  })
}

// The two values looked the same but were in conflict, so an editor chose one.
const with_twin_overruled: Sql = """
  insert into claim (submission_id, property, value, is_overruled)
  values (1, 'group', 'C2 x C2', false), (2, 'group', 'C2\u{a0}x C2', true);
  insert into ruling (entry_id, editor_id, property, accepted, rejected, reason)
  values (1, 1, 'group', 'C2 x C2', array['C2\u{a0}x C2'], 'They agree.')
  """

test "a claim that an upgrade gives the accepted value is accepted" {
  after_upgrade([two_submissions, with_twin_overruled], () => {
    expect standings(admin(), 1) == ["accepted", "accepted"]
  })
}

// ## Any catalog that the first release saved

// These all read the same, and the first release kept them apart.
const spellings: [Str] = [
  "class group",
  "class\u{a0}group",
  "class gr\u{ad}oup",
  "class\u{2009}group",
]

const values: [Str] = ["C4", "C2 x C2", "C2\u{a0}x C2"]

type Spelling = Int where 0 <= it < spellings.size
type Value = Int where 0 <= it < values.size
type SubmissionId = Int where 1 <= it <= 2

type OldStep =
  | claimed(SubmissionId, Spelling, Value)
  | ruled(Spelling, accepted: Value)  // It rejects the other values.

type OldSteps = List<OldStep> where it.size <= 8

// The rows that the first release saved for these steps. Two submissions then disagree under each
// spelling that they haven't yet used.
fn old_catalog(steps: OldSteps) -> List<Sql> {
  var all_steps: List<OldStep> = steps
  for spelling in 0..spellings.size {
    for id in 1..=2 { all_steps.push(:claimed(id, spelling, id - 1)) }
  }

  var inserts: List<Sql> = [two_submissions]
  for step in all_steps {
    match step {
      :claimed(id, spelling, value) => inserts.push("""
        insert into claim (submission_id, property, value)
        values ({id}, {spellings[spelling]}, {values[value]}) on conflict do nothing
        """)
      :ruled(spelling, value) => {
        (property, accepted) = (spellings[spelling], values[value])
        rejected = values.filter(other => other != accepted)
        inserts.push(
          "update claim set is_overruled = (value <> {accepted}) where property = {property}"
        )
        inserts.push("update ruling set is_current = false where property = {property}")
        inserts.push("""
          insert into ruling (entry_id, editor_id, property, accepted, rejected, reason)
          values (1, 1, {property}, {accepted}, {rejected}::text[], 'Checked by hand.')
          """)
      }
    }
  }

  inserts
}

test "an editor can settle each conflict that an upgrade leaves, as it's listed" (steps: OldSteps) {
  set_time_limit(5m)
  after_upgrade(old_catalog(steps), () => {
    conflicts = admin().get("/conflicts")
    for i in 0..conflicts.int_at("items.size") {
      var rejected = json.decode<List<Text>>(conflicts.json_at("items.{i}.values"))
      (property, accepted) = (conflicts.text_at("items.{i}.property"), rejected.remove(0))
      expect rule(admin(), 1, property, accepted, rejected).text_at("property") == property
    }

    expect admin().get("/conflicts").json_at("items") == "[]"
  })
}

test "an upgrade keeps every claim and ruling, and brings their spellings together" (
  steps: OldSteps,
) {
  set_time_limit(5m)
  after_upgrade(old_catalog(steps), () => {
    expect test_db.rows("select id from claim").size == 2 * spellings.size
    expect test_db.rows("select id from claim where property = 'class group'").size == 2

    rulings = admin().get("/entries/1/rulings")
    count = steps.count(step => step is :ruled(_, _))
    expect rulings.int_at("items.size") == count
    for i in 0..count {
      expect rulings.text_at("items.{i}.property") == "class group"
      expect rulings.json_at("items.{i}.is_current") == "{i == count - 1}"
    }
  })
}

test "after an upgrade, a claim is accepted just if a current ruling has its words" (
  steps: OldSteps,
) {
  set_time_limit(5m)
  after_upgrade(old_catalog(steps), () => {
    accepted = test_db.rows("select property, accepted from ruling where is_current")
    claims = admin().get("/entries/1/claims")
    for i, standing in standings(admin(), 1) {
      words = ["property", "value"].map(field => some(claims.text_at("items.{i}.{field}")))
      expect (standing == "accepted") == accepted.has(words)
    }
  })
}
