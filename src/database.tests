import json
import keys
import sql
import server/db { Schema }
import server/scenarios { kill, start }
import server/test_db
import ./main
import ./scenes { admin, column, open_conflicts, rule, server_keys, standings }

with scenarios, Keys, keys.KeyChecks = server_keys()

// Starts the server on rows from the first release, whose last step was "create_ruling".
fn after_upgrade(inserts: [Sql], scene: fn()) {
  test_db.run(main.main, Migrations.steps[..17], inserts: inserts, scene)
}

const two_submissions: Sql = """
  insert into entry (reduced_a, reduced_b, reduced_c) values (1, 0, 1);
  insert into submission (entry_id, member_id, a, b, c, p, q, r, s)
  values (1, 1, 1, 0, 1, 1, 0, 0, 1), (1, 1, 1, 0, 1, 1, 0, 0, 1)
  """

// ## Computed values

// Starts the server on rows from the last release that checked no claims. Its last step was
// "ruling_words_are_final". Each entry has one submission, with the same id.
fn after_checking_upgrade(entries: Sql, rest: Sql, scene: fn()) {
  submissions: Sql = """
    insert into submission (entry_id, member_id, a, b, c, p, q, r, s)
    select id, 1, reduced_a, reduced_b, reduced_c, 1, 0, 0, 1 from entry order by id
    """

  test_db.run(main.main, Migrations.steps[..44], inserts: [entries, submissions, rest], scene)
}

const of_minus_23: Sql =
  "insert into entry (reduced_a, reduced_b, reduced_c) values (1, 1, 6), (2, 1, 3)"

test "a saved claim is checked, and a saved ruling still has the last word" {
  saved: Sql = """
    insert into claim (submission_id, property, written, value)
    values (1, 'class number', 'class number', '2'), (2, 'class number', 'class number', '2');
    insert into ruling (entry_id, editor_id, property, accepted, rejected, reason)
    values (2, 1, 'class number', '2', array[]::text[], 'Up to mirror images')
    """

  after_checking_upgrade(of_minus_23, saved, () => {
    for _ in 0..2 {
      expect standings(admin(), 1) == ["disputed"] and standings(admin(), 2) == ["accepted"]
      for id in 1..=2 {
        expect column(admin().get("/entries/{id}/claims"), "computed") == ["3"]
      }

      expect column(admin().get("/conflicts"), "entry_id") == ["1"]
      kill()
      start([])
    }
  })
}

test "each saved claim gets its own entry's value, unless it has none or is an extra one" {
  entries: Sql = """
    insert into entry (reduced_a, reduced_b, reduced_c)
    values (1, 1, 6), (2, 2, 2), (1, 0, 3), (2, 1, 3), (1, 1, 25000001), (1, 0, 25000000)
    """

  saved: Sql = """
    insert into claim (submission_id, property, written, value)
    select id, property, property, '7'
    from submission, unnest(array['class number', 'order', 'class\u{a0}number']) property
    order by id, property
    """

  after_checking_upgrade(entries, saved, () => {
    for i, expected in [
      [`"3"`, "null", `"1"`],
      ["null", "null", "null"],
      [`"1"`, "null", `"1"`],
      [`"3"`, "null", `"3"`],
      ["null", "null", "null"],
      [`"2000"`, "null", `"1"`],
    ] {
      listed = admin().get("/entries/{i + 1}/claims")
      for k, computed in expected {
        expect listed.json_at("items.{k}.computed") == computed
        expect (listed.text_at("items.{k}.standing") == "disputed") == (computed != "null")
      }
    }
  })
}

// ## Any catalog that the first release saved

const spelling_count = 4

// A property as it's listed today, and spellings of it that the first release kept apart.
data Property { listed: Str, spellings: [Str; spelling_count] }

const class_group = Property {
  listed: "class group",
  spellings: ["class group", "class\u{a0}group", "class gr\u{ad}oup", "class\u{2009}group"],
}

const r_of_7 = Property {
  listed: "r(7)",
  spellings: ["r (7)", "r( 7 )", "r\u{a0}(7)", "r \u{ad}(7)"],
}

const class_number = Property {
  listed: "class number",
  spellings: ["class number", "class\u{a0}number", "class num\u{ad}ber", "class\u{2009}number"],
}

const values: [Str] = ["C4", "C2 x C2", "C2\u{a0}x C2"]

type Spelling = Int where 0 <= it < spelling_count
type Value = Int where 0 <= it < values.size
type SubmissionId = Int where 1 <= it <= 2

type OldStep =
  | claimed(SubmissionId, Spelling, Value)
  | ruled(Spelling, accepted: Value)  // It rejects the other values.

type OldSteps = List<OldStep> where it.size <= 8

// The rows that the first release saved for these steps. Two submissions then disagree under each
// spelling that they haven't yet used.
fn old_catalog(spellings: [Str], steps: OldSteps) -> List<Sql> {
  var all_steps: List<OldStep> = steps
  for spelling in 0..spelling_count {
    for id in 1..=2 { all_steps.push(:claimed(id, spelling, id - 1)) }
  }

  var inserts: List<Sql> = [two_submissions]
  for step in all_steps {
    match step {
      :claimed(id, spelling, value) => inserts.push("""
        insert into claim (submission_id, property, value)
        values ({id}, {spellings[spelling]}, {values[value]}) on conflict do nothing
        """)
      :ruled(spelling, value) => {
        (property, accepted) = (spellings[spelling], values[value])
        rejected = values.filter(other => other != accepted)
        inserts.push(
          "update claim set is_overruled = (value <> {accepted}) where property = {property}"
        )
        inserts.push("update ruling set is_current = false where property = {property}")
        inserts.push("""
          insert into ruling (entry_id, editor_id, property, accepted, rejected, reason)
          values (1, 1, {property}, {accepted}, {rejected}::text[], 'Checked by hand.')
          """)
      }
    }
  }

  inserts
}

test "an editor can settle each conflict that an upgrade leaves, as it's listed" (steps: OldSteps) {
  set_time_limit(5m)
  spelled = each(class_group, r_of_7, class_number)
  after_upgrade(old_catalog(spelled.spellings, steps), () => {
    conflicts = admin().get("/conflicts")
    for i in 0..conflicts.int_at("items.size") {
      var rejected = json.decode<List<Text>>(conflicts.json_at("items.{i}.values"))
      (property, accepted) = (conflicts.text_at("items.{i}.property"), rejected.remove(0))
      expect rule(admin(), 1, property, accepted, rejected).text_at("property") == property
    }

    expect open_conflicts(admin()) == "[]"
  })
}

test "an upgrade keeps every claim and ruling, and brings their spellings together" (
  steps: OldSteps,
) {
  set_time_limit(5m)
  spelled = each(class_group, r_of_7)
  after_upgrade(old_catalog(spelled.spellings, steps), () => {
    expect test_db.rows("select id from claim").size == 2 * spelling_count
    expect test_db.rows("select id from claim where property = {spelled.listed}").size == 2

    rulings = admin().get("/entries/1/rulings")
    count = steps.count(step => step is :ruled(_, _))
    expect rulings.int_at("items.size") == count
    for i in 0..count {
      expect rulings.text_at("items.{i}.property") == spelled.listed
      expect rulings.json_at("items.{i}.is_current") == "{i == count - 1}"
    }
  })
}

test "after an upgrade, a claim is accepted just if a current ruling has its words" (
  steps: OldSteps,
) {
  set_time_limit(5m)
  spelled = each(class_group, r_of_7)
  after_upgrade(old_catalog(spelled.spellings, steps), () => {
    accepted = test_db.rows("select property, accepted from ruling where is_current")
    claims = admin().get("/entries/1/claims")
    for i, standing in standings(admin(), 1) {
      words = ["property", "value"].map(field => some(claims.text_at("items.{i}.{field}")))
      expect (standing == "accepted") == accepted.has(words)
    }
  })
}

// Each list of one to three different items, in each order.
fn arrangements(items: [Text]) -> List<List<Text>> {
  var found = List<List<Text>>()
  for a in items {
    found.push([a])
    for b in items.filter(item => item != a) {
      found.push([a, b])
      for c in items.filter(item => item != a and item != b) { found.push([a, b, c]) }
    }
  }

  found
}

test "an upgrade gives exactly one of a submission's spellings the normal one, whichever it has" {
  set_time_limit(5m)

  // A space goes at the _, and an invisible character may go at the *.
  (pattern, listed) = each(
    ("class_num*ber", "class number"),
    ("class*_*number", "class number"),
    ("r_*(7)", "r(7)"),
    ("r*_(7)", "r(7)"),
  )

  spellings = [" ", "\u{a0}", "\u{2009}"].flat_map(space => {
    ["", "\u{ad}", "\u{2}"].map(invisible => pattern.replace("_", space).replace("*", invisible))
  })

  // Each is the claims of one submission.
  saved = arrangements(spellings)
  ids = List.filled_by(saved.size, i => List.filled(saved[i].size, Int(i + 1))).flat_map(ids => ids)
  properties = saved.flat_map(own => own)
  rows: Sql = """
    insert into submission (entry_id, member_id, a, b, c, p, q, r, s)
    select 1, 1, 1, 0, 1, 1, 0, 0, 1 from generate_series(3, {saved.size}::int)
    """

  claims: Sql = """
    insert into claim (submission_id, property, value)
    select unnest({ids}::bigint[]), unnest({properties}::text[]), '1'
    """

  after_upgrade([two_submissions, rows, claims], () => {
    upgraded =
      test_db.rows("select submission_id, property from claim order by id").chunks_by(row => row[0])
    expect upgraded.size == saved.size
    for i, own in upgraded {
      expect own.size == saved[i].size
      expect (saved[i], own.count(row => row[1] == listed)) == (saved[i], 1)
      if saved[i].find(listed) is some(at) { expect own[at][1] == listed }
    }
  })
}
