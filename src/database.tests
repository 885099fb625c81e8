import json
import keys
import sql
import unicode
import server/db { Schema }
import server/scenarios { kill, start }
import server/test_db
import ./main
import ./scenes {
  admin, characters, column, invisible_ranges, invisibles, open_conflicts, rule, server_keys,
  standings,
}
import ./spelling { normal_property }

with scenarios, Keys, keys.KeyChecks = server_keys()

// Starts the server on rows from the first release, whose last step was "create_ruling".
fn after_upgrade(inserts: [Sql], scene: fn()) {
  test_db.run(main.main, Migrations.steps[..17], inserts: inserts, scene)
}

const two_submissions: Sql = """
  insert into entry (reduced_a, reduced_b, reduced_c) values (1, 0, 1);
  insert into submission (entry_id, member_id, a, b, c, p, q, r, s)
  values (1, 1, 1, 0, 1, 1, 0, 0, 1), (1, 1, 1, 0, 1, 1, 0, 0, 1)
  """

const with_odd_spaces: Sql = """
  insert into claim (submission_id, property, value)
  values (1, 'class number', '1'), (2, 'class\u{a0}number', '1 \u{2009}or 2'),
    (1, 'class group', 'C1'), (1, 'class\u{a0}group', 'C1');
  insert into ruling (entry_id, editor_id, property, accepted, rejected, reason)
  values (1, 1, 'class group', 'C2', array[]::text[], 'First'),
    (1, 1, 'class\u{a0}group', 'C1', array[]::text[], 'Second')
  """

test "claims and rulings that were saved with odd spaces meet the others" {
  after_upgrade([two_submissions, with_odd_spaces], () => {
    expect open_conflicts(admin())
      == `[{"entry_id":1,"property":"class number","values":["1","1 or 2"],`
        + `"written":["class number"],"computed":"1"}]`
    entry = admin().get("/entries/1")
    expect entry.int_at("claims.items.size") == 4
    expect entry.text_at("claims.items.2.standing") == "accepted"
    expect entry.json_at("rulings.items.0.is_current") == "false"
  })
}

// Each submission spells one property in two ways, so the second claims can't be respaced.
const with_both_spellings: Sql = """
  insert into claim (submission_id, property, value)
  values (1, 'class group', 'C1'), (1, 'class\u{a0}group', 'C1'),
    (2, 'class group', 'C1'), (2, 'class\u{a0}group', 'C2')
  """

test "an editor can settle a conflict between claims that kept an odd spelling" {
  after_upgrade([two_submissions, with_both_spellings], () => {
    listed = admin().get("/conflicts").text_at("items.0.property")
    expect rule(admin(), 1, listed, "C1", ["C2"]).status() == 201
    expect open_conflicts(admin()) == "[]"
  })
}

test "a saved claim is quoted as it was listed" {
  after_upgrade([two_submissions, with_both_spellings], () => {
    expect column(admin().get("/entries/1/claims"), "written")
      == ["class group", "class\u{a0}group", "class group", "class\u{a0}group"]
  })
}

test "a property that was saved with invisible characters meets one without them" {
  (plain, pasted) = each(
    ("class group", "{invisibles()} class {invisibles()} group {invisibles()}"),
    ("période", "pe\u{ad}\u{301}riode"),
  )

  // Until there was an upgrade for control characters, they were what was visible in a mix of both.
  (controls, others) = ("\u{1}\u{9f}", invisibles().replace("\u{1}\u{9f}", ""))
  claims: Sql = """
    insert into claim (submission_id, property, value)
    values (1, {plain}, '1'), (2, {pasted}, '2'), (2, {others}, '3'), (2, {controls}, '3'),
      (1, {invisibles()}, '3')
    """

  after_upgrade([two_submissions, claims], () => {
    expect admin().get("/conflicts").text_at("items.0.property") == plain
    expect column(admin().get("/entries/1/claims"), "property")[2..] == [others, controls, controls]
  })
}

// ## Spaces beside punctuation

// Starts the server on rows from the last release in which those counted. Its last step was
// "restore_accepted_claims".
fn after_spacing_upgrade(inserts: [Sql], scene: fn()) {
  test_db.run(main.main, Migrations.steps[..37], inserts: inserts, scene)
}

const with_hidden_conflict: Sql =
  "insert into claim (submission_id, property, value) values (1, 'r(7)', '4'), (2, 'r (7)', '2')"

test "saved claims that a space kept apart are in conflict" {
  after_spacing_upgrade([two_submissions, with_hidden_conflict], () => {
    listed = admin().get("/entries/1/claims")
    expect column(listed, "standing") == ["disputed", "disputed"]
    expect column(listed, "property") == ["r(7)", "r(7)"]
    expect column(listed, "written") == ["r(7)", "r (7)"]
  })
}

const with_extra_claims: Sql = """
  insert into claim (submission_id, property, value)
  values (1, 'r (7)', '0'), (1, 'r(7)', '4'), (2, 'r( 7)', '4'), (2, 'r (7)', '2'),
    (1, 'r\u{2009}(5)', '0'), (1, 'r\u{a0}(5)', '0')
  """

test "a submission's oldest claim gets the normal spelling if it's free, and the rest keep theirs" {
  after_spacing_upgrade([two_submissions, with_extra_claims], () => {
    expect column(admin().get("/entries/1/claims"), "property")
      == ["r (7)", "r(7)", "r(7)", "r (7)", "r(5)", "r\u{a0}(5)"]
    expect column(admin().get("/conflicts"), "property") == ["r (7)"]
    expect rule(admin(), 1, "r (7)", "0", ["2"]).text_at("property") == "r (7)"
    expect open_conflicts(admin()) == "[]"
  })
}

// The migration has the rule in SQL, and the server has it in Stet.
fn expect_respelled_as_new(typed: [Text]) {
  saved =
    List.filled_by(typed.size, i => unicode.name_key(unicode.words("{i} {typed[i]}").join(" ")))
  rows: Sql = """
    insert into claim (submission_id, property, value) select 1, unnest({saved}::text[]), '(1, 0)'
    """

  after_spacing_upgrade([two_submissions, rows], () => {
    listed = admin().get("/entries/1/claims")
    expect column(listed, "property") == saved.map(property => normal_property(property))
    expect column(listed, "written") == saved
    expect column(listed, "value").all(value => value == "(1, 0)")
  })
}

test "a saved property loses its spaces beside the same ASCII characters as a new one" {
  expect_respelled_as_new(List.filled_by(94, i => "a {Char(u8(33 + i))} b"))
}

const pieces: [Str] = [" ", "a", "7", "(", " = ", "\\", "χ", "−", "\u{338}", "\u{301}", "\u{37e}"]

type Piece = Int where 0 <= it < pieces.size

test "any saved property gets the spelling that a new one would" (drawn: [[Piece; 8]; 10]) {
  set_time_limit(5m)
  expect_respelled_as_new(drawn.map(one => one.map(piece => pieces[piece]).join("")))
}

// ## Computed values

// Starts the server on rows from the last release that checked no claims. Its last step was
// "ruling_words_are_final". Each entry has one submission, with the same id.
fn after_checking_upgrade(entries: Sql, rest: Sql, scene: fn()) {
  submissions: Sql = """
    insert into submission (entry_id, member_id, a, b, c, p, q, r, s)
    select id, 1, reduced_a, reduced_b, reduced_c, 1, 0, 0, 1 from entry order by id
    """

  test_db.run(main.main, Migrations.steps[..44], inserts: [entries, submissions, rest], scene)
}

const of_minus_23: Sql =
  "insert into entry (reduced_a, reduced_b, reduced_c) values (1, 1, 6), (2, 1, 3)"

test "a saved claim is checked, and a saved ruling still has the last word" {
  saved: Sql = """
    insert into claim (submission_id, property, written, value)
    values (1, 'class number', 'class number', '2'), (2, 'class number', 'class number', '2');
    insert into ruling (entry_id, editor_id, property, accepted, rejected, reason)
    values (2, 1, 'class number', '2', array[]::text[], 'Up to mirror images')
    """

  after_checking_upgrade(of_minus_23, saved, () => {
    for _ in 0..2 {
      expect standings(admin(), 1) == ["disputed"] and standings(admin(), 2) == ["accepted"]
      for id in 1..=2 {
        expect column(admin().get("/entries/{id}/claims"), "computed") == ["3"]
      }

      expect column(admin().get("/conflicts"), "entry_id") == ["1"]
      kill()
      start([])
    }
  })
}

test "each saved claim gets its own entry's value, unless it has none or is an extra one" {
  entries: Sql = """
    insert into entry (reduced_a, reduced_b, reduced_c)
    values (1, 1, 6), (2, 2, 2), (1, 0, 3), (2, 1, 3), (1, 1, 25000001), (1, 0, 25000000)
    """

  saved: Sql = """
    insert into claim (submission_id, property, written, value)
    select id, property, property, '7'
    from submission, unnest(array['class number', 'order', 'class\u{a0}number']) property
    order by id, property
    """

  after_checking_upgrade(entries, saved, () => {
    for i, expected in [
      [`"3"`, "null", `"1"`],
      ["null", "null", "null"],
      [`"1"`, "null", `"1"`],
      [`"3"`, "null", `"3"`],
      ["null", "null", "null"],
      [`"2000"`, "null", `"1"`],
    ] {
      listed = admin().get("/entries/{i + 1}/claims")
      for k, computed in expected {
        expect listed.json_at("items.{k}.computed") == computed
        expect (listed.text_at("items.{k}.standing") == "disputed") == (computed != "null")
      }
    }
  })
}

// ## Claims that were left without the normal spelling

// Starts the server on rows from the last release that left some. Its last step was
// "claim_is_checked".
fn after_respelling_upgrade(inserts: [Sql], scene: fn()) {
  // That release had no way to save a claim on the class number without this.
  computed: Sql = "insert into computed_value values (1, 'class number', '3')"
  all: List<Sql> = [two_of_minus_23, computed] + inserts
  test_db.run(main.main, Migrations.steps[..46], inserts: all, scene)
}

const two_of_minus_23: Sql = """
  insert into entry (reduced_a, reduced_b, reduced_c) values (1, 1, 6);
  insert into submission (entry_id, member_id, a, b, c, p, q, r, s)
  values (1, 1, 1, 1, 6, 1, 0, 0, 1), (1, 1, 1, 1, 6, 1, 0, 0, 1)
  """

// A claim that's listed as it was written.
fn saved_claim(submission_id: Int, property: Str, value: Str) -> Sql {
  """
    insert into claim (submission_id, property, written, value)
    values ({submission_id}, {property}, {property}, {value})
    """
}

fn expect_older_is_in_conflict() {
  listed = admin().get("/entries/1/claims")
  expect column(listed, "property") == ["class number", "class\u{2009}number", "class number"]
  expect column(listed, "written") == ["class\u{a0}number", "class\u{2009}number", "class number"]
  expect column(listed, "standing") == ["disputed", "undisputed", "disputed"]
  expect listed.text_at("items.0.computed") == "3"

  conflicts = admin().get("/conflicts")
  expect conflicts.int_at("items.size") == 1 and conflicts.json_at("items.0.values") == `["2","3"]`
}

test "of two claims with different odd spaces, the older gets the normal spelling" {
  claims: Sql = """
    insert into claim (submission_id, property, value)
    values (1, 'class\u{a0}number', '2'), (1, 'class\u{2009}number', '2'), (2, 'class number', '3')
    """

  after_upgrade([two_of_minus_23, claims], () => expect_older_is_in_conflict())
}

test "the older gets it even if an earlier upgrade passed both over" {
  claims = [
    saved_claim(1, "class\u{a0}number", "2"),
    saved_claim(1, "class\u{2009}number", "2"),
    saved_claim(2, "class number", "3"),
  ]

  after_respelling_upgrade(claims, () => expect_older_is_in_conflict())
}

test "saved claims that a control character kept apart are in conflict" {
  written: List<Text> = ["class number", "class num\u{2}ber", "class\u{1} number", "\u{2}"]
  claims = [
    saved_claim(1, written[0], "3"),
    saved_claim(2, written[1], "2"),
    saved_claim(2, written[2], "4"),
    saved_claim(2, written[3], "1"),
  ]

  after_respelling_upgrade(claims, () => {
    listed = admin().get("/entries/1/claims")
    expect column(listed, "property") == ["class number", "class number", written[2], written[3]]
    expect column(listed, "standing") == ["disputed", "disputed", "undisputed", "undisputed"]
    expect column(listed, "written") == written and listed.text_at("items.1.computed") == "3"

    conflicts = admin().get("/conflicts")
    expect conflicts.int_at("items.size") == 1
      and conflicts.json_at("items.0.values") == `["2","3"]`
  })
}

test "a saved property with nothing visible keeps its spelling, and can be ruled on" {
  blank = each(invisibles(), "\u{2} \u{3}", "\u{2}\u{a0}\u{ad}")
  after_respelling_upgrade([saved_claim(1, blank, "1"), saved_claim(2, blank, "2")], () => {
    expect column(admin().get("/conflicts"), "property") == [blank]
    expect rule(admin(), 1, blank, "1", ["2"]).text_at("property") == blank
    expect standings(admin(), 1) == ["accepted", "overruled"]
  })
}

test "the normal spelling goes to the claim that has it, or else the oldest, with extras last" {
  (saved, winner) = each<(List<Text>, Int)>(
    (["a\u{2} b", "a b"], 1),
    (["a \u{3}b", "a\u{2} b"], 0),
    (["a\u{2}\u{a0}b", "a\u{2} b"], 1),

    // The first is an extra one whose main claim was deleted.
    (["a\u{a0}b", "a\u{2} b"], 1),

    // The first should have had it since the first upgrade.
    (["a\u{a0}b", "a\u{2009}b", "a\u{2} b"], 0),
  )

  after_respelling_upgrade(saved.map(property => saved_claim(1, property, "1")), () => {
    var expected = copy saved
    expected[winner] = "a b"
    expect column(admin().get("/entries/1/claims"), "property") == expected
  })
}

// Each is saved as a property of its own, so none has to stay as an extra one.
fn expect_given_normal_spelling(typed: [Text]) {
  saved = List.filled_by(typed.size, i => unicode.name_key("{i}x{typed[i]}"))
  rows: Sql = """
    insert into claim (submission_id, property, written, value)
    select 1, property, property, property from unnest({saved}::text[]) property
    """

  after_respelling_upgrade([rows], () => {
    upgraded = test_db.rows("select property, written, value from claim order by id")
    expect upgraded.size == saved.size
    for i, words in saved {
      expect upgraded[i] == [some(normal_property(words)), some(words), some(words)]
    }
  })
}

test "a saved property loses the same characters as a new one" {
  set_time_limit(2m)
  near_ranges = invisible_ranges().flat_map(range => {
    characters(max(Int(range[0]) - 1, 1), Int(range[range.size - 1]) + 1)
  })

  // The first release split properties at ASCII's other spaces, so none was ever saved.
  saveable = near_ranges.filter(c => not "\t\n\u{c}\r".chars.has(c))
  expect_given_normal_spelling(saveable.map(c => "{c}x"))
}

const odd_pieces: [Str] = [
  " ",
  "\u{a0}",
  "\u{ad}",
  "\u{2}",
  "\u{9d}",
  "e",
  "(",
  "=",
  "\u{338}",
  "\u{301}",
  "\u{37e}",
]

type OddPiece = Int where 0 <= it < odd_pieces.size

test "any mix of spaces, invisible characters and marks is respelled as a new property is" (
  drawn: [[OddPiece; 8]; 20],
) {
  set_time_limit(5m)
  expect_given_normal_spelling(drawn.map(one => one.map(piece => odd_pieces[piece]).join("")))
}

// ## Any catalog that the first release saved

const spelling_count = 4

// A property as it's listed today, and spellings of it that the first release kept apart.
data Property { listed: Str, spellings: [Str; spelling_count] }

const class_group = Property {
  listed: "class group",
  spellings: ["class group", "class\u{a0}group", "class gr\u{ad}oup", "class\u{2009}group"],
}

const r_of_7 = Property {
  listed: "r(7)",
  spellings: ["r (7)", "r( 7 )", "r\u{a0}(7)", "r \u{ad}(7)"],
}

const class_number = Property {
  listed: "class number",
  spellings: ["class number", "class\u{a0}number", "class num\u{ad}ber", "class\u{2009}number"],
}

const values: [Str] = ["C4", "C2 x C2", "C2\u{a0}x C2"]

type Spelling = Int where 0 <= it < spelling_count
type Value = Int where 0 <= it < values.size
type SubmissionId = Int where 1 <= it <= 2

type OldStep =
  | claimed(SubmissionId, Spelling, Value)
  | ruled(Spelling, accepted: Value)  // It rejects the other values.

type OldSteps = List<OldStep> where it.size <= 8

// The rows that the first release saved for these steps. Two submissions then disagree under each
// spelling that they haven't yet used.
fn old_catalog(spellings: [Str], steps: OldSteps) -> List<Sql> {
  var all_steps: List<OldStep> = steps
  for spelling in 0..spelling_count {
    for id in 1..=2 { all_steps.push(:claimed(id, spelling, id - 1)) }
  }

  var inserts: List<Sql> = [two_submissions]
  for step in all_steps {
    match step {
      :claimed(id, spelling, value) => inserts.push("""
        insert into claim (submission_id, property, value)
        values ({id}, {spellings[spelling]}, {values[value]}) on conflict do nothing
        """)
      :ruled(spelling, value) => {
        (property, accepted) = (spellings[spelling], values[value])
        rejected = values.filter(other => other != accepted)
        inserts.push(
          "update claim set is_overruled = (value <> {accepted}) where property = {property}"
        )
        inserts.push("update ruling set is_current = false where property = {property}")
        inserts.push("""
          insert into ruling (entry_id, editor_id, property, accepted, rejected, reason)
          values (1, 1, {property}, {accepted}, {rejected}::text[], 'Checked by hand.')
          """)
      }
    }
  }

  inserts
}

test "an editor can settle each conflict that an upgrade leaves, as it's listed" (steps: OldSteps) {
  set_time_limit(5m)
  spelled = each(class_group, r_of_7, class_number)
  after_upgrade(old_catalog(spelled.spellings, steps), () => {
    conflicts = admin().get("/conflicts")
    for i in 0..conflicts.int_at("items.size") {
      var rejected = json.decode<List<Text>>(conflicts.json_at("items.{i}.values"))
      (property, accepted) = (conflicts.text_at("items.{i}.property"), rejected.remove(0))
      expect rule(admin(), 1, property, accepted, rejected).text_at("property") == property
    }

    expect open_conflicts(admin()) == "[]"
  })
}

test "an upgrade keeps every claim and ruling, and brings their spellings together" (
  steps: OldSteps,
) {
  set_time_limit(5m)
  spelled = each(class_group, r_of_7)
  after_upgrade(old_catalog(spelled.spellings, steps), () => {
    expect test_db.rows("select id from claim").size == 2 * spelling_count
    expect test_db.rows("select id from claim where property = {spelled.listed}").size == 2

    rulings = admin().get("/entries/1/rulings")
    count = steps.count(step => step is :ruled(_, _))
    expect rulings.int_at("items.size") == count
    for i in 0..count {
      expect rulings.text_at("items.{i}.property") == spelled.listed
      expect rulings.json_at("items.{i}.is_current") == "{i == count - 1}"
    }
  })
}

test "after an upgrade, a claim is accepted just if a current ruling has its words" (
  steps: OldSteps,
) {
  set_time_limit(5m)
  spelled = each(class_group, r_of_7)
  after_upgrade(old_catalog(spelled.spellings, steps), () => {
    accepted = test_db.rows("select property, accepted from ruling where is_current")
    claims = admin().get("/entries/1/claims")
    for i, standing in standings(admin(), 1) {
      words = ["property", "value"].map(field => some(claims.text_at("items.{i}.{field}")))
      expect (standing == "accepted") == accepted.has(words)
    }
  })
}

// Each list of one to three different items, in each order.
fn arrangements(items: [Text]) -> List<List<Text>> {
  var found = List<List<Text>>()
  for a in items {
    found.push([a])
    for b in items.filter(item => item != a) {
      found.push([a, b])
      for c in items.filter(item => item != a and item != b) { found.push([a, b, c]) }
    }
  }

  found
}

test "an upgrade gives exactly one of a submission's spellings the normal one, whichever it has" {
  set_time_limit(5m)

  // A space goes at the _, and an invisible character may go at the *.
  (pattern, listed) = each(
    ("class_num*ber", "class number"),
    ("class*_*number", "class number"),
    ("r_*(7)", "r(7)"),
    ("r*_(7)", "r(7)"),
  )

  spellings = [" ", "\u{a0}", "\u{2009}"].flat_map(space => {
    ["", "\u{ad}", "\u{2}"].map(invisible => pattern.replace("_", space).replace("*", invisible))
  })

  // Each is the claims of one submission.
  saved = arrangements(spellings)
  ids = List.filled_by(saved.size, i => List.filled(saved[i].size, Int(i + 1))).flat_map(ids => ids)
  properties = saved.flat_map(own => own)
  rows: Sql = """
    insert into submission (entry_id, member_id, a, b, c, p, q, r, s)
    select 1, 1, 1, 0, 1, 1, 0, 0, 1 from generate_series(3, {saved.size}::int)
    """

  claims: Sql = """
    insert into claim (submission_id, property, value)
    select unnest({ids}::bigint[]), unnest({properties}::text[]), '1'
    """

  after_upgrade([two_submissions, rows, claims], () => {
    upgraded =
      test_db.rows("select submission_id, property from claim order by id").chunks_by(row => row[0])
    expect upgraded.size == saved.size
    for i, own in upgraded {
      expect own.size == saved[i].size
      expect (saved[i], own.count(row => row[1] == listed)) == (saved[i], 1)
      if saved[i].find(listed) is some(at) { expect own[at][1] == listed }
    }
  })
}
