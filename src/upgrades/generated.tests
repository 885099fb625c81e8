// Upgrades of generated catalogs, such as the first release could have saved.
import json
import keys
import server/scenarios
import server/test_db
import ../scenes { admin, open_conflicts, rule, server_keys, standings }
import ./catalogs { Catalog, OldClaim, OldRuling, upgrade_from }

with scenarios, Keys, keys.KeyChecks = server_keys()

const spelling_count = 4

// A property as it's listed today, and spellings of it that the first release kept apart.
data Property { listed: Str, spellings: [Str; spelling_count] }

const class_group = Property {
  listed: "class group",
  spellings: ["class group", "class\u{a0}group", "class gr\u{ad}oup", "class\u{2009}group"],
}

const r_of_7 = Property {
  listed: "r(7)",
  spellings: ["r (7)", "r( 7 )", "r\u{a0}(7)", "r \u{ad}(7)"],
}

const class_number = Property {
  listed: "class number",
  spellings: ["class number", "class\u{a0}number", "class num\u{ad}ber", "class\u{2009}number"],
}

const values: [Str] = ["C4", "C2 x C2", "C2\u{a0}x C2"]

type Spelling = Int where 0 <= it < spelling_count
type Value = Int where 0 <= it < values.size
type SubmissionId = Int where 1 <= it <= 2

type OldStep =
  | claimed(SubmissionId, Spelling, Value)
  | ruled(Spelling, accepted: Value)  // It rejects the other values.

type OldSteps = List<OldStep> where it.size <= 8

// What the first release saved for these steps. Two submissions then disagree under each
// spelling that they haven't yet used.
fn old_catalog(spellings: [Str], steps: OldSteps) -> Catalog {
  var all_steps: List<OldStep> = steps
  for spelling in 0..spelling_count {
    for id in 1..=2 { all_steps.push(:claimed(id, spelling, id - 1)) }
  }

  var saved = Catalog {}
  for step in all_steps {
    match step {
      :claimed(id, spelling, value) => {
        property = spellings[spelling]
        if saved.claims.any(one => one.submission_id == id and one.property == property) {
          continue
        }

        saved.claims.push(OldClaim(id, property, values[value]))
      }
      :ruled(spelling, value) => {
        (property, accepted) = (spellings[spelling], values[value])
        rejected = values.filter(other => other != accepted).map(other => Text(other))
        saved.rulings.push(OldRuling(property, accepted, rejected))
        for edit one in saved.claims {
          if one.property == property { one.is_overruled = one.value != accepted }
        }
      }
    }
  }

  saved
}

test "an editor can settle each conflict that an upgrade leaves, as it's listed" (steps: OldSteps) {
  set_time_limit(5m)
  spelled = each(class_group, r_of_7, class_number)
  upgrade_from(:first, old_catalog(spelled.spellings, steps), () => {
    conflicts = admin().get("/conflicts")
    for i in 0..conflicts.int_at("items.size") {
      var rejected = json.decode<List<Text>>(conflicts.json_at("items.{i}.values"))
      (property, accepted) = (conflicts.text_at("items.{i}.property"), rejected.remove(0))
      expect rule(admin(), 1, property, accepted, rejected).text_at("property") == property
    }

    expect open_conflicts(admin()) == "[]"
  })
}

test "an upgrade keeps every claim and ruling, and brings their spellings together" (
  steps: OldSteps,
) {
  set_time_limit(5m)
  spelled = each(class_group, r_of_7)
  upgrade_from(:first, old_catalog(spelled.spellings, steps), () => {
    expect test_db.rows("select id from claim").size == 2 * spelling_count
    expect test_db.rows("select id from claim where property = {spelled.listed}").size == 2

    rulings = admin().get("/entries/1/rulings")
    count = steps.count(step => step is :ruled(_, _))
    expect rulings.int_at("items.size") == count
    for i in 0..count {
      expect rulings.text_at("items.{i}.property") == spelled.listed
      expect rulings.json_at("items.{i}.is_current") == "{i == count - 1}"
    }
  })
}

test "after an upgrade, a claim is accepted just if a current ruling has its words" (
  steps: OldSteps,
) {
  set_time_limit(5m)
  spelled = each(class_group, r_of_7)
  upgrade_from(:first, old_catalog(spelled.spellings, steps), () => {
    accepted = test_db.rows("select property, accepted from ruling where is_current")
    claims = admin().get("/entries/1/claims")
    for i, standing in standings(admin(), 1) {
      words = ["property", "value"].map(field => some(claims.text_at("items.{i}.{field}")))
      expect (standing == "accepted") == accepted.has(words)
    }
  })
}

// Each list of one to three different items, in each order.
fn arrangements(items: [Text]) -> List<List<Text>> {
  var found = List<List<Text>>()
  for a in items {
    found.push([a])
    for b in items.filter(item => item != a) {
      found.push([a, b])
      for c in items.filter(item => item != a and item != b) { found.push([a, b, c]) }
    }
  }

  found
}

test "an upgrade gives exactly one of a submission's spellings the normal one, whichever it has" {
  set_time_limit(5m)

  // A space goes at the _, and an invisible character may go at the *.
  (pattern, listed) = each(
    ("class_num*ber", "class number"),
    ("class*_*number", "class number"),
    ("r_*(7)", "r(7)"),
    ("r*_(7)", "r(7)"),
  )

  spellings = [" ", "\u{a0}", "\u{2009}"].flat_map(space => {
    ["", "\u{ad}", "\u{2}"].map(invisible => pattern.replace("_", space).replace("*", invisible))
  })

  // Each is the claims of one submission.
  saved = arrangements(spellings)
  var catalog = Catalog { submissions: List.filled(saved.size, 1) }
  for i, own in saved {
    for property in own { catalog.claims.push(OldClaim(i + 1, property, "1")) }
  }

  upgrade_from(:first, catalog, () => {
    upgraded =
      test_db.rows("select submission_id, property from claim order by id").chunks_by(row => row[0])
    expect upgraded.size == saved.size
    for i, own in upgraded {
      expect own.size == saved[i].size
      expect (saved[i], own.count(row => row[1] == listed)) == (saved[i], 1)
      if saved[i].find(listed) is some(at) { expect own[at][1] == listed }
    }
  })
}
