// How an upgrade respells saved claims, and which of them it leaves as extra ones.
import keys
import unicode
import server/scenarios
import server/test_db
import ../database { Release }
import ../scenes {
  admin, characters, column, invisible_ranges, invisibles, make_claim, open_conflicts, rule,
  server_keys, standings,
}
import ../spelling { normal_property }
import ./catalogs { Catalog, OldClaim, OldRuling, upgrade_from }

with scenarios, Keys, keys.KeyChecks = server_keys()

// That field of each of entry 1's claims.
fn listed(field: Str) -> List<Text> { column(admin().get("/entries/1/claims"), field) }

fn expect_one_conflict(values: Str) {
  conflicts = admin().get("/conflicts")
  expect conflicts.int_at("items.size") == 1 and conflicts.json_at("items.0.values") == values
}

// ## Spellings that were apart now meet

test "claims and rulings that were saved with odd spaces meet the others" {
  saved = Catalog {
    entries: [(1, 0, 1)],
    claims: [
      OldClaim(1, "class number", "1"),
      OldClaim(2, "class\u{a0}number", "1 \u{2009}or 2"),
      OldClaim(1, "class group", "C1"),
      OldClaim(1, "class\u{a0}group", "C1"),
    ],
    rulings: [OldRuling("class group", "C2"), OldRuling("class\u{a0}group", "C1")],
  }

  upgrade_from(:first, saved, () => {
    expect open_conflicts(admin())
      == `[{"entry_id":1,"property":"class number","values":["1","1 or 2"],`
        + `"written":["class number"],"computed":"1"}]`
    entry = admin().get("/entries/1")
    expect entry.int_at("claims.items.size") == 4
    expect entry.text_at("claims.items.2.standing") == "accepted"
    expect entry.json_at("rulings.items.0.is_current") == "false"
  })
}

test "a property that was saved with invisible characters meets one without them" {
  (plain, pasted) = each(
    ("class group", "{invisibles()} class {invisibles()} group {invisibles()}"),
    ("période", "pe\u{ad}\u{301}riode"),
  )

  // Until there was an upgrade for control characters, they were what was visible in a mix of both.
  (controls, others) = ("\u{1}\u{9f}", invisibles().replace("\u{1}\u{9f}", ""))
  claims = [
    OldClaim(1, plain, "1"),
    OldClaim(2, pasted, "2"),
    OldClaim(2, others, "3"),
    OldClaim(2, controls, "3"),
    OldClaim(1, invisibles(), "3"),
  ]

  upgrade_from(:first, Catalog { claims }, () => {
    expect admin().get("/conflicts").text_at("items.0.property") == plain
    expect listed("property")[2..] == [others, controls, controls]
  })
}

test "saved claims that a space kept apart are in conflict" {
  saved = Catalog { claims: [OldClaim(1, "r(7)", "4"), OldClaim(2, "r (7)", "2")] }
  upgrade_from(:invisibles_ignored, saved, () => {
    expect listed("standing") == ["disputed", "disputed"]
    expect listed("property") == ["r(7)", "r(7)"]
    expect listed("written") == ["r(7)", "r (7)"]
  })
}

test "saved claims that a control character kept apart are in conflict" {
  written: List<Text> = ["class number", "class num\u{2}ber", "class\u{1} number", "\u{2}"]
  claims = [
    OldClaim(1, written[0], "3"),
    OldClaim(2, written[1], "2"),
    OldClaim(2, written[2], "4"),
    OldClaim(2, written[3], "1"),
  ]

  upgrade_from(:claims_checked, Catalog { claims }, () => {
    expect listed("property") == ["class number", "class number", written[2], written[3]]
    expect listed("standing") == ["disputed", "disputed", "undisputed", "undisputed"]
    expect listed("written") == written
    expect admin().get("/entries/1/claims").text_at("items.1.computed") == "3"
    expect_one_conflict(`["2","3"]`)
  })
}

test "a saved property with nothing visible keeps its spelling, and can be ruled on" {
  blank = each(invisibles(), "\u{2} \u{3}", "\u{2}\u{a0}\u{ad}")
  saved = Catalog { claims: [OldClaim(1, blank, "1"), OldClaim(2, blank, "2")] }
  upgrade_from(:claims_checked, saved, () => {
    expect column(admin().get("/conflicts"), "property") == [blank]
    expect rule(admin(), 1, blank, "1", ["2"]).text_at("property") == blank
    expect standings(admin(), 1) == ["accepted", "overruled"]
  })
}

// This is an exception to rule 6 of NOTES.md.
test "an upgrade doesn't go back to what was written, but its author can claim it again" {
  typed = "a =\u{2}\u{338} b"
  saved = Catalog { claims: [OldClaim(1, typed, "1"), OldClaim(2, "a ≠ b", "2")] }
  upgrade_from(:invisibles_ignored, saved, () => {
    expect listed("property") == ["a≠ b", "a ≠ b"] and listed("written")[0] == typed
    expect open_conflicts(admin()) == "[]"

    _ = (admin().delete("/claims/1"), make_claim(admin(), 1, typed, "1"))
    expect_one_conflict(`["1","2"]`)
  })
}

// ## Extra claims

// Each submission spells one property in two ways, so the second claims can't be respaced.
const with_both_spellings = Catalog {
  claims: [
    OldClaim(1, "class group", "C1"),
    OldClaim(1, "class\u{a0}group", "C1"),
    OldClaim(2, "class group", "C1"),
    OldClaim(2, "class\u{a0}group", "C2"),
  ],
}

test "an editor can settle a conflict between claims that kept an odd spelling" {
  upgrade_from(:first, with_both_spellings, () => {
    property = admin().get("/conflicts").text_at("items.0.property")
    expect rule(admin(), 1, property, "C1", ["C2"]).status() == 201
    expect open_conflicts(admin()) == "[]"
  })
}

test "a saved claim is quoted as it was listed" {
  upgrade_from(:first, with_both_spellings, () => {
    expect listed("written")
      == ["class group", "class\u{a0}group", "class group", "class\u{a0}group"]
  })
}

test "a submission's oldest claim gets the normal spelling if it's free, and the rest keep theirs" {
  claims = [
    OldClaim(1, "r (7)", "0"),
    OldClaim(1, "r(7)", "4"),
    OldClaim(2, "r( 7)", "4"),
    OldClaim(2, "r (7)", "2"),
    OldClaim(1, "r\u{2009}(5)", "0"),
    OldClaim(1, "r\u{a0}(5)", "0"),
  ]

  upgrade_from(:invisibles_ignored, Catalog { claims }, () => {
    expect listed("property") == ["r (7)", "r(7)", "r(7)", "r (7)", "r(5)", "r\u{a0}(5)"]
    expect column(admin().get("/conflicts"), "property") == ["r (7)"]
    expect rule(admin(), 1, "r (7)", "0", ["2"]).text_at("property") == "r (7)"
    expect open_conflicts(admin()) == "[]"
  })
}

// The releases between these two passed both claims over.
test "of two claims with different odd spaces, the older gets the normal spelling" {
  claims = [
    OldClaim(1, "class\u{a0}number", "2"),
    OldClaim(1, "class\u{2009}number", "2"),
    OldClaim(2, "class number", "3"),
  ]

  upgrade_from(each(Release.first, Release.claims_checked), Catalog { claims }, () => {
    expect listed("property") == ["class number", "class\u{2009}number", "class number"]
    expect listed("written") == ["class\u{a0}number", "class\u{2009}number", "class number"]
    expect listed("standing") == ["disputed", "undisputed", "disputed"]
    expect admin().get("/entries/1/claims").text_at("items.0.computed") == "3"
    expect_one_conflict(`["2","3"]`)
  })
}

test "the normal spelling goes to the claim that has it, or else the oldest, with extras last" {
  (properties, winner) = each<(List<Text>, Int)>(
    (["a\u{2} b", "a b"], 1),
    (["a \u{3}b", "a\u{2} b"], 0),
    (["a\u{2}\u{a0}b", "a\u{2} b"], 1),

    // The first is an extra one whose main claim was deleted.
    (["a\u{a0}b", "a\u{2} b"], 1),

    // The first should have had it since the first upgrade.
    (["a\u{a0}b", "a\u{2009}b", "a\u{2} b"], 0),
  )

  saved = Catalog { claims: properties.map(property => OldClaim(1, property, "1")) }
  upgrade_from(:claims_checked, saved, () => {
    var expected = copy properties
    expected[winner] = "a b"
    expect listed("property") == expected
  })
}

// ## The rule in SQL matches `normal_property`

// Each is saved as a property of its own, so none has to stay as an extra one. Its value has the
// same characters, and a space by punctuation, and has to keep them all.
fn expect_respelled_as_new(release: Release, typed: [Text]) {
  saved = List.filled_by(typed.size, i => unicode.name_key("{i}x{typed[i]}"))
  claims = saved.map(property => OldClaim(1, property, "(1, 0) {property}"))
  upgrade_from(release, Catalog { claims }, () => {
    upgraded = test_db.rows("select property, written, value from claim order by id")
    expect upgraded.size == claims.size
    for i, one in claims {
      expect upgraded[i]
        == [some(normal_property(one.property)), some(one.property), some(one.value)]
    }

    for k, field in ["property", "written", "value"] {
      expect listed(field).map(text => some(text)) == upgraded.first_items(100).map(row => row[k])
    }
  })
}

test "a saved property loses its spaces beside the same ASCII characters as a new one" {
  expect_respelled_as_new(:invisibles_ignored, List.filled_by(94, i => "a {Char(u8(33 + i))} b"))
}

test "a saved property loses the same characters as a new one" {
  set_time_limit(2m)
  near_ranges = invisible_ranges().flat_map(range => {
    characters(max(Int(range[0]) - 1, 1), Int(range[range.size - 1]) + 1)
  })

  // The first release split properties at ASCII's other spaces, so none was ever saved.
  saveable = near_ranges.filter(c => not "\t\n\u{c}\r".chars.has(c))
  expect_respelled_as_new(:claims_checked, saveable.map(c => "{c}x"))
}

// Spaces, letters, marks, characters that combine with those, and invisible ones.
const pieces: [Str] = [
  " ",
  "\u{a0}",
  "a",
  "e",
  "7",
  "χ",
  "(",
  "=",
  " = ",
  "\\",
  "−",
  "\u{37e}",
  "\u{338}",
  "\u{301}",
  "\u{ad}",
  "\u{2}",
  "\u{9d}",
]

type Piece = Int where 0 <= it < pieces.size
type Drawn = [[Piece; 8]; 100]

fn spell(drawn: Drawn) -> List<Text> { drawn.map(one => one.map(piece => pieces[piece]).join("")) }

test "any saved property gets the spelling that a new one would" (drawn: Drawn) {
  set_time_limit(5m)

  // That release saved only single, plain spaces, and no soft hyphens. It did save control
  // characters, but with those a property can be the exception that's tested above.
  visible = spell(drawn)
    .map(one => unicode.split_where(one, c => "\u{ad}\u{2}\u{9d}".chars.has(c)).join(""))
  expect_respelled_as_new(:invisibles_ignored, visible.map(one => unicode.words(one).join(" ")))
}

test "any mix of spaces, invisible characters and marks is respelled as a new property is" (
  drawn: Drawn,
) {
  set_time_limit(5m)
  expect_respelled_as_new(:claims_checked, spell(drawn))
}
