// What an upgrade does to saved rulings, and to the claims that they accepted or overruled.
import keys
import server/scenarios
import server/test_db
import ../database { Release }
import ../scenes { admin, column, rule, server_keys, standings }
import ./catalogs { Catalog, OldClaim, OldRuling, upgrade_from }

with scenarios, Keys, keys.KeyChecks = server_keys()

fn current_rulings() -> List<List<Text?>> {
  test_db.rows("select property from ruling where is_current order by id")
}

test "a settled conflict stays settled, whichever release saved it" {
  saved = Catalog {
    claims: [OldClaim(1, "genus", "1"), OldClaim(2, "genus", "2", is_overruled: true)],
    rulings: [OldRuling("genus", "2"), OldRuling("genus", "1", ["2"])],
  }

  upgrade_from(each(Release.all), saved, () => {
    expect standings(admin(), 1) == ["accepted", "overruled"]
    expect column(admin().get("/entries/1/rulings"), "is_current") == ["false", "true"]
  })
}

// ## Where spellings meet, the latest ruling stands

test "of saved rulings that a space kept apart, the later stands" {
  saved = Catalog {
    claims: [OldClaim(1, "r(7)", "4"), OldClaim(2, "r (7)", "2")],
    rulings: [OldRuling("r (7)", "2"), OldRuling("r(7)", "4")],
  }

  upgrade_from(:invisibles_ignored, saved, () => {
    expect column(admin().get("/entries/1/rulings"), "is_current") == ["false", "true"]
    expect standings(admin(), 1) == ["accepted", "disputed"]

    _ = rule(admin(), 1, "r (7)", "4", ["2"])
    expect standings(admin(), 1) == ["accepted", "overruled"]
  })
}

test "of saved rulings that a control character kept apart, the later stands, and restores" {
  saved = Catalog {
    claims: [
      OldClaim(1, "genus", "1"),
      OldClaim(1, "gen\u{1f}us", "2"),
      OldClaim(2, "genus", "2", is_overruled: true),
    ],
    rulings: [
      OldRuling("genus", "1", ["2"]),
      OldRuling("gen\u{1f}us", "2"),
      OldRuling("\u{2}", "2"),
    ],
  }

  upgrade_from(:claims_checked, saved, () => {
    rulings = admin().get("/entries/1/rulings")
    expect column(rulings, "property") == ["genus", "genus", "\u{2}"]
    expect column(rulings, "is_current") == ["false", "true", "true"]
    expect standings(admin(), 1) == ["disputed", "undisputed", "accepted"]
  })
}

test "an upgrade only replaces a ruling by a later one on its own entry and property" {
  saved = Catalog {
    entries: [(1, 0, 1), (1, 0, 2)],
    rulings: [
      OldRuling("class group", "C1", entry_id: 2),
      OldRuling("genus", "principal"),
      OldRuling("class\u{a0}group", "C2"),
      OldRuling("class gr\u{ad}oup", "C1"),
    ],
  }

  upgrade_from(:first, saved, () => {
    expect test_db.rows("select id from ruling where not is_current") == [["3"]]
  })
}

test "a respaced ruling doesn't replace or undo one on another entry or property" {
  saved = Catalog {
    entries: [(1, 0, 1), (1, 0, 2)],
    claims: [OldClaim(1, "r(7)", "4"), OldClaim(2, "r (7)", "2", is_overruled: true)],
    rulings: [
      OldRuling("r (7)", "4", ["2"]),
      OldRuling("r( 7)", "2", entry_id: 2),
      OldRuling("r (5)", "2"),
    ],
  }

  upgrade_from(:invisibles_ignored, saved, () => {
    expect current_rulings() == [["r(7)"], ["r(7)"], ["r(5)"]]
    expect standings(admin(), 1) == ["accepted", "overruled"]
  })
}

// ## The ruling that stands restores the claims that it accepts

// The two values looked the same but were in conflict, so an editor chose one.
test "a claim that an upgrade gives the accepted value is accepted" {
  (plain, pasted) = ("C2 x C2", "C2\u{a0}x C2")
  saved = Catalog {
    claims: [OldClaim(1, "group", plain), OldClaim(2, "group", pasted, is_overruled: true)],
    rulings: [OldRuling("group", plain, [pasted])],
  }

  upgrade_from(:first, saved, () => { expect standings(admin(), 1) == ["accepted", "accepted"] })
}

test "an overruled claim is restored if the ruling that now stands accepts it" {
  saved = Catalog {
    claims: [
      OldClaim(1, "r (7)", "4", is_overruled: true),
      OldClaim(2, "r (7)", "0", is_overruled: true),
    ],
    rulings: [OldRuling("r (7)", "2", ["0", "4"]), OldRuling("r(7)", "4")],
  }

  upgrade_from(:invisibles_ignored, saved, () => {
    expect standings(admin(), 1) == ["accepted", "overruled"]
  })
}

// ## Rulings on extra claims

// An earlier upgrade left the first claim as an extra one, and it was then ruled on as listed.
test "a claim that was already an extra one stays so, and keeps its own ruling" {
  extra = "r \u{ad}( 7)"
  saved = Catalog {
    claims: [OldClaim(1, extra, "0"), OldClaim(1, "r ( 7)", "4"), OldClaim(2, "r(7)", "2")],
    rulings: [OldRuling("r ( 7)", "4"), OldRuling(extra, "0")],
  }

  upgrade_from(:invisibles_ignored, saved, () => {
    expect column(admin().get("/entries/1/claims"), "property") == [extra, "r(7)", "r(7)"]
    expect standings(admin(), 1) == ["accepted", "accepted", "disputed"]
  })
}

test "a ruling follows the claim that gets the normal spelling, and an extra one keeps its own" {
  saved = Catalog {
    claims: [
      OldClaim(1, "class\u{a0}number", "2"),
      OldClaim(1, "class\u{2009}number", "4"),
      OldClaim(2, "class number", "2", is_overruled: true),
    ],
    rulings: [
      OldRuling("class number", "3", ["2"]),
      OldRuling("class\u{a0}number", "2"),
      OldRuling("class\u{2009}number", "4"),
    ],
  }

  upgrade_from(:claims_checked, saved, () => {
    rulings = admin().get("/entries/1/rulings")
    expect column(rulings, "property") == ["class number", "class number", "class\u{2009}number"]
    expect column(rulings, "is_current") == ["false", "true", "true"]
    expect standings(admin(), 1) == ["accepted", "accepted", "accepted"]
  })
}

test "a ruling on an extra claim doesn't replace the main one, even if that claim was deleted" {
  var saved = Catalog {
    claims: [OldClaim(1, "class number", "3")],
    rulings: [OldRuling("class number", "3"), OldRuling("class\u{a0}number", "2")],
  }

  if each(true, false) {
    // The second has no other spelling on its submission, so it's no longer an extra one.
    for id in 1..=2 { saved.claims.push(OldClaim(id, "class\u{a0}number", "2")) }
  }

  upgrade_from(:claims_checked, saved, () => {
    expect current_rulings() == [["class number"], ["class\u{a0}number"]]
    expect standings(admin(), 1)[0] == "accepted"
  })
}
