// The first start checks the claims that were saved before there were computed values.
import keys
import server/scenarios { kill, start }
import ../scenes { admin, column, server_keys, standings }
import ./catalogs { Catalog, OldClaim, OldRuling, upgrade_from }

with scenarios, Keys, keys.KeyChecks = server_keys()

test "a saved claim is checked, and a saved ruling still has the last word" {
  saved = Catalog {
    entries: [(1, 1, 6), (2, 1, 3)],
    submissions: [1, 2],
    claims: [OldClaim(1, "class number", "2"), OldClaim(2, "class number", "2")],
    rulings: [OldRuling("class number", "2", entry_id: 2)],
  }

  upgrade_from(:claims_quoted, saved, () => {
    for _ in 0..2 {
      expect standings(admin(), 1) == ["disputed"] and standings(admin(), 2) == ["accepted"]
      for id in 1..=2 {
        expect column(admin().get("/entries/{id}/claims"), "computed") == ["3"]
      }

      expect column(admin().get("/conflicts"), "entry_id") == ["1"]
      kill()
      start([])
    }
  })
}

test "each saved claim gets its own entry's value, unless it has none or is an extra one" {
  ids: List<Int> = [1, 2, 3, 4, 5, 6]
  properties = ["class number", "class\u{a0}number", "order"]
  saved = Catalog {
    entries: [(1, 1, 6), (2, 2, 2), (1, 0, 3), (2, 1, 3), (1, 1, 25_000_001), (1, 0, 25_000_000)],
    submissions: ids,
    claims: ids.flat_map(id => properties.map(property => OldClaim(id, property, "7"))),
  }

  upgrade_from(:claims_quoted, saved, () => {
    for i, expected in [
      [`"3"`, "null", `"1"`],
      ["null", "null", "null"],
      [`"1"`, "null", `"1"`],
      [`"3"`, "null", `"3"`],
      ["null", "null", "null"],
      [`"2000"`, "null", `"1"`],
    ] {
      listed = admin().get("/entries/{i + 1}/claims")
      for k, computed in expected {
        expect listed.json_at("items.{k}.computed") == computed
        expect (listed.text_at("items.{k}.standing") == "disputed") == (computed != "null")
      }
    }
  })
}
