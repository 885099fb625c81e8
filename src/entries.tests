import keys
import server/scenarios
import ./scenes { entry_lists, join, server_keys, submit, with_server }

with scenarios, Keys, keys.KeyChecks = server_keys()

test "an entry gathers its versions, and names each contributor once" {
  with_server(() => {
    (ann, bob, cy) = (join("ann"), join("bob"), join("cy"))
    _ = (submit(ann, 1, 0, 1), submit(bob, 10, 34, 29), submit(ann, 2, 2, 1), submit(cy, 1, 0, 2))

    entry = cy.get("/entries/1")
    expect entry.json_at("reduced") == `{"a":1,"b":0,"c":1}`
    expect entry.json_at("discriminant") == `"-4"`
    expect entry.int_at("versions.items.size") == 3
    expect entry.json_at("versions.items.1.form") == `{"a":10,"b":34,"c":29}`
    expect entry.json_at("contributors.items")
      == `[{"id":2,"name":"ann","role":"member"},{"id":3,"name":"bob","role":"member"}]`
    expect cy.get("/entries/1/contributors").body == entry.json_at("contributors")

    next = cy.get("/entries/1/versions?limit=2").text_at("next")
    expect cy.get("/entries/1/versions?after={next}").int_at("items.0.id") == 3
    expect cy.get("/entries/99").status() == 404 and cy.get("/entries/99/versions").status() == 404
  })
}

test "a list of an entry, a draft or a collection that doesn't exist gets 404" {
  with_server(() => {
    ann = join("ann")
    for list in entry_lists { expect ann.get("/entries/99/{list}").status() == 404 }
    expect ann.get("/drafts/99/citations").status() == 404
    expect ann.get("/collections/99/entries").status() == 404
  })
}

test "entries can be found by discriminant" {
  with_server(() => {
    ann = join("ann")
    _ = (submit(ann, 1, 1, 6), submit(ann, 2, 1, 3), submit(ann, 1, 0, 1))
    expect ann.get("/entries").int_at("items.size") == 3
    expect ann.get("/entries?discriminant=-23").int_at("items.size") == 2
  })
}

test "a discriminant that no form has finds no entries, and one that isn't a number gets 400" {
  with_server(() => {
    ann = join("ann")
    _ = submit(ann, 1, 1, 6)
    positive = ann.get("/entries?discriminant=5")
    expect positive.status() == 200 and positive.json_at("items") == "[]"

    refused = ann.get("/entries?discriminant=x")
    expect refused.status() == 400 and refused.contains(`"field":"discriminant"`)
  })
}

test "a lookup finds a form's entry, and saves nothing" {
  with_server(() => {
    ann = join("ann")
    _ = submit(ann, 1, 0, 1)
    expect ann.get("/lookup?a=458&b=214&c=25").int_at("entry_id") == 1

    missing = ann.get("/lookup?a=3&b=1&c=2")
    expect missing.json_at("entry_id") == "null"
    expect missing.json_at("reduced") == `{"a":2,"b":-1,"c":3}`
    expect ann.get("/lookup?a=1&b=2&c=1").status() == 400
    expect ann.get("/lookup?a=1&b=0&c=1000000001").status() == 400
    expect ann.get("/entries").int_at("items.size") == 1
  })
}

test "an entry has its order and its inverse, if it's primitive and in range" {
  with_server(() => {
    ann = join("ann")
    for (a, b, c, order, inverse) in [
      (6, 5, 2, "3", `{"a":2,"b":1,"c":3}`),
      (1, 0, 25_000_000, "1", `{"a":1,"b":0,"c":25000000}`),
      (2, 2, 2, "null", "null"),
      (1, 1, 25_000_001, "null", "null"),
      (999_999_999, 1, 1_000_000_000, "null", "null"),
    ] {
      entry = ann.get("/entries/{submit(ann, a, b, c).int_at("entry_id")}")
      expect entry.json_at("order") == order and entry.json_at("inverse") == inverse
    }
  })
}
