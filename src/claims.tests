import json
import keys
import server/scenarios { anonymous }
import ./scenes {
  admin, column, expect_property_refused, join, make_claim, open_conflicts, rule, server_keys,
  share_entry, standings, submit, with_server, withdraw,
}

with scenarios, Keys, keys.KeyChecks = server_keys()

test "a submission has one claim on a property, from its author" {
  with_server(() => {
    (ann, bob) = (join("ann"), join("bob"))
    _ = (submit(ann, 1, 0, 1), make_claim(ann, 1, "order", "1"))
    expect make_claim(ann, 1, "ORDER", "2").status() == 409
    expect make_claim(ann, 1, "genus", " ").status() == 400
    expect make_claim(bob, 1, "genus", "principal").status() == 403
  })
}

test "only its author can still read a withdrawn version's claims" {
  with_server(() => {
    (ann, bob, ed) = (join("ann"), join("bob"), join("ed", "editor"))
    _ = submit(ann, 6, 5, 2)
    made = make_claim(ann, 1, "order", "2")
    expect made.text_at("standing") == "disputed" and made.text_at("computed") == "3"
    expect ann.get("/claims").status() == 200
    expect ann.get("/claims").json_at("items") == "[{made.body}]"

    _ = withdraw(ann, 1)
    own = ann.get("/claims")
    expect column(own, "standing") == ["withdrawn"] and column(own, "value") == ["2"]
    expect own.json_at("items.0.computed") == "null"

    expect ann.get("/entries/1").json_at("claims.items") == "[]" and open_conflicts(ed) == "[]"
    for other in [bob, ed, admin()] { expect other.get("/claims").json_at("items") == "[]" }
    expect anonymous().get("/claims").status() == 401
    expect ann.delete("/claims/1").status() == 204 and ann.get("/claims").json_at("items") == "[]"
  })
}

// ## A property as it was written

test "a claim about H(D) isn't quoted as one about h(d)" {
  with_server(() => {
    (ann, bob, ed) = share_entry()
    _ = make_claim(ann, 1, "h(D)", "1")
    made = make_claim(bob, 2, "H(D)", "4/3")
    expect standings(ann, 1) == ["disputed", "disputed"]
    expect made.text_at("property") == "h(d)"
    expect made.text_at("written") == "H(D)"
    expect ann.get("/entries/1").text_at("claims.items.1.written") == "H(D)"
    expect ann.get("/entries/1/claims").text_at("items.1.written") == "H(D)"
    expect ed.get("/conflicts").json_at("items.0.written") == `["h(D)","H(D)"]`

    _ = bob.delete("/claims/2")
    expect make_claim(bob, 2, "Hurwitz class number", "4/3").status() == 201
    expect open_conflicts(ed) == "[]"
  })
}

fn expect_quoted(typed: Str) {
  with_server(() => {
    (ann, bob, ed) = share_entry()
    expect make_claim(ann, 1, typed, "1").text_at("written") == typed
    _ = make_claim(bob, 2, typed, "2")
    expect json.decode<List<Text>>(ed.get("/conflicts").json_at("items.0.written")) == [typed]

    expect rule(ed, 1, typed, "2", ["1"]).status() == 201
    expect column(bob.get("/entries/1/claims"), "written") == [typed, typed]
    expect bob.get("/entries/1").text_at("claims.items.0.written") == typed
  })
}

test "any property is quoted exactly as it was sent" (typed: TypedProperty) {
  set_time_limit(5m)
  if typed.contains("\x00") { expect_property_refused(typed) } else { expect_quoted(typed) }
}

test "a property is quoted exactly, even if folding or a SQL array would change it" {
  expect_quoted(each("Δ", " Pe\u{301}\u{ad}riode\u{a0}\t", "NULL", `{"a", \b}`))
}
