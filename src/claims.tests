import json
import keys
import tasks
import server/scenarios { TestClient }
import ./scenes {
  characters, column, invisible_ranges, invisibles, join, make_claim, open_conflicts, rule,
  server_keys, standings, submit, with_server, withdraw,
}

with scenarios, Keys, keys.KeyChecks = server_keys()

test "claims conflict when they give one property of one entry different values" {
  with_server(() => {
    (ann, bob, ed) = (join("ann"), join("bob"), join("ed", "editor"))
    _ = (submit(ann, 2, 1, 3), submit(bob, 3, -1, 2), submit(bob, 1, 0, 1))
    _ = (make_claim(ann, 1, "order", "3"), make_claim(bob, 2, "Order", " 3"))
    _ = (make_claim(ann, 1, "class number", "3"), make_claim(bob, 3, "class number", "1"))
    expect open_conflicts(ed) == "[]"

    expect make_claim(bob, 2, "Class  Number", "2").text_at("standing") == "disputed"
    expect open_conflicts(ed)
      == `[{"entry_id":1,"property":"class number","values":["2","3"],`
        + `"written":["class number","Class  Number"],"computed":"3"}]`
    expect standings(ann, 1) == ["undisputed", "undisputed", "disputed", "disputed"]
    expect ann.get("/entries/1").int_at("claims.items.size") == 4
    expect ann.get("/conflicts").status() == 403
  })
}

test "a space that's pasted from a paper doesn't hide a conflict, or make one" {
  space = each("\u{a0}", "\u{2009}", " \u{3000}")
  with_server(() => {
    (ann, bob) = (join("ann"), join("bob"))
    _ = (submit(ann, 1, 0, 1), submit(bob, 2, 2, 1))
    _ = (make_claim(ann, 1, "class number", "1"), make_claim(ann, 1, "group", "C2 x C2"))
    _ = (
      make_claim(bob, 2, "class{space}number", "2"),
      make_claim(bob, 2, "group", "C2{space}x C2"),
    )
    expect standings(ann, 1) == ["disputed", "undisputed", "disputed", "undisputed"]
  })
}

test "a soft hyphen that's pasted from a paper doesn't hide a conflict" {
  with_server(() => {
    (ann, bob) = (join("ann"), join("bob"))
    _ = (submit(ann, 1, 0, 1), submit(bob, 2, 2, 1))
    _ = (make_claim(ann, 1, "class number", "1"), make_claim(bob, 2, "class num\u{ad}ber", "2"))
    expect open_conflicts(join("ed", "editor"))
      == `[{"entry_id":1,"property":"class number","values":["1","2"],`
        + "\"written\":[\"class number\",\"class num\u{ad}ber\"],\"computed\":\"1\"\}]"
  })
}

test "no invisible character changes a property, wherever it is" (typed: Line, place: u8) {
  chars = typed.char_list()
  at = Int(place) % (chars.size + 1)
  for invisible in invisibles().chars {
    var pasted: Text = typed
    pasted.insert(chars[..at].sum(c => c.utf8_size()), "{invisible}")
    expect normal_property(pasted) == normal_property(typed)
  }
}

test "of all characters, just the invisible ones are left out of a property" {
  set_time_limit(2m)
  invisible = Set.of(invisible_ranges().flat_map(range => range))
  for c in characters(0, 0x10_ffff) {
    expect (c, normal_property("x{c}x") == "xx") == (c, invisible.has(c))
    expect (c, normal_property("x{c}x") == "x x") == (c, c.is_space())
    expect (c, TypedProperty.of("{c}") is none) == (c, invisible.has(c) or c.is_space())
  }
}

fn expect_refused(typed: Str) {
  with_server(() => {
    ann = join("ann")
    _ = submit(ann, 1, 0, 1)
    expect make_claim(ann, 1, typed, "1").status() == 400
  })
}

test "a property with nothing to see is refused" { expect_refused("\u{200b} {invisibles()}") }

test "a property with a NUL is refused, since Postgres can't save one" { expect_refused("\x00") }

test "a conflict ends when one side is deleted or withdrawn" {
  with_server(() => {
    (ann, bob, ed) = (join("ann"), join("bob"), join("ed", "editor"))
    _ = (submit(ann, 1, 0, 1), submit(bob, 2, 2, 1))
    _ = (make_claim(ann, 1, "order", "1"), make_claim(bob, 2, "order", "2"))
    expect ann.delete("/claims/2").status() == 404 and ed.delete("/claims/2").status() == 404
    if each(true, false) { _ = bob.delete("/claims/2") } else { _ = withdraw(bob, 2) }

    expect open_conflicts(ed) == "[]"
    expect standings(ann, 1) == ["undisputed"]
  })
}

test "a submission has one claim on a property, from its author" {
  with_server(() => {
    (ann, bob) = (join("ann"), join("bob"))
    _ = (submit(ann, 1, 0, 1), make_claim(ann, 1, "order", "1"))
    expect make_claim(ann, 1, "ORDER", "2").status() == 409
    expect make_claim(ann, 1, "genus", " ").status() == 400
    expect make_claim(bob, 1, "genus", "principal").status() == 403
  })
}

test "claims that are made at once still conflict" {
  with_server(() => {
    members = [join("ann"), join("bob"), join("cy")]
    _ = tasks.map_index(3, k => {
      id = submit(members[k], 1, 2 * k, k * k + 1).int_at("id")
      make_claim(members[k], id, "order", "{k}")
    })

    expect join("ed", "editor").get("/conflicts").json_at("items.0.values") == `["0","1","2"]`
    expect standings(members[0], 1) == ["disputed", "disputed", "disputed"]
  })
}

// Ann's submission 1 and Bob's 2 share entry 1. Returns them and an editor.
fn share_entry() -> (TestClient, TestClient, TestClient) {
  (ann, bob) = (join("ann"), join("bob"))
  _ = (submit(ann, 1, 0, 3), submit(bob, 3, 0, 1))
  (ann, bob, join("ed", "editor"))
}

test "a claim about H(D) isn't quoted as one about h(d)" {
  with_server(() => {
    (ann, bob, ed) = share_entry()
    _ = make_claim(ann, 1, "h(D)", "1")
    made = make_claim(bob, 2, "H(D)", "4/3")
    expect standings(ann, 1) == ["disputed", "disputed"]
    expect made.text_at("property") == "h(d)"
    expect made.text_at("written") == "H(D)"
    expect ann.get("/entries/1").text_at("claims.items.1.written") == "H(D)"
    expect ann.get("/entries/1/claims").text_at("items.1.written") == "H(D)"
    expect ed.get("/conflicts").json_at("items.0.written") == `["h(D)","H(D)"]`

    _ = bob.delete("/claims/2")
    expect make_claim(bob, 2, "Hurwitz class number", "4/3").status() == 201
    expect open_conflicts(ed) == "[]"
  })
}

test "spaces still count in values, and a conflict quotes those in its properties" {
  with_server(() => {
    (ann, bob, ed) = share_entry()
    _ = (make_claim(ann, 1, "Minimum at", "(1, 0)"), make_claim(bob, 2, "minimum  at", "(1,0)"))
    expect ed.get("/conflicts").json_at("items.0.written") == `["Minimum at","minimum  at"]`
  })
}

test "a conflict has each spelling of its claims once, oldest first" {
  with_server(() => {
    (ann, bob, ed) = share_entry()
    _ = (make_claim(ann, 1, "Order", "1"), make_claim(bob, 2, "ORDER", "2"))
    _ = (submit(bob, 1, 2, 4), make_claim(bob, 3, "order", "2"))
    _ = (submit(bob, 4, 2, 1), make_claim(bob, 4, "order", "2"))
    expect ed.get("/conflicts").json_at("items.0.written") == `["Order","ORDER","order"]`

    _ = withdraw(bob, 2)
    expect ed.get("/conflicts").json_at("items.0.written") == `["Order","order"]`

    // A spelling's place is that of its oldest claim that isn't overruled, and a ruling has none.
    _ = (submit(ann, 1, 0, 3), make_claim(ann, 5, "Order", "3"))
    expect ed.get("/conflicts").json_at("items.0.written") == `["Order","order"]`
    _ = rule(ed, 1, "oRDER", "2", ["1"])
    expect ed.get("/conflicts").json_at("items.0.written") == `["order","Order"]`
    _ = (bob.delete("/claims/3"), bob.delete("/claims/4"))
    expect ed.get("/conflicts").json_at("items.0.written") == `["Order"]`
  })
}

fn expect_quoted(typed: Str) {
  with_server(() => {
    (ann, bob, ed) = share_entry()
    expect make_claim(ann, 1, typed, "1").text_at("written") == typed
    _ = make_claim(bob, 2, typed, "2")
    expect json.decode<List<Text>>(ed.get("/conflicts").json_at("items.0.written")) == [typed]

    expect rule(ed, 1, typed, "2", ["1"]).status() == 201
    expect column(bob.get("/entries/1/claims"), "written") == [typed, typed]
    expect bob.get("/entries/1").text_at("claims.items.0.written") == typed
  })
}

test "any property is quoted exactly as it was sent" (typed: TypedProperty) {
  set_time_limit(5m)
  if typed.contains("\x00") { expect_refused(typed) } else { expect_quoted(typed) }
}

test "a property is quoted exactly, even if folding or a SQL array would change it" {
  expect_quoted(each("Δ", " Pe\u{301}\u{ad}riode\u{a0}\t", "NULL", `{"a", \b}`))
}

test "a space before a bracket doesn't hide a conflict" {
  with_server(() => {
    (ann, bob, ed) = share_entry()
    _ = (make_claim(ann, 1, "r(7)", "4"), make_claim(bob, 2, "r (7)", "2"))
    expect standings(ann, 1) == ["disputed", "disputed"]
    expect column(ann.get("/entries/1/claims"), "property") == ["r(7)", "r(7)"]
    expect open_conflicts(ed)
      == `[{"entry_id":1,"property":"r(7)","values":["2","4"],"written":["r(7)","r (7)"],`
        + `"computed":null}]`

    ruled = rule(ed, 1, "R( 7 )", "4", ["2"])
    expect ruled.status() == 201 and ruled.text_at("property") == "r(7)"
    expect standings(ann, 1) == ["accepted", "overruled"]
    expect ann.get("/entries/1/claims").text_at("items.1.written") == "r (7)"
    expect open_conflicts(ed) == "[]"
  })
}

test "a submission can't claim a property again by spacing it differently" {
  with_server(() => {
    (ann, _, _) = share_entry()
    made = make_claim(ann, 1, "L(1, χ)", "0.6")
    expect made.text_at("property") == "l(1,χ)" and made.text_at("written") == "L(1, χ)"
    expect make_claim(ann, 1, "L\u{a0}\u{ad}(1,χ)", "0.6").status() == 409
  })
}

test "a space between letters or digits still makes another property" {
  with_server(() => {
    (ann, bob, _) = share_entry()
    _ = (make_claim(ann, 1, "r(1 3)", "0"), make_claim(ann, 1, "class number", "1"))
    _ = (make_claim(bob, 2, "r(13)", "4"), make_claim(bob, 2, "classnumber", "2"))
    expect column(ann.get("/entries/1/claims"), "property")
      == ["r(1 3)", "class number", "r(13)", "classnumber"]
    expect standings(ann, 1).all(standing => standing == "undisputed")
  })
}

const ascii_marks: Str = "!\"#$%&'()*+,-./:;<=>?@[\\]^_`\{|\}~"

test "no space beside any of ASCII's 32 marks changes a property" (before: Line, after: Line) {
  for mark in ascii_marks.chars {
    // The x keeps `after` from combining with the mark into another character.
    tight = normal_property("{before}{mark}x{after}")
    for space in [" ", "\t\u{a0}", "\u{ad} \u{200b}\u{3000}\u{ad}"] {
      for spaced in ["{space}{mark}", "{mark}{space}", "{space}{mark}{space}"] {
        expect normal_property("{before}{spaced}x{after}") == tight
      }
    }
  }
}

test "a property is listed with its spaces beside any other character" {
  expect ascii_marks.size == 32
  for byte in u8('!')..='~' {
    c = Char(byte.lower_ascii())
    expect normal_property("a {c} b") == if ascii_marks.has(byte) { "a{c}b" } else { "a {c} b" }
  }

  for c in "χ−×≠（’".chars { expect normal_property("a {c} b") == "a {c} b" }
}

// Unicode takes a Greek question mark for ";", and "=" with a combining slash for "≠".
expect normal_property("a \u{37e} b") == "a;b"
expect normal_property("a= \u{338}b") == "a≠b"

test "a control character that's pasted from a paper doesn't hide a conflict" {
  with_server(() => {
    (ann, bob, ed) = (join("ann"), join("bob"), join("ed", "editor"))
    _ = (submit(ann, 1, 1, 6), submit(bob, 1, 1, 6), make_claim(ann, 1, "class number", "3"))
    made = make_claim(bob, 2, "class num\u{2}ber", "2")
    expect made.status() == 201 and made.text_at("property") == "class number"
    expect made.text_at("written") == "class num\u{2}ber" and made.text_at("computed") == "3"
    expect standings(ann, 1) == ["disputed", "disputed"]
    conflicts = ed.get("/conflicts")
    expect conflicts.int_at("items.size") == 1
      and conflicts.json_at("items.0.values") == `["2","3"]`
    expect make_claim(bob, 2, "class number", "2").status() == 409

    expect rule(ed, 1, "class\x00 number", "3", ["2"]).status() == 400
    expect rule(ed, 1, "class\u{7f} number", "3", ["2"]).status() == 201
    expect open_conflicts(ed) == "[]"
  })
}

test "a control character is nothing to see in a property, but counts in a value" {
  with_server(() => {
    ann = join("ann")
    _ = submit(ann, 1, 1, 6)
    for typed in ["\u{2}", "\u{7f} \u{9d}"] {
      refused = make_claim(ann, 1, typed, "1")
      expect refused.status() == 400 and refused.contains(`"field":"property"`)
    }

    expect make_claim(ann, 1, "gen\x00us", "1").status() == 400
    expect make_claim(ann, 1, "gen\u{1f}us", "1").text_at("property") == "genus"
    expect make_claim(ann, 1, "r \u{80} (7)", "1").text_at("property") == "r(7)"

    made = make_claim(ann, 1, "class\tnumber", "3\u{2}")
    expect made.text_at("property") == "class number" and made.text_at("value") == "3\u{2}"
    expect made.text_at("standing") == "disputed"
  })
}
