import keys
import server/scenarios
import ./scenes {
  characters, column, expect_property_refused, invisible_ranges, invisibles, join, make_claim,
  open_conflicts, rule, server_keys, share_entry, standings, submit, with_server,
}

with scenarios, Keys, keys.KeyChecks = server_keys()

test "a claim's words still name it when an editor sends them back" (typed: Line) {
  (property, value) = (normal_property(typed), normal_value(typed))
  is_refused = TypedProperty.of(copy typed) is none
  expect (ListedProperty.of(copy property) is none) == is_refused
  expect normal_property(property) == property
  expect Line.of(copy value) is not none and normal_value(value) == value
}

// ## Spaces

test "a space that's pasted from a paper doesn't hide a conflict, or make one" {
  space = each("\u{a0}", "\u{2009}", " \u{3000}")
  with_server(() => {
    (ann, bob) = (join("ann"), join("bob"))
    _ = (submit(ann, 1, 0, 1), submit(bob, 2, 2, 1))
    _ = (make_claim(ann, 1, "class number", "1"), make_claim(ann, 1, "group", "C2 x C2"))
    _ = (
      make_claim(bob, 2, "class{space}number", "2"),
      make_claim(bob, 2, "group", "C2{space}x C2"),
    )
    expect standings(ann, 1) == ["disputed", "undisputed", "disputed", "undisputed"]
  })
}

test "a space before a bracket doesn't hide a conflict" {
  with_server(() => {
    (ann, bob, ed) = share_entry()
    _ = (make_claim(ann, 1, "r(7)", "4"), make_claim(bob, 2, "r (7)", "2"))
    expect standings(ann, 1) == ["disputed", "disputed"]
    expect column(ann.get("/entries/1/claims"), "property") == ["r(7)", "r(7)"]
    expect open_conflicts(ed)
      == `[{"entry_id":1,"property":"r(7)","values":["2","4"],"written":["r(7)","r (7)"],`
        + `"computed":null}]`

    ruled = rule(ed, 1, "R( 7 )", "4", ["2"])
    expect ruled.status() == 201 and ruled.text_at("property") == "r(7)"
    expect standings(ann, 1) == ["accepted", "overruled"]
    expect ann.get("/entries/1/claims").text_at("items.1.written") == "r (7)"
    expect open_conflicts(ed) == "[]"
  })
}

test "a submission can't claim a property again by spacing it differently" {
  with_server(() => {
    (ann, _, _) = share_entry()
    made = make_claim(ann, 1, "L(1, χ)", "0.6")
    expect made.text_at("property") == "l(1,χ)" and made.text_at("written") == "L(1, χ)"
    expect make_claim(ann, 1, "L\u{a0}\u{ad}(1,χ)", "0.6").status() == 409
  })
}

test "a space between letters or digits still makes another property" {
  with_server(() => {
    (ann, bob, _) = share_entry()
    _ = (make_claim(ann, 1, "r(1 3)", "0"), make_claim(ann, 1, "class number", "1"))
    _ = (make_claim(bob, 2, "r(13)", "4"), make_claim(bob, 2, "classnumber", "2"))
    expect column(ann.get("/entries/1/claims"), "property")
      == ["r(1 3)", "class number", "r(13)", "classnumber"]
    expect standings(ann, 1).all(standing => standing == "undisputed")
  })
}

const ascii_marks: Str = "!\"#$%&'()*+,-./:;<=>?@[\\]^_`\{|\}~"

test "no space beside any of ASCII's 32 marks changes a property" (before: Line, after: Line) {
  for mark in ascii_marks.chars {
    // The x keeps `after` from combining with the mark into another character.
    tight = normal_property("{before}{mark}x{after}")
    for space in [" ", "\t\u{a0}", "\u{ad} \u{200b}\u{3000}\u{ad}"] {
      for spaced in ["{space}{mark}", "{mark}{space}", "{space}{mark}{space}"] {
        expect normal_property("{before}{spaced}x{after}") == tight
      }
    }
  }
}

test "a property is listed with its spaces beside any other character" {
  expect ascii_marks.size == 32
  for byte in u8('!')..='~' {
    c = Char(byte.lower_ascii())
    expect normal_property("a {c} b") == if ascii_marks.has(byte) { "a{c}b" } else { "a {c} b" }
  }

  for c in "χ−×≠（’".chars { expect normal_property("a {c} b") == "a {c} b" }
}

// Unicode takes a Greek question mark for ";", and "=" with a combining slash for "≠".
expect normal_property("a \u{37e} b") == "a;b"
expect normal_property("a= \u{338}b") == "a≠b"

// ## Invisible characters

test "a soft hyphen that's pasted from a paper doesn't hide a conflict" {
  with_server(() => {
    (ann, bob) = (join("ann"), join("bob"))
    _ = (submit(ann, 1, 0, 1), submit(bob, 2, 2, 1))
    _ = (make_claim(ann, 1, "class number", "1"), make_claim(bob, 2, "class num\u{ad}ber", "2"))
    expect open_conflicts(join("ed", "editor"))
      == `[{"entry_id":1,"property":"class number","values":["1","2"],`
        + "\"written\":[\"class number\",\"class num\u{ad}ber\"],\"computed\":\"1\"\}]"
  })
}

test "a control character that's pasted from a paper doesn't hide a conflict" {
  with_server(() => {
    (ann, bob, ed) = (join("ann"), join("bob"), join("ed", "editor"))
    _ = (submit(ann, 1, 1, 6), submit(bob, 1, 1, 6), make_claim(ann, 1, "class number", "3"))
    made = make_claim(bob, 2, "class num\u{2}ber", "2")
    expect made.status() == 201 and made.text_at("property") == "class number"
    expect made.text_at("written") == "class num\u{2}ber" and made.text_at("computed") == "3"
    expect standings(ann, 1) == ["disputed", "disputed"]
    conflicts = ed.get("/conflicts")
    expect conflicts.int_at("items.size") == 1
      and conflicts.json_at("items.0.values") == `["2","3"]`
    expect make_claim(bob, 2, "class number", "2").status() == 409

    expect rule(ed, 1, "class\x00 number", "3", ["2"]).status() == 400
    expect rule(ed, 1, "class\u{7f} number", "3", ["2"]).status() == 201
    expect open_conflicts(ed) == "[]"
  })
}

test "a control character is nothing to see in a property, but counts in a value" {
  with_server(() => {
    ann = join("ann")
    _ = submit(ann, 1, 1, 6)
    for typed in ["\u{2}", "\u{7f} \u{9d}"] {
      refused = make_claim(ann, 1, typed, "1")
      expect refused.status() == 400 and refused.contains(`"field":"property"`)
    }

    expect make_claim(ann, 1, "gen\x00us", "1").status() == 400
    expect make_claim(ann, 1, "gen\u{1f}us", "1").text_at("property") == "genus"
    expect make_claim(ann, 1, "r \u{80} (7)", "1").text_at("property") == "r(7)"

    made = make_claim(ann, 1, "class\tnumber", "3\u{2}")
    expect made.text_at("property") == "class number" and made.text_at("value") == "3\u{2}"
    expect made.text_at("standing") == "disputed"
  })
}

test "no invisible character changes a property, wherever it is" (typed: Line, place: u8) {
  chars = typed.char_list()
  at = Int(place) % (chars.size + 1)
  for invisible in invisibles().chars {
    var pasted: Text = typed
    pasted.insert(chars[..at].sum(c => c.utf8_size()), "{invisible}")
    expect normal_property(pasted) == normal_property(typed)
  }
}

test "of all characters, just the invisible ones are left out of a property" {
  set_time_limit(2m)
  invisible = Set.of(invisible_ranges().flat_map(range => range))
  for c in characters(0, 0x10_ffff) {
    expect (c, normal_property("x{c}x") == "xx") == (c, invisible.has(c))
    expect (c, normal_property("x{c}x") == "x x") == (c, c.is_space())
    expect (c, TypedProperty.of("{c}") is none) == (c, invisible.has(c) or c.is_space())
  }
}

test "a property with nothing to see is refused" {
  expect_property_refused("\u{200b} {invisibles()}")
}

test "a property with a NUL is refused, since Postgres can't save one" {
  expect_property_refused("\x00")
}
