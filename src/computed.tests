import keys
import tasks
import server/scenarios
import ./scenes {
  breaks, column, join, make_claim, open_conflicts, rule, server_keys, standings, submit,
  with_server, withdraw,
}

with scenarios, Keys, keys.KeyChecks = server_keys()

test "a wrong class number is disputed, though no other claim on its entry differs" {
  with_server(() => {
    (ann, bob, ed) = (join("ann"), join("bob"), join("ed", "editor"))
    _ = (submit(ann, 6, 5, 2), submit(bob, 1, 1, 6))
    right = make_claim(ann, 1, "class number", "3")
    expect right.text_at("standing") == "undisputed" and right.json_at("computed") == `"3"`

    wrong = make_claim(bob, 2, "Class Number", "2")
    expect wrong.status() == 201 and wrong.text_at("standing") == "disputed"
    expect open_conflicts(ed)
      == `[{"entry_id":2,"property":"class number","values":["2","3"],`
        + `"written":["Class Number"],"computed":"3"}]`
    expect ann.get("/entries/2").json_at("claims.items.0") == wrong.body

    match each("delete", "withdraw", "rule") {
      "delete" => _ = bob.delete("/claims/2")
      "withdraw" => _ = withdraw(bob, 2)
      else => {
        _ = rule(ed, 2, "class number", "3", ["2"])
        expect standings(bob, 2) == ["overruled"]
      }
    }

    expect open_conflicts(ed) == "[]" and standings(ann, 1) == ["undisputed"]
  })
}

test "once an editor has ruled, the computed value is only shown" {
  with_server(() => {
    (ann, bob, ed) = (join("ann"), join("bob"), join("ed", "editor"))
    _ = (submit(ann, 2, 1, 3), submit(bob, 3, -1, 2))
    expect make_claim(ann, 1, "order", "three").text_at("standing") == "disputed"

    _ = rule(ed, 1, "order", "three", [])
    expect standings(ann, 1) == ["accepted"] and open_conflicts(ed) == "[]"
    expect column(ann.get("/entries/1/claims"), "computed") == ["3"]

    _ = make_claim(bob, 2, "order", "6")
    expect open_conflicts(ed)
      == `[{"entry_id":1,"property":"order","values":["6","three"],"written":["order"],`
        + `"computed":"3"}]`
  })
}

test "a ruling leaves the entry's other property, and other entries, checked" {
  with_server(() => {
    (ann, ed) = (join("ann"), join("ed", "editor"))
    _ = (submit(ann, 1, 1, 6), submit(ann, 2, 1, 3))
    for id in 1..=2 {
      _ = (make_claim(ann, id, "class number", "03"), make_claim(ann, id, "order", "2"))
    }

    _ = rule(ed, 1, "order", "2", [])
    expect standings(ann, 1) == ["disputed", "accepted"]
    expect standings(ann, 2) == ["disputed", "disputed"]
    expect column(ann.get("/entries/1/claims"), "computed") == ["3", "1"]
    expect column(ed.get("/conflicts"), "computed") == ["3", "3", "3"]
  })
}

test "other properties, and entries that aren't primitive or in range, aren't checked" {
  with_server(() => {
    ann = join("ann")
    for (a, b, c, property) in [
      (2, 2, 2, "class number"),
      (1, 1, 25_000_001, "class number"),
      (2, 2, 2, "order"),
      (1, 1, 25_000_001, "order"),
      (1, 1, 6, "h(D)"),
    ] {
      made = make_claim(ann, submit(ann, a, b, c).int_at("id"), property, "7")
      expect made.text_at("standing") == "undisputed" and made.json_at("computed") == "null"
    }
  })
}

test "a class number counts only primitive classes, to the end of the range" {
  with_server(() => {
    ann = join("ann")
    _ = (submit(ann, 1, 0, 3), submit(ann, 1, 0, 25_000_000))
    expect make_claim(ann, 1, "class number", "2").text_at("computed") == "1"
    expect make_claim(ann, 2, "class number", "4688").text_at("computed") == "2000"
  })
}

test "a checked claim is refused and repeated as any other is" {
  with_server(() => {
    (ann, bob, ed) = (join("ann"), join("bob"), join("ed", "editor"))
    keyed = ann.with_header("idempotency-key", "a key")
    expect make_claim(keyed, 1, "order", "2").status() == 404

    _ = submit(ann, 2, 1, 3)
    expect make_claim(bob, 1, "order", "2").status() == 403
    expect rule(ed, 1, "order", "3", []).status() == 404

    made = make_claim(keyed, 1, "order", "2")
    expect made.status() == 201 and make_claim(keyed, 1, "order", "2").body == made.body
    expect make_claim(ann, 1, "order", "2").status() == 409

    // The computed value outlasts the claim, but is nothing to rule on.
    _ = ann.delete("/claims/{made.int_at("id")}")
    expect rule(ed, 1, "order", "3", []).status() == 404
  })
}

test "an entry's first claims are all checked, even if they're made at once" {
  with_server(() => {
    members = [join("ann"), join("bob")]
    for member in members { _ = submit(member, 2, 1, 3) }
    shown = simulate(only: [], () => {
      tasks.map_index(2, i => make_claim(members[i], i + 1, "order", "2").text_at("computed"))
    })

    expect shown == ["3", "3"] and standings(members[0], 1) == ["disputed", "disputed"]
  })
}

test "the database refuses a claim that would go unchecked, as an older build's would" {
  with_server(() => {
    ann = join("ann")
    _ = (submit(ann, 1, 0, 25_000_000), submit(ann, 2, 1, 3))
    for property in Property.all {
      _ = make_claim(ann, 2, property.listed, "3")
      expect breaks(
        "claim_is_checked",
        """
          insert into claim (submission_id, property, written, value)
          values (1, {property.listed}, {property.listed}, '1')
          """,
      )
    }
  })
}
