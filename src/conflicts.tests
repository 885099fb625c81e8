import keys
import tasks
import server/scenarios
import ./scenes {
  join, make_claim, open_conflicts, rule, server_keys, share_entry, standings, submit, with_server,
  withdraw,
}

with scenarios, Keys, keys.KeyChecks = server_keys()

test "claims conflict when they give one property of one entry different values" {
  with_server(() => {
    (ann, bob, ed) = (join("ann"), join("bob"), join("ed", "editor"))
    _ = (submit(ann, 2, 1, 3), submit(bob, 3, -1, 2), submit(bob, 1, 0, 1))
    _ = (make_claim(ann, 1, "order", "3"), make_claim(bob, 2, "Order", " 3"))
    _ = (make_claim(ann, 1, "class number", "3"), make_claim(bob, 3, "class number", "1"))
    expect open_conflicts(ed) == "[]"

    expect make_claim(bob, 2, "Class  Number", "2").text_at("standing") == "disputed"
    expect open_conflicts(ed)
      == `[{"entry_id":1,"property":"class number","values":["2","3"],`
        + `"written":["class number","Class  Number"],"computed":"3"}]`
    expect standings(ann, 1) == ["undisputed", "undisputed", "disputed", "disputed"]
    expect ann.get("/entries/1").int_at("claims.items.size") == 4
    expect ann.get("/conflicts").status() == 403
  })
}

test "a conflict ends when one side is deleted or withdrawn" {
  with_server(() => {
    (ann, bob, ed) = (join("ann"), join("bob"), join("ed", "editor"))
    _ = (submit(ann, 1, 0, 1), submit(bob, 2, 2, 1))
    _ = (make_claim(ann, 1, "order", "1"), make_claim(bob, 2, "order", "2"))
    expect ann.delete("/claims/2").status() == 404 and ed.delete("/claims/2").status() == 404
    if each(true, false) { _ = bob.delete("/claims/2") } else { _ = withdraw(bob, 2) }

    expect open_conflicts(ed) == "[]"
    expect standings(ann, 1) == ["undisputed"]
  })
}

test "claims that are made at once still conflict" {
  with_server(() => {
    members = [join("ann"), join("bob"), join("cy")]
    _ = tasks.map_index(3, k => {
      id = submit(members[k], 1, 2 * k, k * k + 1).int_at("id")
      make_claim(members[k], id, "order", "{k}")
    })

    expect join("ed", "editor").get("/conflicts").json_at("items.0.values") == `["0","1","2"]`
    expect standings(members[0], 1) == ["disputed", "disputed", "disputed"]
  })
}

test "spaces still count in values, and a conflict quotes those in its properties" {
  with_server(() => {
    (ann, bob, ed) = share_entry()
    _ = (make_claim(ann, 1, "Minimum at", "(1, 0)"), make_claim(bob, 2, "minimum  at", "(1,0)"))
    expect ed.get("/conflicts").json_at("items.0.written") == `["Minimum at","minimum  at"]`
  })
}

test "a conflict has each spelling of its claims once, oldest first" {
  with_server(() => {
    (ann, bob, ed) = share_entry()
    _ = (make_claim(ann, 1, "Order", "1"), make_claim(bob, 2, "ORDER", "2"))
    _ = (submit(bob, 1, 2, 4), make_claim(bob, 3, "order", "2"))
    _ = (submit(bob, 4, 2, 1), make_claim(bob, 4, "order", "2"))
    expect ed.get("/conflicts").json_at("items.0.written") == `["Order","ORDER","order"]`

    _ = withdraw(bob, 2)
    expect ed.get("/conflicts").json_at("items.0.written") == `["Order","order"]`

    // A spelling's place is that of its oldest claim that isn't overruled, and a ruling has none.
    _ = (submit(ann, 1, 0, 3), make_claim(ann, 5, "Order", "3"))
    expect ed.get("/conflicts").json_at("items.0.written") == `["Order","order"]`
    _ = rule(ed, 1, "oRDER", "2", ["1"])
    expect ed.get("/conflicts").json_at("items.0.written") == `["order","Order"]`
    _ = (bob.delete("/claims/3"), bob.delete("/claims/4"))
    expect ed.get("/conflicts").json_at("items.0.written") == `["Order"]`
  })
}
