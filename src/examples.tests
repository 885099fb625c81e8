import keys
import server/scenarios { anonymous }
import ./scenes {
  admin, breaks, column, found, join, post_example, server_keys, submit, with_server, withdraw,
}

with scenarios, Keys, keys.KeyChecks = server_keys()

test "an entry shows everyone's examples in the reduced form's coordinates" {
  with_server(() => {
    (ann, bob) = (join("ann"), join("bob"))
    _ = (submit(ann, 6, 5, 2), submit(bob, 2, -1, 3), submit(bob, 1, 0, 1))
    added = post_example(ann, 1, 1, 2, value: 24, comment: "A first try.")
    expect added.json_at("point") == `{"x":1,"y":2}`
    expect added.json_at("reduced_point") == `{"x":3,"y":-1}` and added.json_at("value") == `"24"`
    expect added.text_at("comment") == "A first try."
    _ = (post_example(bob, 2, 3, -1), post_example(bob, 3, 1, 1))

    examples = bob.get("/entries/1/examples")
    expect examples.int_at("items.size") == 2 and examples.json_at("items.0") == added.body
    expect examples.json_at("items.1.reduced_point") == `{"x":3,"y":-1}`
    expect bob.get("/entries/1").json_at("examples") == examples.body
  })
}

test "the largest examples are exact, and larger ones are refused" {
  with_server(() => {
    (ann, most) = (join("ann"), 1_000_000_000)
    _ = (submit(ann, most, most, most), submit(ann, 165_580_141, 535_828_592, 433_494_437))
    expect post_example(ann, 1, most, most).text_at("value") == "3000000000000000000000000000"
    expect post_example(ann, 2, most, most - 1).text_at("value") == "1134903168597182534433494437"
    expect post_example(ann, 1, most + 1, 0).status() == 400
    expect post_example(ann, 1, 0, -most - 1).status() == 400
  })
}

test "a value that was worked out wrongly is refused" {
  with_server(() => {
    ann = join("ann")
    _ = submit(ann, 6, 5, 2)
    expect post_example(ann, 1, 1, 2, value: 25).status() == 422

    // A value may also be sent without quotes.
    expect ann.post("/submissions/1/examples", `{"point":{"x":1,"y":2},"value":24}`).status() == 201
  })
}

test "examples are their author's, and leave with their submission" {
  with_server(() => {
    (ann, bob) = (join("ann"), join("bob"))
    _ = submit(ann, 1, 0, 1)
    _ = (post_example(ann, 1, 1, 2), post_example(ann, 1, 3, 4))
    expect post_example(bob, 1, 1, 1).status() == 403 and post_example(ann, 9, 1, 1).status() == 404
    expect bob.delete("/examples/1").status() == 404 and ann.delete("/examples/1").status() == 204
    expect bob.get("/entries/1/examples").int_at("items.size") == 1

    _ = withdraw(ann, 1)
    expect bob.get("/entries/1/examples").int_at("items.size") == 0
    expect post_example(ann, 1, 1, 1).status() == 409
  })
}

test "only its author can still read a withdrawn version's examples" {
  with_server(() => {
    (ann, bob, ed) = (join("ann"), join("bob"), join("ed", "editor"))
    _ = submit(ann, 6, 5, 2)
    added = post_example(ann, 1, 1, 2, comment: "by hand")

    _ = withdraw(ann, 1)
    examples = ann.get("/examples")
    expect examples.json_at("items") == "[{added.body}]"
    expect examples.text_at("items.0.comment") == "by hand"
    expect examples.text_at("items.0.value") == "24"
    expect examples.json_at("items.0.reduced_point") == `{"x":3,"y":-1}`

    expect ann.get("/entries/1").json_at("examples.items") == "[]"
    expect found(ann, "by hand").is_empty()
    for other in [bob, ed, admin()] { expect other.get("/examples").json_at("items") == "[]" }
  })
}

test "a member's own examples come oldest first, a page at a time" {
  with_server(() => {
    ann = join("ann")
    _ = (submit(ann, 1, 0, 1), submit(ann, 1, 0, 1))
    _ = (post_example(ann, 1, 1, 0), post_example(ann, 2, 1, 1), post_example(ann, 1, 2, 1))
    _ = withdraw(ann, 1)

    first = ann.get("/examples?limit=2")
    expect first.status() == 200 and column(first, "value") == ["1", "2"]
    rest = ann.get("/examples?limit=2&after={first.text_at("next")}")
    expect column(rest, "value") == ["5"] and not rest.contains(`"next":"`)
    expect anonymous().get("/examples").status() == 401
  })
}

const add_row: Sql = "insert into example (submission_id, x, y, reduced_x, reduced_y, value)"

test "the database refuses an example whose value differs in either form" {
  with_server(() => {
    ann = join("ann")
    _ = (submit(ann, 6, 5, 2), post_example(ann, 1, 1, 2))
    expect breaks("example_keeps_its_value", "{add_row} values (1, 1, 2, 3, 1, 24)")
    expect breaks("example_keeps_its_value", "{add_row} values (1, 1, 1, 3, -1, 24)")
    expect breaks("example_is_final", "update example set reduced_y = 1")
  })
}
