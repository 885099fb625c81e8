import json
import keys
import server/scenarios { Reply, TestClient }
import ./scenes { breaks, join, server_keys, submit, with_server, withdraw }

with scenarios, Keys, keys.KeyChecks = server_keys()

fn try_point(member: TestClient, submission_id: Int, x: Int, y: Int, more: Str = "") -> Reply {
  point = json.object().put("x", x).put("y", y).finish()
  member.post("/submissions/{submission_id}/examples", "\{\"point\":{point}{more}}")
}

test "an entry shows everyone's examples in the reduced form's coordinates" {
  with_server(() => {
    (ann, bo) = (join("ann"), join("bo"))
    _ = (submit(ann, 6, 5, 2), submit(bo, 2, -1, 3), submit(bo, 1, 0, 1))
    added = try_point(ann, 1, 1, 2, `,"value":"24","comment":"A first try."`)
    expect added.json_at("point") == `{"x":1,"y":2}`
    expect added.json_at("reduced_point") == `{"x":3,"y":-1}` and added.json_at("value") == `"24"`
    expect added.text_at("comment") == "A first try."
    _ = (try_point(bo, 2, 3, -1), try_point(bo, 3, 1, 1))

    examples = bo.get("/entries/1/examples")
    expect examples.int_at("items.size") == 2 and examples.json_at("items.0") == added.body
    expect examples.json_at("items.1.reduced_point") == `{"x":3,"y":-1}`
    expect bo.get("/entries/1").json_at("examples") == examples.body
  })
}

test "the largest examples are exact, and larger ones are refused" {
  with_server(() => {
    (ann, most) = (join("ann"), 1_000_000_000)
    _ = (submit(ann, most, most, most), submit(ann, 165_580_141, 535_828_592, 433_494_437))
    expect try_point(ann, 1, most, most).text_at("value") == "3000000000000000000000000000"
    expect try_point(ann, 2, most, most - 1).text_at("value") == "1134903168597182534433494437"
    expect try_point(ann, 1, most + 1, 0).status() == 400
    expect try_point(ann, 1, 0, -most - 1).status() == 400
  })
}

test "a value that was worked out wrongly is refused" {
  with_server(() => {
    ann = join("ann")
    _ = submit(ann, 6, 5, 2)
    expect try_point(ann, 1, 1, 2, `,"value":"25"`).status() == 422
    expect try_point(ann, 1, 1, 2, `,"value":24`).status() == 201
  })
}

test "examples are their author's, and leave with their submission" {
  with_server(() => {
    (ann, bo) = (join("ann"), join("bo"))
    _ = submit(ann, 1, 0, 1)
    _ = (try_point(ann, 1, 1, 2), try_point(ann, 1, 3, 4))
    expect try_point(bo, 1, 1, 1).status() == 403 and try_point(ann, 9, 1, 1).status() == 404
    expect bo.delete("/examples/1").status() == 404 and ann.delete("/examples/1").status() == 204
    expect bo.get("/entries/1/examples").int_at("items.size") == 1

    _ = withdraw(ann, 1)
    expect bo.get("/entries/1/examples").int_at("items.size") == 0
    expect try_point(ann, 1, 1, 1).status() == 409
  })
}

const add_row: Sql = "insert into example (submission_id, x, y, reduced_x, reduced_y, value)"

test "the database refuses an example whose value differs in either form" {
  with_server(() => {
    ann = join("ann")
    _ = (submit(ann, 6, 5, 2), try_point(ann, 1, 1, 2))
    expect breaks("example_keeps_its_value", "{add_row} values (1, 1, 2, 3, 1, 24)")
    expect breaks("example_keeps_its_value", "{add_row} values (1, 1, 1, 3, -1, 24)")
    expect breaks("example_is_final", "update example set reduced_y = 1")
  })
}
