import keys
import server/scenarios { Reply, TestClient }
import ./scenes { breaks, ids, join, server_keys, submit, with_server, withdraw }

with scenarios, Keys, keys.KeyChecks = server_keys()

fn start_collection(member: TestClient) -> Int {
  member.post("/collections", `{"title":"Favorites"}`).int_at("id")
}

fn collect(member: TestClient, collection: Int, submitted: Reply) -> Int {
  member.put("/collections/{collection}/entries/{submitted.int_at("entry_id")}", "").status()
}

test "collections of differently written forms meet in one entry, and outlast a withdrawal" {
  with_server(() => {
    (ann, bob) = (join("ann"), join("bob"))
    (hers, his) = (start_collection(ann), start_collection(bob))
    expect collect(ann, hers, submit(ann, 1, 0, 1)) == 204
    expect collect(ann, hers, submit(ann, 2, 2, 1)) == 204
    expect collect(bob, his, submit(bob, 10, 34, 29)) == 204
    _ = (submit(bob, 1, 0, 2), withdraw(ann, 1), withdraw(ann, 2), withdraw(bob, 3))

    expect bob.get("/entries/1").int_at("collections.items.size") == 2
    expect bob.get("/entries/2/collections").int_at("items.size") == 0
    expect bob.get("/collections/{hers}").json_at("entries.items")
      == `[{"id":1,"reduced":{"a":1,"b":0,"c":1},"discriminant":"-4"}]`
    expect bob.get("/collections").int_at("items.size") == 2
  })
}

test "removing an entry leaves the collection's others, and the member's other collections" {
  with_server(() => {
    ann = join("ann")
    (first, second) = (submit(ann, 1, 0, 1), submit(ann, 1, 0, 2))
    for id in [start_collection(ann), start_collection(ann)] {
      _ = (collect(ann, id, first), collect(ann, id, second))
    }

    expect ann.delete("/collections/1/entries/1").status() == 204
    expect ids(ann.get("/collections/1/entries")) == [2]
    expect ids(ann.get("/collections/2/entries")) == [1, 2]
    expect ann.delete("/collections/1/entries/1").status() == 404

    expect ann.delete("/collections/1").status() == 204
    expect ids(ann.get("/collections/2/entries")) == [1, 2]
  })
}

test "only its author changes a collection" {
  with_server(() => {
    (ann, bob) = (join("ann"), join("bob"))
    (id, first, second) = (start_collection(ann), submit(bob, 1, 0, 1), submit(bob, 1, 0, 2))
    _ = (collect(ann, id, first), collect(ann, id, second))
    expect collect(bob, id, first) == 403
      and ann.put("/collections/1/entries/9", "").status() == 404
    expect bob.delete("/collections/1/entries/1").status() == 404
    expect bob.delete("/collections/1").status() == 404

    expect ann.delete("/collections/1/entries/1").status() == 204
    expect bob.get("/collections/1/entries").int_at("items.size") == 1
    expect ann.delete("/collections/1").status() == 204
    expect bob.get("/entries/2/collections").int_at("items.size") == 0
  })
}

test "the database refuses to swap a collected entry for another" {
  with_server(() => {
    ann = join("ann")
    _ = (collect(ann, start_collection(ann), submit(ann, 1, 0, 1)), submit(ann, 1, 0, 2))
    expect breaks("collected_is_final", "update collected set entry_id = 2")
  })
}
