import keys
import tasks
import server/scenarios { Reply, TestClient }
import ./scenes { breaks, ids, join, post_note, server_keys, submit, with_server, withdraw }

with scenarios, Keys, keys.KeyChecks = server_keys()

fn start_draft(member: TestClient) -> Int {
  member.post("/drafts", `{"title":"Sums of squares"}`).int_at("id")
}

fn cite(member: TestClient, draft: Int, submission: Int) -> Reply {
  member.put("/drafts/{draft}/citations/{submission}", "")
}

test "an entry lists each draft that cites any of its versions, once" {
  with_server(() => {
    (ann, bob) = (join("ann"), join("bob"))
    _ = (submit(ann, 1, 0, 1), submit(bob, 2, 2, 1), submit(bob, 1, 0, 2))
    (hers, his) = (start_draft(ann), start_draft(bob))
    _ = (cite(ann, hers, 1), cite(ann, hers, 2), cite(ann, hers, 2), cite(bob, his, 3))

    expect bob.get("/entries/1").json_at("drafts.items")
      == `[{"id":1,"member_id":2,"title":"Sums of squares"}]`
    expect bob.get("/entries/2/drafts").int_at("items.0.id") == his
    expect bob.get("/drafts/{hers}/citations").int_at("items.size") == 2
    expect bob.get("/drafts").int_at("items.size") == 2
  })
}

test "a citation outlasts the withdrawal of an entry's only submission" {
  with_server(() => {
    (ann, bob) = (join("ann"), join("bob"))
    submitted = submit(ann, 10, 34, 29)
    _ = post_note(ann, 1, "private", "A hunch")
    draft = start_draft(bob)
    _ = (cite(bob, draft, 1), withdraw(ann, 1))

    seen = bob.get("/drafts/{draft}")
    for field in ["id", "entry_id", "member_id", "form", "reduced", "substitution"] {
      expect seen.json_at("citations.items.0.{field}") == submitted.json_at(field)
    }

    expect seen.is_time_near("citations.items.0.withdrawn_at", 0s) and not seen.contains("hunch")
    expect bob.get("/entries/1").int_at("drafts.items.0.id") == draft
    expect cite(bob, draft, 1).status() == 204

    later = start_draft(bob)
    expect cite(bob, later, 1).status() == 409
    expect bob.get("/drafts/{later}").int_at("citations.items.size") == 0
  })
}

test "a citation that races a withdrawal is either kept or refused" {
  with_server(() => {
    (ann, bob) = (join("ann"), join("bob"))
    _ = (submit(ann, 1, 0, 1), start_draft(bob))
    statuses = simulate(only: [], () => {
      tasks.map_index(2, i => if i == 0 {
        cite(bob, 1, 1).status()
      } else {
        withdraw(ann, 1).status()
      })
    })

    kept = bob.get("/drafts/1").int_at("citations.items.size")
    expect statuses[1] == 200
    expect (statuses[0], kept) == (204, 1) or (statuses[0], kept) == (409, 0)
  })
}

test "removing a citation leaves the draft's others, and the member's other drafts" {
  with_server(() => {
    ann = join("ann")
    _ = (submit(ann, 1, 0, 1), submit(ann, 1, 0, 2), start_draft(ann), start_draft(ann))
    _ = (cite(ann, 1, 1), cite(ann, 1, 2), cite(ann, 2, 1), cite(ann, 2, 2))
    expect ann.delete("/drafts/1/citations/1").status() == 204
    expect ids(ann.get("/drafts/1/citations")) == [2]
    expect ids(ann.get("/drafts/2/citations")) == [1, 2]
    expect ann.delete("/drafts/1/citations/1").status() == 404

    expect ann.delete("/drafts/1").status() == 204
    expect ids(ann.get("/drafts/2/citations")) == [1, 2]
  })
}

test "only its author changes a draft" {
  with_server(() => {
    (ann, bob) = (join("ann"), join("bob"))
    _ = (submit(ann, 1, 0, 1), submit(ann, 1, 0, 2), start_draft(bob))
    _ = (cite(bob, 1, 1), cite(bob, 1, 2))
    expect cite(ann, 1, 1).status() == 403 and cite(bob, 1, 9).status() == 404
    expect ann.delete("/drafts/1/citations/1").status() == 404
    expect ann.delete("/drafts/1").status() == 404

    expect bob.delete("/drafts/1/citations/1").status() == 204
    expect ann.get("/entries/1/drafts").int_at("items.size") == 0
    expect bob.delete("/drafts/1").status() == 204
    expect ann.get("/entries/2/drafts").int_at("items.size") == 0
  })
}

test "the database refuses to point a citation at another submission" {
  with_server(() => {
    ann = join("ann")
    _ = (submit(ann, 1, 0, 1), submit(ann, 2, 2, 1), cite(ann, start_draft(ann), 1))
    expect breaks("citation_is_final", "update citation set submission_id = 2")
  })
}
