import keys
import server/scenarios { wait }
import server/two_worlds
import ./scenes {
  admin, breaks, join, make_claim, post_example, post_note, rule, server_keys, submit, with_server,
  withdraw,
}

with scenarios, Keys, keys.KeyChecks = server_keys()

test "an entry merges the shared notes, and the reader's own private ones" {
  with_server(() => {
    (ann, bob) = (join("ann"), join("bob"))
    _ = (submit(ann, 1, 0, 1), submit(bob, 10, 34, 29), submit(bob, 1, 0, 2))
    _ = post_note(ann, 1, "group", "Sums of two squares")
    wait(1s)
    _ = (post_note(bob, 2, "group", "From Cox"), post_note(bob, 3, "group", "Another class"))
    _ = post_note(ann, 1, "private", "A hunch")

    expect ann.get("/entries/1").int_at("notes.items.size") == 3
    for other in [bob, join("ed", "editor"), admin()] {
      seen = other.get("/entries/1/notes")
      expect seen.int_at("items.size") == 2 and seen.text_at("items.1.text") == "From Cox"
    }
  })
}

test "withdrawing takes notes out of the entry, and leaves them with their author" {
  with_server(() => {
    (ann, bob) = (join("ann"), join("bob"))
    _ = (submit(ann, 1, 0, 1), submit(bob, 2, 2, 1))
    _ = (
      post_note(ann, 1, "private", "A hunch"),
      post_note(ann, 1, "group", "A remark"),
      withdraw(ann, 1),
    )
    expect bob.get("/entries/1/notes").int_at("items.size") == 0
    expect bob.get("/notes").int_at("items.size") == 0
    expect ann.get("/notes").int_at("items.size") == 2
    expect post_note(ann, 1, "private", "Late").status() == 409
  })
}

test "a note has to say who may see it, and only its author deletes it" {
  with_server(() => {
    (ann, bob) = (join("ann"), join("bob"))
    _ = submit(ann, 1, 0, 1)
    expect ann.post("/submissions/1/notes", `{"text":"A hunch"}`).status() == 400
    expect post_note(ann, 1, "group", "é".repeat(10_001)).status() == 400
    expect post_note(bob, 1, "group", "Not mine").status() == 403

    id = post_note(ann, 1, "group", "é".repeat(10_000)).text_at("id")
    expect bob.delete("/notes/{id}").status() == 404 and ann.delete("/notes/{id}").status() == 204
    expect ann.get("/notes").int_at("items.size") == 0
  })
}

test "deleting a note leaves its author's others" {
  with_server(() => {
    ann = join("ann")
    _ = submit(ann, 1, 0, 1)
    (kept, gone) = (post_note(ann, 1, "private", "A hunch"), post_note(ann, 1, "private", "A slip"))
    expect ann.delete("/notes/{gone.text_at("id")}").status() == 204
    expect ann.get("/notes").json_at("items") == "[{kept.body}]"
  })
}

test "a repeated request doesn't show a private note to another member, or once it's deleted" {
  with_server(() => {
    (ann, bob) = (join("ann"), join("bob"))
    _ = submit(ann, 1, 0, 1)
    keyed = ann.with_header("idempotency-key", "k")
    note = post_note(keyed, 1, "private", "A hunch")

    copied = post_note(bob.with_header("idempotency-key", "k"), 1, "private", "A hunch")
    expect copied.status() == 403 and not copied.contains("hunch")

    expect ann.delete("/notes/{note.text_at("id")}").status() == 204
    repeated = post_note(keyed, 1, "private", "A hunch")
    expect repeated.status() == 409 and repeated.contains(`"code":"already_done"`)
    expect ann.get("/notes").json_at("items") == "[]"
  })
}

test "the database refuses to share a private note, or to give it to another member" {
  with_server(() => {
    (ann, _) = (join("ann"), join("bob"))
    _ = (submit(ann, 1, 0, 1), post_note(ann, 1, "private", "A hunch"))
    expect breaks("note_is_final", "update note set visibility = 'group'")
    expect breaks("note_is_final", "update note set member_id = 3")
    expect breaks(
      "note_is_on_own_submission",
      """
        insert into note (id, submission_id, member_id, visibility, text)
        values (gen_random_uuid(), 1, 3, 'private', 'A hunch')
        """,
    )
  })
}

// Every route has to answer the others the same, byte for byte, with the note and without it.
test "nobody can tell that a private note exists, before or after a withdrawal" {
  set_time_limit(10m)
  is_withdrawn = each(false, true)
  two_worlds.run(with_server, worlds => {
    (ann, bob, ed) = (join("ann"), join("bob"), join("ed", "editor"))
    outsiders = [bob, ed, admin()]
    _ = (submit(ann, 1, 0, 1), submit(bob, 2, 2, 1))
    secret = worlds.secretly(owner: ann, outsiders, () => post_note(ann, 1, "private", "A hunch"))
    _ = (
      post_note(ann, 1, "group", "One"),
      post_note(bob, 2, "group", "Two"),
      post_note(bob, 2, "group", "Three"),
    )
    _ = post_example(ed, 1, 1, 2)
    _ = make_claim(ed, 1, "order", "2")

    // Both submissions get an example and a claim, and both members cite and collect Ann's.
    for i, member in [ann, bob] {
      id = i + 1
      _ = post_example(member, id, 1, 2)
      _ = (make_claim(member, id, "order", "{id}"), make_claim(member, id, "genus", "{id}"))
      _ = member.post("/drafts", `{"title":"A survey"}`)
      _ = member.post("/collections", `{"title":"Favorites"}`)
      expect member.put("/drafts/{id}/citations/1", "").status() == 204
      expect member.put("/collections/{id}/entries/1", "").status() == 204
    }

    expect rule(ed, 1, "order", "2", ["1"]).status() == 201
    if is_withdrawn { expect withdraw(ann, 1).status() == 200 }
    for outsider in outsiders { _ = outsider.delete("/notes/{secret.text_at("id")}") }
    worlds.also_get([
      "/entries/1/notes?limit=1", "/entries/1/notes?limit=2", "/entries/1/notes?limit=3",
      "/entries?text=hunch", "/entries?text=h",
    ])
  })
}

test "a search's page doesn't give away a private note on a later entry" {
  with_server(() => {
    (ann, bob) = (join("ann"), join("bob"))
    _ = (submit(ann, 1, 0, 1), submit(ann, 1, 0, 2), post_note(ann, 1, "group", "A hunch"))
    before = bob.get("/entries?text=hunch&limit=1")
    _ = post_note(ann, 2, "private", "A hunch")
    expect bob.get("/entries?text=hunch&limit=1").body == before.body
    expect ann.get("/entries?text=hunch&limit=1").body.contains("next")
  })
}
