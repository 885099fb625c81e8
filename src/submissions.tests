import keys
import tasks
import server/scenarios { anonymous, wait }
import server/test_db
import ./scenes { admin, breaks, join, server_keys, submit, with_server, withdraw }

with scenarios, Keys, keys.KeyChecks = server_keys()

test "equivalent forms share an entry, and others don't" {
  with_server(() => {
    (ann, bob) = (join("ann"), join("bob"))
    first = submit(ann, 2, 1, 3)
    same = submit(bob, 6, 5, 2)
    mirror = submit(bob, 2, -1, 3)
    expect same.json_at("form") == `{"a":6,"b":5,"c":2}`
    expect same.json_at("reduced") == `{"a":2,"b":-1,"c":3}`
    expect same.json_at("substitution") == `{"p":1,"q":1,"r":-1,"s":0}`
    expect same.int_at("entry_id") == mirror.int_at("entry_id")
    expect same.int_at("entry_id") != first.int_at("entry_id")

    expect ann.get("/submissions/{same.int_at("id")}").body == same.body
    expect ann.get("/submissions").int_at("items.size") == 1
    expect anonymous().get("/submissions/{same.int_at("id")}").status() == 401
  })
}

test "reduced forms that differ in any one coefficient have entries of their own" {
  with_server(() => {
    ann = join("ann")
    for i, (a, b, c) in [(2, 0, 3), (1, 0, 3), (2, 1, 3), (2, 0, 4)] {
      expect submit(ann, a, b, c).int_at("entry_id") == i + 1
    }
  })
}

test "a form is refused unless it's positive definite and within the limit" {
  with_server(() => {
    ann = join("ann")
    for (a, b, c) in [(1, 2, 1), (-1, 0, -1), (1, 0, 1_000_000_001), (1, Int.min_value(), 1)] {
      expect submit(ann, a, b, c).status() == 400
    }

    expect test_db.rows("select id from entry").is_empty()
    expect submit(ann, 1_000_000_000, -1_000_000_000, 1_000_000_000).status() == 201
  })
}

test "members who submit one class at once all get the same entry" {
  with_server(() => {
    members = [join("ann"), join("bob"), join("cy"), join("di")]
    entries = tasks.map_index(4, k => submit(members[k], 1, 2 * k, k * k + 1).int_at("entry_id"))
    expect entries.all(id => id == entries[0])
  })
}

test "a retry doesn't submit twice, even if a reply is lost" {
  with_server(() => {
    ann = join("ann").with_header("idempotency-key", "k")
    _ = simulate(only: [:lost_reply], () => submit(ann, 1, 0, 1))
    expect submit(ann, 1, 0, 1).status() == 201
    expect ann.get("/submissions").int_at("items.size") == 1
  })
}

test "a key can't be used for another form, but another member may use it" {
  with_server(() => {
    ann = join("ann").with_header("idempotency-key", "k")
    bob = join("bob").with_header("idempotency-key", "k")
    expect submit(ann, 1, 0, 1).int_at("id") == 1

    reused = submit(ann, 1, 0, 2)
    expect reused.status() == 409 and reused.contains(`"code":"key_reused"`)

    his = submit(bob, 1, 0, 1)
    expect his.status() == 201 and (his.int_at("id"), his.int_at("member_id")) == (2, 3)
  })
}

test "a key lasts 24 hours from its first use, and a later repeat submits again" {
  with_server(() => {
    ann = join("ann").with_header("idempotency-key", "k")
    expect submit(ann, 1, 0, 1).int_at("id") == 1
    wait(23h + 59m)
    expect submit(ann, 1, 0, 1).int_at("id") == 1

    wait(2m)
    for _ in 0..2 { expect submit(ann, 1, 0, 1).int_at("id") == 2 }
    expect ann.get("/submissions").int_at("items.size") == 2
  })
}

test "only its author withdraws a submission, and only once" {
  with_server(() => {
    ann = join("ann")
    id = submit(ann, 2, 2, 1).int_at("id")
    for other in [join("bob"), join("ed", "editor"), admin()] {
      expect withdraw(other, id).status() == 403
    }

    expect ann.get("/submissions/{id}").json_at("withdrawn_at") == "null"
    first = withdraw(ann, id)
    expect first.is_time_near("withdrawn_at", 0s)
    wait(1m)
    expect withdraw(ann, id).body == first.body
  })
}

test "a withdrawn submission leaves its entry, which keeps its place" {
  with_server(() => {
    (ann, bob) = (join("ann"), join("bob"))
    (hers, his) = (submit(ann, 2, 2, 1).int_at("id"), submit(bob, 1, 0, 1).int_at("id"))
    _ = withdraw(ann, hers)
    entry = bob.get("/entries/1")
    expect entry.int_at("versions.items.size") == 1 and entry.int_at("versions.items.0.id") == his
    expect not entry.contains("ann")

    _ = withdraw(bob, his)
    expect bob.get("/entries/1").int_at("versions.items.size") == 0
    expect submit(ann, 10, 34, 29).int_at("entry_id") == 1
  })
}

test "the database refuses to undo or redate a withdrawal" {
  with_server(() => {
    ann = join("ann")
    _ = (submit(ann, 1, 0, 1), withdraw(ann, 1))
    expect breaks("withdrawal_is_final", "update submission set withdrawn_at = null")
    expect breaks("withdrawal_is_final", "update submission set withdrawn_at = '2030-01-01Z'")
  })
}

const add_entry: Sql = "insert into entry (reduced_a, reduced_b, reduced_c)"
const add_row: Sql = "insert into submission (entry_id, member_id, a, b, c, p, q, r, s)"

test "the database refuses to split an entry, or to misfile a submission" {
  with_server(() => {
    ann = join("ann")
    _ = (submit(ann, 1, 0, 1), submit(ann, 1, 0, 2))
    expect breaks("one_entry_per_class", "{add_entry} values (1, 0, 1)")
    expect breaks("entry_is_reduced", "{add_entry} values (1, 2, 2)")
    expect breaks("entry_is_final", "update entry set reduced_c = 5 where id = 1")
    expect breaks("submission_fits_its_entry", "{add_row} values (1, 2, 1, 0, 2, 1, 0, 0, 1)")
    expect breaks("determinant_is_one", "{add_row} values (1, 2, 1, 0, 1, 0, 1, 1, 0)")
    expect breaks("submitted_form_is_final", "update submission set entry_id = 2")
    expect breaks("submission_is_kept", "delete from submission")
  })
}
