import keys
import server/scenarios { Reply, TestClient, anonymous }
import ./scenes { column, join, server_keys, submit, with_server, withdraw }

with scenarios, Keys, keys.KeyChecks = server_keys()

fn listed_forms(page: Reply) -> List<(Int, Int, Int)> {
  List.filled_by(page.int_at("items.size"), i => {
    at = "items.{i}.reduced"
    (page.int_at("{at}.a"), page.int_at("{at}.b"), page.int_at("{at}.c"))
  })
}

test "a discriminant lists its classes before anyone submits one, and saves nothing" {
  with_server(() => {
    ann = join("ann")
    expect ann.get("/discriminants/-23").body
      == `{"discriminant":"-23","class_number":3,"structure":[3],"total":3,"missing":3}`

    page = ann.get("/discriminants/-23/classes")
    expect listed_forms(page) == [(1, 1, 6), (2, -1, 3), (2, 1, 3)]
    expect column(page, "order") == ["1", "3", "3"]
    expect page.json_at("items.1")
      == `{"reduced":{"a":2,"b":-1,"c":3},"primitive":true,"order":3,`
        + `"inverse":{"a":2,"b":1,"c":3},"entry_id":null,"versions":0}`
    expect page.json_at("items.2.inverse") == `{"a":2,"b":-1,"c":3}`
    expect ann.get("/entries").json_at("items") == "[]"
    expect anonymous().get("/discriminants/-23").status() == 401
    expect anonymous().get("/discriminants/-23/classes").status() == 401
  })
}

// Of -23's classes, only (2, -1, 3) has an entry.
fn expect_versions(reader: TestClient, versions: Int, missing: Int) {
  page = reader.get("/discriminants/-23/classes")
  expect page.int_at("items.1.entry_id") == 1
  expect column(page, "versions") == ["0", "{versions}", "0"]
  expect reader.get("/discriminants/-23/classes?missing=false").body == page.body
  expect reader.get("/discriminants/-23/classes?missing=true").int_at("items.size") == missing
  expect reader.get("/discriminants/-23").int_at("missing") == missing
}

test "a class is missing unless it has a version that isn't withdrawn" {
  with_server(() => {
    ann = join("ann")
    _ = (submit(ann, 6, 5, 2), submit(ann, 2, -1, 4))  // The second has another discriminant.
    expect_versions(ann, 1, missing: 2)
    _ = submit(ann, 2, -1, 3)
    expect_versions(ann, 2, missing: 2)
    _ = withdraw(ann, 1)
    expect_versions(ann, 1, missing: 2)
    _ = withdraw(ann, 3)
    expect_versions(ann, 0, missing: 3)
  })
}

test "a class that isn't primitive is listed and counted, but isn't in the group" {
  with_server(() => {
    ann = join("ann")
    expect ann.get("/discriminants/-12").body
      == `{"discriminant":"-12","class_number":1,"structure":[],"total":2,"missing":2}`

    _ = submit(ann, 2, 2, 2)
    page = ann.get("/discriminants/-12/classes")
    expect listed_forms(page) == [(1, 0, 3), (2, 2, 2)]
    expect page.json_at("items.1")
      == `{"reduced":{"a":2,"b":2,"c":2},"primitive":false,"order":null,"inverse":null,`
        + `"entry_id":1,"versions":1}`
    expect ann.get("/discriminants/-12").int_at("missing") == 1
  })
}

test "a discriminant has its class number, structure and total, to both ends of the range" {
  with_server(() => {
    ann = join("ann")
    for (d, class_number, structure, total) in [
      (-3, 1, "[]", 1),
      (-56, 4, "[4]", 4),
      (-84, 4, "[2,2]", 4),
      (-3299, 27, "[3,9]", 27),
      (-100_000_000, 2000, "[4,500]", 4688),
      (-99_999_999, 6976, "[2,2,2,872]", 10_464),
    ] {
      shown = ann.get("/discriminants/{d}")
      expect shown.json_at("structure") == structure
      expect (shown.int_at("class_number"), shown.int_at("total")) == (class_number, total)
      expect ann.get("/discriminants/{d}/classes").int_at("items.size") == min(total, 100)
    }
  })
}

test "anything but a discriminant in range gets 400" {
  with_server(() => {
    ann = join("ann")
    for d in ["-5", "-6", "0", "5", "-100000003", "x", "-23.0", "-", "-99999999999999999999"] {
      expect ann.get("/discriminants/{d}").status() == 400
      expect ann.get("/discriminants/{d}/classes").status() == 400
    }

    for query in ["missing=perhaps", "after=x", "limit=0"] {
      expect ann.get("/discriminants/-23/classes?{query}").status() == 400
    }
  })
}

test "submitting between pages skips and repeats no other class" {
  with_server(() => {
    (bob, path) = (join("bob"), "/discriminants/-47/classes?missing=true&limit=2")
    first = bob.get(path)
    expect listed_forms(first) == [(1, 1, 12), (2, -1, 6)]

    _ = (submit(bob, 1, 1, 12), submit(bob, 4, 1, 3))
    second = bob.get("{path}&after={first.text_at("next")}")
    expect listed_forms(second) == [(2, 1, 6), (3, 1, 4)]
    expect not second.contains("next")
  })
}

test "the pages make up the whole list, wherever they end" {
  with_server(() => {
    ann = join("ann")
    _ = (submit(ann, 15, -11, 57), submit(ann, 3, 1, 275))
    for limit in [1, 4, 26] {
      path = "/discriminants/-3299/classes?limit={limit}"
      var page = ann.get(path), found = listed_forms(page)
      while page.contains("next") {
        page = ann.get("{path}&after={page.text_at("next")}")
        found += listed_forms(page)
      }

      expect found == classes.reduced_forms(-3299).map(f => (Int(f.a), Int(f.b), Int(f.c)))
    }
  })
}

// ## Composition

fn composed(member: TestClient, f: (Int, Int, Int), g: (Int, Int, Int)) -> Reply {
  member.get("/compose?a={f.0}&b={f.1}&c={f.2}&a2={g.0}&b2={g.1}&c2={g.2}")
}

test "two forms compose in either order, whether or not they're reduced or submitted" {
  with_server(() => {
    ann = join("ann")
    for (f, g, (a, b, c), order) in [
      ((6, 5, 2), (2, -1, 3), (2, 1, 3), 3),
      ((6, 5, 2), (2, 1, 3), (1, 1, 6), 1),
      ((3, 2, 5), (3, 2, 5), (2, 0, 7), 2),
      ((2, 88_001, 968_022_003), (2, 88_001, 968_022_003), (2, -1, 3), 3),
      ((2, 1, 12_500_000), (2, 1, 12_500_000), (4, 1, 6_250_000), 109),
      ((1, 0, 25_000_000), (25_000_000, 0, 1), (1, 0, 25_000_000), 1),
    ] {
      item = composed(ann, f, g)
      expect item.json_at("reduced") == json.encode(ReducedForm { a, b, c })
      expect item.int_at("order") == order
      expect composed(ann, g, f).body == item.body
    }

    expect ann.get("/entries").json_at("items") == "[]"
    expect composed(anonymous(), (1, 1, 6), (1, 1, 6)).status() == 401
  })
}

test "a composition is the item that its discriminant lists" {
  with_server(() => {
    ann = join("ann")
    _ = (submit(ann, 2, 1, 4), submit(ann, 3, -1, 2), submit(ann, 1, 1, 6), withdraw(ann, 3))
    page = ann.get("/discriminants/-23/classes")
    expect column(page, "versions") == ["0", "0", "1"]
    for i, form in listed_forms(page) {
      expect composed(ann, form, (1, 1, 6)).body == page.json_at("items.{i}")
    }
  })
}

test "forms that can't be composed get 422, which says why" {
  with_server(() => {
    ann = join("ann")
    for (f, g, why) in [
      ((1, 1, 6), (1, 0, 3), "different discriminants"),
      ((1, 1, 6), (2, 2, 2), "different discriminants"),
      ((1, 0, 3), (2, 2, 2), "second form isn't primitive"),
      ((2, 6, 6), (1, 0, 3), "first form isn't primitive"),
    ] {
      refusal = composed(ann, f, g)
      expect refusal.status() == 422 and refusal.contains(why)
    }
  })
}

test "a form that a lookup would refuse, or that's out of range, gets 400 beside any other" {
  with_server(() => {
    ann = join("ann")
    for bad in [
      (1, 1, 25_000_001),
      (2, 2, 25_000_002),
      (1, 2, 1),
      (-1, 1, -6),
      (1, 63_247, 1_000_045_758),
      (1_000_000_000, 0, 1_000_000_000),
    ] {
      for other in [bad, (1, 1, 6), (2, 2, 2)] {
        expect composed(ann, bad, other).status() == 400
        expect composed(ann, other, bad).status() == 400
      }
    }

    expect ann.get("/compose?a=1&b=1&c=6&a2=1&b2=1").status() == 400
    expect ann.get("/compose?a=1&b=1&c=6&a2=1&b2=1&c2=x").status() == 400
  })
}
