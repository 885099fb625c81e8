import keys
import server/scenarios
import server/test_db
import ./database
import ./main
import ./scenes {
  admin, found, ids, join, make_claim, post_example, post_note, server_keys, submit, with_server,
  withdraw,
}

with scenarios, Keys, keys.KeyChecks = server_keys()

test "a search finds text anywhere in a note, whatever its case" {
  with_server(() => {
    (ann, bob) = (join("ann"), join("bob"))
    _ = (submit(ann, 6, 5, 2), submit(ann, 1, 1, 6))
    _ = (
      post_note(ann, 1, "group", "Generates the class group."),
      post_note(ann, 2, "group", "The principal class."),
    )

    expect bob.get("/entries?text=generat").body
      == `{"items":[{"id":1,"reduced":{"a":2,"b":-1,"c":3},"discriminant":"-23","matches":1}]}`
    expect found(bob, "CLASS") == [(1, 1), (2, 1)]
    expect found(bob, "class group") == [(1, 1)]
    expect found(bob, "group class") == []
  })
}

test "a search counts each note and comment once, until it's withdrawn or deleted" {
  with_server(() => {
    (ann, bob) = (join("ann"), join("bob"))
    _ = (submit(ann, 6, 5, 2), submit(bob, 2, -1, 3))
    note = post_note(ann, 1, "group", "A prime, and another prime")
    _ = post_example(bob, 2, 1, 0, comment: "2 is a split prime")
    expect post_example(bob, 2, 0, 1).status() == 201
    expect found(bob, "prime") == [(1, 2)]

    _ = withdraw(bob, 2)
    expect found(bob, "prime") == [(1, 1)]

    _ = ann.delete("/notes/{note.text_at("id")}")
    expect found(bob, "prime") == []
  })
}

test "no character of a search is special, and only the case of A to Z is ignored" {
  with_server(() => {
    ann = join("ann")
    _ = (submit(ann, 1, 0, 1), submit(ann, 1, 1, 1), submit(ann, 1, 0, 2))
    _ = (
      post_note(ann, 1, "group", "a_1 = 50%"),
      post_note(ann, 2, "group", "ab1 = 500"),
      post_note(ann, 3, "group", `\chi(Δ)`),
    )

    for text in ["a_1", "0%"] { expect found(ann, text) == [(1, 1)] }
    for text in [`\`, `\CHI(`, "Δ"] { expect found(ann, text) == [(3, 1)] }
    for text in ["δ", "a.1"] { expect found(ann, text) == [] }
  })
}

test "a search is paged, and can be kept to a discriminant" {
  with_server(() => {
    ann = join("ann")
    _ = (submit(ann, 1, 1, 6), submit(ann, 1, 0, 1), submit(ann, 2, 1, 3), submit(ann, 2, -1, 3))
    for id in [1, 2, 4] { _ = post_note(ann, id, "group", "checked") }

    path = "/entries?text=checked&discriminant=-23&limit=1"
    first = ann.get(path)
    second = ann.get("{path}&after={first.text_at("next")}")
    expect ids(first) == [1] and ids(second) == [4] and not second.body.contains("next")

    whole = ann.get("/entries")
    expect ids(whole) == [1, 2, 3, 4] and not whole.body.contains("matches")
    expect ann.get("/entries?discriminant=&after=").body == whole.body
    expect ids(ann.get("/entries?text=checked&discriminant=&after=")) == [1, 2, 4]
  })
}

test "a search leaves out claims and drafts, and has 1 to 200 characters" {
  with_server(() => {
    ann = join("ann")
    _ = (submit(ann, 1, 0, 1), make_claim(ann, 1, "genus", "principal"))
    _ = ann.post("/drafts", `{"title":"The principal genus"}`)
    expect ann.put("/drafts/1/citations/1", "").status() == 204
    expect found(ann, "genus") == [] and found(ann, "principal") == []

    for letter in ["a", "𝔽"] {
      expect found(ann, letter.repeat(200)) == []
      expect ann.get("/entries?text={letter.repeat(201).percent_encode()}").status() == 400
    }

    expect ann.get("/entries?text=").status() == 400
  })
}

test "a search's spaces and accents have to match as they were sent" {
  with_server(() => {
    ann = join("ann")
    _ = (submit(ann, 1, 0, 1), submit(ann, 1, 1, 1))
    _ = (post_note(ann, 1, "group", "Poincaré  sum"), post_note(ann, 2, "group", "a+b"))

    for text in [" ", "  ", " sum", "é"] { expect found(ann, text) == [(1, 1)] }
    for text in ["sum ", "é sum", "\u{a0}", "e\u{301}", "É", "\u{0}", "sum\u{0}"] {
      expect found(ann, text) == []
    }

    expect found(ann, "+") == [(2, 1)] and ids(ann.get("/entries?text=+")) == [1]
  })
}

test "only its author finds a private note, and not once it's withdrawn" {
  with_server(() => {
    (ann, bob) = (join("ann"), join("bob"))
    _ = (submit(ann, 1, 0, 1), submit(ann, 1, 1, 1))
    _ = (post_note(ann, 1, "group", "A hunch"), post_note(ann, 1, "private", "A hunch"))
    _ = post_note(ann, 2, "private", "A hunch")

    expect found(ann, "hunch") == [(1, 2), (2, 1)]
    for other in [bob, join("ed", "editor"), admin()] { expect found(other, "hunch") == [(1, 1)] }

    _ = withdraw(ann, 2)
    expect found(ann, "hunch") == [(1, 2)]
  })
}

// `among` never passes it another member's private note, so only this shows that the check in
// `among` would learn of one.
test "a search's SQL reports the author of each private note that it counts, and no others" {
  with_server(() => {
    (ann, bob, cy) = (join("ann"), join("bob"), join("cy"))  // They're members 2, 3 and 4.
    _ = (submit(ann, 1, 0, 1), submit(bob, 1, 0, 1), submit(cy, 1, 0, 1), submit(ann, 1, 0, 2))
    _ = (post_note(ann, 1, "private", "A hunch"), post_note(ann, 1, "private", "A hunch"))
    _ = (post_note(bob, 2, "private", "A hunch"), post_note(bob, 2, "group", "A hunch"))
    _ = (post_note(cy, 3, "private", "A proof"), post_note(cy, 3, "group", "A hunch"))
    _ = post_example(ann, 4, 1, 0, comment: "A hunch")

    with db.Pool = db.new_pool(), db.Db = test_db.of_scene() {
      rows = matching(access.entries(), access.everyones_notes(), "hunch")
      page = db.page<Found>(rows, "id", db.PageRequest { limit: 100 })
      expect page.items.map(one => (one.entry.value.id, one.matches, one.private_authors))
        == [(1, 5, [2, 3]), (2, 1, [])]
    }
  })
}

// These mean something to LIKE, a regular expression, SQL or a URL, or are alike in another case.
const letters: [Str] = [
  "k",
  "K",
  "\u{212a}",
  "δ",
  "Δ",
  " ",
  "\n",
  "%",
  "_",
  `\`,
  ".",
  "*",
  "[",
  `{`,
  "'",
  "&",
  "+",
]

type Letter = Int where 0 <= it < letters.size
type Word = List<Letter> where 1 <= it.size <= 5
type Words = List<Word> where it.size <= 6

fn spell(word: [Letter]) -> Text { word.map(at => letters[at]).join("") }

fn has_text(remark: Str, text: Str) -> Bool {
  remark.replace("K", "k").contains(text.replace("K", "k"))
}

test "a search agrees with a plain scan of what was written" (words: Words) {
  set_time_limit(5m)
  with_server(() => {
    ann = join("ann")
    _ = (submit(ann, 1, 0, 1), submit(ann, 1, 0, 2))

    // The remarks go to the two entries in turn, as two notes and then two comments.
    remarks = words.map(word => "({spell(word)})")
    for i, remark in remarks {
      id = 1 + i % 2
      saved = if i % 4 < 2 {
        post_note(ann, id, "group", remark)
      } else {
        post_example(ann, id, 1, 0, comment: remark)
      }

      expect saved.status() == 201
    }

    for text in letters.map(letter => Text(letter)) + words.map(word => spell(word)) {
      var counts = [(1, 0), (2, 0)]
      for i, remark in remarks {
        if has_text(remark, text) { counts[i % 2].1 += 1 }
      }

      expect found(ann, text) == counts.filter(((_, count)) => count > 0)
    }
  })
}

// The test database only knows the case of A to Z, but a real one may know Δ's, or make I into ı.
test "a search is the same whatever the database's locale" {
  in_turkish: Sql = "alter table note alter column text type text collate \"tr-x-icu\""
  test_db.run(main.main, database.Migrations.steps, inserts: [in_turkish], () => {
    ann = join("ann")
    _ = (submit(ann, 1, 0, 1), post_note(ann, 1, "group", "CHI(Δ)"))
    expect found(ann, "chi(Δ)") == [(1, 1)] and found(ann, "δ") == []
  })
}
