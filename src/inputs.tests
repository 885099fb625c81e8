import keys
import server/scenarios
import ./scenes { admin, join, make_claim, server_keys, submit, with_server }

with scenarios, Keys, keys.KeyChecks = server_keys()

// Each body has a * where its text goes.
const text_inputs: [(Str, Str, Int)] = [
  ("/members", `{"name":"*","role":"member"}`, 200),
  ("/drafts", `{"title":"*"}`, 200),
  ("/collections", `{"title":"*"}`, 200),
  ("/submissions/1/claims", `{"property":"*","value":"1"}`, 200),
  ("/submissions/1/claims", `{"property":"genus","value":"*"}`, 200),
  ("/submissions/1/notes", `{"visibility":"group","text":"*"}`, 10_000),
  ("/submissions/1/examples", `{"point":{"x":1,"y":2},"comment":"*"}`, 10_000),
  ("/entries/1/rulings", `{"property":"order","accepted":"*","rejected":[],"reason":"So."}`, 200),
  (
    "/entries/1/rulings",
    `{"property":"order","accepted":"1","rejected":["*"],"reason":"So."}`,
    200,
  ),
  ("/entries/1/rulings", `{"property":"order","accepted":"1","rejected":[],"reason":"*"}`, 10_000),
]

test "each text is kept whole at its limit, and refused if it's longer or blank" {
  with_server(() => {
    _ = (submit(admin(), 1, 0, 1), make_claim(admin(), 1, "order", "1"))
    for (path, body, most) in text_inputs {
      longest = "é".repeat(most)
      expect admin().post(path, body.replace("*", longest + "é")).status() == 400
      expect admin().post(path, body.replace("*", " \u{a0}")).status() == 400

      saved = admin().post(path, body.replace("*", longest))
      expect saved.status() == 201
      expect (if path == "/members" { admin().get(path) } else { saved }).contains(longest)
    }
  })
}

test "a page has 1 to 100 items" {
  with_server(() => {
    ann = join("ann")
    for path in ["/entries", "/examples", "/notes", "/claims"] {
      expect ann.get("{path}?limit=100").status() == 200
      for limit in [101, 0] {
        refused = ann.get("{path}?limit={limit}")
        expect refused.status() == 400 and refused.contains(`"field":"limit"`)
      }
    }
  })
}
