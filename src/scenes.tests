// Helpers for scenes, which run the real server beside an empty database, on a simulated network
// and clock.
import json
import keys { FakeKeys }
import sql
import unicode
import server/db { Schema }
import server/scenarios { Reply, TestClient, as_user }
import server/test_db
import ./database
import ./main

const admin_token: Str = "the admin's token for tests"

// The test database accepts any client, so its password is empty.
pub fn server_keys() -> FakeKeys {
  FakeKeys.with_keys([("DATABASE_URL", "".bytes), ("ADMIN_TOKEN", admin_token.bytes)])
}

pub fn with_server(scene: fn()) { test_db.run(main.main, database.Migrations.steps, scene) }

pub fn with_token(name: Str, token: Str) -> TestClient {
  as_user(name).with_header("authorization", "Bearer {token}")
}

pub fn admin() -> TestClient { with_token("admin", admin_token) }

pub fn join(name: Str, role: Str = "member") -> TestClient {
  body = json.object().put("name", name).put("role", role).finish()
  with_token(name, admin().post("/members", body).text_at("token"))
}

pub fn submit(member: TestClient, a: Int, b: Int, c: Int) -> Reply {
  member.post("/submissions", json.object().put("a", a).put("b", b).put("c", c).finish())
}

// Ann's submission 1 and Bob's 2 share entry 1. Returns them and an editor.
pub fn share_entry() -> (TestClient, TestClient, TestClient) {
  (ann, bob) = (join("ann"), join("bob"))
  _ = (submit(ann, 1, 0, 3), submit(bob, 3, 0, 1))
  (ann, bob, join("ed", "editor"))
}

pub fn withdraw(member: TestClient, submission_id: Int) -> Reply {
  member.post("/submissions/{submission_id}/withdrawal", "")
}

// Its fields have no limits, so a test can send a point that has to be refused.
data SentPoint { x: Int, y: Int }
data SentExample is json.Json { point: SentPoint, value: i128?, comment: Text? }

pub fn post_example(
  member: TestClient,
  submission_id: Int,
  x: Int,
  y: Int,
  value: i128? = none,
  comment: Text? = none,
) -> Reply {
  body = json.encode(SentExample { point: SentPoint { x, y }, value, comment })
  member.post("/submissions/{submission_id}/examples", body)
}

pub fn post_note(member: TestClient, submission_id: Int, visibility: Str, text: Str) -> Reply {
  body = json.object().put("visibility", visibility).put("text", text).finish()
  member.post("/submissions/{submission_id}/notes", body)
}

pub fn make_claim(member: TestClient, submission_id: Int, property: Str, value: Str) -> Reply {
  body = json.object().put("property", property).put("value", value).finish()
  member.post("/submissions/{submission_id}/claims", body)
}

pub fn expect_property_refused(typed: Str) {
  with_server(() => {
    ann = join("ann")
    _ = submit(ann, 1, 0, 1)
    expect make_claim(ann, 1, typed, "1").status() == 400
  })
}

pub fn rule(
  editor: TestClient,
  entry_id: Int,
  property: Str,
  accepted: Str,
  rejected: List<Text>,
) -> Reply {
  body = json.object().put("property", property).put("accepted", accepted).put("rejected", rejected)
  editor.post("/entries/{entry_id}/rulings", body.put("reason", "Checked by hand.").finish())
}

// The characters that README.md calls invisible, in ranges, by Unicode's own tables.
pub fn invisible_ranges() -> List<List<Char>> {
  controls = unicode_ranges("Control").flat_map(range => range)
  unicode_ranges("Default_Ignorable_Code_Point")
    + [controls.filter(c => Int(c) != 0 and not c.is_space())]
}

fn unicode_ranges(property: Str) -> List<List<Char>> {
  ends = unicode.property_ranges(property) else panic("it's in Unicode")
  List.filled_by(ends.size / 2, i => characters(ends[2 * i], ends[2 * i + 1]))
}

pub fn characters(first: Int, last: Int) -> List<Char> {
  List.filled_by(last - first + 1, i => first + i).filter_map(code => Char.of(u32(code)))
}

// The first and the last of each of those ranges.
pub fn invisibles() -> Text {
  invisible_ranges().map(range => "{range[0]}{range[range.size - 1]}").join("")
}

pub const entry_lists: [Str] = [
  "versions", "contributors", "examples", "notes", "claims", "rulings", "drafts", "collections",
]

pub fn ids(page: Reply) -> List<Int> {
  List.filled_by(page.int_at("items.size"), i => page.int_at("items.{i}.id"))
}

pub fn column(page: Reply, field: Str) -> List<Text> {
  List.filled_by(page.int_at("items.size"), i => page.text_at("items.{i}.{field}"))
}

// Each entry that a search finds, with its `matches`.
pub fn found(reader: TestClient, text: Str) -> List<(Int, Int)> {
  page = reader.get("/entries?text={text.percent_encode()}")
  expect page.status() == 200
  List.filled_by(
    page.int_at("items.size"),
    i => (page.int_at("items.{i}.id"), page.int_at("items.{i}.matches")),
  )
}

// The standing of each of an entry's claims, oldest first.
pub fn standings(reader: TestClient, entry_id: Int) -> List<Text> {
  column(reader.get("/entries/{entry_id}/claims"), "standing")
}

// The first page of conflicts, as a JSON list.
pub fn open_conflicts(editor: TestClient) -> Text { editor.get("/conflicts").json_at("items") }

// Goes around the server, to try a rule that no route should be able to break.
pub fn breaks(rule_name: Str, statement: sql.Statement) -> Bool {
  with db.Pool = db.new_pool(), db.Db = test_db.of_scene() {
    db.transaction(tx => tx.execute(statement)) catch e {
      return "{e.detail()}".contains(rule_name)
    }
  }

  false
}
