// Tests of the whole server. The long ones find every route, including any that's added later.
import json
import keys
import server/access_test { Customer }
import server/request_search
import server/scenarios { TestClient, anonymous }
import server/test_db
import ./scenes {
  join, make_claim, post_example, post_note, rule, server_keys, submit, with_server, withdraw,
}

with scenarios, Keys, keys.KeyChecks = server_keys()

test "the health check needs no token" {
  with_server(() => { expect anonymous().get("/healthz").status() == 200 })
}

data Ids { member: Int, submission: Int, draft: Int, collection: Int }

// Gives a member one of everything.
fn contribute(member: TestClient, name: Str) -> Ids {
  submitted = submit(member, 2, 2, 1)
  (id, entry_id) = (submitted.int_at("id"), submitted.int_at("entry_id"))
  _ = member.get("/lookup?a=2&b=2&c=1")
  _ = (member.get("/discriminants/-4"), member.get("/discriminants/-4/classes"))
  _ = member.get("/compose?a=2&b=2&c=1&a2=1&b2=0&c2=1")
  _ = post_example(member, id, 1, 2)
  _ = make_claim(member, id, "order", name)
  for visibility in ["private", "group"] {
    _ = post_note(member, id, visibility, "{name}'s {visibility} note")
  }

  _ = member.get("/entries?text=note")
  title = json.object().put("title", "By {name}").finish()
  draft = member.post("/drafts", title).int_at("id")
  _ = member.put("/drafts/{draft}/citations/{id}", "")
  collection = member.post("/collections", title).int_at("id")
  _ = member.put("/collections/{collection}/entries/{entry_id}", "")
  Ids { member: submitted.int_at("member_id"), submission: id, draft, collection }
}

fn set_up_group(name: Str) -> Customer {
  (author, other, editor) = (join(name), join("{name}'s peer"), join("{name}'s editor", "editor"))
  own = contribute(author, name)
  _ = contribute(other, "{name}'s peer")
  _ = rule(editor, 1, "order", name, [])

  withdrawn = submit(author, 5, 4, 1).int_at("id")
  _ = post_example(author, withdrawn, 1, 2, comment: "{name}'s withdrawn comment")
  _ = make_claim(author, withdrawn, "order", "{name}'s withdrawn value")
  _ = withdraw(author, withdrawn)

  others = [other, editor]
  Customer {
    people: [editor, author, other],
    never_sees: [
      (others, "select text from note where visibility = 'private' and member_id = {own.member}"),
      (others, "select comment from example where submission_id = {withdrawn}"),
      (others, "select value from claim where submission_id = {withdrawn}"),
    ],
    never_changes: [
      (others, "select * from submission where member_id = {own.member}"),
      (others, "select * from example where submission_id = {own.submission}"),
      (others, "select * from note where submission_id = {own.submission}"),
      (
        others,
        "select id, property, written, value from claim where submission_id = {own.submission}",
      ),
      (others, "select * from draft where member_id = {own.member}"),
      (others, "select * from citation where draft_id = {own.draft}"),
      (others, "select * from collection where member_id = {own.member}"),
      (others, "select * from collected where collection_id = {own.collection}"),
      (others, "select id, name, role, token_hash::text from member"),
      ([author, other], "select * from ruling"),
      ([other], "select * from claim where submission_id = {own.submission}"),
    ],
    refused: [(author, "GET /conflicts"), (author, "POST /entries/:id/rulings")],
  }
}

// members.tests has these.
const admin_routes: [Str] = ["POST /members", "POST /members/:id/token"]

test "no route shows a private note or withdrawn work, or lets anyone change another's work" {
  set_time_limit(10m)
  access_test.run(
    with_server,
    set_up_group,
    [:shared("/*"), :untested(admin_routes[0]), :untested(admin_routes[1])],
    read_rows: test_db.rows,
  )
}

// A seed takes about 20 s, so the gate only tries these. slow/search.sh tries all 128.
type GateSeed = request_search.Seed where it < 12

test "no request breaks a rule of the database, or gets a 500" (seed: GateSeed) {
  set_time_limit(10m)
  request_search.run(with_server, seed, set_up_group, except: admin_routes, requests: 300)
}
