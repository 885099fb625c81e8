import keys
import sql
import server/db { Schema }
import server/scenarios
import server/test_db
import ./main
import ./scenes { admin, rule, server_keys }

with scenarios, Keys, keys.KeyChecks = server_keys()

const with_odd_spaces: Sql = """
  insert into entry (reduced_a, reduced_b, reduced_c) values (1, 0, 1);
  insert into submission (entry_id, member_id, a, b, c, p, q, r, s)
  values (1, 1, 1, 0, 1, 1, 0, 0, 1), (1, 1, 1, 0, 1, 1, 0, 0, 1);
  insert into claim (submission_id, property, value)
  values (1, 'class number', '1'), (2, 'class\u{a0}number', '1 \u{2009}or 2'),
    (1, 'class group', 'C1'), (1, 'class\u{a0}group', 'C1');
  insert into ruling (entry_id, editor_id, property, accepted, rejected, reason)
  values (1, 1, 'class group', 'C2', array[]::text[], 'First'),
    (1, 1, 'class\u{a0}group', 'C1', array[]::text[], 'Second')
  """

test "claims and rulings that were saved with odd spaces meet the others" {
  // These are the steps up to "create_ruling".
  test_db.run(main.main, Migrations.steps[..17], inserts: [with_odd_spaces], () => {
    expect admin().get("/conflicts").json_at("items")
      == `[{"entry_id":1,"property":"class number","values":["1","1 or 2"]}]`
    entry = admin().get("/entries/1")
    expect entry.int_at("claims.items.size") == 4
    expect entry.text_at("claims.items.2.standing") == "accepted"
    expect entry.json_at("rulings.items.0.is_current") == "false"
  })
}

// Each submission spells one property in two ways, so the second claims can't be respaced.
const with_both_spellings: Sql = """
  insert into entry (reduced_a, reduced_b, reduced_c) values (1, 0, 1);
  insert into submission (entry_id, member_id, a, b, c, p, q, r, s)
  values (1, 1, 1, 0, 1, 1, 0, 0, 1), (1, 1, 1, 0, 1, 1, 0, 0, 1);
  insert into claim (submission_id, property, value)
  values (1, 'class group', 'C1'), (1, 'class\u{a0}group', 'C1'),
    (2, 'class group', 'C1'), (2, 'class\u{a0}group', 'C2')
  """

test "an editor can settle a conflict between claims that kept an odd spelling" {
  test_db.run(main.main, Migrations.steps[..17], inserts: [with_both_spellings], () => {
    listed = admin().get("/conflicts").text_at("items.0.property")
    expect rule(admin(), 1, listed, "C1", ["C2"]).status() == 201
    expect admin().get("/conflicts").json_at("items") == "[]"
  })
}
