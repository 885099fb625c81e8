import json
import keys
import sql
import tasks
import server/scenarios { TestClient }
import ./scenes {
  breaks, column, join, make_claim, open_conflicts, rule, server_keys, standings, submit,
  with_server, withdraw,
}

with scenarios, Keys, keys.KeyChecks = server_keys()

// Ann claims that entry 1's order is 1, and Bob that it's 2. Returns them and an editor.
fn start_dispute() -> (TestClient, TestClient, TestClient) {
  (ann, bob) = (join("ann"), join("bob"))
  _ = (submit(ann, 1, 0, 1), submit(bob, 2, 2, 1))
  _ = (make_claim(ann, 1, "order", "1"), make_claim(bob, 2, "order", "2"))
  (ann, bob, join("ed", "editor"))
}

test "an editor's ruling settles a conflict, and a later one can reverse it" {
  with_server(() => {
    (ann, bob, ed) = start_dispute()
    expect rule(bob, 1, "order", "2", ["1"]).status() == 403
    expect rule(ed, 1, "Order", "1", ["2"]).int_at("editor_id") == 4
    expect standings(ann, 1) == ["accepted", "overruled"]
    expect open_conflicts(ed) == "[]"

    _ = rule(ed, 1, "order", "2", ["1"])
    expect standings(ann, 1) == ["overruled", "accepted"]
    entry = ann.get("/entries/1")
    expect entry.json_at("rulings.items.0.is_current") == "false"
    expect entry.json_at("rulings.items.1.is_current") == "true"
  })
}

test "a ruling that's been replaced stays on record, and accepts nothing" {
  with_server(() => {
    (ann, _, ed) = start_dispute()
    _ = (rule(ed, 1, "order", "1", ["3", "4"]), rule(ed, 1, "order", "2", []))
    expect standings(ann, 1) == ["disputed", "accepted"]

    record = ann.get("/entries/1/rulings")
    expect record.text_at("items.0.accepted") == "1"
    expect record.json_at("items.0.rejected") == `["3","4"]`
    expect record.text_at("items.0.reason") == "Checked by hand."
  })
}

test "a claim that the editor hadn't seen stays in conflict" {
  with_server(() => {
    (ann, bob, ed) = start_dispute()
    _ = (submit(bob, 5, 4, 1), make_claim(bob, 3, "order", "3"), rule(ed, 1, "order", "1", ["2"]))
    expect standings(ann, 1) == ["accepted", "overruled", "disputed"]
    expect ed.get("/conflicts").json_at("items.0.values") == `["1","3"]`
  })
}

test "a new claim against a ruling goes to the editors, even once the winner has withdrawn" {
  with_server(() => {
    (ann, bob, ed) = start_dispute()
    _ = (rule(ed, 1, "order", "1", ["2"]), withdraw(ann, 1), submit(bob, 5, 4, 1))
    expect make_claim(bob, 3, "order", "2").text_at("standing") == "disputed"
    expect ed.get("/conflicts").json_at("items.0.values") == `["1","2"]`
  })
}

// The same two values are in dispute three times: as entry 1's order, as its genus, and as entry
// 2's order. Returns an editor.
fn start_three_disputes() -> TestClient {
  (ann, bob, ed) = start_dispute()
  _ = (make_claim(ann, 1, "genus", "1"), make_claim(bob, 2, "genus", "2"))
  _ = (submit(ann, 1, 0, 2), submit(bob, 2, 0, 1))
  _ = (make_claim(ann, 3, "order", "1"), make_claim(bob, 4, "order", "2"))
  ed
}

test "a ruling leaves other properties and other entries in dispute" {
  with_server(() => {
    ed = start_three_disputes()
    expect rule(ed, 1, "order", "1", ["2"]).status() == 201
    expect standings(ed, 1) == ["accepted", "overruled", "disputed", "disputed"]
    expect standings(ed, 2) == ["disputed", "disputed"]
    expect open_conflicts(ed)
      == `[{"entry_id":1,"property":"genus","values":["1","2"],"written":["genus"],"computed":null},`
        + `{"entry_id":2,"property":"order","values":["1","2"],"written":["order"],"computed":"1"}]`
  })
}

test "a ruling doesn't replace or undo one on another property or entry" {
  with_server(() => {
    ed = start_three_disputes()
    _ = (rule(ed, 1, "genus", "2", ["1"]), rule(ed, 2, "order", "2", ["1"]))
    expect rule(ed, 1, "order", "1", ["2"]).status() == 201
    expect standings(ed, 1) == ["accepted", "overruled", "overruled", "accepted"]
    expect standings(ed, 2) == ["overruled", "accepted"]
    for entry_id in [1, 2] {
      expect ed.get("/entries/{entry_id}/rulings").json_at("items.0.is_current") == "true"
    }
  })
}

test "an editor can rule on a property as it's listed, even if that's longer than was typed" {
  typed = each("ß", "ﬃ", "\u{1d160}").repeat(200)
  with_server(() => {
    (ann, ed) = (join("ann"), join("ed", "editor"))
    _ = (submit(ann, 1, 0, 1), submit(ann, 2, 2, 1))
    _ = (make_claim(ann, 1, typed, "1"), make_claim(ann, 2, typed, "2"))
    listed = ed.get("/conflicts").text_at("items.0.property")
    expect rule(ed, 1, listed, "1", ["2"]).status() == 201
    expect standings(ann, 1) == ["accepted", "overruled"]
  })
}

test "a ruling has to make sense" {
  with_server(() => {
    (_, _, ed) = start_dispute()
    expect rule(ed, 1, "order", "1", [" 1"]).status() == 400
    expect rule(ed, 1, "x".repeat(801), "1", []).status() == 400
    expect rule(ed, 1, "genus", "1", []).status() == 404
    expect rule(ed, 9, "order", "1", []).status() == 404
  })
}

test "a withdrawn claim is nothing to rule on" {
  with_server(() => {
    ann = join("ann")
    _ = (submit(ann, 2, 1, 3), make_claim(ann, 1, "order", "3"), withdraw(ann, 1))
    expect rule(join("ed", "editor"), 1, "order", "3", []).status() == 404
  })
}

test "a claim that a ruling rejects is listed as overruled, unless it was withdrawn" {
  with_server(() => {
    (ann, bob) = (join("ann"), join("bob"))
    _ = (submit(ann, 1, 1, 6), submit(bob, 1, 1, 6))
    _ = (make_claim(ann, 1, "order", "2"), make_claim(bob, 2, "order", "2"), withdraw(ann, 1))
    expect rule(join("ed", "editor"), 1, "order", "1", ["2"]).status() == 201
    expect column(ann.get("/claims"), "standing") == ["withdrawn"]
    expect column(bob.get("/claims"), "standing") == ["overruled"]
  })
}

test "a ruling that rejects thousands of values is refused" {
  with_server(() => {
    (_, _, ed) = start_dispute()
    expect rule(ed, 1, "order", "1", List.filled(32_000, "2")).status() == 400
  })
}

type Count = Int where 0 <= it <= 10_000

test "a ruling keeps all of up to 100 values, and one with more changes nothing" (drawn: Count) {
  set_time_limit(5m)
  with_server(() => {
    (ann, _, ed) = start_dispute()
    for count in [drawn, 101, 100] {
      (before, rejected) = (ann.get("/entries/1").body, List.filled_by(count, i => "{i + 2}"))
      reply = rule(ed, 1, "order", "1", rejected)
      if count <= 100 {
        expect reply.json_at("rejected") == json.encode(rejected)
      } else {
        expect reply.status() == 400 and ann.get("/entries/1").body == before
      }
    }
  })
}

test "a conflict with more values than one ruling can reject is settled by two" {
  set_time_limit(5m)
  with_server(() => {
    (ann, bob, ed) = start_dispute()
    for id in 3..=102 {
      _ = (submit(bob, 1, 0, 1), make_claim(bob, id, "order", "{id}"))
    }

    _ = rule(ed, 1, "order", "1", List.filled_by(100, i => "{i + 2}"))
    expect ed.get("/conflicts").json_at("items.0.values") == `["1","102"]`

    _ = rule(ed, 1, "order", "1", ["102"])
    expect open_conflicts(ed) == "[]"
    expect standings(ann, 1)[..2] == ["accepted", "overruled"]
  })
}

test "when two editors rule at once, one ruling stands in full" {
  with_server(() => {
    (ann, _, ed) = start_dispute()
    editors = [ed, join("flo", "editor")]
    statuses = simulate(only: [], () => {
      tasks.map_index(2, i => rule(editors[i], 1, "order", "{1 + i}", ["{2 - i}"]).status())
    })

    expect statuses == [201, 201]
    last = ann.get("/entries/1/rulings").text_at("items.1.accepted")
    expect standings(ann, 1)
      == if last == "1" { ["accepted", "overruled"] } else { ["overruled", "accepted"] }
  })
}

test "the database refuses to overrule or restore a claim without a ruling on it" {
  with_server(() => {
    ed = start_three_disputes()
    _ = rule(ed, 1, "order", "1", ["2"])

    // Claim 1 was accepted and 2 rejected. 4 and 6 have 2's value, for another property and entry.
    for id in [1, 2, 4, 6] {
      flip: sql.Statement = "update claim set is_overruled = not is_overruled where id = {id}"
      expect breaks("claim_follows_its_ruling", flip)
    }

    expect breaks("claim_words_are_fixed", "update claim set value = '1' where id = 2")
    expect breaks("claim_stays_as_written", "update claim set written = 'Order' where id = 2")
    expect breaks(
      "claim_starts_standing",
      """
        insert into claim (submission_id, property, written, value, is_overruled)
        values (1, 'rank', 'rank', '1', true)
        """,
    )
  })
}

test "the database refuses a member's ruling, and keeps an editor's until it's replaced" {
  with_server(() => {
    ed = start_three_disputes()
    _ = (rule(ed, 1, "order", "1", ["2"]), rule(ed, 1, "genus", "1", []))
    _ = rule(ed, 2, "order", "1", [])
    expect breaks(
      "ruling_stands_until_replaced",
      "update ruling set is_current = false where id = 1",
    )
    expect breaks("ruling_words_are_fixed", "update ruling set accepted = '2'")
    expect breaks("ruling_is_kept", "delete from ruling")
    expect breaks("role_is_fixed", "update member set role = 'editor' where id = 2")
    expect breaks(
      "ruling_is_an_editors",
      """
        insert into ruling (entry_id, editor_id, property, accepted, rejected, reason)
        values (2, 2, 'genus', '1', array['2'], 'Mine is right.')
        """,
    )
  })
}

type Value = Int where 1 <= it <= 3
type Slot = Int where 0 <= it <= 3
type Step = assert(Value) | retract(Slot) | decide(Value, Value)
type Steps = List<Step> where it.size <= 12

data Held { submission: Int, value: Int, is_overruled: Bool = false }

test "standings and conflicts agree with a plain model" (steps: Steps) {
  set_time_limit(5m)
  property = each("rank", "order")
  computed: Int? = if property == "order" { 1 } else { none }
  with_server(() => {
    (ann, ed) = (join("ann"), join("ed", "editor"))
    _ = submit(ann, 1, 0, 1)
    var held = List<Held>(), accepted: Int? = none
    for step in steps {
      match step {
        :assert(value) => {
          submission = submit(ann, 2, 2, 1).int_at("id")
          _ = make_claim(ann, submission, property, "{value}")
          held.push(Held { submission, value })
        }
        :retract(at) => if at < held.size { _ = withdraw(ann, held.remove(at).submission) }
        :decide(winner, loser) => {
          is_sound = winner != loser and (accepted is not none or not held.is_empty())
          expect (rule(ed, 1, property, "{winner}", ["{loser}"]).status() == 201) == is_sound
          if not is_sound { continue }
          accepted = winner
          for edit one in held {
            if one.value == winner { one.is_overruled = false }
            if one.value == loser { one.is_overruled = true }
          }
        }
      }

      values = [1, 2, 3].filter(value => {
        (accepted else computed) == value
          or held.any(one => one.value == value and not one.is_overruled)
      })

      conflicts = ed.get("/conflicts")
      expect conflicts.int_at("items.size") == if values.size > 1 { 1 } else { 0 }
      if values.size > 1 {
        expect conflicts.int_at("items.0.values.size") == values.size
      }

      expect standings(ann, 1) == held.map(one => expected_standing(one, accepted, values.size > 1))
    }
  })
}

fn expected_standing(one: Held, accepted: Int?, is_open: Bool) -> Text {
  if one.is_overruled { return "overruled" }
  if accepted == one.value { return "accepted" }
  if is_open { "disputed" } else { "undisputed" }
}
