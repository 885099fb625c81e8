// Helpers that start the server on a catalog as an earlier release saved it.
import sql
import server/test_db
import ../database { Release }
import ../main

// The admin wrote all of it. Each list's rows are numbered from 1.
pub data Catalog {
  entries: List<(Int, Int, Int)> = [(1, 1, 6)],  // Each is a reduced form.
  submissions: List<Int> = [1, 1],               // Each is its entry's id.
  claims: List<OldClaim> = [],
  rulings: List<OldRuling> = [],
}

// If the release has `written`, that's the same as the property.
pub data OldClaim { submission_id: Int, property: Text, value: Text, is_overruled: Bool }

pub fn OldClaim.new(
  submission_id: Int,
  property: Str,
  value: Str,
  is_overruled: Bool = false,
) -> OldClaim {
  OldClaim { submission_id, property, value, is_overruled }
}

// It's current unless a later one has the same entry and property.
pub data OldRuling { property: Text, accepted: Text, rejected: List<Text>, entry_id: Int }

pub fn OldRuling.new(
  property: Str,
  accepted: Str,
  rejected: List<Text> = [],
  entry_id: Int = 1,
) -> OldRuling {
  OldRuling { property, accepted, rejected, entry_id }
}

pub fn upgrade_from(release: Release, saved: Catalog, scene: fn()) {
  steps = Release.all[..Int(release) + 1].flat_map(shipped => shipped.new_steps())
  inserts = saved.form_rows() + saved.claim_rows(release) + saved.ruling_rows()
  test_db.run(main.main, steps, inserts: inserts, scene)
}

fn Catalog.form_rows(self) -> List<Sql> {
  var rows = List<Sql>()
  for (a, b, c) in @entries {
    rows.push("insert into entry (reduced_a, reduced_b, reduced_c) values ({a}, {b}, {c})")
  }

  rows.push("""
    insert into submission (entry_id, member_id, a, b, c, p, q, r, s)
    select id, 1, reduced_a, reduced_b, reduced_c, 1, 0, 0, 1
    from unnest({@submissions}::bigint[]) with ordinality filed (id, place) join entry using (id)
    order by place
    """)

  rows
}

fn Catalog.claim_rows(self, release: Release) -> List<Sql> {
  var rows = List<Sql>()
  if Int(release) >= Int(Release.claims_checked) {
    // These releases had no way to save a claim on the class number without its computed value.
    rows.push("""
      insert into computed_value select id, 'class number', '3' from entry where discriminant = -23
      """)
  }

  (ids, values) = (@claims.map(one => one.submission_id), @claims.map(one => one.value))
  properties = @claims.map(one => one.property)
  given: Sql = """
    unnest({ids}::bigint[], {properties}::text[], {values}::text[]) given (id, property, value)
    """

  if Int(release) >= Int(Release.claims_quoted) {
    rows.push(
      "insert into claim (submission_id, property, value, written) select *, property from {given}"
    )
  } else {
    rows.push("insert into claim (submission_id, property, value) select * from {given}")
  }

  rows
}

// Claims are overruled last, since the database may ask for a ruling that rejects them.
fn Catalog.ruling_rows(self) -> List<Sql> {
  var rows = List<Sql>()
  for i, ruling in @rulings {
    is_current = not @rulings[i + 1..].any(later => {
      later.entry_id == ruling.entry_id and later.property == ruling.property
    })

    rows.push("""
      insert into ruling (entry_id, editor_id, property, accepted, rejected, reason, is_current)
      values (
        {ruling.entry_id}, 1, {ruling.property}, {ruling.accepted}, {ruling.rejected}::text[],
        'Checked by hand.', {is_current})
      """)
  }

  for i, one in @claims {
    if one.is_overruled {
      rows.push("update claim set is_overruled = true where id = {i + 1}")
    }
  }

  rows
}
