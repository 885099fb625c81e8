// The tables, and the rules that the database keeps whichever route writes to them.
import server/db
import server/db_rules
import server/idempotency_sql

pub type Migrations {}

// At startup the server runs any of these that it hasn't run before. To change a table, add a step
// at the end, and never edit one that has run.
pub Migrations is db.Schema {
  steps = [
    // Another app has another id, so neither starts on the other's database.
    db.app_id("5d3ac8923d764b2a"),
    idempotency_sql.create_table,
    db.step(
      "create_member",
      """
        create table member (
          id bigserial primary key,
          name text not null,
          name_key text not null unique,
          role text not null check (role in ('member', 'editor', 'admin')),
          token_hash bytea unique);
        insert into member (name, name_key, role) values ('admin', 'admin', 'admin')
        """,
    ),
    db.step(
      "create_entry",
      """
        create table entry (
          id bigserial primary key,
          reduced_a bigint not null,
          reduced_b bigint not null,
          reduced_c bigint not null,
          discriminant bigint not null
            generated always as (reduced_b * reduced_b - 4 * reduced_a * reduced_c) stored,
          constraint entry_is_reduced check (
            -reduced_a < reduced_b and reduced_b <= reduced_a and reduced_a <= reduced_c
            and (reduced_a < reduced_c or reduced_b >= 0)),
          constraint one_entry_per_class unique (reduced_a, reduced_b, reduced_c));
        create index entry_by_discriminant on entry (discriminant, id)
        """,
    ),
    db_rules.on_update("entry_is_final", "entry", "false"),
    db.step(
      "create_submission",
      """
        create table submission (
          id bigserial primary key,
          entry_id bigint not null references entry,
          member_id bigint not null references member,
          a bigint not null, b bigint not null, c bigint not null,
          p bigint not null, q bigint not null, r bigint not null, s bigint not null,
          submitted_at timestamptz not null default now(),
          withdrawn_at timestamptz,
          constraint determinant_is_one check (p * s - q * r = 1));
        create index submission_by_entry on submission (entry_id, id);
        create index submission_by_member on submission (member_id, id)
        """,
    ),
    db_rules.on_insert(
      "submission_fits_its_entry",
      "submission",
      """
        exists (
          select 1 from entry where entry.id = new.entry_id
          and new.a = reduced_a::numeric * new.p * new.p + reduced_b::numeric * new.p * new.r
            + reduced_c::numeric * new.r * new.r
          and new.b = 2 * reduced_a::numeric * new.p * new.q + 2 * reduced_c::numeric * new.r * new.s
            + reduced_b::numeric * (new.p * new.s + new.q * new.r)
          and new.c = reduced_a::numeric * new.q * new.q + reduced_b::numeric * new.q * new.s
            + reduced_c::numeric * new.s * new.s)
        """,
    ),
    db_rules.on_update(
      "submitted_form_is_final",
      "submission",
      """
        (new.entry_id, new.member_id, new.a, new.b, new.c, new.p, new.q, new.r, new.s)
          = (old.entry_id, old.member_id, old.a, old.b, old.c, old.p, old.q, old.r, old.s)
        """,
    ),
    db_rules.on_delete("submission_is_kept", "submission", "false"),
    db.step(
      "create_example",
      """
        create table example (
          id bigserial primary key,
          submission_id bigint not null references submission,
          x bigint not null, y bigint not null,
          reduced_x bigint not null, reduced_y bigint not null,
          value numeric not null,
          comment text);
        create index example_by_submission on example (submission_id, id)
        """,
    ),
    db_rules.on_insert(
      "example_keeps_its_value",
      "example",
      """
        exists (
          select 1 from submission join entry on entry.id = submission.entry_id
          where submission.id = new.submission_id
          and new.value = submission.a::numeric * new.x * new.x
            + submission.b::numeric * new.x * new.y
            + submission.c::numeric * new.y * new.y
          and new.value = entry.reduced_a::numeric * new.reduced_x * new.reduced_x
            + entry.reduced_b::numeric * new.reduced_x * new.reduced_y
            + entry.reduced_c::numeric * new.reduced_y * new.reduced_y)
        """,
    ),
    db_rules.on_update("example_is_final", "example", "false"),
    db.step(
      "create_note",
      """
        create table note (
          id uuid primary key,
          submission_id bigint not null references submission,
          member_id bigint not null references member,
          visibility text not null check (visibility in ('private', 'group')),
          text text not null,
          written_at timestamptz not null default now());
        create index note_by_submission on note (submission_id);
        create index note_by_member on note (member_id, written_at, id)
        """,
    ),
    db.step(
      "create_draft",
      """
        create table draft (
          id bigserial primary key,
          member_id bigint not null references member,
          title text not null);
        create index draft_by_member on draft (member_id);
        create table citation (
          draft_id bigint not null references draft on delete cascade,
          submission_id bigint not null references submission,
          primary key (draft_id, submission_id));
        create index citation_by_submission on citation (submission_id)
        """,
    ),
    db.step(
      "create_collection",
      """
        create table collection (
          id bigserial primary key,
          member_id bigint not null references member,
          title text not null);
        create index collection_by_member on collection (member_id);
        create table collected (
          collection_id bigint not null references collection on delete cascade,
          entry_id bigint not null references entry,
          primary key (collection_id, entry_id));
        create index collected_by_entry on collected (entry_id)
        """,
    ),
    db.step(
      "create_claim",
      """
        create table claim (
          id bigserial primary key,
          submission_id bigint not null references submission,
          property text not null,
          value text not null,
          unique (submission_id, property))
        """,
    ),
    db.step(
      "create_ruling",
      """
        create table ruling (
          id bigserial primary key,
          entry_id bigint not null references entry,
          editor_id bigint not null references member,
          property text not null,
          accepted text not null,
          rejected text[] not null,
          reason text not null,
          is_current boolean not null default true,
          ruled_at timestamptz not null default now());
        create index ruling_by_entry on ruling (entry_id, id);
        create unique index one_current_ruling on ruling (entry_id, property) where is_current;
        alter table claim add column is_overruled boolean not null default false
        """,
    ),
    db_rules.on_update(
      "withdrawal_is_final",
      "submission",
      "old.withdrawn_at is null or new.withdrawn_at = old.withdrawn_at",
    ),
    db_rules.on_update("citation_is_final", "citation", "false"),
    db_rules.on_update("collected_is_final", "collected", "false"),

    // So a private note never becomes shared, or someone else's.
    db_rules.on_update("note_is_final", "note", "false"),
    db_rules.on_insert(
      "note_is_on_own_submission",
      "note",
      "exists (select 1 from submission where id = new.submission_id and member_id = new.member_id)",
    ),

    // Only ASCII spaces used to be collapsed. Where two current rulings now have one property, the
    // later stands. Where a submission's claims would, they keep the spellings that they have.
    db.step(
      "collapse_unicode_spaces",
      """
        create function respaced(text) returns text language sql immutable return regexp_replace(
          $1, '[ \\v\\u0085\\u00a0\\u1680\\u2000-\\u200a\\u2028\\u2029\\u202f\\u205f\\u3000]+', ' ', 'g');
        update ruling set is_current = false where is_current and exists (
          select 1 from ruling later where later.entry_id = ruling.entry_id and later.id > ruling.id
          and respaced(later.property) = respaced(ruling.property));
        update ruling set property = respaced(property), accepted = respaced(accepted)
          where property <> respaced(property) or accepted <> respaced(accepted);
        update claim set value = respaced(value) where value <> respaced(value);
        update claim set property = respaced(property)
          where property <> respaced(property) and not exists (
            select 1 from claim other where other.submission_id = claim.submission_id
            and other.id <> claim.id and respaced(other.property) = respaced(claim.property));
        drop function respaced
        """,
    ),
    db_rules.on_update("role_is_fixed", "member", "new.role = old.role"),
    db_rules.on_insert(
      "ruling_is_an_editors",
      "ruling",
      "exists (select 1 from member where id = new.editor_id and role in ('editor', 'admin'))",
    ),
    db_rules.on_update(
      "ruling_is_final",
      "ruling",
      """
        (new.entry_id, new.editor_id, new.property, new.accepted, new.rejected, new.reason)
          = (old.entry_id, old.editor_id, old.property, old.accepted, old.rejected, old.reason)
        """,
    ),
    db_rules.on_delete("ruling_is_kept", "ruling", "false"),
    db_rules.on_update(
      "ruling_stands_until_replaced",
      "ruling",
      """
        new.is_current = old.is_current or exists (
          select 1 from ruling later
          where later.entry_id = new.entry_id and later.property = new.property
          and later.is_current and later.id > new.id)
        """,
    ),
    db_rules.on_update(
      "claim_is_final",
      "claim",
      "(new.submission_id, new.property, new.value) = (old.submission_id, old.property, old.value)",
    ),
    db_rules.on_insert("claim_starts_standing", "claim", "not new.is_overruled"),

    // A claim is only overruled, or restored, by a ruling on its own entry, property and value.
    db_rules.on_update(
      "claim_follows_its_ruling",
      "claim",
      """
        new.is_overruled = old.is_overruled or exists (
          select 1 from submission join ruling on ruling.entry_id = submission.entry_id
          where submission.id = new.submission_id
          and ruling.property = new.property and ruling.is_current
          and case when new.is_overruled then new.value = any(ruling.rejected)
            else new.value = ruling.accepted end)
        """,
    ),

    // Properties used to keep their invisible characters. Two rules are lifted to take those out.
    // Where current rulings then meet, the latest stands. Where a submission's claims would, only
    // one gets the normal spelling. A property with nothing visible stays as it is.
    db_rules.drop("claim_is_final"),
    db_rules.drop("ruling_is_final"),
    db.step(
      "drop_invisible_characters",
      """
        create function visible(text) returns text language sql immutable return coalesce(
          nullif(normalize(btrim(regexp_replace(regexp_replace($1,
            '[\\u00ad\\u034f\\u061c\\u115f\\u1160\\u17b4\\u17b5\\u180b-\\u180f\\u200b-\\u200f'
            || '\\u202a-\\u202e\\u2060-\\u206f\\u3164\\ufe00-\\ufe0f\\ufeff\\uffa0\\ufff0-\\ufff8'
            || '\\U0001bca0-\\U0001bca3\\U0001d173-\\U0001d17a\\U000e0000-\\U000e0fff]',
            '', 'g'), ' +', ' ', 'g'))), ''),
          $1);
        update ruling set property = visible(property), is_current = false
          where is_current and id not in (
            select max(id) from ruling group by entry_id, visible(property));
        update ruling set property = visible(property) where property <> visible(property);
        update claim set property = visible(property)
          where property <> visible(property) and id in (
            select distinct on (submission_id, visible(property)) id from claim
            order by submission_id, visible(property), property <> visible(property), id);
        drop function visible
        """,
    ),
    db_rules.on_update(
      "claim_keeps_its_words",
      "claim",
      "(new.submission_id, new.property, new.value) = (old.submission_id, old.property, old.value)",
    ),
    db_rules.on_update(
      "ruling_keeps_its_words",
      "ruling",
      """
        (new.entry_id, new.editor_id, new.property, new.accepted, new.rejected, new.reason)
          = (old.entry_id, old.editor_id, old.property, old.accepted, old.rejected, old.reason)
        """,
    ),

    // Bringing spellings together can give an overruled claim the words that a ruling accepts.
    db.step(
      "restore_accepted_claims",
      """
        update claim set is_overruled = false where is_overruled and exists (
          select 1 from submission join ruling on ruling.entry_id = submission.entry_id
          where submission.id = claim.submission_id and ruling.is_current
          and ruling.property = claim.property and ruling.accepted = claim.value)
        """,
    ),

    // What a saved claim's author typed wasn't kept, so it's quoted as it was listed.
    db.step(
      "add_claim_written",
      """
        alter table claim add column written text not null default '';
        alter table claim alter column written drop default;
        update claim set written = property
        """,
    ),
    db_rules.on_update("claim_stays_as_written", "claim", "new.written = old.written"),

    // Spaces beside ASCII punctuation used to count. Two rules are lifted to take those out, and a
    // property that has none stays as it is.
    // - Where a submission's claims would meet, only one gets the normal spelling. That's the one
    //   that has it, or else the oldest, with any that earlier upgrades left as extras coming last.
    // - A ruling that was made on one of those earlier extras stays with it.
    // - Where current rulings meet, the latest stands, and restores the claims that it accepts.
    db_rules.drop("claim_keeps_its_words"),
    db_rules.drop("ruling_keeps_its_words"),
    db.step(
      "drop_spaces_by_punctuation",
      """
        create function old_normal(text) returns text language sql immutable return normalize(
          btrim(regexp_replace(regexp_replace($1,
            '[\\u00ad\\u034f\\u061c\\u115f\\u1160\\u17b4\\u17b5\\u180b-\\u180f\\u200b-\\u200f'
            || '\\u202a-\\u202e\\u2060-\\u206f\\u3164\\ufe00-\\ufe0f\\ufeff\\uffa0\\ufff0-\\ufff8'
            || '\\U0001bca0-\\U0001bca3\\U0001d173-\\U0001d17a\\U000e0000-\\U000e0fff]', '', 'g'),
            '[ \\v\\u0085\\u00a0\\u1680\\u2000-\\u200a\\u2028\\u2029\\u202f\\u205f\\u3000]+', ' ', 'g')));
        create function tightened(text) returns text language sql immutable return coalesce(
          normalize(nullif(
            regexp_replace(old_normal($1), ' ?([!-/:-@[-`\{-~]) ?', '\\1', 'g'), old_normal($1))),
          $1);
        update claim set property = tightened(property)
          where property <> tightened(property) and id in (
            select distinct on (submission_id, tightened(property)) id from claim
            order by submission_id, tightened(property),
              property <> tightened(property), property <> old_normal(property), id);

        create temporary table respelled on commit drop as
          select id, entry_id,
            case when property <> old_normal(property) and (entry_id, property) in (
              select submission.entry_id, claim.property
              from claim join submission on submission.id = claim.submission_id)
            then property else tightened(property) end as property
          from ruling;
        update ruling set property = respelled.property, is_current = false from respelled
          where respelled.id = ruling.id and is_current
          and ruling.id not in (select max(id) from respelled group by entry_id, property);
        update ruling set property = respelled.property from respelled
          where respelled.id = ruling.id and respelled.property <> ruling.property;

        update claim set is_overruled = false where is_overruled and exists (
          select 1 from submission join ruling on ruling.entry_id = submission.entry_id
          where submission.id = claim.submission_id and ruling.is_current
          and ruling.property = claim.property and ruling.accepted = claim.value);
        drop function tightened, old_normal
        """,
    ),
    db_rules.on_update(
      "claim_words_are_final",
      "claim",
      "(new.submission_id, new.property, new.value) = (old.submission_id, old.property, old.value)",
    ),
    db_rules.on_update(
      "ruling_words_are_final",
      "ruling",
      """
        (new.entry_id, new.editor_id, new.property, new.accepted, new.rejected, new.reason)
          = (old.entry_id, old.editor_id, old.property, old.accepted, old.rejected, old.reason)
        """,
    ),
    db.step(
      "create_computed_value",
      """
        create table computed_value (
          entry_id bigint not null references entry,
          property text not null,
          value text not null,
          primary key (entry_id, property))
        """,
    ),

    // So not even an older build that's still running can add a claim that goes unchecked.
    db_rules.on_insert(
      "claim_is_checked",
      "claim",
      """
        new.property not in ('class number', 'order') or not exists (
          select 1 from submission join entry on entry.id = submission.entry_id
          where submission.id = new.submission_id and entry.discriminant >= -100000000
          and gcd(gcd(entry.reduced_a, entry.reduced_b), entry.reduced_c) = 1
          and not exists (
            select 1 from computed_value
            where computed_value.entry_id = entry.id and computed_value.property = new.property))
        """,
    ),

    // Two rules are lifted to give each saved property the spelling that a new one would get, which
    // now has no control characters. One with nothing visible stays as it is. A claim was an extra
    // one if it didn't have its `old_normal` spelling, in which those still counted.
    // - Of a submission's claims on a property, exactly one gets that spelling. It's the one that
    //   has it, or else the oldest, with extras coming last. But "collapse_unicode_spaces" passed
    //   over claims that all had odd spaces, and those don't lose their place.
    // - A ruling on an extra claim only moves if that claim does, and leaves none in its spelling.
    // - Where current rulings meet, the latest stands, and restores the claims that it accepts.
    db_rules.drop("claim_words_are_final"),
    db_rules.drop("ruling_words_are_final"),
    db.step(
      "respell_properties",
      """
        create function respaced(text) returns text language sql immutable return regexp_replace(
          $1, '[ \\v\\u0085\\u00a0\\u1680\\u2000-\\u200a\\u2028\\u2029\\u202f\\u205f\\u3000]+', ' ', 'g');
        create function spelled(property text, ignored text) returns text language sql immutable
          return coalesce(
            nullif(normalize(regexp_replace(normalize(btrim(respaced(regexp_replace(property,
              '[\\u00ad\\u034f\\u061c\\u115f\\u1160\\u17b4\\u17b5\\u180b-\\u180f\\u200b-\\u200f'
              || '\\u202a-\\u202e\\u2060-\\u206f\\u3164\\ufe00-\\ufe0f\\ufeff\\uffa0\\ufff0-\\ufff8'
              || '\\U0001bca0-\\U0001bca3\\U0001d173-\\U0001d17a\\U000e0000-\\U000e0fff'
              || ignored || ']', '', 'g')))),
              ' ?([!-/:-@[-`\{-~]) ?', '\\1', 'g')), ''),
            property);
        create function old_normal(text) returns text language sql immutable return spelled($1, '');
        create function new_normal(text) returns text language sql immutable return spelled(
          $1, '\\u0001-\\u0008\\u000e-\\u001f\\u007f-\\u0084\\u0086-\\u009f');

        create temporary table saved_claim on commit drop as
          select claim.id, entry_id, submission_id, property,
            old_normal(property) as was_normal, new_normal(property) as normal
          from claim join submission on submission.id = claim.submission_id;
        create temporary table chosen on commit drop as
          select distinct on (submission_id, normal) id, normal from (
            select *, bool_and(property <> respaced(property)) over twins and count(*) over twins > 1
              as was_passed_over
            from saved_claim window twins as (partition by submission_id, was_normal)) saved_claim
          order by submission_id, normal,
            property <> normal, property <> was_normal and not was_passed_over, id;
        update claim set property = normal from chosen
          where chosen.id = claim.id and property <> normal;

        create temporary table respelled on commit drop as
          select id, entry_id,
            case when property = old_normal(property) or is_vacated
            then new_normal(property) else property end as property
          from ruling left join (
            select entry_id, property, bool_and(chosen.id is not null) as is_vacated
            from saved_claim left join chosen using (id) group by entry_id, property
          ) spelling using (entry_id, property);
        update ruling set property = respelled.property, is_current = false
          from (
            select *, max(id) over (partition by entry_id, property) as latest from respelled
          ) respelled
          where respelled.id = ruling.id and is_current and ruling.id <> latest;
        update ruling set property = respelled.property from respelled
          where respelled.id = ruling.id and respelled.property <> ruling.property;

        update claim set is_overruled = false where is_overruled and exists (
          select 1 from submission join ruling on ruling.entry_id = submission.entry_id
          where submission.id = claim.submission_id and ruling.is_current
          and ruling.property = claim.property and ruling.accepted = claim.value);
        drop function new_normal, old_normal, spelled, respaced
        """,
    ),
    db_rules.on_update(
      "claim_words_are_fixed",
      "claim",
      "(new.submission_id, new.property, new.value) = (old.submission_id, old.property, old.value)",
    ),
    db_rules.on_update(
      "ruling_words_are_fixed",
      "ruling",
      """
        (new.entry_id, new.editor_id, new.property, new.accepted, new.rejected, new.reason)
          = (old.entry_id, old.editor_id, old.property, old.accepted, old.rejected, old.reason)
        """,
    ),
  ]
}
