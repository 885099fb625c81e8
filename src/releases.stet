// The database's history: which steps each release added, and how saved properties were respelled.
// A step that has shipped keeps its name, its place and its SQL.
part of database

// The releases that added steps, oldest first.
pub type Release =
  | first
  | spaces_collapsed    // Any Unicode space became a space.
  | invisibles_ignored  // Properties lost their invisible characters, apart from control ones.
  | claims_quoted       // Claims got `written`, and properties lost their spaces by punctuation.
  | claims_checked      // Class numbers and orders got computed values.
  | controls_ignored    // Properties lost their control characters.

// Two rules forbid changing the words of a claim or a ruling, so a release that respells them has
// to drop both, and then add them again. The database runs each name only once, so they come back
// under new names. They've always said the same, and only the last names are in force.
pub fn Release.new_steps(self) -> List<db.Step> {
  match self {
    :first => [
      // Another app has another id, so neither starts on the other's database.
      db.app_id("5d3ac8923d764b2a"),
      idempotency_sql.create_table,
      create_member,
      create_entry,
      entry_is_final,
      create_submission,
      submission_fits_its_entry,
      submitted_form_is_final,
      submission_is_kept,
      create_example,
      example_keeps_its_value,
      example_is_final,
      create_note,
      create_draft,
      create_collection,
      create_claim,
      create_ruling,
    ]
    :spaces_collapsed => [
      withdrawal_is_final,
      citation_is_final,
      collected_is_final,
      note_is_final,
      note_is_on_own_submission,
      collapse_unicode_spaces,
      role_is_fixed,
      ruling_is_an_editors,
      ruling_words_rule("ruling_is_final"),
      ruling_is_kept,
      ruling_stands_until_replaced,
      claim_words_rule("claim_is_final"),
      claim_starts_standing,
      claim_follows_its_ruling,
    ]
    :invisibles_ignored => [
      db_rules.drop("claim_is_final"),
      db_rules.drop("ruling_is_final"),
      drop_invisible_characters,
      claim_words_rule("claim_keeps_its_words"),
      ruling_words_rule("ruling_keeps_its_words"),
      restore_accepted_claims,
    ]
    :claims_quoted => [
      add_claim_written,
      claim_stays_as_written,
      db_rules.drop("claim_keeps_its_words"),
      db_rules.drop("ruling_keeps_its_words"),
      drop_spaces_by_punctuation,
      claim_words_rule("claim_words_are_final"),
      ruling_words_rule("ruling_words_are_final"),
    ]
    :claims_checked => [create_computed_value, claim_is_checked]
    :controls_ignored => [
      db_rules.drop("claim_words_are_final"),
      db_rules.drop("ruling_words_are_final"),
      respell_properties,
      claim_words_are_fixed,
      ruling_words_are_fixed,
    ]
  }
}

// ## Respelling saved properties
// Each step has its own release's spelling rule, in SQL. The latest, which is `new_normal` in
// `respell_properties`, has to match `spelling.normal_property`, apart from case, which was folded
// before anything was saved. Otherwise a saved claim and a new one could miss their conflict. So a
// change to that function needs a new step here, and upgrades/spellings.tests compares the two.

// Only ASCII spaces used to be collapsed. Where two current rulings now have one property, the
// later stands. Where a submission's claims would, they keep the spellings that they have.
const collapse_unicode_spaces = db.step(
  "collapse_unicode_spaces",
  """
    create function respaced(text) returns text language sql immutable return regexp_replace(
      $1, '[ \\v\\u0085\\u00a0\\u1680\\u2000-\\u200a\\u2028\\u2029\\u202f\\u205f\\u3000]+', ' ', 'g');
    update ruling set is_current = false where is_current and exists (
      select 1 from ruling later where later.entry_id = ruling.entry_id and later.id > ruling.id
      and respaced(later.property) = respaced(ruling.property));
    update ruling set property = respaced(property), accepted = respaced(accepted)
      where property <> respaced(property) or accepted <> respaced(accepted);
    update claim set value = respaced(value) where value <> respaced(value);
    update claim set property = respaced(property)
      where property <> respaced(property) and not exists (
        select 1 from claim other where other.submission_id = claim.submission_id
        and other.id <> claim.id and respaced(other.property) = respaced(claim.property));
    drop function respaced
    """,
)

// Properties used to keep their invisible characters. Where current rulings now meet, the latest
// stands. Where a submission's claims would, only one gets the normal spelling. A property with
// nothing visible stays as it is.
const drop_invisible_characters = db.step(
  "drop_invisible_characters",
  """
    create function visible(text) returns text language sql immutable return coalesce(
      nullif(normalize(btrim(regexp_replace(regexp_replace($1,
        '[\\u00ad\\u034f\\u061c\\u115f\\u1160\\u17b4\\u17b5\\u180b-\\u180f\\u200b-\\u200f'
        || '\\u202a-\\u202e\\u2060-\\u206f\\u3164\\ufe00-\\ufe0f\\ufeff\\uffa0\\ufff0-\\ufff8'
        || '\\U0001bca0-\\U0001bca3\\U0001d173-\\U0001d17a\\U000e0000-\\U000e0fff]',
        '', 'g'), ' +', ' ', 'g'))), ''),
      $1);
    update ruling set property = visible(property), is_current = false
      where is_current and id not in (
        select max(id) from ruling group by entry_id, visible(property));
    update ruling set property = visible(property) where property <> visible(property);
    update claim set property = visible(property)
      where property <> visible(property) and id in (
        select distinct on (submission_id, visible(property)) id from claim
        order by submission_id, visible(property), property <> visible(property), id);
    drop function visible
    """,
)

// Bringing spellings together can give an overruled claim the words that a ruling accepts.
const restore_accepted_claims = db.step(
  "restore_accepted_claims",
  """
    update claim set is_overruled = false where is_overruled and exists (
      select 1 from submission join ruling on ruling.entry_id = submission.entry_id
      where submission.id = claim.submission_id and ruling.is_current
      and ruling.property = claim.property and ruling.accepted = claim.value)
    """,
)

// Spaces beside ASCII punctuation used to count. A property that has none stays as it is.
// - Where a submission's claims would meet, only one gets the normal spelling. That's the one
//   that has it, or else the oldest, with any that earlier upgrades left as extras coming last.
// - A ruling that was made on one of those earlier extras stays with it.
// - Where current rulings meet, the latest stands, and restores the claims that it accepts.
const drop_spaces_by_punctuation = db.step(
  "drop_spaces_by_punctuation",
  """
    create function old_normal(text) returns text language sql immutable return normalize(
      btrim(regexp_replace(regexp_replace($1,
        '[\\u00ad\\u034f\\u061c\\u115f\\u1160\\u17b4\\u17b5\\u180b-\\u180f\\u200b-\\u200f'
        || '\\u202a-\\u202e\\u2060-\\u206f\\u3164\\ufe00-\\ufe0f\\ufeff\\uffa0\\ufff0-\\ufff8'
        || '\\U0001bca0-\\U0001bca3\\U0001d173-\\U0001d17a\\U000e0000-\\U000e0fff]', '', 'g'),
        '[ \\v\\u0085\\u00a0\\u1680\\u2000-\\u200a\\u2028\\u2029\\u202f\\u205f\\u3000]+', ' ', 'g')));
    create function tightened(text) returns text language sql immutable return coalesce(
      normalize(nullif(
        regexp_replace(old_normal($1), ' ?([!-/:-@[-`\{-~]) ?', '\\1', 'g'), old_normal($1))),
      $1);
    update claim set property = tightened(property)
      where property <> tightened(property) and id in (
        select distinct on (submission_id, tightened(property)) id from claim
        order by submission_id, tightened(property),
          property <> tightened(property), property <> old_normal(property), id);

    create temporary table respelled on commit drop as
      select id, entry_id,
        case when property <> old_normal(property) and (entry_id, property) in (
          select submission.entry_id, claim.property
          from claim join submission on submission.id = claim.submission_id)
        then property else tightened(property) end as property
      from ruling;
    update ruling set property = respelled.property, is_current = false from respelled
      where respelled.id = ruling.id and is_current
      and ruling.id not in (select max(id) from respelled group by entry_id, property);
    update ruling set property = respelled.property from respelled
      where respelled.id = ruling.id and respelled.property <> ruling.property;

    update claim set is_overruled = false where is_overruled and exists (
      select 1 from submission join ruling on ruling.entry_id = submission.entry_id
      where submission.id = claim.submission_id and ruling.is_current
      and ruling.property = claim.property and ruling.accepted = claim.value);
    drop function tightened, old_normal
    """,
)

// Gives each saved property the spelling that a new one would get, which now has no control
// characters. One with nothing visible stays as it is. A claim was an extra one if it didn't have
// its `old_normal` spelling, in which those still counted.
// - Of a submission's claims on a property, exactly one gets that spelling. It's the one that
//   has it, or else the oldest, with extras coming last. But "collapse_unicode_spaces" passed
//   over claims that all had odd spaces, and those don't lose their place.
// - A ruling on an extra claim only moves if that claim does, and leaves none in its spelling.
// - Where current rulings meet, the latest stands, and restores the claims that it accepts.
const respell_properties = db.step(
  "respell_properties",
  """
    create function respaced(text) returns text language sql immutable return regexp_replace(
      $1, '[ \\v\\u0085\\u00a0\\u1680\\u2000-\\u200a\\u2028\\u2029\\u202f\\u205f\\u3000]+', ' ', 'g');
    create function spelled(property text, ignored text) returns text language sql immutable
      return coalesce(
        nullif(normalize(regexp_replace(normalize(btrim(respaced(regexp_replace(property,
          '[\\u00ad\\u034f\\u061c\\u115f\\u1160\\u17b4\\u17b5\\u180b-\\u180f\\u200b-\\u200f'
          || '\\u202a-\\u202e\\u2060-\\u206f\\u3164\\ufe00-\\ufe0f\\ufeff\\uffa0\\ufff0-\\ufff8'
          || '\\U0001bca0-\\U0001bca3\\U0001d173-\\U0001d17a\\U000e0000-\\U000e0fff'
          || ignored || ']', '', 'g')))),
          ' ?([!-/:-@[-`\{-~]) ?', '\\1', 'g')), ''),
        property);
    create function old_normal(text) returns text language sql immutable return spelled($1, '');
    create function new_normal(text) returns text language sql immutable return spelled(
      $1, '\\u0001-\\u0008\\u000e-\\u001f\\u007f-\\u0084\\u0086-\\u009f');

    create temporary table saved_claim on commit drop as
      select claim.id, entry_id, submission_id, property,
        old_normal(property) as was_normal, new_normal(property) as normal
      from claim join submission on submission.id = claim.submission_id;
    create temporary table chosen on commit drop as
      select distinct on (submission_id, normal) id, normal from (
        select *, bool_and(property <> respaced(property)) over twins and count(*) over twins > 1
          as was_passed_over
        from saved_claim window twins as (partition by submission_id, was_normal)) saved_claim
      order by submission_id, normal,
        property <> normal, property <> was_normal and not was_passed_over, id;
    update claim set property = normal from chosen
      where chosen.id = claim.id and property <> normal;

    create temporary table respelled on commit drop as
      select id, entry_id,
        case when property = old_normal(property) or is_vacated
        then new_normal(property) else property end as property
      from ruling left join (
        select entry_id, property, bool_and(chosen.id is not null) as is_vacated
        from saved_claim left join chosen using (id) group by entry_id, property
      ) spelling using (entry_id, property);
    update ruling set property = respelled.property, is_current = false
      from (
        select *, max(id) over (partition by entry_id, property) as latest from respelled
      ) respelled
      where respelled.id = ruling.id and is_current and ruling.id <> latest;
    update ruling set property = respelled.property from respelled
      where respelled.id = ruling.id and respelled.property <> ruling.property;

    update claim set is_overruled = false where is_overruled and exists (
      select 1 from submission join ruling on ruling.entry_id = submission.entry_id
      where submission.id = claim.submission_id and ruling.is_current
      and ruling.property = claim.property and ruling.accepted = claim.value);
    drop function new_normal, old_normal, spelled, respaced
    """,
)
