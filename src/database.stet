// The tables, and the rules that the database keeps today, whichever route writes to them.
// Every rule in this file is in force. releases.stet has the order in which these steps run, the
// steps that rewrite saved rows, and the rules that have been dropped.
//
// Never edit a step that has shipped. To change a table or a rule, add a step to a new release.
import server/db
import server/db_rules
import server/idempotency_sql

part releases

pub type Migrations {}

// At startup the server runs any of these that it hasn't run before.
pub Migrations is db.Schema { steps = Release.all.flat_map(release => release.new_steps()) }

// ## Members

const create_member = db.step(
  "create_member",
  """
    create table member (
      id bigserial primary key,
      name text not null,
      name_key text not null unique,
      role text not null check (role in ('member', 'editor', 'admin')),
      token_hash bytea unique);
    insert into member (name, name_key, role) values ('admin', 'admin', 'admin')
    """,
)

const role_is_fixed = db_rules.on_update("role_is_fixed", "member", "new.role = old.role")

// ## Entries

const create_entry = db.step(
  "create_entry",
  """
    create table entry (
      id bigserial primary key,
      reduced_a bigint not null,
      reduced_b bigint not null,
      reduced_c bigint not null,
      discriminant bigint not null
        generated always as (reduced_b * reduced_b - 4 * reduced_a * reduced_c) stored,
      constraint entry_is_reduced check (
        -reduced_a < reduced_b and reduced_b <= reduced_a and reduced_a <= reduced_c
        and (reduced_a < reduced_c or reduced_b >= 0)),
      constraint one_entry_per_class unique (reduced_a, reduced_b, reduced_c));
    create index entry_by_discriminant on entry (discriminant, id)
    """,
)

const entry_is_final = db_rules.on_update("entry_is_final", "entry", "false")

// ## Submissions

const create_submission = db.step(
  "create_submission",
  """
    create table submission (
      id bigserial primary key,
      entry_id bigint not null references entry,
      member_id bigint not null references member,
      a bigint not null, b bigint not null, c bigint not null,
      p bigint not null, q bigint not null, r bigint not null, s bigint not null,
      submitted_at timestamptz not null default now(),
      withdrawn_at timestamptz,
      constraint determinant_is_one check (p * s - q * r = 1));
    create index submission_by_entry on submission (entry_id, id);
    create index submission_by_member on submission (member_id, id)
    """,
)

const submission_fits_its_entry = db_rules.on_insert(
  "submission_fits_its_entry",
  "submission",
  """
    exists (
      select 1 from entry where entry.id = new.entry_id
      and new.a = reduced_a::numeric * new.p * new.p + reduced_b::numeric * new.p * new.r
        + reduced_c::numeric * new.r * new.r
      and new.b = 2 * reduced_a::numeric * new.p * new.q + 2 * reduced_c::numeric * new.r * new.s
        + reduced_b::numeric * (new.p * new.s + new.q * new.r)
      and new.c = reduced_a::numeric * new.q * new.q + reduced_b::numeric * new.q * new.s
        + reduced_c::numeric * new.s * new.s)
    """,
)

const submitted_form_is_final = db_rules.on_update(
  "submitted_form_is_final",
  "submission",
  """
    (new.entry_id, new.member_id, new.a, new.b, new.c, new.p, new.q, new.r, new.s)
      = (old.entry_id, old.member_id, old.a, old.b, old.c, old.p, old.q, old.r, old.s)
    """,
)

const submission_is_kept = db_rules.on_delete("submission_is_kept", "submission", "false")

const withdrawal_is_final = db_rules.on_update(
  "withdrawal_is_final",
  "submission",
  "old.withdrawn_at is null or new.withdrawn_at = old.withdrawn_at",
)

// ## Examples

const create_example = db.step(
  "create_example",
  """
    create table example (
      id bigserial primary key,
      submission_id bigint not null references submission,
      x bigint not null, y bigint not null,
      reduced_x bigint not null, reduced_y bigint not null,
      value numeric not null,
      comment text);
    create index example_by_submission on example (submission_id, id)
    """,
)

const example_keeps_its_value = db_rules.on_insert(
  "example_keeps_its_value",
  "example",
  """
    exists (
      select 1 from submission join entry on entry.id = submission.entry_id
      where submission.id = new.submission_id
      and new.value = submission.a::numeric * new.x * new.x
        + submission.b::numeric * new.x * new.y
        + submission.c::numeric * new.y * new.y
      and new.value = entry.reduced_a::numeric * new.reduced_x * new.reduced_x
        + entry.reduced_b::numeric * new.reduced_x * new.reduced_y
        + entry.reduced_c::numeric * new.reduced_y * new.reduced_y)
    """,
)

const example_is_final = db_rules.on_update("example_is_final", "example", "false")

// ## Notes

const create_note = db.step(
  "create_note",
  """
    create table note (
      id uuid primary key,
      submission_id bigint not null references submission,
      member_id bigint not null references member,
      visibility text not null check (visibility in ('private', 'group')),
      text text not null,
      written_at timestamptz not null default now());
    create index note_by_submission on note (submission_id);
    create index note_by_member on note (member_id, written_at, id)
    """,
)

// So a private note never becomes shared, or someone else's.
const note_is_final = db_rules.on_update("note_is_final", "note", "false")

const note_is_on_own_submission = db_rules.on_insert(
  "note_is_on_own_submission",
  "note",
  "exists (select 1 from submission where id = new.submission_id and member_id = new.member_id)",
)

// ## Drafts and collections

const create_draft = db.step(
  "create_draft",
  """
    create table draft (
      id bigserial primary key,
      member_id bigint not null references member,
      title text not null);
    create index draft_by_member on draft (member_id);
    create table citation (
      draft_id bigint not null references draft on delete cascade,
      submission_id bigint not null references submission,
      primary key (draft_id, submission_id));
    create index citation_by_submission on citation (submission_id)
    """,
)

const citation_is_final = db_rules.on_update("citation_is_final", "citation", "false")

const create_collection = db.step(
  "create_collection",
  """
    create table collection (
      id bigserial primary key,
      member_id bigint not null references member,
      title text not null);
    create index collection_by_member on collection (member_id);
    create table collected (
      collection_id bigint not null references collection on delete cascade,
      entry_id bigint not null references entry,
      primary key (collection_id, entry_id));
    create index collected_by_entry on collected (entry_id)
    """,
)

const collected_is_final = db_rules.on_update("collected_is_final", "collected", "false")

// ## Claims

// `create_ruling` adds the column `is_overruled`.
const create_claim = db.step(
  "create_claim",
  """
    create table claim (
      id bigserial primary key,
      submission_id bigint not null references submission,
      property text not null,
      value text not null,
      unique (submission_id, property))
    """,
)

// What a saved claim's author typed wasn't kept, so it's quoted as it was listed.
const add_claim_written = db.step(
  "add_claim_written",
  """
    alter table claim add column written text not null default '';
    alter table claim alter column written drop default;
    update claim set written = property
    """,
)

const claim_stays_as_written =
  db_rules.on_update("claim_stays_as_written", "claim", "new.written = old.written")

const claim_words_are_fixed = claim_words_rule("claim_words_are_fixed")

// This rule has had other names, as releases.stet explains.
fn claim_words_rule(name: Literal) -> db.Step {
  db_rules.on_update(
    name,
    "claim",
    "(new.submission_id, new.property, new.value) = (old.submission_id, old.property, old.value)",
  )
}

const claim_starts_standing =
  db_rules.on_insert("claim_starts_standing", "claim", "not new.is_overruled")

// A claim is only overruled, or restored, by a ruling on its own entry, property and value.
const claim_follows_its_ruling = db_rules.on_update(
  "claim_follows_its_ruling",
  "claim",
  """
    new.is_overruled = old.is_overruled or exists (
      select 1 from submission join ruling on ruling.entry_id = submission.entry_id
      where submission.id = new.submission_id
      and ruling.property = new.property and ruling.is_current
      and case when new.is_overruled then new.value = any(ruling.rejected)
        else new.value = ruling.accepted end)
    """,
)

// ## Computed values

const create_computed_value = db.step(
  "create_computed_value",
  """
    create table computed_value (
      entry_id bigint not null references entry,
      property text not null,
      value text not null,
      primary key (entry_id, property))
    """,
)

// So not even an older build that's still running can add a claim that goes unchecked.
const claim_is_checked = db_rules.on_insert(
  "claim_is_checked",
  "claim",
  """
    new.property not in ('class number', 'order') or not exists (
      select 1 from submission join entry on entry.id = submission.entry_id
      where submission.id = new.submission_id and entry.discriminant >= -100000000
      and gcd(gcd(entry.reduced_a, entry.reduced_b), entry.reduced_c) = 1
      and not exists (
        select 1 from computed_value
        where computed_value.entry_id = entry.id and computed_value.property = new.property))
    """,
)

// ## Rulings

const create_ruling = db.step(
  "create_ruling",
  """
    create table ruling (
      id bigserial primary key,
      entry_id bigint not null references entry,
      editor_id bigint not null references member,
      property text not null,
      accepted text not null,
      rejected text[] not null,
      reason text not null,
      is_current boolean not null default true,
      ruled_at timestamptz not null default now());
    create index ruling_by_entry on ruling (entry_id, id);
    create unique index one_current_ruling on ruling (entry_id, property) where is_current;
    alter table claim add column is_overruled boolean not null default false
    """,
)

const ruling_is_an_editors = db_rules.on_insert(
  "ruling_is_an_editors",
  "ruling",
  "exists (select 1 from member where id = new.editor_id and role in ('editor', 'admin'))",
)

const ruling_words_are_fixed = ruling_words_rule("ruling_words_are_fixed")

// This rule has had other names too.
fn ruling_words_rule(name: Literal) -> db.Step {
  db_rules.on_update(
    name,
    "ruling",
    """
      (new.entry_id, new.editor_id, new.property, new.accepted, new.rejected, new.reason)
        = (old.entry_id, old.editor_id, old.property, old.accepted, old.rejected, old.reason)
      """,
  )
}

const ruling_is_kept = db_rules.on_delete("ruling_is_kept", "ruling", "false")

const ruling_stands_until_replaced = db_rules.on_update(
  "ruling_stands_until_replaced",
  "ruling",
  """
    new.is_current = old.is_current or exists (
      select 1 from ruling later
      where later.entry_id = new.entry_id and later.property = new.property
      and later.is_current and later.id > new.id)
    """,
)
