// An entry is one class of equivalent forms, and gathers all that the group has on it.
import error
import format
import json { Json }
import sql { Row }
import server/db { Page, PageRequest, Tx }
import server/http
import server/verbs { Verbs }
import ./access { Member, Profile }
import ./claims { Claim }
import ./class_group { Class }
import ./collections { Collection }
import ./drafts { Draft }
import ./examples { Example }
import ./forms { Form, ReducedForm, Reduction }
import ./inputs { Paging, first_page }
import ./notes { Note }
import ./rulings { Ruling }
import ./search { Phrase }
import ./submissions { Submission }

pub fn add_routes(edit router: http.Router<Text>) {
  router.query("GET /lookup", look_up)
  router.read("GET /entries", list_entries)
  router.query("GET /entries/:id", show)
  router.query("GET /entries/:id/versions", list_versions)
  router.query("GET /entries/:id/contributors", list_contributors)
  router.query("GET /entries/:id/examples", list_examples)
  router.query("GET /entries/:id/notes", list_notes)
  router.query("GET /entries/:id/drafts", list_drafts)
  router.query("GET /entries/:id/collections", list_collections)
  router.query("GET /entries/:id/claims", list_claims)
  router.query("GET /entries/:id/rulings", list_rulings)
}

// A discriminant is sent in quotes, since many JSON readers would round a large one.
pub data Entry is Json, Row { id: Int, reduced: ReducedForm, discriminant: json.QuotedInt }

fn find(edit tx: Tx, id: Int) -> Entry { error.found(tx.find<Entry>(access.entries(), id)) }

// Fails with 404 if there's no such entry, whose lists would otherwise just be empty.
pub fn check_exists(edit tx: Tx, id: Int) { _ = find(edit tx, id) }

data Lookup { entry_id: Int?, reduction: format.Flat<Reduction> }
Lookup is Json { writes_null = true }

data Asked is http.Query { form: format.Flat<Form> }

// Reduces a form and finds its entry, without submitting it.
fn look_up(_: Member, edit tx: Tx, asked: Asked) -> Lookup {
  reduction = forms.reduce(asked.form.value)
  Lookup {
    entry_id: submissions.find_entry(edit tx, reduction.reduced),
    reduction: format.Flat(reduction),
  }
}

data Filter is http.Query { discriminant: Int? = none }

// This is apart from the filter, since an empty `text` is refused and an empty `discriminant`
// isn't.
data Search { text: Phrase? = none }
Search is http.Query { null_is_none = false }

// Only a search's items have `matches`.
data Listed is Json { entry: format.Flat<Entry>, matches: Int? = none }

fn list_entries(member: Member, filter: Filter, sought: Search, paging: Paging) -> Page<Listed> {
  var rows = access.entries()
  if filter.discriminant is some(wanted) { rows = rows.where("discriminant = {wanted}") }
  if sought.text is some(phrase) {
    found = search.among(rows, member, phrase, paging.page())
    items = found.items.map(one => Listed { entry: one.entry, matches: one.matches })
    return Page { items, next: found.next }
  }

  page = db.page<Entry>(rows, "id", paging.page())
  Page { items: page.items.map(entry => Listed { entry: format.Flat(entry) }), next: page.next }
}

// An entry with the first page of each of its lists. Each list has a route for the other pages.
data Gathered {
  entry: format.Flat<Entry>,
  order: Int?,
  inverse: ReducedForm?,
  versions: Page<Submission>,
  contributors: Page<Profile>,
  examples: Page<Example>,
  notes: Page<Note>,
  drafts: Page<Draft>,
  collections: Page<Collection>,
  claims: Page<Claim>,
  rulings: Page<Ruling>,
}

Gathered is Json { writes_null = true }

fn show(member: Member, edit tx: Tx, id: Int) -> Gathered {
  entry = find(edit tx, id)
  class = Class.of(entry.reduced)
  Gathered {
    entry: format.Flat(entry),
    order: class.map(found => found.order()),
    inverse: class.map(found => found.inverse().reduced),
    versions: versions_of(edit tx, id, first_page),
    contributors: contributors_of(edit tx, id, first_page),
    examples: examples.of_entry(edit tx, id, first_page),
    notes: notes.of_entry(edit tx, member, id, first_page),
    drafts: drafts.of_entry(edit tx, id, first_page),
    collections: collections.of_entry(edit tx, id, first_page),
    claims: claims.of_entry(edit tx, id, first_page),
    rulings: rulings.of_entry(edit tx, id, first_page),
  }
}

fn list_versions(_: Member, edit tx: Tx, id: Int, paging: Paging) -> Page<Submission> {
  check_exists(edit tx, id)
  versions_of(edit tx, id, paging.page())
}

fn list_contributors(_: Member, edit tx: Tx, id: Int, paging: Paging) -> Page<Profile> {
  check_exists(edit tx, id)
  contributors_of(edit tx, id, paging.page())
}

fn list_examples(_: Member, edit tx: Tx, id: Int, paging: Paging) -> Page<Example> {
  check_exists(edit tx, id)
  examples.of_entry(edit tx, id, paging.page())
}

fn list_notes(member: Member, edit tx: Tx, id: Int, paging: Paging) -> Page<Note> {
  check_exists(edit tx, id)
  notes.of_entry(edit tx, member, id, paging.page())
}

fn list_drafts(_: Member, edit tx: Tx, id: Int, paging: Paging) -> Page<Draft> {
  check_exists(edit tx, id)
  drafts.of_entry(edit tx, id, paging.page())
}

fn list_collections(_: Member, edit tx: Tx, id: Int, paging: Paging) -> Page<Collection> {
  check_exists(edit tx, id)
  collections.of_entry(edit tx, id, paging.page())
}

fn list_claims(_: Member, edit tx: Tx, id: Int, paging: Paging) -> Page<Claim> {
  check_exists(edit tx, id)
  claims.of_entry(edit tx, id, paging.page())
}

fn list_rulings(_: Member, edit tx: Tx, id: Int, paging: Paging) -> Page<Ruling> {
  check_exists(edit tx, id)
  rulings.of_entry(edit tx, id, paging.page())
}

fn versions_of(edit tx: Tx, entry_id: Int, wanted: PageRequest) -> Page<Submission> {
  rows = submissions.with_reduced_forms(access.live_versions(entry_id))
  tx.page<Submission>(rows, "id", wanted)
}

fn contributors_of(edit tx: Tx, entry_id: Int, wanted: PageRequest) -> Page<Profile> {
  live = access.live_versions(entry_id)
  rows = access.profiles().where("id in (select submission.member_id from {live})")
  tx.page<Profile>(rows, "id", wanted)
}
