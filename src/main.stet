// A research group's catalog of quadratic forms. Any number of copies can share the database.
// database.stet has the tables, access.stet says who may do what, and NOTES.md lists the rules.

import cores
import keys
import settings
import sql
import system
import server/config
import server/db { Db, Tx }
import server/http
import ./access { Role }
import ./claims
import ./collections
import ./computed
import ./conflicts
import ./database
import ./discriminants
import ./drafts
import ./entries
import ./examples
import ./members
import ./notes
import ./rulings
import ./search
import ./submissions

// Every table's rows come from `sql.any_owned`, so these are the only ways to them, and a new
// function in access.stet can't get around the claims below. Give it one too before you list it.
claim never uses sql.any_owned except [
  access.sign_in,
  access.profiles,
  access.members_for_admin,
  access.entries,
  access.entries_to_add,
  access.submissions,
  access.own_submissions,
  access.examples,
  access.own_examples,
  access.notes_seen_by,
  access.own_notes,
  access.drafts,
  access.own_drafts,
  access.citations,
  access.own_citations,
  access.collections,
  access.own_collections,
  access.collected,
  access.own_collected,
  access.claims,
  access.own_claims,
  access.claims_for_editor,
  access.computed_values,
  access.computed_values_to_add,
  access.rulings,
  access.rulings_for_editor,

  // These only tell whether the rows in a repeated request's reply are still there.
  access.Examples.column,
  access.Notes.column,
  access.Drafts.column,
  access.Collections.column,
  access.Claims.column,
  access.Rulings.column,
]

// No new route can change a submission, and so get around the claims on `withdraw_submission`.
claim never uses access.own_submissions except [
  submissions.add_submission,
  submissions.withdraw_submission,
  access.own_examples,
  access.own_claims,
]

// Only the routes for that job can take a citation from a draft, or an entry from a collection.
claim never uses access.own_citations except [drafts.add_citation, drafts.delete_citation]

claim never uses access.own_drafts except [
  drafts.add_draft,
  drafts.delete_draft,
  access.own_citations,
]

claim never uses access.own_collected except [collections.add_entry, collections.remove_entry]

claim never uses access.own_collections except [
  collections.add_collection,
  collections.delete_collection,
  access.own_collected,
]

// Only these reach notes. `delete_note` returns nothing, and the others each claim that they return
// or count no private note of another member's.
claim never uses access.notes_seen_by except [notes.of_entry, search.among]
claim never uses access.own_notes except [notes.add_note, notes.list_own, notes.delete_note]

// An editor's rights would let any handler delete a member's claim, so only a ruling has them.
claim never uses access.claims_for_editor except [rulings.add_ruling]

// No new route can change the values that claims are checked against, except through `save`.
claim never uses access.computed_values_to_add except [computed.save]

fn add_routes(edit router: http.Router<Text>) {
  members.add_routes(edit router)
  submissions.add_routes(edit router)
  entries.add_routes(edit router)
  discriminants.add_routes(edit router)
  examples.add_routes(edit router)
  notes.add_routes(edit router)
  drafts.add_routes(edit router)
  collections.add_routes(edit router)
  claims.add_routes(edit router)
  conflicts.add_routes(edit router)
  rulings.add_routes(edit router)
  router.health("/healthz", () => true)
}

// HOSTS lists the names that the server answers to, and DATABASE_URL names the database.
pub fn main() {
  system.private_file_modes()  // so that this machine's other users can't read what it saves
  host = settings.host("HOST") else "127.0.0.1"
  port = settings.port("PORT") else 8080
  admin_token = Keys.get("ADMIN_TOKEN") else fail config.invalid("ADMIN_TOKEN", "it isn't set")
  if not keys.has_min_size(admin_token, 16) {
    fail config.invalid("ADMIN_TOKEN", "it's under 16 bytes, so it could be guessed")
  }

  // This fits the longest note, even if each of its characters is escaped.
  http_config = http.Config { max_body: 131_072, staff_role: Int(Role.admin) }

  // Check the settings first, since a migration can't be undone.
  http_config.validate(host)

  // Transactions behave as if they ran one at a time, across all copies of the server. So what a
  // handler has checked is still true when it commits.
  var opened = db.open_from_settings(db.all_serializable())
  opened.migrate<database.Migrations>()
  with Db = opened { computed.check_saved_claims() }

  // Up to four cores serve requests. They share what's created above, and the database's
  // connections. Each has its own copy of anything that's created inside this call.
  cores.each(config.core_count(port), _ => {
    with Db = opened {
      http.serve(
        host,
        port,
        http_config,
        request => access.sign_in(request, admin_token),
        http.json_errors,
        add_routes,
      )
    }
  })
}
