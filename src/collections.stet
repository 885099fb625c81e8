// A collection is a member's list of entries. It holds classes and not versions, so collections
// that began from different ways of writing a form meet in the same entry.
import error
import format
import json { Json }
import sql { Row }
import server/db { Page, PageRequest, Tx }
import server/http { Created }
import server/row
import server/row_ids { Id }
import server/verbs { Verbs }
import ./access { Collections, Member }
import ./entries { Entry }
import ./inputs { Line, Paging, first_page }

pub fn add_routes(edit router: http.Router<Text>) {
  router.change("POST /collections", add_collection)
  router.read("GET /collections", list_collections)
  router.query("GET /collections/:id", show)
  router.change("DELETE /collections/:id", delete_collection)
  router.query("GET /collections/:id/entries", list_entries)
  router.change("PUT /collections/:id/entries/:entry_id", add_entry)
  router.change("DELETE /collections/:id/entries/:entry_id", remove_entry)
}

pub data Collection is Json, Row { id: Id<Collections>, member_id: Int, title: Text }

fn find(edit tx: Tx, id: Int) -> Collection {
  error.found(tx.find<Collection>(access.collections(), id))
}

// Fails with 404 if there's no such collection, whose list would otherwise just be empty.
fn check_exists(edit tx: Tx, id: Int) { _ = find(edit tx, id) }

pub fn of_entry(edit tx: Tx, entry_id: Int, wanted: PageRequest) -> Page<Collection> {
  items = access.collected().where("entry_id = {entry_id}")
  rows = access.collections().where("id in (select collected.collection_id from {items})")
  tx.page<Collection>(rows, "id", wanted)
}

data NewCollection is Json { title: Line }

fn add_collection(member: Member, edit tx: Tx, new: NewCollection) -> Created<Collection> {
  Created(row.required(tx.execute_one<Collection>("""
    insert into {access.own_collections(member)} (member_id, title)
    values ({access.id_of(member)}, {new.title}) returning *
    """)))
}

fn list_collections(_: Member, paging: Paging) -> Page<Collection> {
  db.page<Collection>(access.collections(), "id", paging.page())
}

data WithEntries is Json { collection: format.Flat<Collection>, entries: Page<Entry> }

fn show(_: Member, edit tx: Tx, id: Int) -> WithEntries {
  WithEntries {
    collection: format.Flat(find(edit tx, id)),
    entries: entries_in(edit tx, id, first_page),
  }
}

fn delete_collection(member: Member, edit tx: Tx, id: Int) {
  tx.must_change("delete from {access.own_collections(member)} where id = {id}")
}

fn list_entries(_: Member, edit tx: Tx, id: Int, paging: Paging) -> Page<Entry> {
  check_exists(edit tx, id)
  entries_in(edit tx, id, paging.page())
}

fn entries_in(edit tx: Tx, collection_id: Int, wanted: PageRequest) -> Page<Entry> {
  items = access.collected().where("collection_id = {collection_id}")
  rows = access.entries().where("id in (select collected.entry_id from {items})")
  tx.page<Entry>(rows, "id", wanted)
}

fn add_entry(member: Member, edit tx: Tx, id: Int, entry_id: Int) {
  access.check_author(member, find(edit tx, id).member_id)
  entries.check_exists(edit tx, entry_id)
  tx.execute("""
    insert into {access.own_collected(member)} (collection_id, entry_id)
    values ({id}, {entry_id}) on conflict (collection_id, entry_id) do nothing
    """)
}

fn remove_entry(member: Member, edit tx: Tx, id: Int, entry_id: Int) {
  tx.must_change("""
    delete from {access.own_collected(member)} where collection_id = {id} and entry_id = {entry_id}
    """)
}
