// Runs generated steps on the server and on a plain model of NOTES.md, and compares all that each
// shows. There are two of everything, so a statement that reaches too far changes what's shown.
import json
import keys
import server/scenarios { Reply, TestClient }
import ./scenes {
  column, entry_lists, found, ids, join, make_claim, open_conflicts, post_example, post_note, rule,
  server_keys, standings, submit, with_server, withdraw,
}

with scenarios, Keys, keys.KeyChecks = server_keys()

type Author = ann | bob
type EntryId = Int where 1 <= it <= 2
type Spelling = plain | capitals | padded | spaced
type Value = Int where 1 <= it <= 3
type Slot = Int where 0 <= it <= 11  // A position in one of the model's lists, which wraps around.

// Both entries are the only class of their discriminant.
table Property | listed: Str    | spaced: Str     | computed: Int? {
  class_number | "class number" | "class  number" | 1
  genus        | "genus(f)"     | "genus ( f )"   | none
  order        | "order(f)"     | "order ( f )"   | none
}

table ShelfKind | path: Str     | items: Str {
  draft         | "drafts"      | "citations"
  collection    | "collections" | "entries"
}

type Step =
  | submit(Author, EntryId)
  | withdraw(Slot)
  | add_example(Slot)
  | add_note(Slot, is_private: Bool)
  | add_claim(Slot, Property, Spelling, Value)
  | delete_part(Slot)
  | decide(EntryId, Property, accepted: Value, rejected: Value)
  | add_shelf(Author, ShelfKind)
  | shelve(shelf: Slot, item: Slot)
  | unshelve(shelf: Slot, item: Slot)
  | delete_shelf(Slot)

type Steps = List<Step> where it.size <= 12

data Version { id: Int, author: Author, entry: EntryId, is_live: Bool = true }
data Held { property: Property, spelling: Spelling, value: Value, is_overruled: Bool = false }
type Content = example | note(is_private: Bool) | held(Held)

// Something that's attached to the version at that position.
data Part { id: Text, version: Int, content: Content }
data Ruling { entry: EntryId, property: Property, accepted: Value, is_current: Bool = true }

// A draft with its submissions' ids, or a collection with its entries'.
data Shelf { id: Int, author: Author, kind: ShelfKind, items: List<Int> = [] }

type Model {
  members: List<TestClient>,  // By Author.
  editor: TestClient,
  versions: List<Version> = [],
  parts: List<Part> = [],
  rulings: List<Ruling> = [],
  shelves: List<Shelf> = [],
}

fn Part.list(self) -> Str {
  match @content {
    :example => "examples"
    :note(_) => "notes"
    :held(_) => "claims"
  }
}

fn Property.computed_json(self) -> Text {
  if @computed is some(value) { json.quote("{value}") } else { "null" }
}

fn Held.written(self) -> Text {
  match @spelling {
    :plain => @property.listed
    :capitals => @property.listed.upper_ascii()
    :padded => " {@property.listed}\u{ad} "
    :spaced => @property.spaced
  }
}

// ## Steps

// Everyone else tries the request first, and has to be refused.
fn Model.send(self, author: Author, refusal: Int, request: fn(TestClient) -> Reply) -> Reply {
  expect request(@members[1 - Int(author)]).status() == refusal
  expect request(@editor).status() == refusal
  request(@members[Int(author)])
}

fn Model.run(edit self, step: Step) {
  match step {
    :submit(author, entry) => {
      k = @versions.size
      made = submit(@members[Int(author)], 1, 2 * k, k * k + entry)
      expect made.int_at("entry_id") == entry
      @versions.push(Version { id: made.int_at("id"), author, entry })
    }
    :withdraw(slot) => {
      Version { id, author, .. } = @versions[slot % @versions.size]
      expect @send(author, 403, client => withdraw(client, id)).status() == 200
      @versions[slot % @versions.size].is_live = false
    }
    :add_example(slot) => @attach(slot % @versions.size, :example)
    :add_note(slot, is_private) => @attach(slot % @versions.size, :note(is_private))
    :add_claim(slot, property, spelling, value) =>
      @attach(slot % @versions.size, :held(Held { property, spelling, value }))
    :delete_part(slot) => if not @parts.is_empty() {
      gone = @parts.remove(slot % @parts.size)
      path = "/{gone.list()}/{gone.id}"
      expect @send(@versions[gone.version].author, 404, client => client.delete(path)).status()
        == 204
    }
    :decide(entry, property, accepted, rejected) => @decide(entry, property, accepted, rejected)
    :add_shelf(author, kind) => {
      id = @members[Int(author)].post("/{kind.path}", `{"title":"Mine"}`).int_at("id")
      @shelves.push(Shelf { id, author, kind })
    }
    :shelve(slot, item) => if not @shelves.is_empty() { @shelve(slot % @shelves.size, item) }
    :unshelve(slot, item) => if not @shelves.is_empty() { @unshelve(slot % @shelves.size, item) }
    :delete_shelf(slot) => if not @shelves.is_empty() {
      gone = @shelves.remove(slot % @shelves.size)
      expect @send(gone.author, 404, client => client.delete(gone.path())).status() == 204
    }
  }
}

fn Model.attach(edit self, version: Int, content: Content) {
  Version { id, author, is_live, .. } = @versions[version]
  reply = @send(author, 403, client => match content {
    :example => post_example(client, id, 1, 2, comment: "A try")
    :note(is_private) =>
      post_note(client, id, if is_private { "private" } else { "group" }, "A thought")
    :held(new) => make_claim(client, id, new.written(), "{new.value}")
  })

  is_repeat = content is :held(new) and @parts.any(one => {
    one.version == version and one.content is :held(earlier) and earlier.property == new.property
  })

  expect reply.status() == if is_live and not is_repeat { 201 } else { 409 }
  if reply.status() == 201 {
    @parts.push(Part { id: reply.text_at("id"), version, content })
  }
}

fn Model.decide(edit self, entry: EntryId, property: Property, accepted: Value, rejected: Value) {
  expect rule(@members[0], entry, property.listed, "{accepted}", ["{rejected}"]).status() == 403
  status = rule(@editor, entry, property.listed, "{accepted}", ["{rejected}"]).status()
  is_claimed =
    @is_ruled(entry, property) or @live_claims(entry).any(held => held.property == property)
  expect status == if accepted == rejected { 400 } else if is_claimed { 201 } else { 404 }
  if status != 201 { return }

  for edit ruling in @rulings {
    if ruling.entry == entry and ruling.property == property { ruling.is_current = false }
  }

  @rulings.push(Ruling { entry, property, accepted })
  for edit one in @parts {
    if @versions[one.version].entry != entry { continue }
    if edit one.content is :held(held) and held.property == property {
      if held.value == accepted { held.is_overruled = false }
      if held.value == rejected { held.is_overruled = true }
    }
  }
}

fn Shelf.path(self) -> Text { "/{@kind.path}/{@id}" }

fn Shelf.item_for(self, version: Version) -> Int {
  if @kind == :draft { version.id } else { version.entry }
}

fn Model.shelve(edit self, at: Int, slot: Slot) {
  (shelf, version) = (@shelves[at], @versions[slot % @versions.size])
  item = shelf.item_for(version)
  path = "{shelf.path()}/{shelf.kind.items}/{item}"
  is_allowed = shelf.kind == :collection or version.is_live or shelf.items.has(item)
  reply = @send(shelf.author, 403, client => client.put(path, ""))
  expect reply.status() == if is_allowed { 204 } else { 409 }
  if is_allowed { @shelves[at].items.push_unique(item) }
}

fn Model.unshelve(edit self, at: Int, slot: Slot) {
  shelf = @shelves[at]
  item = shelf.item_for(@versions[slot % @versions.size])
  path = "{shelf.path()}/{shelf.kind.items}/{item}"
  reply = @send(shelf.author, 404, client => client.delete(path))
  expect reply.status() == if shelf.items.has(item) { 204 } else { 404 }
  @shelves[at].items.retain(other => other != item)
}

// ## What's shown

fn Model.live_parts(self, entry: EntryId) -> List<Part> {
  @parts.filter(one => @versions[one.version].is_live and @versions[one.version].entry == entry)
}

fn Model.is_shown(self, one: Part, reader: Author) -> Bool {
  one.content != :note(true) or @versions[one.version].author == reader
}

fn Model.live_claims(self, entry: EntryId) -> List<Held> {
  @live_parts(entry).filter_map(one => if one.content is :held(held) { some(held) } else { none })
}

fn Model.is_accepted(self, entry: EntryId, property: Property, value: Int) -> Bool {
  @rulings.any(
    one => one.is_current
      and (one.entry, one.property, Int(one.accepted)) == (entry, property, value)
  )
}

fn Model.is_ruled(self, entry: EntryId, property: Property) -> Bool {
  @rulings.any(one => one.entry == entry and one.property == property)
}

// Those that a member or a ruling now holds to be true, and the computed one until there's a
// ruling.
fn Model.values(self, entry: EntryId, property: Property) -> List<Int> {
  [1, 2, 3].filter(value => {
    if property.computed == value and not @is_ruled(entry, property) { return true }
    @is_accepted(entry, property, value) or @live_parts(entry).any(one => {
      one.content is :held(held)
        and held.property == property
        and held.value == value
        and not held.is_overruled
    })
  })
}

// Those of the claims that still stand, each once, oldest first.
fn Model.spellings(self, entry: EntryId, property: Property) -> List<Text> {
  var spellings = List<Text>()
  for held in @live_claims(entry) {
    if held.property == property and not held.is_overruled { spellings.push_unique(held.written()) }
  }

  spellings
}

fn Model.standing(self, entry: EntryId, held: Held) -> Text {
  if held.is_overruled { return "overruled" }
  if @is_accepted(entry, held.property, held.value) { return "accepted" }
  if @values(entry, held.property).size > 1 { "disputed" } else { "undisputed" }
}

fn Model.compare_entry(self, entry: EntryId, reader: Author) {
  (client, path) = (@members[Int(reader)], "/entries/{entry}")
  gathered = client.get(path)
  live = @versions.filter(version => version.is_live and version.entry == entry)
  for list in entry_lists {
    page = client.get("{path}/{list}")
    expect page.body == gathered.json_at(list)
    match list {
      "versions" => expect ids(page) == live.map(version => version.id)
      "contributors" => expect column(page, "name")
        == Author.all.filter(who => live.any(one => one.author == who)).map(who => Text(who.name))
      "rulings" => expect column(page, "is_current")
        == @rulings.filter(one => one.entry == entry).map(one => "{one.is_current}")
      "drafts" | "collections" => {
        versions = @versions.filter(version => version.entry == entry)
        expect ids(page)
          == @shelves
            .filter(
              shelf => shelf.kind.path == list
                and versions.any(one => shelf.items.has(shelf.item_for(one)))
            )
            .map(shelf => shelf.id)
      }
      else => {
        seen = @live_parts(entry).filter(one => one.list() == list and @is_shown(one, reader))
        expect column(page, "id").sorted() == seen.map(one => one.id).sorted()
      }
    }
  }

  expect standings(client, entry) == @live_claims(entry).map(held => @standing(entry, held))
  expect column(client.get("{path}/claims"), "written")
    == @live_claims(entry).map(held => held.written())
  for i, held in @live_claims(entry) {
    expect gathered.json_at("claims.items.{i}.computed") == held.property.computed_json()
  }
}

// Every note says "A thought", and every comment "A try".
fn Model.compare_search(self, reader: Author, text: Str, lists: [Str]) {
  counts = [1, 2].map(entry => {
    (entry, @live_parts(entry).count(one => lists.has(one.list()) and @is_shown(one, reader)))
  })

  expect found(@members[Int(reader)], text) == counts.filter(((_, count)) => count > 0)
}

// A member can read all that they've attached and not deleted, whatever has been withdrawn.
fn Model.compare_own(self, reader: Author) {
  client = @members[Int(reader)]
  expect ids(client.get("/submissions"))
    == @versions.filter(one => one.author == reader).map(one => one.id)

  own = @parts.filter(one => @versions[one.version].author == reader)
  for list in ["examples", "notes", "claims"] {
    (page, parts) = (client.get("/{list}"), own.filter(one => one.list() == list))
    expect page.status() == 200 and @editor.get("/{list}").json_at("items") == "[]"
    if list == "notes" {
      expect column(page, "id").sorted() == parts.map(one => one.id).sorted()
    } else {
      expect column(page, "id") == parts.map(one => one.id)
    }

    for i, one in parts {
      :held(held) = one.content else continue
      Version { entry, is_live, .. } = @versions[one.version]
      expect page.text_at("items.{i}.written") == held.written()
      expect (page.text_at("items.{i}.standing"), page.json_at("items.{i}.computed"))
        == if is_live {
          (@standing(entry, held), held.property.computed_json())
        } else {
          ("withdrawn", "null")
        }
    }
  }
}

fn Model.compare(self) {
  for reader in Author.all {
    for entry in 1..=2 { @compare_entry(entry, reader) }

    @compare_search(reader, "thought", ["notes"])
    @compare_search(reader, "try", ["examples"])
    @compare_search(reader, "a t", ["notes", "examples"])

    @compare_own(reader)
  }

  for shelf in @shelves {
    page = @editor.get("{shelf.path()}/{shelf.kind.items}")
    expect ids(page) == shelf.items.sorted()
    expect @editor.get(shelf.path()).json_at(shelf.kind.items) == page.body
  }

  var conflicts = List<Text>()
  for entry in 1..=2 {
    for property in Property.all {
      values = @values(entry, property).map(value => "{value}")
      conflict = json.object()
        .put("entry_id", entry)
        .put("property", property.listed)
        .put("values", values)
        .put("written", @spellings(entry, property))
        .put("computed", property.computed.map(value => "{value}"))
      if values.size > 1 { conflicts.push(conflict.finish()) }
    }
  }

  expect open_conflicts(@editor) == "[{conflicts.join(",")}]"
}

// ## Tests

// Ann and Bob each have a version of both entries, and disagree about each property of each. Ann
// has two drafts and two collections, and Bob has one of each.
fn busy_catalog() -> Model {
  var model = Model { members: [join("ann"), join("bob")], editor: join("ed", "editor") }
  for entry in 1..=2 {
    for author in Author.all {
      (at, value) = (model.versions.size, 1 + Int(author))
      spelling: Spelling = if author == :ann {
        :plain
      } else if entry == 1 {
        :capitals
      } else {
        :spaced
      }

      model.run(:submit(author, entry))
      for property in Property.all { model.run(:add_claim(at, property, spelling, value)) }
    }
  }

  for step in [Step.add_note(0, true), :add_note(0, false), :add_example(0), :add_example(2)] {
    model.run(step)
  }

  for author in [Author.ann, :ann, :bob] {
    for kind in ShelfKind.all {
      at = model.shelves.size
      model.run(:add_shelf(author, kind))
      for version in [0, 3] { model.run(:shelve(at, version)) }
    }
  }

  model
}

test "the whole catalog agrees with a plain model" (steps: Steps) {
  set_time_limit(5m)
  with_server(() => {
    var model = busy_catalog()
    for step in steps { model.run(step) }
    model.compare()
  })
}

test "withdrawing every submission leaves each citation and collection, and its author's work" {
  set_time_limit(5m)
  with_server(() => {
    var model = busy_catalog()
    model.run(:decide(1, :order, 1, 2))
    for at in 0..4 {
      model.run(:withdraw(at))
      model.run(:add_claim(at, :order, :plain, 3))
      model.compare()
    }
  })
}

test "each list can be read a page at a time" {
  with_server(() => {
    var model = busy_catalog()
    for step in [Step.add_example(1), :decide(1, :order, 1, 2), :decide(1, :order, 2, 1)] {
      model.run(step)
    }

    ann = model.members[0]
    for path in entry_lists.map(list => "/entries/1/{list}") { expect_pages(ann, path) }

    for path in ["/members", "/entries", "/submissions", "/notes", "/drafts", "/collections"] {
      expect_pages(ann, path)
    }

    for path in ["/examples", "/claims"] { expect_pages(ann, path) }

    for path in ["/drafts/1/citations", "/collections/1/entries", "/conflicts"] {
      expect_pages(model.editor, path)
    }
  })
}

// The first page of one item, and the page after it, make up the whole list.
fn expect_pages(reader: TestClient, path: Str) {
  first = reader.get("{path}?limit=1")
  rest = reader.get("{path}?after={first.text_at("next")}")
  items = [first.json_at("items.0")]
    + List.filled_by(rest.int_at("items.size"), i => rest.json_at("items.{i}"))
  expect first.int_at("items.size") == 1
  expect reader.get(path).json_at("items") == "[{items.join(",")}]"
}
