// All the classes of a discriminant, whether or not anyone has submitted them.
import error
import format
import json { Json }
import sql { Row }
import server/db { Page }
import server/http
import server/row
import server/verbs { Verbs }
import ./access { Member }
import ./class_group { Class }
import ./classes { Discriminant }
import ./forms { Coefficient, Form, ReducedForm }
import ./inputs { Paging }

// A large discriminant's classes take some 50 ms to list, which is done with no connection held.
pub fn add_routes(edit router: http.Router<Text>) {
  router.read("GET /discriminants/:d", show)
  router.read("GET /discriminants/:d/classes", list_classes)
  router.read("GET /compose", compose)
}

// A path that doesn't fit its parameter's type would get 404, so the handlers take text.
fn read_discriminant(sent: Str) -> Discriminant {
  if sent.to_int() is some(number) and Discriminant.of(number) is some(d) { return d }
  fail error.bad_request(
    "A discriminant has to be an integer from -3 to -100,000,000, and 0 or 1 modulo 4."
  )
}

// What the catalog has of one class.
data Holding is Row { reduced: ReducedForm, entry_id: Int?, versions: Int }

// Those of the classes that have an entry.
fn holdings(d: Int) -> sql.Rows<Holding> {
  """
    select reduced_a, reduced_b, reduced_c, id as entry_id,
      (select count(*) from {access.live_submissions()} where submission.entry_id = entry.id)
        as versions
    from {access.entries()} where discriminant = {d}
    """
}

data Summary is Json {
  discriminant: json.QuotedInt,
  class_number: Int,
  structure: List<Int>,
  total: Int,
  missing: Int,
}

fn show(_: Member, request: http.Request, d: Str) -> Summary {
  wanted = read_discriminant(d)
  (total, class_number, structure) = request.compute(() => {
    listed = classes.reduced_forms(wanted)
    group = class_group.among(listed)
    (Int(listed.size), Int(group.size), class_group.structure(group))
  })

  held =
    row.required(db.one<Int>("select count(*) from {holdings(wanted)} held where versions > 0"))
  Summary {
    discriminant: json.QuotedInt(wanted),
    class_number,
    structure,
    total,
    missing: total - held,
  }
}

data Item {
  reduced: ReducedForm,
  primitive: Bool,
  order: Int?,
  inverse: ReducedForm?,
  entry_id: Int?,
  versions: Int,
}

Item is Json { writes_null = true }

fn items_for(held: [Holding]) -> List<Item> {
  orders = class_group.orders(class_group.among(held.map(one => one.reduced)))
  held.map(one => {
    class = Class.of(one.reduced)
    Item {
      reduced: one.reduced,
      primitive: class is not none,
      order: if class is some(found) { orders.get(found) } else { none },
      inverse: class.map(found => found.inverse().reduced),
      entry_id: one.entry_id,
      versions: one.versions,
    }
  })
}

data Filter is http.Query { missing: Bool = false }

fn list_classes(
  _: Member,
  request: http.Request,
  d: Str,
  filter: Filter,
  paging: Paging,
) -> Page<Item> {
  wanted = read_discriminant(d)
  listed = request.compute(() => classes.reduced_forms(wanted))
  (a, b, c) = (listed.map(f => Int(f.a)), listed.map(f => Int(f.b)), listed.map(f => Int(f.c)))

  // A join could compare each class with each entry, if Postgres expected few entries.
  var rows: sql.Rows<Holding> = """
    select reduced_a, reduced_b, reduced_c, max(entry_id) as entry_id, max(versions) as versions
    from (
      select reduced_a, reduced_b, reduced_c, entry_id, versions from {holdings(wanted)} held
      union all
      select a, b, c, null, 0 from unnest({a}::bigint[], {b}::bigint[], {c}::bigint[]) listed (a, b, c)
    ) known group by reduced_a, reduced_b, reduced_c
    """

  if filter.missing { rows = rows.where("versions = 0") }
  page = db.page<Holding>(rows, "reduced_a, reduced_b", paging.page())
  Page { items: items_for(page.items), next: page.next }
}

data Pair is http.Query {
  first: format.Flat<Form>,
  a2: Coefficient,
  b2: Coefficient,
  c2: Coefficient,
}
  where forms.is_positive_definite(a2, b2, c2),
    "must be positive definite, with a2 > 0 and b2² < 4 a2 c2"

fn compose(_: Member, pair: Pair) -> Item {
  f = forms.reduce(pair.first.value).reduced
  g = forms.reduce(Form { a: pair.a2, b: pair.b2, c: pair.c2 }).reduced
  if min(f.discriminant(), g.discriminant()) < classes.least_discriminant {
    fail error.bad_request("Each form's discriminant has to be from -3 to -100,000,000.")
  }

  if f.discriminant() != g.discriminant() {
    fail error.new(422, "The forms have different discriminants.", code: "different_discriminants")
  }

  first =
    Class.of(f) else fail error.new(422, "The first form isn't primitive.", code: "not_primitive")
  second =
    Class.of(g) else fail error.new(422, "The second form isn't primitive.", code: "not_primitive")

  reduced = class_group.compose(first, second).reduced
  rows = holdings(f.discriminant()).where("reduced_a = {reduced.a} and reduced_b = {reduced.b}")
  held = db.one<Holding>("select * from {rows}")
    else Holding { reduced, entry_id: none, versions: 0 }
  items_for([held])[0]
}
