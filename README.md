# Shared Quadratic Form Catalog

A research group's catalog of positive definite binary quadratic forms, ax² + bxy + cy². It files
each submitted form under the entry for its Gauss-reduced form, translates worked examples into that
form's coordinates, and sends conflicting claims to an editor. An entry gathers its versions,
contributors, examples, notes, claims, citing drafts and collections. It also lists a discriminant's
classes, composes forms, and checks claims about class numbers and orders.

It's an HTTP service in Stet, with its data in Postgres 14 or later.

## Running it

    export ADMIN_TOKEN=$(openssl rand -hex 16)
    stet run

That serves http://127.0.0.1:8080 on a development database. For production, `stet release` builds
a program that reads ADMIN_TOKEN, DATABASE_URL, HOST, PORT and HOSTS (the names it answers to).
It upgrades the database as it starts. Stop older copies first, since their writes may then fail.
The first start after an upgrade does two more things before it serves. These times were measured on
four cores, with Postgres on the same machine.
- It respells saved properties. That's one step, which begins again if it's stopped. It took 0.2 s for
  20,630 claims that didn't change, and 10 s for 100,000 claims and 40,000 rulings that nearly all did.
  The longest properties take 1.5 ms each.
- It checks the saved claims that haven't been checked. That takes about 0.07 ms for each claim and
  1 to 3 ms for each discriminant, or up to 50 ms for one that has a claim on its class number. With a
  claim on the order of each of the 20,630 classes of -99,959,471, the whole start took 1.7 s. It saves
  each property of each discriminant as it's done, so a start that's stopped here loses under 2 s of
  work, and the next goes on from there.

In another shell with the same ADMIN_TOKEN, add a member and submit one class in two ways:

    api() { curl -s "127.0.0.1:8080$1" -H "Authorization: Bearer $TOKEN" ${2:+--json "$2"}; echo; }
    TOKEN=$ADMIN_TOKEN
    TOKEN=$(api /members '{"name": "ann", "role": "member"}' | sed 's/.*"token":"\([^"]*\)".*/\1/')

    api /submissions '{"a": 6, "b": 5, "c": 2}'
    api /submissions '{"a": 2, "b": -1, "c": 3}'
    api /submissions/1/examples '{"point": {"x": 1, "y": 2}}'
    api /entries/1

Both reduce to (2, -1, 3), and share entry 1. The example gives 24 at (1, 2), and the reduced form
gives 24 at its `reduced_point`, (3, -1). A submission's `substitution` is the way there:
form(x, y) = reduced(px + qy, rx + sy), with ps - qr = 1.

## Routes
All but `GET /healthz` need a bearer token. Bodies are JSON, and a field with `?` is optional.

| Route | Body | What it does |
|-|-|-|
| `POST /members` | `name`, `role` (`member` or `editor`) | Admin only. Returns the member's token |
| `POST /members/:id/token` | | Admin only. Replaces it |
| `GET /members` | | |
| `GET /lookup?a=&b=&c=` | | Reduces a form and finds its entry, without saving it |
| `POST /submissions` | `a`, `b`, `c` | Files a version under its entry |
| `GET /submissions`, `/submissions/:id` | | Lists your own, or shows anyone's |
| `POST /submissions/:id/withdrawal` | | Withdraws your own |
| `POST /submissions/:id/examples` | `point` (`x`, `y`), `value`?, `comment`? | A wrong `value` gets 422 |
| `POST /submissions/:id/notes` | `text`, `visibility` (`private` or `group`) | |
| `POST /submissions/:id/claims` | `property`, `value` | |
| `DELETE /examples/:id`, `/notes/:id`, `/claims/:id` | | Deletes your own |
| `GET /examples`, `/notes`, `/claims` | | Lists your own, oldest first, even on withdrawn versions |
| `GET /entries` | | Takes `?discriminant=`, and `?text=` to search |
| `GET /entries/:id` | | Shows the entry, its `order` and `inverse`, and the first page of each list below |
| `GET /entries/:id/LIST` | | `versions`, `contributors`, `examples`, `notes`, `claims`, `rulings`, `drafts` or `collections` |
| `GET /discriminants/:d` | | Gives its `class_number` and `structure`, and counts its classes in `total` and `missing` |
| `GET /discriminants/:d/classes` | | Lists its classes, by a and then b. Takes `?missing=true` |
| `GET /compose?a=&b=&c=&a2=&b2=&c2=` | | Composes two forms, and gives an item of that list |
| `GET /conflicts` | | Editors only. Lists the properties in dispute, with their `values` |
| `POST /entries/:id/rulings` | `property`, `accepted`, `rejected` (a list), `reason` | Editors only |
| `POST /drafts`, `/collections` | `title` | |
| `GET /drafts`, `/drafts/:id`, `/drafts/:id/citations` | | |
| `GET /collections`, `/collections/:id`, `/collections/:id/entries` | | |
| `PUT` or `DELETE /drafts/:id/citations/:submission_id` | | Cites a version, or stops |
| `PUT` or `DELETE /collections/:id/entries/:entry_id` | | Collects an entry, or stops |
| `DELETE /drafts/:id`, `/collections/:id` | | Deletes your own |

- Coefficients and coordinates go up to ±1,000,000,000. Names, titles and a claim's parts have up to
  200 characters, and notes, comments and reasons 10,000. More gets 400, and a body over 128 KiB 413.
  A ruling's `property` may have 800, since one is listed with its case folded, as "ß" is to "ss".
- A claim's `property` is the spelling that's compared, and its `written` is exactly what its author
  sent. A conflict's `written` has each spelling among its claims once, by oldest claim first. That
  leaves out rulings, and claims that are withdrawn, deleted or overruled.
- A claim on a withdrawn version has the `standing` "withdrawn" and a null `computed`, even if it was
  overruled. Entries, conflicts and searches leave withdrawn work out, even for its author.
- A ruling rejects up to 100 values. To reject more, make another.
- Values and discriminants are sent as strings of digits, so that no JSON reader rounds them.
- A list has up to 100 `items`. If it has a `next`, pass that as `?after=`. It also takes `?limit=`.
- A write that's repeated with the same `Idempotency-Key` header **within 24 hours** of the first is
  done once, except for the two that make tokens. Repeats don't extend that. A later one is taken as
  a new request, so it adds another submission, example, note, ruling, draft or collection, and a
  claim that's still there gets 409. To resume an import after longer, list what's already saved.

## Searching
`GET /entries?text=genus` lists just the entries that have that text in a note or in an example's
comment. Nothing else is searched. The list keeps its order and its paging, and can take
`discriminant` too.

- Each entry that's found has `matches`, the number of its notes and comments that contain the text,
  over all of its versions. Each counts once, however often it has the text.
- Your own private notes are searched, and nobody else's. What has been deleted, or is on a withdrawn
  version, isn't found.
- The text may be anywhere, even inside a word. The case of A to Z is ignored, and every other
  character has to match exactly, spaces included. So "δ" doesn't find "Δ".
- No character has a special meaning, but the text has to be encoded for a URL. Send `\chi` as
  `%5Cchi`, and `+` as `%2B`, since a bare `+` is a space.
- The text has 1 to 200 characters, or else gets 400.

## Discriminants and checked claims
A discriminant is **in range** from -3 to -100,000,000. Larger forms can still be submitted. A form is
primitive if its coefficients have no common factor.

- A discriminant's list has each of its reduced forms, as `reduced`, `primitive`, `order`, `inverse`,
  `entry_id` and `versions`. A class is missing if it has no version that isn't withdrawn.
- `order` and `inverse` are null unless the form is primitive and in range. `class_number` counts the
  primitive classes, and `structure` has their group's invariant factors.
- A discriminant that's out of range, or isn't 0 or 1 modulo 4, gets 400. Composing forms of different
  discriminants, or one that isn't primitive, gets 422.
- On an entry that's primitive and in range, the properties **"class number"** and **"order"** have a
  value that the catalog computes. A claim or a conflict shows it as `computed`, or else has null.
- That counts as one more value held, until an editor rules on that property of that entry. So a claim
  that differs is saved but `disputed`, even if it only says "three" for "3". After a ruling,
  `computed` is only shown.

## What members should know
- **The admin could sign in as you.** The admin replaces lost tokens, and a new token opens all that's
  yours, including your earlier private notes. Your own token then stops working.
- **Spell out the names of quantities that differ only in case.** Properties are compared without
  case, so "h(D)" and "H(D)" are one. Their claims can conflict, and a submission can't have both.
  Write "class number" and "Hurwitz class number".
- **Invisible characters in a property are ignored,** so one that you paste can't hide a conflict.
  They're the control characters U+0001 to U+001F and U+007F to U+009F, and those that Unicode calls
  Default_Ignorable_Code_Point, such as a soft hyphen, a zero-width space or a direction mark. But
  U+0009 to U+000D and U+0085, such as a tab, count as spaces. A property with nothing visible gets
  400, and so does one with a NUL. Values and `written` keep their invisible characters.
- **Different names for one quantity never conflict,** so use the name that the entry already has.
  Spaces next to ASCII punctuation are ignored, which makes "r (7)" the same as "r(7)". But nothing
  tells the catalog that "h(D)" is the "class number", so a claim on "h(D)" isn't checked.

## How sure it is
**Proved,** of the arithmetic in src/forms.stet, for every input within the limits:
- A form passes the test for being positive definite exactly when it's positive except at the origin.
- Reduction ends without overflow, and gives a reduced form and a substitution of determinant one
  that turns it back into the submitted form.
- Two forms have the same reduced form exactly when they're equivalent, by a substitution of any size.
- An example's value is exact, and its translation gives the same integer, without overflow.
  Different points stay different.

**Proved,** of the arithmetic in src/classes.stet and src/class_group.stet, for every discriminant in
range:
- The list that's worked out for it has all of its reduced forms and nothing else, by a and then b.
  Each of its forms reduces to exactly one of those.
- Any two of its primitive classes compose without overflow, to a primitive reduced form of the same
  discriminant. That's their composition in Gauss's sense, and it's the same however the two are
  written or ordered.

Orders, inverses, class numbers and structures are only tested. So are the routes, which read the
forms from a request, and merge the list with the catalog's entries, sort it and page it in SQL.

**Proved,** of what the routes can reach, in src/submissions.stet, src/notes.stet, src/search.stet and
src/main.stet:
- A withdrawal removes no citation or collected entry, and neither reads nor changes a note. It writes
  once, and only after finding that the submission is the caller's.
- Only the routes that add or delete them can change drafts, collections and what they hold. Only
  submitting and withdrawing can change submissions.
- Only a ruling can change another member's claims. That a computed value never overrules a claim
  isn't proved, but the database only lets a ruling overrule one (see below).
- The only ways to the saved notes are adding one, deleting one, listing your own, listing an entry's
  and searching.
- Adding or listing notes never shows you another member's private note, whatever has been withdrawn.
  That's checked on every call, and a reply that would have one becomes a 500.
- A search is checked on every call too, and becomes a 500 if its SQL reports that it counted another
  member's private note. That the SQL reports every one is only tested, so it isn't proved that a
  search keeps private notes hidden.

These proofs know which functions are called, and not what their SQL does. So these are only tested:
that a withdrawal marks the right submission, that a draft still shows a withdrawn citation, and that
no count, order or refusal gives a private note away. Nothing checks how long a reply takes.

The proofs also trust three things:
- Sign-in names the right caller.
- Each function in src/access.stet gives just the table and the rights that it does today. A new way
  to a table doesn't compile until it's listed in src/main.stet.
- The server library repeats a reply only to the member who first got it. It saves the reply to a write
  that has an `Idempotency-Key`, even a private note, and a repeat skips the check above.

**Checked by the database at each commit,** whichever route or program writes (src/database.stet):
- Each reduced form has at most one entry, a submission's substitution leads to its entry's form, and
  an example has the same value in both forms.
- A submitted form is never changed or deleted, so a citation always has one to show. A citation or a
  collected entry is never pointed elsewhere. A withdrawal is never undone or redated.
- A note is on its author's own submission, and never changes, so a private one never becomes shared.
- A ruling is in the name of an editor or the admin, and nobody's role changes. It stays on record,
  and is current until a later one on the same entry and property replaces it.
- A claim's `written` never changes, and nor do its property and value, unless a migration lifts that
  rule. It's only overruled or restored by a ruling on its own entry, property and value.
- A new claim on "class number" or "order" has a computed value saved beside it, if its entry is
  primitive and in range. The database doesn't check that the value is right.

**Only tested:** the rest of the routes and their SQL. That covers finding a form's entry, refusing
oversized input, who may change what, what each list shows, what a search finds, how properties are
compared and quoted, upgrades, and conflicts and standings, including that a ruling displaces a
computed value.
- src/class_group.tests compares composition and orders with Dirichlet's method for small
  discriminants, and tries the group's laws and structure on generated ones of any size in range.
- src/claims.tests tries every Unicode character in a property, for whether it's invisible or a space.
- src/model.tests compares every list of an entry, a draft or a collection, each member's own lists,
  the conflicts and searches with a plain model, after generated steps. Others try each change to a
  member's work first.
- src/search.tests compares searches with a plain scan, on generated texts of awkward characters. One
  of its tests needs a Postgres that was built with ICU, as the usual packages are.
- src/notes.tests checks that a member, an editor and the admin get the same replies, byte for byte,
  whether or not a private note exists, before and after a withdrawal. It doesn't have the admin sign
  in as the author.
- src/main.tests tries each route but the admin's two as a member and as an editor, and searches for
  requests that break a rule of the database. The gate tries 12 seeds, and `slow/search.sh` all 128.
  It also looks in each route's replies for another member's withdrawn comment or claim.
- src/database.tests upgrades generated catalogs from the first release. No claim or ruling is lost,
  the accepted claims are those that the rulings accept, and each conflict can be settled. It
  also checks that an upgrade takes the same spaces and invisible characters out of a property as the
  server does, and gives exactly one of a submission's spellings the normal one.
- test/catalog.py runs the built server with eight members at once, and the largest inputs.
- test/discriminants.py times it on a group of 20,630 classes, and with 5,000 checked claims.
- test/first_start.py times its first start on unchecked claims about large groups, compares each value
  with Dirichlet's method, and kills one start part way. It needs psql.
- test/search.py searches 2,000 entries that have the longest comments, while four members write.
