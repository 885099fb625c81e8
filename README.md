# Shared Quadratic Form Catalog

This is a research group's catalog of positive definite binary quadratic forms, ax² + bxy + cy². The
same form can be written in many ways, so two members may work on it without knowing. The catalog
recognizes it by Gauss reduction, gathers their work in one place, and tells an editor when they
disagree. It also lists a discriminant's classes, composes forms, and checks class numbers and orders.

- An **entry** is one class of equivalent forms, and is known by its reduced form.
- A **version**, or submission, is a form as one member wrote it. Each submission is a new version,
  even if it repeats another. An entry's **contributors** are the members who have a version of it that
  they haven't withdrawn.
- Examples, notes and claims go on a version of your own. An **example** is a point and the form's value
  there, which the catalog translates into the reduced form's coordinates. A **note** is a text that's
  either private or shared with the group.
- A **claim** gives a value to a property of the whole class, as in "class number" is "3". Claims are in
  **conflict** if they give one property of one entry different values.
- A **ruling** is an editor's decision on one property of one entry. It accepts one value, and overrules
  the claims whose values it rejects.
- A **draft** is a paper's title and the versions that it cites, and a **collection** is a member's list
  of entries. The whole group sees both.

## Trying it
The catalog is an HTTP service in Stet, and needs Postgres 14 or later to be installed. This command
serves http://127.0.0.1:8080, on a development database that it starts by itself:

    ADMIN_TOKEN=only-for-trying-it-out stet run

Once it's listening, run these in another shell. They add a member, submit one class in two ways, add
an example to the first version, and show the entry. The numbers in the paths assume a new catalog.

    api() { curl -s "127.0.0.1:8080$1" -H "Authorization: Bearer $TOKEN" ${2:+--json} ${2:+"$2"}; echo; }
    TOKEN=only-for-trying-it-out
    TOKEN=$(api /members '{"name": "ann", "role": "member"}' | sed 's/.*"token":"\([^"]*\)".*/\1/')

    api /submissions '{"a": 6, "b": 5, "c": 2}'
    api /submissions '{"a": 2, "b": -1, "c": 3}'
    api /submissions/1/examples '{"point": {"x": 1, "y": 2}}'
    api /entries/1

Both forms reduce to (2, -1, 3), so they share entry 1. The example gives 24 at (1, 2), and the reduced
form gives 24 at its `reduced_point`, (3, -1). A submission's `substitution` is the way there:
form(x, y) = reduced(px + qy, rx + sy), with ps - qr = 1.

## Routes
Every route but `GET /healthz` needs a bearer token. Bodies are JSON, and a field with `?` is optional.

| Route | Body | What it does |
|-|-|-|
| `POST /members` | `name`, `role` (`member` or `editor`) | Admin only. Returns the member's token |
| `POST /members/:id/token` | | Admin only. Replaces it |
| `GET /members` | | Lists the members and their roles |
| `GET /lookup?a=&b=&c=` | | Reduces a form and finds its entry, without saving it |
| `POST /submissions` | `a`, `b`, `c` | Files a version under its entry |
| `GET /submissions`, `/submissions/:id` | | Lists your own, or shows anyone's |
| `POST /submissions/:id/withdrawal` | | Withdraws your own |
| `POST /submissions/:id/examples` | `point` (`x`, `y`), `value`?, `comment`? | Adds an example. A wrong `value` gets 422 |
| `POST /submissions/:id/notes` | `text`, `visibility` (`private` or `group`) | Adds a note |
| `POST /submissions/:id/claims` | `property`, `value` | Adds a claim |
| `DELETE /examples/:id`, `/notes/:id`, `/claims/:id` | | Deletes your own |
| `GET /examples`, `/notes`, `/claims` | | Lists your own, oldest first, even on withdrawn versions |
| `GET /entries` | | Lists the entries. Takes `?discriminant=`, and `?text=` to search |
| `GET /entries/:id` | | Shows the entry, its `order` and `inverse`, and the first page of each list below |
| `GET /entries/:id/LIST` | | `versions`, `contributors`, `examples`, `notes`, `claims`, `rulings`, `drafts` or `collections` |
| `GET /discriminants/:d` | | Gives its `class_number` and `structure`, and counts its classes in `total` and `missing` |
| `GET /discriminants/:d/classes` | | Lists its classes, by a and then b. Takes `?missing=true` |
| `GET /compose?a=&b=&c=&a2=&b2=&c2=` | | Composes two forms, and gives an item of that list |
| `GET /conflicts` | | Editors only. Lists the properties in dispute, with their `values` |
| `POST /entries/:id/rulings` | `property`, `accepted`, `rejected` (a list), `reason` | Editors only. Rules on a property |
| `POST /drafts`, `/collections` | `title` | Starts an empty one |
| `GET /drafts`, `/drafts/:id`, `/drafts/:id/citations` | | Lists the drafts, shows one, or lists what it cites |
| `GET /collections`, `/collections/:id`, `/collections/:id/entries` | | Does the same for collections |
| `PUT` or `DELETE /drafts/:id/citations/:submission_id` | | Cites a version, or stops |
| `PUT` or `DELETE /collections/:id/entries/:entry_id` | | Collects an entry, or stops |
| `DELETE /drafts/:id`, `/collections/:id` | | Deletes your own |

- Coefficients and coordinates go up to ±1,000,000,000. Names, titles and a claim's parts have up to
  200 characters, and notes, comments and reasons 10,000. More gets 400, and a body over 128 KiB 413.
  A ruling's `property` may have 800, since one is listed with its case folded, as "ß" is to "ss".
- A claim's `property` is the spelling that's compared, and its `written` is exactly what its author
  sent. A conflict's `written` has each spelling among its claims once, by oldest claim first. That
  leaves out rulings, and claims that are withdrawn, deleted or overruled.
- A claim on a withdrawn version has the `standing` "withdrawn" and a null `computed`, even if it was
  overruled. Entries, conflicts and searches leave withdrawn work out, even for its author.
- A ruling rejects up to 100 values. To reject more, make another.
- Values and discriminants are sent as strings of digits, so that no JSON reader rounds them.
- A list has up to 100 `items`. If it has a `next`, pass that as `?after=`. It also takes `?limit=`.
- A write that's repeated with the same `Idempotency-Key` header **within 24 hours** of the first is
  done once, except for the two that make tokens. Repeats don't extend that. A later one is taken as
  a new request, so it adds another submission, example, note, ruling, draft or collection, and a
  claim that's still there gets 409. To resume an import after longer, list what's already saved.

## Searching
`GET /entries?text=genus` lists just the entries that have that text in a note or in an example's
comment. Nothing else is searched. The list keeps its order and its paging, and can take
`discriminant` too.

- Each entry that's found has `matches`, the number of its notes and comments that contain the text,
  over all of its versions. Each counts once, however often it has the text. Only a search has `matches`.
- Your own private notes are searched, and nobody else's. What has been deleted, or is on a withdrawn
  version, isn't found.
- The text may be anywhere, even inside a word. The case of A to Z is ignored, and every other
  character has to match exactly, spaces included. So "δ" doesn't find "Δ".
- No character has a special meaning, but the text has to be encoded for a URL. Send `\chi` as
  `%5Cchi`, and `+` as `%2B`, since a bare `+` is a space.
- The text has 1 to 200 characters, or else gets 400.

## Discriminants and checked claims
A discriminant is **in range** from -3 to -100,000,000. Larger forms can still be submitted. A form is
primitive if its coefficients have no common factor.

- A discriminant's list has each of its reduced forms, as `reduced`, `primitive`, `order`, `inverse`,
  `entry_id` and `versions`. A class is missing if it has no version that isn't withdrawn.
- `order` and `inverse` are null unless the form is primitive and in range. `class_number` counts the
  primitive classes, and `structure` has their group's invariant factors.
- A discriminant that's out of range, or isn't 0 or 1 modulo 4, gets 400. Composing forms of different
  discriminants, or one that isn't primitive, gets 422.
- On an entry that's primitive and in range, the properties **"class number"** and **"order"** have a
  value that the catalog computes. A claim or a conflict shows it as `computed`, or else has null.
- That counts as one more value held, until an editor rules on that property of that entry. So a claim
  that differs is saved but `disputed`, even if it only says "three" for "3". After a ruling,
  `computed` is only shown.

## What members should know
- **The admin could sign in as you.** The admin replaces lost tokens, and a new token opens all that's
  yours, including your earlier private notes. Your own token then stops working.
- **Spell out the names of quantities that differ only in case.** Properties are compared without
  case, so "h(D)" and "H(D)" are one. Their claims can conflict, and a submission can't have both.
  Write "class number" and "Hurwitz class number".
- **Invisible characters in a property are ignored,** so one that you paste can't hide a conflict.
  They're the control characters U+0001 to U+001F and U+007F to U+009F, and those that Unicode calls
  Default_Ignorable_Code_Point, such as a soft hyphen, a zero-width space or a direction mark. But
  U+0009 to U+000D and U+0085, such as a tab, count as spaces. A property with nothing visible gets
  400, and so does one with a NUL. Values and `written` keep their invisible characters.
- **Different names for one quantity never conflict,** so use the name that the entry already has.
  Spaces next to ASCII punctuation are ignored, which makes "r (7)" the same as "r(7)". But nothing
  tells the catalog that "h(D)" is the "class number", so a claim on "h(D)" isn't checked.

## How sure it is
What's **proved** holds for every input within the limits. What's **kept by the database** is checked at
each commit, whichever route or program writes. What's **only tested** has been tried on chosen and
generated cases, and that goes for every route's SQL and for anything that isn't listed here.

| Rule | How sure it is |
|-|-|
| Forms share an entry exactly when they're equivalent | It's **proved** that reduction ends without overflow, that its substitution is right, and that two forms have the same reduced form exactly when they're equivalent. The **database** keeps one entry for each reduced form, and checks that each version's substitution leads to its entry. Looking a form up is **only tested**. |
| A translated example gives the same integer | This is **proved**, without overflow, and so is that different points stay different. The **database** also checks the value in both forms. |
| A bad or oversized input is refused | It's **proved** that a form passes the test for being positive definite exactly when it's positive except at the origin. Reading a request and refusing an oversized one are **only tested**. |
| A withdrawal breaks no citation or collection | It's **proved** that a withdrawal can't reach a citation, a collected entry or a note, and that only their own routes change drafts and collections. The **database** never lets a submitted form change or go, a citation or a collected entry point elsewhere, or a withdrawal be undone or redated. That a draft still shows a withdrawn citation is **only tested**. |
| Only its author is shown a private note | This is **checked on every call** that adds or lists notes, and a reply that would break it becomes a 500. It's **proved** that only those routes, deleting and searching reach notes. The **database** keeps a note on its author's own version, and never lets it change. That no count, order or refusal gives one away is **only tested**, and nothing checks how long a reply takes. |
| Only its author finds a private note | A search is **checked on every call**, and becomes a 500 if its SQL reports that it counted another member's private note. That the SQL reports each one is **only tested**, so this rule isn't proved. |
| Nobody changes another member's work | It's **proved** that only submitting and withdrawing change submissions, that a withdrawal writes once and only after finding that the submission is the caller's, and that only a ruling gets the right to change other members' claims. That each statement changes just the right rows is **only tested**. |
| Only an editor overrules a claim | The **database** only lets a ruling on a claim's own entry, property and value overrule or restore it, so a computed value never does. It keeps each ruling on record, in the name of an editor or the admin, and current until a later one replaces it. It lets nobody's role change. |
| Conflicting claims reach an editor, who can settle them | This is **only tested**, and so are how properties are compared and what standing a claim has. |
| A claim is quoted as it was written | The **database** never lets `written` change, and only an upgrade can respell a property or a value. That `written` is what was sent is **only tested**. |
| A discriminant's list has all of its classes, and nothing else | This is **proved** of the list that's worked out, with its order, and each form reduces to exactly one in the list. Merging it with the catalog's entries, and sorting and paging that in SQL, are **only tested**. |
| Composition is exact | It's **proved** that two primitive classes of a discriminant in range compose, in Gauss's sense and without overflow, to a primitive reduced form of that discriminant. It's the same however the two are written or ordered. |
| Orders, inverses, class numbers and structures are right | This is **only tested**, against Dirichlet's method and a group's laws. The **database** checks that a new claim has a computed value if it needs one, but not that the value is right. |
| A search finds just what has the text | This is **only tested**. |
| Withdrawn work stays readable by its author alone | This is **only tested**. |
| An upgrade loses no claim or ruling | This is **only tested**, from each earlier layout of the database, and on generated catalogs from the first. |

The proofs about routes know which functions are called, and not what their SQL does. They trust that
sign-in names the right caller, and that each function in src/access.stet gives just the rows that it
does today. They also trust the server library, which saves the reply to a write that has an
`Idempotency-Key`, to repeat it only to the same member. A repeat skips the check for private notes.

## Running it for a group
`stet release` builds a program that reads ADMIN_TOKEN, DATABASE_URL, HOST, PORT and HOSTS, which lists
the names that it answers to. Give it a token that nobody could guess, as `openssl rand -hex 16` makes.

The program upgrades the database as it starts. Stop older copies first, since their writes may then
fail. The first start after an upgrade does two more things before it serves. These times were measured
on four cores, with Postgres on the same machine.
- It respells saved properties. That's one step, which begins again if it's stopped. It took 0.2 s for
  20,630 claims that didn't change, and 10 s for 100,000 claims and 40,000 rulings that nearly all did.
  The longest properties take 1.5 ms each.
- It checks the saved claims that haven't been checked. That takes about 0.07 ms for each claim and
  1 to 3 ms for each discriminant, or up to 50 ms for one that has a claim on its class number. With a
  claim on the order of each of the 20,630 classes of -99,959,471, the whole start took 1.7 s. It saves
  each property of each discriminant as it's done, so a start that's stopped here loses under 2 s of
  work, and the next goes on from there.

## Working on it
NOTES.md has the rules that a change has to keep. `stet prove` proves the claims in the code, and
`stet test --scripts` runs the tests, and then the scripts in test/, which give the built server its
largest inputs. They need psql, and a Postgres that was built with ICU, as the usual packages are. After
changing a route or a rule, also run `slow/search.sh`, which looks longer for a request that breaks one.
