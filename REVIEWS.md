# Reviews

## 2027-01-08, at 1578a9d

**No bug found.**

### What was tried
All of it was over HTTP, on the server and database that `stet run` starts.
- **Input:** the edges of each limit, fractions, exponents, repeated fields, NULs, invisible characters,
  and properties that grow when they're folded. Each conflict that those made could be settled.
- **Search:** TeX, "null", line breaks, bad escapes and 200 four-byte characters. On 6,000 submissions
  with 12,000 group and private notes, two members' results matched a plain scan.
- **Arithmetic:** 761 discriminants, down to -100,000,000. Sampled orders, inverses and compositions
  matched a separate program, and each structure fitted its orders. So did the computed class numbers
  on 6,000 submissions.
- **Strangers:** no token, another member, an editor and the admin each tried to change a member's
  work, and were refused. Another member's `Idempotency-Key` didn't fetch their private note.
- **At once:** 16 members submitted, claimed, cited and withdrew on the same entries while two editors
  ruled, with no 5xx. One write that was sent 16 times at once with one key was done once.
- **Restart and upgrade:** the server was killed during 16,000 keyed writes, which were retried. None
  was lost or doubled. A catalog from the first release (099392f) upgraded as NOTES.md says.
- **Size:** an entry with 130 each of the longest notes, comments and rulings, and one with 6,000
  claims. With 12,000 claims on class numbers and orders, a page of conflicts took 0.02 s.

### For the owner to decide
Each was seen, and is as README.md or NOTES.md says, but could hurt a member.
1. **A withdrawal takes a member's examples and claims away from them too.** Ann adds an example with a
   long comment, and withdraws the submission. No route shows it again, even to her, and the withdrawal
   can't be undone. Her notes stay in `GET /notes`, but her search no longer finds them. Should an
   author still be able to read all of their withdrawn work?
2. **The admin can read private notes.** The token from `POST /members/:id/token` goes to the admin, and
   `GET /notes` with it gave Ann's private note. She only sees that her own token stopped working.
3. **A wrong claim under another name isn't flagged.** A wrong "class_number" is `undisputed`, with
   `computed` null. So is an extra claim that an upgrade left: "r (7)" = 0 stayed `undisputed` on an
   entry that also had "r(7)" = 1 and 2, and no conflict mentioned it.
4. **"h(D)" and "H(D)" are one property.** Ann's "h(D)" = 7 and Bob's "H(D)" = 8 are disputed, and Ann
   gets 409 if she claims both.

### Also noticed
- Reading all of a broad search is slow when notes are long. With 8,000 matching notes of the longest
  size, a page took 0.4 s, and the 80 pages 34 s. With short notes, a page took 0.01 s.
- Two members can have names that look alike. "admin" followed by a zero-width space was accepted, and
  so were both "a b" and the same with two spaces. Only the admin adds members.
- The first start on an empty database logged "The database rejected a statement with 26000", and then
  served as usual. The next start didn't log it.

## 2027-01-08, at 0d58eee

**Three bugs found.** Each needs unusual input, and none loses data or shows a private note.

### Bugs, worst first
1. **An invisible control character hides a conflict.**
   - **Input:** Ann and Bob each submit (1, 1, 6). Ann claims that "class number" is "3". Bob sends
     `{"property": "class num\u0002ber", "value": "2"}`, as he might if he pasted it. He also sends a
     claim whose property is just `"\u0002"`.
   - **Right answer:** NOTES.md says that a property's invisible characters are ignored, and that one
     with nothing visible is refused. So both claims on the class number are `disputed`, and Bob's other
     claim gets 400. That's what happens with a soft hyphen in the same places.
   - **What it did:** Bob's wrong claim is `undisputed`, with `computed` null, and `GET /conflicts` is
     empty. His other claim gets 201. U+0001, U+0008, U+001B, U+001F, U+007F, U+0080 and U+009D also
     hid a conflict on "genus", and each was accepted as a whole property.
2. **An upgrade can give none of a submission's spellings the normal one, which hides a conflict.**
   - **Input:** on the first release (099392f), Ann and Bob each submit (1, 1, 6). Ann claims that
     `"class\u00a0number"` is "2", and then that `"class\u2009number"` is "2". Those have a no-break
     space and a thin space. Bob claims that "class number" is "3". Then start this release.
   - **Right answer:** NOTES.md says, "The normal spelling goes to the claim that has it, or else the
     oldest". So Ann's first claim is listed as "class number", with `computed` "3", and it and Bob's
     are `disputed`. Of `"r\u00a0(7)"` and `"r\u2009(7)"`, the older did become "r(7)".
   - **What it did:** both of Ann's keep their spellings, with `computed` null. All three claims are
     `undisputed`, and `GET /conflicts` is empty.
3. **The first start after an upgrade can take 900 times as long as README.md says.**
   - **Input:** on the release before checked claims (ce6c10d), submit each of the 20,630 classes of
     discriminant -99,959,471, with a claim on its "order". Then start this release.
   - **Right answer:** README.md says that checking saved claims "takes up to 50 ms for each of their
     discriminants", and that if it's stopped, "the next start goes on from there". This is one
     discriminant, and `GET /discriminants/-99959471` gives its whole group's structure in about 0.5 s.
   - **What it did:** it refused connections for 43 s. A start that was stopped after 30 s had saved
     nothing, and the next took 44 s. With just the first 1,000 of those classes it took 1.6 s, and with
     the 1,211 classes of -999,671 it took 0.46 s.

### What else was tried
All of it was over HTTP, on the built server and the database that `stet run` starts.
- **Upgrades in turn:** one catalog went through four earlier releases, gaining 2,458 oddly spelled claims
  and 494 rulings. Then two copies of this release started on it at once. Nothing was lost, and its 487
  conflicts matched a plain model and could be settled. That found bug 2.
- **A failing database:** its connections were cut at random during 1,800 keyed writes, which were
  retried after a 503. None was lost or doubled. The server came back by itself after a full outage.
- **Two copies:** a replaced token stopped working on both at once, and a key was honored by either.
- **Repeats:** a key that was used again for another body, path or method got 409, and so did one whose
  note or claim had been deleted. Two members could use the same key.
- **Paging:** 1,500 notes that were written 16 at a time, and conflicts on the longest and oddest
  properties, were read one to a page. Each came once. A `next` from a list in another order got 400.
- **Input:** values that look like SQL arrays or nulls, an example's 28-digit value as a number and as a
  string, misspelled fields, broken UTF-8, and odd ids, limits and filters.
- **Size:** 5,000 submissions with 10,000 claims and 2,500 rulings, a fifth of them on one entry. Entries,
  conflicts, searches, drafts and collections each took under 0.05 s, even with stale statistics. With 64
  callers at once on the largest discriminants, the slowest reply took 1.2 s.

### For the owner to decide
The four questions of the last review are still open. There's one more.
1. **README.md doesn't say how long an `Idempotency-Key` lasts.** It says that a repeated write is done
   once, but the server library's guide says that one repeated after a day runs again. So an import
   that's resumed two days later would add its submissions twice. This was read, and not tried.

### Also noticed
- A misspelled query parameter is ignored, so `GET /entries?txt=genus` lists every entry.
- One ruling got 503 after a deadlock, while four callers were claiming and ruling on one entry with the
  database's statistics held stale. A second run of the same load had none.
