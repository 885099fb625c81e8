# Reviews

## 2027-01-08, at 1578a9d

**No bug found.**

### What was tried
All of it was over HTTP, on the server and database that `stet run` starts.
- **Input:** the edges of each limit, fractions, exponents, repeated fields, NULs, invisible characters,
  and properties that grow when they're folded. Each conflict that those made could be settled.
- **Search:** TeX, "null", line breaks, bad escapes and 200 four-byte characters. On 6,000 submissions
  with 12,000 group and private notes, two members' results matched a plain scan.
- **Arithmetic:** 761 discriminants, down to -100,000,000. Sampled orders, inverses and compositions
  matched a separate program, and each structure fitted its orders. So did the computed class numbers
  on 6,000 submissions.
- **Strangers:** no token, another member, an editor and the admin each tried to change a member's
  work, and were refused. Another member's `Idempotency-Key` didn't fetch their private note.
- **At once:** 16 members submitted, claimed, cited and withdrew on the same entries while two editors
  ruled, with no 5xx. One write that was sent 16 times at once with one key was done once.
- **Restart and upgrade:** the server was killed during 16,000 keyed writes, which were retried. None
  was lost or doubled. A catalog from the first release (099392f) upgraded as NOTES.md says.
- **Size:** an entry with 130 each of the longest notes, comments and rulings, and one with 6,000
  claims. With 12,000 claims on class numbers and orders, a page of conflicts took 0.02 s.

### For the owner to decide
Each was seen, and is as README.md or NOTES.md says, but could hurt a member.
1. **A withdrawal takes a member's examples and claims away from them too.** Ann adds an example with a
   long comment, and withdraws the submission. No route shows it again, even to her, and the withdrawal
   can't be undone. Her notes stay in `GET /notes`, but her search no longer finds them. Should an
   author still be able to read all of their withdrawn work?
2. **The admin can read private notes.** The token from `POST /members/:id/token` goes to the admin, and
   `GET /notes` with it gave Ann's private note. She only sees that her own token stopped working.
3. **A wrong claim under another name isn't flagged.** A wrong "class_number" is `undisputed`, with
   `computed` null. So is an extra claim that an upgrade left: "r (7)" = 0 stayed `undisputed` on an
   entry that also had "r(7)" = 1 and 2, and no conflict mentioned it.
4. **"h(D)" and "H(D)" are one property.** Ann's "h(D)" = 7 and Bob's "H(D)" = 8 are disputed, and Ann
   gets 409 if she claims both.

### Also noticed
- Reading all of a broad search is slow when notes are long. With 8,000 matching notes of the longest
  size, a page took 0.4 s, and the 80 pages 34 s. With short notes, a page took 0.01 s.
- Two members can have names that look alike. "admin" followed by a zero-width space was accepted, and
  so were both "a b" and the same with two spaces. Only the admin adds members.
- The first start on an empty database logged "The database rejected a statement with 26000", and then
  served as usual. The next start didn't log it.
