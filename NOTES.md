# Notes

## Open questions about the spec
- Should an upgrade go back to `written` for one corner of rule 6? A saved "a =\u0002\u0338 b", with a
  control character between "=" and its combining slash, had already lost its first space. So it
  becomes "a≠ b", and doesn't meet "a ≠ b", as a new claim would. It's left so, since a ruling has no
  `written` to follow it by. Its author can delete it and claim it again.

## Rules that must always hold
1. Two submissions share an entry exactly when their reduced forms match, which is exactly when
   they're equivalent.
2. A translated example gives exactly the same integer as before.
3. A form that isn't positive definite, or an oversized input, is refused and never rounded. A
   coefficient or an example's coordinate is oversized beyond ±1,000,000,000.
4. Withdrawing a submission never breaks anyone's citation or collection.
5. Nobody but its author is shown a private note, or finds or counts one by a search, before or after
   a withdrawal. Only replies have to hide one, and not how long they take.
6. Claims that conflict wait for an editor, and only an editor can overrule one. Spaces next to
   punctuation, and the characters that README.md calls invisible, never hide a conflict, except for
   the saved extra claims below.
7. Nobody changes or withdraws another member's work.
8. A new claim always shows its property as its author wrote it, whatever is claimed or ruled later.
9. An upgrade loses no claim or ruling, and gives the normal spelling to exactly one of a submission's
   claims on each visible property. Every conflict that it leaves can be settled.
10. Every form of a discriminant in range, which is from -3 to -100,000,000, reduces to exactly one
    form in that discriminant's list, and the list has nothing else.
11. Composition is exact. It gives a primitive reduced form of the same discriminant, and the same one
    however the two classes are written or ordered.
12. A computed value never overrules a claim or a ruling, and an editor can settle every conflict.
13. A search lists an entry at most once, and never one that doesn't have the text.
14. A search saves nothing, and without `text` the list of entries has no `matches`, and isn't
    narrowed by what's written on them.
15. A member can always read the examples and claims that they haven't deleted, and nobody else is
    shown their withdrawn ones.

## Other rules
- Forms needn't be primitive. (2, 0, 2) and (1, 0, 1) are different entries.
- A reduced form has -a < b ≤ a ≤ c, and b ≥ 0 if a = c. Mirror images such as (2, 1, 3) and
  (2, -1, 3) are different entries.
- A class is missing if it has no version that isn't withdrawn. `?missing=false` lists every class.
  Submitting or withdrawing between pages never makes another class be skipped or repeated.
- If two forms to compose differ in discriminant and one isn't primitive, the 422 is for the former.
- The routes for discriminants and composition save nothing, and answer within two seconds.
- Each submission is a version of its own, even if it repeats another's coefficients.
- Examples, notes and claims go on your own submission. To add to an entry, submit a version of it.
- A search looks in the notes and comments that the entry shows to the member who is searching. That
  includes their own private notes, so two members' `matches` can differ.
- A search's text is taken as it's sent. It may be all spaces, it isn't trimmed or normalized, and its
  characters are counted as Unicode code points. Only the case of A to Z is ignored.
- An entry's contributors are the members with a version of it that isn't withdrawn.
- A withdrawal is final. The submission can't be newly cited or added to (409), and the group can
  still read its form and who sent it. Its author can still list and delete its examples, notes and
  claims.
- After a withdrawal, a citation keeps the form as it was cited, its substitution and its entry. The
  submission's examples, claims and shared notes leave the catalog.
- A draft is a title and its citations, which the whole group sees. Its text is kept elsewhere. The
  whole group sees collections too.
- An entry keeps its number, rulings, citing drafts and collections when all of its versions are
  withdrawn.
- A claim is a property and its value, such as "class number" and "3", said of the whole equivalence
  class. Two claims conflict if they give one property of one entry different values.
- The service only checks "class number" and "order", on entries that are primitive and in range.
  Until there's a ruling on that property of that entry, the computed value is one more value held.
  So "03" differs from a computed "3", and a right claim is disputed while a wrong one stands.
- Claims from earlier releases are checked too, but not an extra one that's listed in another spelling.
- With an unchecked claim on the order of each of a discriminant's 20,630 classes, the server is
  serving within 10 seconds, with all of them checked. If it's stopped, it loses a few seconds' work.
- A computed value alone is nothing to rule on. A ruling needs a claim or an earlier ruling (404).
- `GET /conflicts` answers within a second with 5,000 checked claims, on 1,000 discriminants down to
  -1,000,000.
- Properties are free text, with no list.
- In a property or a value, each run of spaces counts as one, and any Unicode space is a space. A
  property's case and invisible characters are ignored too, and one with nothing visible is refused.
  Values are otherwise compared exactly, so "3" and "three" conflict, as do two that only look alike.
- In a claim's or a ruling's property, a space next to any of ASCII's 32 punctuation marks and symbols
  is ignored, and isn't listed. Other spaces count, so "r(1 3)" isn't "r(13)". That includes those
  next to "−" or "≠", even if that's typed as "=" and a combining slash.
- A submission has one claim on a property. If an earlier release let it spell one in several ways,
  the extra claims keep their spellings, as properties of their own that can be ruled on as listed.
  The normal spelling goes to the claim that has it, or else the oldest, with earlier extras last.
  Two or more that were all left with odd spaces, such as no-break ones, don't count as earlier extras.
- An upgrade goes by a property as it was listed, and not by `written`.
- A saved property with nothing visible keeps its spelling. But if it mixes control characters with
  other invisible ones, and was saved before those were ignored, it keeps just the control characters.
- Where an upgrade brings spellings together, the latest ruling stands, and an overruled claim that
  it accepts is restored. A ruling on a claim that was already an extra one stays with that claim. So it
  only gets the normal spelling if that claim does, and no claim on the entry keeps the old one.
- A claim from a release that had no `written` has there the spelling under which it was last listed.
- A claim's `standing` is `undisputed`, `disputed`, `accepted`, `overruled` or `withdrawn`.
- A ruling is about one property of one entry. It overrules only the claims that are there at the
  time and whose values it rejects. Any other value is in conflict with it, and so is a rejected one
  that's claimed again.
- A ruling may accept a value that nobody claimed, and an editor may rule on their own claim. A
  later ruling replaces it, and both stay on record. An overruled claim stays so until a ruling
  accepts its value.
- The admin is also an editor. A member's role is fixed, and their name is unique without regard to
  case. To shut a member out, replace their token.
- The admin is trusted. A member's new token opens their earlier private notes.
- Members are trusted not to fill the database, so there are no quotas.
- `GET /healthz` says that the server is up, and doesn't ask the database.
