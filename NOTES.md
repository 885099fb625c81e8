# Notes

## Rules that must always hold
1. Two submissions share an entry exactly when their reduced forms match, which is exactly when
   they're equivalent.
2. A translated example gives exactly the same integer as before.
3. A form that isn't positive definite, or an oversized input, is refused and never rounded. A
   coefficient or an example's coordinate is oversized beyond ±1,000,000,000.
4. Withdrawing a submission never breaks anyone's citation or collection.
5. Nobody but its author is shown a private note, or finds or counts one by a search, before or after
   a withdrawal. Only replies have to hide one, and not how long they take.
6. Claims that conflict wait for an editor, who can settle every conflict. Only an editor can overrule
   a claim, and a computed value never overrules a claim or a ruling. Spaces next to punctuation, and
   the characters that README.md calls invisible, never hide a conflict, with two exceptions:
   - An extra claim (rule 9) doesn't meet the claims that have the normal spelling.
   - An upgrade goes by a property as it was listed, and never back to `written`. So "a =\u0002\u0338 b",
     if it was saved while control characters counted, has lost its first space and becomes "a≠ b".
     That doesn't meet "a ≠ b", as a new claim would. Its author can delete it and claim it again.
7. Nobody changes or withdraws another member's work.
8. A new claim always shows its property as its author wrote it, whatever is claimed or ruled later.
9. An upgrade loses no claim or ruling, and every conflict that it leaves can be settled.
   - Exactly one of a submission's claims on each visible property gets the normal spelling, which is
     the one that a new claim would get. The others are *extra* claims. They keep their spellings, as
     properties of their own that aren't checked, and can be ruled on as listed.
   - The normal spelling goes to the claim that has it, or else the oldest, with earlier extras last.
     Two or more that were all left with odd spaces, such as no-break ones, aren't earlier extras.
   - Where spellings meet, the latest ruling stands, and restores the overruled claims that it accepts.
     A ruling on an earlier extra stays with it, so it only gets the normal spelling if that claim
     does, and no claim on the entry keeps the old one.
   - A property with nothing visible keeps its spelling. But if it mixes control characters with other
     invisible ones, and was saved before those others were ignored, it keeps just the former.
   - A claim from a release that had no `written` has there the spelling under which it was last listed.
10. Every form of a discriminant in range, which is from -3 to -100,000,000, reduces to exactly one
    form in that discriminant's list, and the list has nothing else.
11. Composition is exact. It gives a primitive reduced form of the same discriminant, and the same one
    however the two classes are written or ordered.
12. A search saves nothing. It lists an entry at most once, and never one that doesn't have the text.
13. A member can always read the examples and claims that they haven't deleted, and nobody else is
    shown their withdrawn ones.

## Other rules
**Forms and searches**
- A reduced form has -a < b ≤ a ≤ c, and b ≥ 0 if a = c. Mirror images such as (2, 1, 3) and
  (2, -1, 3) are different entries, and so are multiples such as (1, 0, 1) and (2, 0, 2).
- A search's text may be all spaces, and its characters are counted as Unicode code points.

**Withdrawals**
- A withdrawn submission can't be newly cited or added to (409). The group can still read its form and
  who sent it, and its author can still delete what's on it.
- A citation of it keeps the form as it was cited, its substitution and its entry. The entry keeps its
  number, rulings, citing drafts and collections, even when all of its versions are withdrawn.

**Claims and rulings**
- A claim's `standing` is `undisputed`, `disputed`, `accepted`, `overruled` or `withdrawn`.
- Properties are free text, with no list. A submission has at most one claim on each.
- In a property or a value, each run of spaces counts as one, and any Unicode space is a space. Values
  are otherwise compared exactly, so "03" conflicts with "3", as do two that only look alike.
- A property is listed without its spaces next to any of ASCII's 32 punctuation marks and symbols.
  Other spaces count, so "r(1 3)" isn't "r(13)". That includes those next to "−" or "≠", even if that's
  typed as "=" and a combining slash.
- A ruling needs a claim or an earlier ruling on its property (404). A computed value isn't enough.
- A ruling overrules only the claims that are there at the time and whose values it rejects. Any other
  value is in conflict with it, and so is a rejected one that's claimed again. An overruled claim stays
  so until a ruling accepts its value.
- A ruling may accept a value that nobody claimed, and an editor may rule on their own claim.

**Discriminants**
- `?missing=false` lists every class. Submitting or withdrawing between pages never makes another class
  be skipped or repeated.
- If two forms to compose differ in discriminant and one isn't primitive, the 422 is for the former.
- The routes for discriminants and composition save nothing.

**Members**
- The admin is also an editor. A member's name is unique without regard to case.
- To shut a member out, the admin replaces their token.
- Members are trusted not to fill the database, so there are no quotas.

**Speed and health**
- The routes for discriminants and composition answer within two seconds.
- `GET /conflicts` answers within a second with 5,000 checked claims, on 1,000 discriminants down to
  -1,000,000.
- With an unchecked claim on the order of each of a discriminant's 20,630 classes, the server is
  serving within 10 seconds, with all of them checked.
- `GET /healthz` says that the server is up, and doesn't ask the database.
