# Notes

## Open questions about the spec
- **What is a claim?** Taken as a property and its value, such as "class number" and "3", said of
  the whole equivalence class. Two claims conflict if they give one property of one entry different
  values. The service doesn't judge whether a claim is true.
- **What is oversized?** Taken as a coefficient or an example's coordinate beyond ±1,000,000,000.
- **What does a citation keep after a withdrawal?** The form as it was cited, its substitution and
  its entry. The submission's examples, claims and shared notes leave the catalog.
- **Are drafts private?** An entry lists its citing drafts, so a draft is taken to be a title and
  its citations, which the whole group sees. Its text is kept elsewhere. Collections are the same.
- **May the admin be trusted with private notes?** No route shows them to an editor or the admin.
  But the admin replaces lost tokens, and so could sign in as a member, whose own token then stops
  working.

## Rules that must always hold
1. Two submissions share an entry exactly when their reduced forms match, which is exactly when
   they're equivalent.
2. A translated example gives exactly the same integer as before.
3. A form that isn't positive definite, or an oversized input, is refused and never rounded.
4. Withdrawing a submission never breaks anyone's citation or collection.
5. Nobody but its author is shown a private note, before or after a withdrawal.
6. Claims that conflict wait for an editor, and only an editor can overrule one.
7. Nobody changes or withdraws another member's work.
