# Notes

## Open questions
1. **Is rule 7's limit acceptable?** You asked that a program with an unrelated claim be released
   with any key, and prove only its own claim. But once a program has any claim, Stet proves all the
   claims on types, and each `proved require`, in the code that it reaches. Those say that every map
   is valid, and without them you could prove nothing of a map that you're passed. So they're kept,
   and your release proves them too. For a recursive key it can't, since showing that `<` orders
   such keys takes an induction over their fields, which generic code can't name.

## Rules that must always hold
1. At every zoom, no two visible entries are too close: their distance times the width is at least
   the larger of their clearances times the span. No rounding or overflow decides that.
2. Every hidden entry is too close to a visible one that outranks it, and can name that one.
3. What's visible depends only on the current entries, pins and zoom, and never on the edits that
   led to them.
4. An edit reports exactly what appeared and what disappeared. Setting the zoom is one edit, and so
   is pinning or unpinning. An entry that's visible before and after is in neither list.
5. An entry stays in the map, visible or not, until I remove or replace it.
6. Every call returns, with no panic.
7. I can release a program with any type of key that README.md allows, even under `must terminate`.
   If I have nothing of my own to prove, I prove none of the package's claims. If I have anything,
   my release also proves that the map stays valid. The limit is that it then fails if the key is or
   holds a recursive type, or if the key is `()` and I set the zoom.
8. However n entries are arranged, no single insert, removal, pin or unpin takes quadratic time, and
   one edit looks for a hider at most 2n + 2 times.
9. Zooming never changes an entry, a value or a pin, so zooming away and back shows what was there
   before.
10. At the same width, an entry is visible at its clear span and at every smaller span.
11. Setting the zoom is never quadratic.
12. A pinned entry outranks every entry that isn't pinned, so none of those ever hides it.
13. Pinning and unpinning never change an entry or a value.
14. Once no key is pinned, the map shows exactly what it would if I had never pinned any.
15. A new entry isn't pinned. A pin lasts until I unpin or remove its key, even if I insert it again.

## Other rules
The owner has decided these:
- An entry's key is separate from its position, so two events at the same moment are both kept.
- The higher priority wins, and then the smaller key.
- Of two pins that are too close, the same order decides. The other stays pinned.
- There's no edit of many keys at once.
- A tenth of a second is acceptable for an edit beside 100,000 hidden entries that share no hider.
- Zooming is fast enough.
- Positions are whole numbers. A caller with fractions picks a smaller unit.
- The speed of edits matters more than that of listing hidden entries.
- There are no silent fallbacks, even though that stops an importer from editing a map under
  `must not panic`.
- `insert` and `remove` don't return the old value. A caller who wants it uses `get` first.
- Pinning or unpinning costs about as much as an insert with the same effects.
