# Notes

## Open questions
- **Is an entry's key its position?** SPEC.md can be read either way. Here the key is separate, so
  that two events at the same moment are both kept, and the map is ordered by position and then by
  key. A caller who wants one entry for each position uses the position as the key.
- **Which way do ranks go?** Here the higher priority wins, and in a tie the smaller key does.
- **Are positions whole numbers?** Here they are, so that no rounding decides what's too close. A
  caller with fractions picks a smaller unit.
- **Which matters more, edits or `entries_between`?** SPEC.md gives no speeds. Here edits do, so
  listing hidden entries is slower where their clearances vary widely. A third tree, by position,
  would mend that, but every edit would have to update it.
- **Must a program be able to edit a map under `must not panic`?** Here it can't. Allowing it would
  take a silent fallback for each of three checks in tree.stet that only a bug could fail.
- **Should `remove` and `insert` hand back the old value?** Here they drop it, and return only what
  appeared and disappeared. A caller who wants it uses `get` first.

## Rules that must always hold
1. No two visible entries are closer than the larger of their clearances.
2. Every hidden entry is too close to a visible one that outranks it, and can name that one.
3. What's visible depends only on the current entries, and never on the edits that led to them.
4. An edit reports exactly what appeared and what disappeared.
5. An entry stays in the map, visible or not, until I remove or replace it.
6. Every call returns, with no panic.
7. I can release a program with any type of key that README.md allows, even under `must terminate`.
   Unless I claim something about the map, I never have to prove the package's claims to do it.
8. However n entries are arranged, one edit looks for a hider at most 2n + 2 times.
