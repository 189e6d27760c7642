# Notes

## Rules that must always hold
1. At every zoom, no two visible entries are too close: their distance times the width is at least
   the larger of their clearances times the span. No rounding or overflow decides that.
2. Every hidden entry is too close to a visible one that outranks it, and can name that one.
3. What's visible depends only on the current entries, pins and zoom, and never on the edits that
   led to them. So zooming away and back, or ending every pin, leaves no trace.
4. An edit reports exactly what appeared and what disappeared. Setting the zoom is one edit, and so
   is pinning or unpinning. An entry that's visible before and after is in neither list.
5. An edit leaves alone whatever I didn't ask it to change. An entry and its value stay as they are,
   visible or not, through every zoom, pin and unpin, until I remove or replace them. A key is only
   pinned once I pin it, and stays so until I unpin or remove it, even if I zoom or insert it again.
6. A pinned entry outranks every entry that isn't pinned, so none of those ever hides it.
7. At the same width, an entry is visible at its clear span and at every smaller span.
8. Every call returns, with no panic.
9. However n entries are arranged, no single insert, removal, pin, unpin or zoom takes quadratic
   time, and one edit looks for a hider at most 2n + 2 times.
10. I can release a program with any type of key that README.md allows, even under `must terminate`.
    If I have nothing of my own to prove, I prove none of the package's claims. If I have anything,
    my release also proves that the map stays valid. The limit is that it then fails if the key is
    or holds a recursive type, or if the key is `()` and I set the zoom.

## Other rules
- The speed of edits matters more than that of listing hidden entries.
- There are no silent fallbacks, even though that stops an importer from editing a map under
  `must not panic`.
