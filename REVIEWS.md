# Reviews

## 2027-01-08, at 995137b
I found no wrong answer, and one bug in speed. An entry is written (position, priority, clearance).

### Bug: one pin or insert can take minutes
**Input.** A narrow row, one cover for it, and distant wide entries, of which every other one
reaches over the row. One anchor hides all the wide ones. With n = 100,000, that's 200,002 entries.

```stet
var map = SpacedMap<Int, ()>.new()
map.insert(Entry<Int> { key: -2, position: 2 * n, priority: 3, clearance: 1 }, ())
for i in 0..n { map.insert(Entry<Int> { key: i, position: i + 1, priority: 2, clearance: 1 }, ()) }
map.insert(Entry<Int> { key: -1, position: 0, priority: 0, clearance: n + 1 }, ())
for i in 0..n {
  position = (i + 3) * n
  clearance = if i % 2 == 0 { position + n } else { position - n }
  map.insert(Entry<Int> { key: n + i, position, priority: 1, clearance }, ())
}

map.pin(-1)  // The cover appears, and the row disappears.
```

**The right answer** is those n + 1 changes, in a second or two at most. README.md says that among
clearances of every scale, a change costs about the square root of the entries, which was 11
microseconds at 96,000. It also says that at worst an edit goes through the whole map once.

**What it did.** It reported n + 1 changes, but that one call took four minutes. Its time grows at
least as the square of n.

| n | The pin | For each change | The unpin | `set_zoom`, which lays it all out again |
|-|-|-|-|-|
| 25,000 | 7 s | 290 microseconds | 35 ms | 6 ms |
| 50,000 | 32 s | 640 microseconds | 76 ms | 16 ms |
| 100,000 | 237 s | 2,400 microseconds | 191 ms | 39 ms |

Inserting the cover again with priority 9, in place of the pin, took 21 s at n = 50,000. If every
wide clearance is `position + n`, or every one is `position - n`, the pin takes 0.1 s at n = 100,000.
I built this shape on purpose, and saw nothing like it with clearances the size of labels.

### For the owner to decide
1. **Should a pin always show its entry?** Insert a(0, 2, 5) and b(0, 1, 5), and pin a and then b.
   b stays hidden, and no zoom helps. So an event that you select can't show beside a stronger one
   that you've bookmarked. The pin returns two empty lists, just as if b were showing already, so a
   caller has to ask `is_visible`. This is the open question in NOTES.md.
2. **Do you want a way to insert or unpin many keys as one edit?** Inserting (i, i, 2) for i from 0
   to 9,999, which is a timeline where the newest event wins, took 58 s. With equal priorities and
   all of them pinned, unpinning them in order took 87 s. Each edit has to flip the rest of the row,
   so they report 50 million changes. Inserting the strongest first avoids that when loading, but
   README.md doesn't say so.
3. **Is a tenth of a second too long for an edit that changes nothing?** README.md names the cost of
   hidden entries that share no hider. With 100,000 of them, as in scale.stet's ladder, unpinning an
   entry that stayed visible took 112 ms.

### What I tried
All but the demo ran in projects that had added the package.
- 353,760 random inserts, removals, pins, unpins and zooms, each followed by queries, against a new
  model in Python. They had many ties, shared positions, clearances of 0, backward ranges, and the
  smallest and largest Ints. Every answer agreed.
- A release under `must terminate` and `must only panic explicitly`, with 14 types of key, including
  odd text, Bools, decimals and a recursive record, and with values that can't be copied. Pinning in
  a copy of a map left the original alone.
- 100,000 labels in 16 mixes of positions and priorities, at three zooms each. A pin cost about the
  same as the matching insert, and no zoom took over 160 ms.
- Other gaps that README.md names, which were as it says: a negative clearance, `entries_between`
  with huge clearances (52 ms at a million entries), and a claim about a map with a recursive key.
  A claim about one whose key is `(List<Text>, Int)` was proved.
