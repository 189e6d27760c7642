# Reviews

## 2027-01-08, at 995137b
I found no wrong answer, and one bug in speed. An entry is written (position, priority, clearance).

### Bug: one pin or insert can take minutes
**Input.** A narrow row, one cover for it, and distant wide entries, of which every other one
reaches over the row. One anchor hides all the wide ones. With n = 100,000, that's 200,002 entries.

```stet
var map = SpacedMap<Int, ()>.new()
map.insert(Entry<Int> { key: -2, position: 2 * n, priority: 3, clearance: 1 }, ())
for i in 0..n { map.insert(Entry<Int> { key: i, position: i + 1, priority: 2, clearance: 1 }, ()) }
map.insert(Entry<Int> { key: -1, position: 0, priority: 0, clearance: n + 1 }, ())
for i in 0..n {
  position = (i + 3) * n
  clearance = if i % 2 == 0 { position + n } else { position - n }
  map.insert(Entry<Int> { key: n + i, position, priority: 1, clearance }, ())
}

map.pin(-1)  // The cover appears, and the row disappears.
```

**The right answer** is those n + 1 changes, in a second or two at most. README.md says that among
clearances of every scale, a change costs about the square root of the entries, which was 11
microseconds at 96,000. It also says that at worst an edit goes through the whole map once.

**What it did.** It reported n + 1 changes, but that one call took four minutes. Its time grows at
least as the square of n.

| n | The pin | For each change | The unpin | `set_zoom`, which lays it all out again |
|-|-|-|-|-|
| 25,000 | 7 s | 290 microseconds | 35 ms | 6 ms |
| 50,000 | 32 s | 640 microseconds | 76 ms | 16 ms |
| 100,000 | 237 s | 2,400 microseconds | 191 ms | 39 ms |

Inserting the cover again with priority 9, in place of the pin, took 21 s at n = 50,000. If every
wide clearance is `position + n`, or every one is `position - n`, the pin takes 0.1 s at n = 100,000.
I built this shape on purpose, and saw nothing like it with clearances the size of labels.

### For the owner to decide
1. **Should a pin always show its entry?** Insert a(0, 2, 5) and b(0, 1, 5), and pin a and then b.
   b stays hidden, and no zoom helps. So an event that you select can't show beside a stronger one
   that you've bookmarked. The pin returns two empty lists, just as if b were showing already, so a
   caller has to ask `is_visible`. This is the open question in NOTES.md.
2. **Do you want a way to insert or unpin many keys as one edit?** Inserting (i, i, 2) for i from 0
   to 9,999, which is a timeline where the newest event wins, took 58 s. With equal priorities and
   all of them pinned, unpinning them in order took 87 s. Each edit has to flip the rest of the row,
   so they report 50 million changes. Inserting the strongest first avoids that when loading, but
   README.md doesn't say so.
3. **Is a tenth of a second too long for an edit that changes nothing?** README.md names the cost of
   hidden entries that share no hider. With 100,000 of them, as in scale.stet's ladder, unpinning an
   entry that stayed visible took 112 ms.

### What I tried
All but the demo ran in projects that had added the package.
- 353,760 random inserts, removals, pins, unpins and zooms, each followed by queries, against a new
  model in Python. They had many ties, shared positions, clearances of 0, backward ranges, and the
  smallest and largest Ints. Every answer agreed.
- A release under `must terminate` and `must only panic explicitly`, with 14 types of key, including
  odd text, Bools, decimals and a recursive record, and with values that can't be copied. Pinning in
  a copy of a map left the original alone.
- 100,000 labels in 16 mixes of positions and priorities, at three zooms each. A pin cost about the
  same as the matching insert, and no zoom took over 160 ms.
- Other gaps that README.md names, which were as it says: a negative clearance, `entries_between`
  with huge clearances (52 ms at a million entries), and a claim about a map with a recursive key.
  A claim about one whose key is `(List<Text>, Int)` was proved.

## 2027-01-08, at b5f2cd5
I looked where the review above didn't. I found no wrong answer, and one bug that stops an importer's
release. The bug above is still there, and its pin took 13 s at n = 25,000.

### Bug: a claim that has nothing to do with the map can stop an importer's release
**Input.** Make a project with `stet new app tool empty`, add the package, and run `stet release`
with this as src/main.stet.

```stet
import local/spaced { Entry, SpacedMap }

type Id = (Text, List<Text>)

fn at_least_zero(n: Int) -> Int {
  claim result >= 0

  max(n, 0)
}

fn main() {
  var map = SpacedMap<Id, ()>.new()
  map.insert(Entry<Id> { key: ("a", ["b"]), position: 0, priority: 1, clearance: 5 }, ())
  Console.print("{at_least_zero(1)}")
}
```

**The right answer** is a release. README.md allows this key, and says "If you claim nothing about a
map, your release proves none of the package's claims." Rule 7 in NOTES.md says the same.

**What it did.** It tried to prove the package's claims, and built nothing:

```
release: FAILED: 2 claims aren't proved (deps/local.spaced/layout.stet:439, deps/local.spaced/layout.stet:444).
```

Without the `claim` line, it's released in 0.4 s. With it, `stet run` and `stet test` still pass, but
`stet prove --thorough` fails. Moving `at_least_zero` to a module that doesn't import the package
doesn't help. With the same claim, in this program or a similar one:

| Key | The release |
|-|-|
| `List<List<Int>>` | Fails on 3 of the package's claims |
| A record of a `List<Text>`, a `List<(Int, Int)>` and a Bool | Fails on 4 |
| A recursive record | Fails on 15. With std's Map in place of this one, it passes |
| Int, u32, Text, Uuid, `[u8; 20]`, `List<u8>`, `List<Text>`, `(Text, Bool, Int)`, `(Moment, Text)` | Passes, after 20 to 50 s of proving the first time |

### For the owner to decide
1. **Is a fifth less time "clearly less"?** The zoom's ticket asked for clearly less time than
   inserting every entry again. With a million events, zooming from one visible to nearly all took
   4.2 s. Inserting them all again in order of position, with no clearance, took 5.3 s. README.md's
   12.4 s is for inserting them in a random order.

### What I tried
All of it ran in projects that had added the package.
- 90,000 random edits to maps of up to 2,000 entries, each followed by queries, against a new model.
  They had nanosecond timestamps, and positions around 2^31, 2^32 and 2^53. Another 9,000, on smaller
  maps, ran as JavaScript, as Wasm and in a development build. Every answer agreed.
- A feed of four million events through a window of 20,000, with pins and zooms. A screen that was
  drawn from the reported changes alone stayed right, and neither memory nor time grew.
- 270 shapes of 100,000 entries, with bursts, shared days, dots of no clearance among labels,
  clearances that grow with age, and priorities that follow position or width. No zoom took over
  0.31 s, and no `hidden_by` or `clear_span` over 0.4 ms. The slowest edit took 0.4 s, for 33,719
  changes.
- Values of 100 KB, keys that share their first 2,000 bytes, and Int keys in large strides. None
  cost more than its size explains. A zoom at most doubled the memory, as README.md says.
- A map as a web page's state, in a test and a release. Optional values, maps as values, a map's own
  answers as its arguments, 200 frozen versions for undo, and 50 tasks that shared one map.
