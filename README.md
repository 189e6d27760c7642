# spaced
This package decides which labels to show when there isn't room for them all, as on a timeline or
along an axis. You give each one a position, a priority and a *clearance*, which is how far its
neighbors have to be from it. The map keeps every entry, hides those that are too close to a
stronger visible one, and brings them back when there's room again. Each edit tells you what
appeared and what disappeared, so you only have to redraw those.

## A first program
Make a project, and add the package to it.

```sh
stet new labels tool empty
cd labels
stet add PATH/TO/THIS/FOLDER local/spaced
```

Put this in src/main.stet, in place of what's there. It labels three places along a road, and keeps
each one's population as its value.

```stet file=src/main.stet
import local/spaced { Changes, Entry, SpacedMap }

fn place(name: Str, position: Int, priority: Int) -> Entry<Text> {
  Entry { key: name, position, priority, clearance: 10 }
}

fn redraw(changes: Changes<Text>) {
  for entry in changes.disappeared { Console.print("erase {entry.key}") }
  for entry in changes.appeared { Console.print("draw {entry.key} at {entry.position}") }
}

fn main() {
  var places = SpacedMap<Text, Int>.new()
  redraw(places.insert(place("Bath", position: 104, priority: 1), 94_000))
  redraw(places.insert(place("Swindon", position: 140, priority: 2), 220_000))

  // Bristol is too close to Bath, and has the higher priority.
  redraw(places.insert(place("Bristol", position: 100, priority: 5), 470_000))
  if places.hidden_by("Bath") is some(hider) { Console.print("{hider.key} hides Bath") }

  // Bath is still in the map, so it comes back.
  redraw(places.remove("Bristol"))
}
```

Then run it.

```sh
stet run src/main.stet
```

It prints this:

```text
draw Bath at 104
draw Swindon at 140
erase Bath
draw Bristol at 100
Bristol hides Bath
erase Bristol
draw Bath at 104
```

## Hiding, zooming and pinning
You can also zoom the map, and pin an entry so that it outranks the rest. These three tests show
the main calls. To try them, save them in the same project as src/examples.stet, and run
`stet test src/examples.stet`.

```stet file=src/examples.stet
import local/spaced { Entry, Extent, SpacedMap, Zoom }

test "a city hides a town" {
  town = Entry<Text> { key: "Bath", position: 104, priority: 1, clearance: 3 }
  city = Entry<Text> { key: "Bristol", position: 100, priority: 5, clearance: 10 }

  var populations = SpacedMap<Text, Int>.new()
  populations.insert(town, 94_000)

  changes = populations.insert(city, 470_000)
  expect changes.appeared == [city] and changes.disappeared == [town]
  expect populations.visible() == [city] and populations.hidden_by("Bath") == city

  expect populations.remove("Bristol").appeared == [town]
}

test "a search zooms in to a hidden event" {
  launch = Entry<Text> { key: "launch", position: 0, priority: 2, clearance: 10 }
  orbit = Entry<Text> { key: "orbit", position: 8, priority: 1, clearance: 10 }

  // 2,000 minutes are drawn across 1,000 pixels.
  var timeline = SpacedMap<Text, ()>.new()
  timeline.set_zoom(Zoom { width: 1000, span: 2000 })
  timeline.insert(launch, ())
  timeline.insert(orbit, ())
  expect timeline.hidden_by("orbit") == launch

  if timeline.clear_span("orbit") is some(span) {
    expect timeline.set_zoom(Zoom { ..timeline.zoom(), span }).appeared == [orbit]
  }

  expect timeline.zoom() == Zoom { width: 1000, span: 800 }

  // This checks a width or a span that comes from outside.
  expect Extent.of(640) == 640 and Extent.of(0) is none
}

test "a selected event shows, even beside a stronger one at the same moment" {
  landing = Entry<Text> { key: "landing", position: 20, priority: 9, clearance: 10 }
  photo = Entry<Text> { key: "photo", position: 20, priority: 1, clearance: 10 }

  var timeline = SpacedMap<Text, ()>.new()
  timeline.insert(landing, ())
  timeline.insert(photo, ())

  changes = timeline.pin("photo")
  expect changes.appeared == [photo] and changes.disappeared == [landing]
  expect timeline.is_pinned("photo") and timeline.hidden_by("landing") == photo

  expect timeline.unpin("photo").appeared == [landing]
}
```

demo/main.stet is a longer program, which draws a timeline, zooms it and pins an event. To run it,
go to this package's folder and use `stet build demo/main.stet -o tmp/demo && tmp/demo`.

## How it behaves
- The map's *zoom* draws a `span` of positions across a `width` of pixels, and clearances are in
  pixels. In a new map both are 1, so a pixel is a position.
- Two entries are *too close* if their distance times the width is less than the larger of their
  clearances times the span. Equal is far enough, and no rounding or overflow decides it.
- The higher priority *outranks* the lower, and in a tie the smaller key wins. But a *pinned* entry
  outranks every entry that isn't pinned. *Stronger* and *strongest* go by that rank.
- The visible entries are those that you'd get by admitting them in order of rank, and passing over
  each that's too close to one already admitted. A hidden entry hides nothing.
- So a pinned entry is visible unless it's too close to a stronger, visible pinned one. Then it's
  hidden like any other, but stays pinned.
- A new entry isn't pinned. A pin lasts until you unpin or remove its key, even if you zoom or
  insert that key again.
- Positions and priorities are any Ints, and a clearance is any Int from 0 up. A key can be of any
  type that can be ordered, hashed and copied, such as an Int, a Text or a tuple. If you have no
  values, use `()`. Before you choose a recursive key, read "Proofs in your own project".
- If your positions have fractions, pick a smaller unit. A key is separate from its position, so two
  events at the same moment are both kept.
- A width or a span is any Int from 1 up. Ranges are in positions at every zoom, and entries are
  returned as you inserted them.
- Zooming in can hide an entry, since a stronger one may come back beside it. That's why
  `clear_span` counts hidden entries too, even for a key that's visible now.
- Every list is in order of position, and then of key.

| Call | What it does |
|-|-|
| `insert(entry, value)` | Adds an entry, or replaces the one with the same key. Returns what `appeared` and `disappeared`. |
| `remove(key)` | Removes an entry, if there is one. Returns the same two lists. |
| `pin(key)`, `unpin(key)` | Pin or unpin a key, as one edit. Return the same two lists, which leave out an entry that stays visible. If the key is absent, or is that way already, they do nothing. |
| `is_pinned(key)` | Says whether the key is pinned. An absent key isn't. |
| `set_zoom(zoom)` | Sets the zoom, as one edit. Returns the same two lists. |
| `zoom()` | Returns the zoom, just as it was set. |
| `clear_span(key)` | Returns the largest span, up to the current one, at which no stronger entry is too close to this one at the current width. It's none if the key is absent, or if even 1 won't do. |
| `hidden_by(key)` | Returns the strongest visible entry that hides this one, or none if it's visible or absent. |
| `is_visible(key)` | Says whether the key has a visible entry. |
| `entry(key)`, `get(key)` | Return the key's entry, or its value, which you can edit in place. |
| `visible()`, `visible_between(low, high)` | List the visible entries. A range of positions includes both its ends. |
| `entries()`, `entries_between(low, high)` | List the entries, visible or not. |
| `size()` | Counts the entries, visible or not. |

To move an entry, or change its priority or clearance, insert it again. If it was visible, its old
form is in `disappeared`, and if it's visible now, its new form is in `appeared`. So to keep a
screen up to date, erase what disappeared and then draw what appeared. A new value alone isn't
reported. `insert` and `remove` don't return the old value, so call `get` first if you want it.

An entry doesn't know its map's zoom, so pass that when you compare two yourself, as in
`a.is_too_close_to(b, map.zoom())` or `a.hides(b, map.zoom())`. Without it they use a new map's. An
entry doesn't know its pin either, so `a.hides(b)` and `a.outranks(b)` go by priority and key alone.
Ask `hidden_by` for an answer that counts pins.

## Speed
You can edit a large map as your user works. An ordinary insert, removal, pin or unpin takes
microseconds, even among a million entries, plus a little for each entry that appears or disappears.
However n entries are arranged, one such edit takes about n log n time at worst, because it goes
through the whole map once if its searches run long. Speed is only tested, and none of the times
here is a guarantee.

- **Load the strongest entries first.** There's no edit of many keys at once, and in any other order
  each insert may flip a whole row.
- **Expect a zoom to cost as much as the whole map.** It sorts the entries and lays them all out
  again, however few of them change. It takes longer the more are visible afterward, and can double
  the map's memory while it runs.
- **Pin freely.** Pinning or unpinning takes about as long as inserting the entry again with a new
  priority.

Four things cost more than usual:
- **An edit among clearances of every scale,** up to the length of the whole line, has a cost that
  grows about as the square root of the entries.
- **An edit within reach of many hidden entries that share no hider** weighs each of them, even if
  nothing else changes.
- **`entries_between` is slower if hidden entries' clearances vary widely,** and zooming out widens
  every clearance. This doesn't affect `visible_between`.
- **`clear_span` is slower when you're zoomed far out,** since it may search once for each different
  clearance.

### Measured times
With Int keys, a million entries took about 260 MB. The *events* below are scattered, and have
clearances of 20 to 120 pixels. To measure your own machine, run
`stet build test/scale.stet -o tmp/scale && tmp/scale` in this package's folder.

| Edits | Time |
|-|-|
| An insert or a removal among a million entries, scattered or in one pile | 4 to 7 microseconds |
| An edit with knock-on effects, for each entry that appears or disappears | 1 to 4 microseconds |
| A pin or an unpin among a million events, depending on the zoom | 5 to 16 microseconds |
| Loading a crowded row of 2,000, strongest first | 6 ms |
| Loading the same row, weakest first | 4.5 s |
| An edit that hides 100,000 of 200,000 entries, arranged to defeat its searches | 0.8 s |
| Each change among 96,000 entries with clearances of every scale | 11 microseconds |
| A removal beside 4,000 hidden entries that share no hider | 1 ms |
| An unpin beside 100,000 of those | 0.1 s |

| Zooming | 100,000 events | A million |
|-|-|-|
| `set_zoom`, until one is visible | 22 ms | 0.3 s |
| `set_zoom`, until some are visible | 87 ms | 1.7 s |
| `set_zoom`, until nearly all are visible | 178 ms | 3.7 s |
| Inserting every entry again in a random order, with a new clearance | 506 ms | 12.4 s |
| `clear_span`, with 100 pixels for each entry | 2 microseconds | 5 microseconds |
| `clear_span`, with the whole line in 1,000 pixels | 10 microseconds | 110 microseconds |

| `entries_between`, for a narrow range of a million entries | Time |
|-|-|
| With short clearances | 4 microseconds |
| With the events all drawn in 1,000 pixels | 40 microseconds |
| With any clearances up to the line's length | 0.3 ms |
| With any clearances up to 2^62 | 40 ms |

## What's proved
These hold after any sequence of edits, at every zoom. The claims are in proved.stet and
spaced.stet.
- No two visible entries are drawn closer than the larger of their clearances.
- An entry is hidden exactly when it's too close to a visible one that outranks it.
- Two maps with the same entries, pins and zoom show the same ones, whatever edits led to them.
- An insert, a removal, a zoom, a pin or an unpin lists exactly the entries that appeared and
  disappeared, once each and in order.
- An insert stores its entry and value, and changes no pin. A removal takes away its key's entry,
  value and pin. Neither changes the zoom, or another key's entry, value or pin.
- Pinning or unpinning sets that key's pin, if it's in the map. It changes no other pin, no entry or
  value, and not the zoom.
- Only a stronger pinned entry can hide a pinned one.
- Once no key is pinned, a map shows exactly what it would if none had ever been.
- The zoom reads back as it was set. Setting it changes no entry, value or pin, and zooming away and
  back shows exactly what was there before.
- `clear_span` returns just what the table above says. At the same width, an entry is visible at its
  clear span and at every smaller span.
- An edit through `get` changes that key's value and nothing else.
- Every hidden entry names the strongest visible one that hides it, and no other entry names one.
- `is_visible` and the four lists agree with all of that, and the lists are in order.
- `size` is the number of entries that `entries` lists.
- Every call returns. None panics or loops forever, and no recursion is more than 99 calls deep.
- An edit to a map of n entries looks for a hider at most 2n + 2 times, and a zoom at most n. That
  isn't a limit on its time. It leaves out how long each search takes, and the other searches, which
  find the entries to hide or bring back. Speed is only tested.

The proofs stop here:
- They're for six types of key, each with one type of value: Int, Text, `(Int, Text)`, `List<Text>`,
  a record of a Text and an Int, and a record that holds a list. Other types run the same code.
- They don't cover running out of memory, or a Map's limit of 2^32 - 1 keys.
- Your own code panics, or doesn't compile, if it builds an Entry with a negative clearance, or a
  Zoom with a width or a span below 1. Check a number from outside with `Clearance.of(n)` or
  `Extent.of(n)`.

## What's only tested
You can rely on these as far as the tests go, but nothing proves them for every case.
- **The work grows little faster than the map does.** In the arrangements that are tested, which
  are hand-made or drawn at random, 16 times the entries take at most 32 times the work, or 64 times
  with clearances of every scale. That covers inserting, removing, pinning, unpinning, zooming and
  asking for clear spans.
- **One large edit doesn't freeze your program.** An insert, a removal, a pin or an unpin takes at
  most two seconds to cover or uncover a row of 100,000, among as many wide entries.
- **You can release a program with your own type of key,** such as a record or a tuple, even under
  `must terminate`. You can also make claims of your own, whether they're about a map or not, within
  the limits below. The three ways around a recursive key are tested too.
- **The examples above work as they're shown.**

The tests also compare the map's answers with a slow model that admits the entries one at a time.

## Proofs in your own project
- If your program has nothing to prove, your release proves none of the package's claims, and any
  key will do. `stet prove deps` runs them if you want to.
- If it has any `claim`, `proved require`, `invariant` or `prove`, **even one that has nothing to do
  with the map,** Stet also proves that the map stays valid, for your type of key. For a program
  that inserts, that's 46 of the package's claims. It took 7 s with Int keys, and up to a minute
  with large ones and every call. Later releases reuse those proofs.
- If you claim something about a map, Stet also proves the claims that yours relies on.
- Those proofs fail, and stop your release, in two known cases. One is a **recursive key,** such as
  a record that holds a list of its own type, or any key that holds one. The other is calling
  `set_zoom` on a map whose key is `()`. They've passed with every other key that was tried,
  including lists of lists and records of lists, but they're made again for each type.
- There are three ways around the limit on recursive keys. Moving your claim to another module isn't
  one of them.
  - Use a key that isn't recursive, such as an Int or a path, and keep the record as its value.
  - Move the code that has claims to a package of its own, prove it there, and add it with
    `stet add`.
  - Write `tested claim` in place of `claim`. It's then only tested.
- You can call the map under `must terminate` and `must only panic explicitly`, but you can't edit
  it under `must not panic`. Like `stet add`, that counts 1 call of `panic` and 2 unproved guards,
  because it doesn't use the claims that rule them out.

## Working on the package
`stet prove --thorough` proves the claims, and `stet test --thorough --scripts` runs the tests.
After changing a proof, also run `sh slow/keys.sh`, which releases every call with many types of
key, and takes ten minutes or more. NOTES.md lists the rules that must always hold.
