# spaced
An ordered map that shows only the entries that are spaced far enough apart, such as the markers on
a timeline or the labels along an axis. It keeps every entry, hides those that are too close to a
stronger visible one, and brings them back when there's room again.

Add it to your project with `stet add PATH/TO/THIS/FOLDER local/spaced`.

```stet
import local/spaced { Entry, SpacedMap }

test "a city hides a town" {
  town = Entry<Text> { key: "Bath", position: 104, priority: 1, clearance: 3 }
  city = Entry<Text> { key: "Bristol", position: 100, priority: 5, clearance: 10 }

  var populations = SpacedMap<Text, Int>.new()
  populations.insert(town, 94_000)

  changes = populations.insert(city, 470_000)
  expect changes.appeared == [city] and changes.disappeared == [town]
  expect populations.visible() == [city] and populations.hidden_by("Bath") == city

  expect populations.remove("Bristol").appeared == [town]
}
```

demo/main.stet draws a timeline. Run it with `stet build demo/main.stet -o tmp/demo && tmp/demo`.

## How it behaves
- Two entries are *too close* if their distance is less than the larger of their clearances. Exactly
  that far is far enough.
- The higher priority *outranks* the lower, and in a tie the smaller key wins.
- The visible entries are those that you'd get by admitting them in order of rank, and passing over
  each that's too close to one already admitted. A hidden entry hides nothing.
- Positions and priorities are any Ints, and a clearance is any Int from 0 up. A key can be of any
  type that can be ordered, hashed and copied, such as an Int, a Text or a tuple. If you have no
  values, use `()`.
- Every list is in order of position, and then of key.

| Call | What it does |
|-|-|
| `insert(entry, value)` | Adds an entry, or replaces the one with the same key. Returns what `appeared` and `disappeared`. |
| `remove(key)` | Removes an entry, if there is one. Returns the same two lists. |
| `hidden_by(key)` | Returns the strongest visible entry that hides this one, or none if it's visible or absent. |
| `is_visible(key)` | Says whether the key has a visible entry. |
| `entry(key)`, `get(key)` | Return the key's entry, or its value, which you can edit in place. |
| `visible()`, `visible_between(low, high)` | List the visible entries. A range of positions includes both its ends. |
| `entries()`, `entries_between(low, high)` | List the entries, visible or not. |
| `size()` | Counts the entries, visible or not. |

To move an entry, or change its priority or clearance, insert it again. If it was visible, its old
form is in `disappeared`, and if it's visible now, its new form is in `appeared`. So to keep a screen
up to date, erase what disappeared and then draw what appeared. A new value alone isn't reported.

## Speed
An edit searches the gaps that it opens. With a million entries and Int keys, an insert or a removal
took 3 to 5 microseconds, whether they were scattered or all in one pile, in about 250 MB. An edit
with knock-on effects took 1 to 4 microseconds for each entry that appeared or disappeared.
test/scale.stet measures these, and test/growth.sh fails if one of its shapes becomes quadratic.

That isn't a guarantee. These cost more:
- **An edit among clearances of every scale,** up to the length of the whole line. Its cost grows
  about as the square root of the entries, and was 11 microseconds a change at 96,000.
- **An edit within reach of many hidden entries that share no hider.** It weighs each of them, even
  if nothing else changes. With 4,000 of them, each removal took about a millisecond. At worst, an
  edit stops searching and goes through the whole map once.
- **`entries_between`, if hidden entries' clearances vary widely.** At a million entries, a narrow
  range took 4 microseconds with short clearances, 0.3 milliseconds with any up to the line's
  length, and 40 milliseconds with any up to 2^62. This doesn't affect `visible_between`.

## What's proved
These hold after any sequence of edits. The claims are in proved.stet and spaced.stet.
- No two visible entries are closer than the larger of their clearances.
- An entry is hidden exactly when it's too close to a visible one that outranks it.
- Two maps with the same entries show the same ones, whatever edits led to them.
- An edit lists exactly the entries that appeared and disappeared, once each and in order.
- An edit stores or removes its own key's entry and value, and leaves every other key's alone.
- An edit through `get` changes that key's value, and no other value or entry, nor what's visible.
- Every hidden entry names the strongest visible one that hides it, and no other entry names one.
- `is_visible` and the four lists agree with all of that, and the lists are in order.
- `size` is the number of entries that `entries` lists.
- Every call returns. None panics or loops forever, and no recursion is more than 99 calls deep.
- An edit to a map of n entries looks for a hider at most 2n + 2 times.

The proofs stop here:
- They're for six types of key, each with one type of value: Int, Text, `(Int, Text)`, `List<Text>`,
  a record of a Text and an Int, and a record that holds a list. Other types run the same code.
- They don't cover running out of memory, a Map's limit of 2^32 - 1 keys, or how long a search takes.
- A negative clearance is refused where the Entry is built, by the compiler or by a panic in your
  code, so check one from outside with `Clearance.of(n)`.

## Proofs in your own project
- If you claim nothing about a map, your release proves none of the package's claims.
  `stet prove deps` runs them if you want to.
- If you do, Stet proves the claims that yours relies on again, for your type of key. That can fail,
  and does for a recursive key, such as a record that holds a list of its own type.
- You can call the map under `must terminate` and `must only panic explicitly`, but you can't edit
  it under `must not panic`. Like `stet add`, that counts 1 call of `panic` and 2 unproved guards,
  because it doesn't use the claims that rule them out.

## What's only tested
- That a program with a record or a tuple for its key can add the package and be released under
  `must terminate`, and that one with a list for its key can prove a claim (test/import.sh).
- That 16 times the entries take at most 32 times the work, in eight of scale.stet's shapes and in
  the costliest of 1,000 that are drawn at random, and at most 64 times with clearances of every
  scale (test/growth.sh).

The tests also compare the map with a slow model that admits the entries one at a time.
