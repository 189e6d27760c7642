# spaced
An ordered map that shows only the entries that are spaced far enough apart, such as the markers on
a timeline or the labels along an axis. It keeps every entry, hides those that are too close to a
stronger visible one, and brings them back when there's room again.

Add it to your project with `stet add PATH/TO/THIS/FOLDER local/spaced`.

```stet
import local/spaced { Entry, SpacedMap }

test "a city hides a town" {
  town = Entry<Text> { key: "Bath", position: 104, priority: 1, clearance: 3 }
  city = Entry<Text> { key: "Bristol", position: 100, priority: 5, clearance: 10 }

  var populations = SpacedMap<Text, Int>.new()
  populations.insert(town, 94_000)

  changes = populations.insert(city, 470_000)
  expect changes.appeared == [city] and changes.disappeared == [town]
  expect populations.visible() == [city] and populations.hidden_by("Bath") == city

  expect populations.remove("Bristol").appeared == [town]
}
```

demo/main.stet draws a timeline. Run it with `stet build demo/main.stet -o tmp/demo && tmp/demo`.

## How it behaves
- Two entries are *too close* if their distance is less than the larger of their clearances. Exactly
  that far is far enough.
- The higher priority *outranks* the lower, and in a tie the smaller key wins.
- The visible entries are those that you'd get by admitting them in order of rank, and passing over
  each that's too close to one already admitted. A hidden entry hides nothing.
- Positions and priorities are any Ints, and a clearance is any Int from 0 up. A key can be of any
  type that can be ordered, hashed and copied, such as an Int, a Text or a tuple. If you have no
  values, use `()`.
- Every list is in order of position, and then of key.

| Call | What it does |
|-|-|
| `insert(entry, value)` | Adds an entry, or replaces the one with the same key. Returns what `appeared` and `disappeared`. |
| `remove(key)` | Removes an entry, if there is one. Returns the same two lists. |
| `hidden_by(key)` | Returns the strongest visible entry that hides this one, or none if it's visible or absent. |
| `is_visible(key)` | Says whether the key has a visible entry. |
| `entry(key)`, `get(key)` | Return the key's entry, or its value, which you can edit in place. |
| `visible()`, `visible_between(low, high)` | List the visible entries. A range of positions includes both its ends. |
| `entries()`, `entries_between(low, high)` | List the entries, visible or not. |
| `size()` | Counts the entries, visible or not. |

To move an entry, or change its priority or clearance, insert it again. If it was visible, its old
form is in `disappeared`, and if it's visible now, its new form is in `appeared`. So to keep a screen
up to date, erase what disappeared and then draw what appeared. A new value alone isn't reported.

## Speed
An edit searches only the gaps that it opens. With a million entries and Int keys, an insert or a
removal took 4 to 7 microseconds, whether they were scattered or all in one pile, in about 230 MB.
An edit with knock-on effects took 2 to 6 microseconds for each entry that appeared or disappeared.
test/scale.stet measures these, and test/growth.sh fails if one of its shapes becomes quadratic.

That isn't a guarantee. If hidden entries with wide clearances are mixed with weaker, narrow ones,
an edit may look at all the wide ones again for each entry that appears or disappears. Two such
shapes are known to be quadratic. At 48,000 entries, half of them wide and hidden by a distant one:
- A removal that flipped a whole row of narrow entries took 1.4 seconds.
- A removal that uncovered entries with no clearance, at the wide ones' position, took 3 seconds.

## What's proved
These hold after any sequence of edits. The claims are in proved.stet and spaced.stet.
- No two visible entries are closer than the larger of their clearances.
- An entry is hidden exactly when it's too close to a visible one that outranks it.
- Two maps with the same entries show the same ones, whatever edits led to them.
- An edit lists exactly the entries that appeared and disappeared, once each and in order.
- An edit stores or removes its own key's entry and value, and leaves every other key's alone.
- An edit through `get` changes that key's value, and no other value or entry, nor what's visible.
- Every hidden entry names the strongest visible one that hides it, and no other entry names one.
- `is_visible` and the four lists agree with all of that, and the lists are in order.
- `size` is the number of entries that `entries` lists.
- Every call returns. None panics or loops forever, and no recursion is more than 99 calls deep.

The proofs stop here:
- They're for four types of map: Int keys and Text keys with Int values, `(Int, Text)` keys with
  `()`, and records of a Text and an Int with Text values. Other types run the same code.
- They don't cover running out of memory, a Map's limit of 2^32 - 1 keys, or how long a call takes.
- A negative clearance is refused where the Entry is built, by the compiler or by a panic in your
  code, so check one from outside with `Clearance.of(n)`.

`stet add` still reports 1 call of `panic` and 2 unproved guards, because it counts them without the
claims. The claims rule out all three, and `stet prove deps` runs the package's proofs in your
project. Your release doesn't have to prove any of them, but nor can it use them to meet a
`must not panic` that covers these calls.

## What's only tested
- That a key can be a record that holds a list. The tests compare the map with a slow model that
  admits the entries one at a time, using such keys, tuples and Ints.
- That a program with a record or a tuple for its key can add the package and be released
  (test/import.sh).
- That in scale.stet's four shapes, 16 times the entries take at most 32 times the work
  (test/growth.sh).
