# spaced
An ordered map that shows only the entries that are spaced far enough apart, such as the markers on
a timeline or the labels along an axis. It keeps every entry, hides those that are too close to a
stronger visible one, and brings them back when there's room again.

Add it to your project with `stet add PATH/TO/THIS/FOLDER local/spaced`.

```stet
import local/spaced { Entry, SpacedMap }

test "a city hides a town" {
  town = Entry<Text> { key: "Bath", position: 104, priority: 1, clearance: 3 }
  city = Entry<Text> { key: "Bristol", position: 100, priority: 5, clearance: 10 }

  var populations = SpacedMap<Text, Int>.new()
  populations.insert(town, 94_000)

  changes = populations.insert(city, 470_000)
  expect changes.appeared == [city] and changes.disappeared == [town]
  expect populations.visible() == [city] and populations.hidden_by("Bath") == city

  expect populations.remove("Bristol").appeared == [town]
}
```

demo/main.stet draws a timeline. Run it with `stet build demo/main.stet -o tmp/demo && tmp/demo`.

## How it behaves
- Two entries are *too close* if their distance is less than the larger of their clearances. Exactly
  that far is far enough.
- The higher priority *outranks* the lower, and in a tie the smaller key wins.
- The visible entries are those that you'd get by admitting them in order of rank, and passing over
  each that's too close to one already admitted. A hidden entry hides nothing.
- Positions and priorities are any Ints, and a clearance is any Int from 0 up. A key can be of any
  type that can be ordered, hashed and copied, such as an Int, a Text or a tuple. If you have no
  values, use `()`.
- Every list is in order of position, and then of key.

| Call | What it does |
|-|-|
| `insert(entry, value)` | Adds an entry, or replaces the one with the same key. Returns what `appeared` and `disappeared`. |
| `remove(key)` | Removes an entry, if there is one. Returns the same two lists. |
| `hidden_by(key)` | Returns the strongest visible entry that hides this one, or none if it's visible or absent. |
| `is_visible(key)` | Says whether the key has a visible entry. |
| `entry(key)`, `get(key)` | Return the key's entry, or its value, which you can edit in place. |
| `visible()`, `visible_between(low, high)` | List the visible entries. A range of positions includes both its ends. |
| `entries()`, `entries_between(low, high)` | List the entries, visible or not. |
| `size()` | Counts the entries, visible or not. |

To move an entry, or change its priority or clearance, insert it again. If it was visible, its old
form is in `disappeared`, and if it's visible now, its new form is in `appeared`. So to keep a screen
up to date, erase what disappeared and then draw what appeared. A new value alone isn't reported.

## Speed
An edit searches only the gaps that it opens. With a million entries and Int keys, an insert or a
removal took 4 to 7 microseconds, whether they were scattered or all in one pile, in about 230 MB.
An edit with knock-on effects took 2 to 6 microseconds for each entry that appeared or disappeared.
test/scale.stet measures these, and test/growth.sh fails if one of its shapes becomes quadratic.

That isn't a guarantee. If many hidden entries overlap and their clearances differ, an edit may look
at each one that's too close to an entry that disappears, and do so again for the next.

## What's proved
These are proved for Int and Text keys with Int values, after any sequence of edits. The first three
are in proved.stet, and the others are in spaced.stet.
- No two visible entries are closer than the larger of their clearances.
- An entry is hidden exactly when it's too close to a visible one that outranks it.
- Two maps with the same entries show the same ones, whatever edits led to them.
- An edit lists exactly the entries that appeared and disappeared, once each and in order.
- An edit stores or removes its own key's entry and value, and leaves every other key's alone.
- Every hidden entry names the strongest visible one that hides it, and no other entry names one.
- `is_visible` and the four lists agree with all of that, and the lists are in order.

The proofs are about calls that return. That every call does return, with no panic, is only tested,
as are `size` and edits made through `get`. The tests compare the map with a slow model that admits
the entries one at a time. A negative clearance is refused where the Entry is built, by the compiler
or by a panic, so check one from outside with `Clearance.of(n)`.
