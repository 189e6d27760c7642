#!/bin/sh
# Adds the package to a new project as a user would, then releases and runs a program there.

set -eu

. test/support/importer.sh

# `stet add` counts without the claims, which rule these out. README.md quotes the numbers.
echo "$added" | grep -qF 'has 1 call of `panic` and 2 unproved guards that could panic.' \
  || fail "what an importer is told about panics and loops has changed: $added"

# The package's own proofs don't cover these types of key.
cat > src/main.stet <<'END'
must terminate

import local/spaced { Entry, SpacedMap, Zoom }

data Section { book: Text, numbers: List<Int> }

Section is Ordered

// Makes every call, since a release only checks the code that it reaches.
fn works_with<K: Key + Ordered + Copy + Owned>(smaller: K, larger: K) -> Bool {
  winner = Entry<K> { key: smaller, position: 5, priority: 1, clearance: 10 }
  loser = Entry<K> { key: larger, position: 0, priority: 1, clearance: 0 }

  var map = SpacedMap<K, Text>.new()
  map.insert(loser, "lost")
  changes = map.insert(winner, "won")
  if edit map.get(larger) is some(value) { value.add(" a tie") }

  (changes.appeared == [winner] and changes.disappeared == [loser])
    and (map.size() == 2 and map.entry(larger) == loser and map.get(larger) == "lost a tie")
    and (map.is_visible(smaller) and map.hidden_by(larger) == winner)
    and (map.visible() == [winner] and map.visible_between(0, 4) == [])
    and (map.entries() == [loser, winner] and map.entries_between(0, 4) == [loser])
    and (map.set_zoom(Zoom { width: 8, span: 5 }).appeared == [] and map.clear_span(larger) == 4)
    and map.zoom() == Zoom { width: 8, span: 5 }
    and (map.pin(larger).appeared == [loser] and map.is_pinned(larger))
    and map.unpin(larger).appeared == [winner]
    and map.remove(smaller).appeared == [loser]
}

fn main() {
  (first, second) = (Section { book: "a", numbers: [1, 2] }, Section { book: "a", numbers: [2] })
  Console.print("record: {works_with(first, second)}")
  Console.print("tuple: {works_with<(Text, Bool, Int)>(("a", false, 9), ("a", true, 0))}")
}
END

stet release
[ "$(out/main)" = "record: true
tuple: true" ] || fail "the released program gave a wrong answer"

# A proof that passes for these keys could fail for someone else's, so there should be none to make.
stet prove --json | grep -qF '"all_claims":[]' \
  || fail "an importer has to prove the package's claims"

# A claim of the importer's own has the package's claims proved again, for the importer's key.
cat >> src/main.stet <<'END'

pub fn forget(edit map: SpacedMap<List<Text>, Int>, path: List<Text>) {
  claim map.entry(path) is none

  map.remove(path)
}

pub fn deselect(edit map: SpacedMap<List<Text>, Int>, path: List<Text>) {
  claim not map.is_pinned(path)

  map.unpin(path)
}
END

stet prove --thorough || fail "an importer can't prove a claim about a map whose key is a list"

# A zoom with a number below 1 can't be built, so it can never reach a map.
cat > src/zoom.stet <<'END'
import local/spaced { Zoom }

pub fn zoom_of(width: Int, span: Int) -> Zoom { Zoom { width, span } }
END

for numbers in "0, 1" "1, 0" "-1, -1"; do
  stet eval src/zoom.stet "zoom_of($numbers)" | grep -qF '=> PANIC: Where' \
    || fail "a zoom of $numbers was allowed"
done
