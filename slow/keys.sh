#!/bin/sh
# Releases a program that makes every call and has a claim of its own, with each of many types of
# key. Stet proves the map's invariants again for each, without any of the package's saved proofs.
#
# Run it from the package's folder after changing a proof. Its arguments are other types to try.

set -eu

. test/support/importer.sh

# Each way to make a key out of others is here, and most are also inside one another.
[ $# -gt 0 ] || set -- \
  'Bool' 'Char' 'u32' 'i128' 'Text' 'Name' '(Moment, Text)' '[u8; 20]' '[Text; 3]' 'List<u8>' \
  '(Text, List<Text>)' '(List<Text>, List<Int>)' '((Int, List<Text>), (List<Int>, Bool))' \
  'List<List<Int>>' 'List<List<List<Text>>>' 'List<(Text, List<Int>)>' '[List<Int>; 2]' \
  'Box<List<Text>>' 'Frozen<(Text, List<Int>)>' 'Lists' 'List<Lists>' 'Wide' 'Nested'

status=0
for key in "$@"; do
  cat > src/main.stet <<END
import local/spaced { Entry, SpacedMap, Zoom }

pub type Name = Text where it.size > 0
pub data Lists { names: List<Text>, pairs: List<(Int, Int)>, is_set: Bool }
pub data Wide { a: Text, b: Int, c: List<Text>, d: Bool, e: Text, f: List<u8>, g: Char, h: Text }
pub data Nested { lists: Lists, others: List<Wide> }

Lists is Ordered
Wide is Ordered
Nested is Ordered

type Id = $key

fn at_least_zero(n: Int) -> Int {
  claim result >= 0

  max(n, 0)
}

fn size_after(entries: [Entry<Id>]) -> Int {
  var map = SpacedMap<Id, Int>.new()
  for entry in entries {
    key = entry.key
    map.insert(entry, 0)
    if edit map.get(key) is some(value) { value = 1 }
    map.pin(key)
    map.set_zoom(Zoom { width: 2, span: 3 })
    _ = (map.entry(key), map.is_visible(key), map.is_pinned(key), map.hidden_by(key))
    _ = (map.clear_span(key), map.visible(), map.entries(), map.zoom())
    map.unpin(key)
    map.remove(key)
  }

  map.size()
}

fn main() { Console.print("{at_least_zero(size_after([]))}") }
END

  start=$(date +%s)
  if stet release > ../report 2>&1 && [ "$(out/main)" = 0 ]; then
    echo "$key: released in $(($(date +%s) - start)) s"
  else
    echo "$key: $(tail -1 ../report)"
    status=1
  fi
done

exit $status
