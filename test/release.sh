#!/bin/sh
# Releases programs that insert one entry, and whose only claim has nothing to do with the map.

set -eu

. test/support/importer.sh

at_least_zero='pub fn at_least_zero(n: Int) -> Int {
  claim result >= 0

  max(n, 0)
}'

# release TYPE KEY LINES fails unless the program with that key is released, and prints 1. LINES
# define or import at_least_zero.
release() {
  cat > src/main.stet <<END
import local/spaced { Entry, SpacedMap }
$3

pub data Folder { name: Text, children: List<Folder> }

Folder is Ordered

fn main() {
  folder = Folder { name: "a", children: [Folder { name: "b", children: [] }] }
  var map = SpacedMap<$1, Folder>.new()
  map.insert(Entry<$1> { key: $2, position: 0, priority: 1, clearance: 5 }, folder)
  Console.print("{at_least_zero(1)}")
}
END

  stet release && [ "$(out/main)" = 1 ] || fail "no release with $1 for a key"
}

release '(Text, List<Text>)' '("a", ["b"])' "$at_least_zero"
release 'List<List<Int>>' '[[1]]' "$at_least_zero"
release Int 1 "$at_least_zero"

echo "$at_least_zero" > src/numbers.stet
release '(Text, List<Text>)' '("a", ["b"])' 'import ./numbers { at_least_zero }'
rm src/numbers.stet

# A recursive key stops such a release, and README.md gives three ways around that. One is above,
# where the recursive record is only a value.
release Folder folder "$(echo "$at_least_zero" | sed 's/claim/tested claim/')"

(cd .. && stet new numbers package empty)
printf 'pub module\n\n%s\n' "$at_least_zero" > ../numbers/numbers.stet
(cd ../numbers && stet prove)
stet add ../numbers local/numbers
release Folder folder 'import local/numbers { at_least_zero }'
