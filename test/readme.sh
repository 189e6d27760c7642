#!/bin/sh
# Callers copy README.md's examples, so this follows its steps in an empty folder, as they're shown.

set -eu

package=$PWD
work=$(mktemp -d)
trap 'rm -rf "$work"' EXIT
cd "$work"

# block LABEL [N] prints the first or the Nth block of code with that label, or else fails.
block() {
  awk -v fence="\`\`\`$1" -v wanted="${2:-1}" '
    $0 == "```" { inside = 0 }
    inside { print; found = 1 }
    $0 == fence && ++seen == wanted { inside = 1 }
    END { exit !found }
  ' "$package/README.md"
}

setup=$(block sh 1)
eval "$(echo "$setup" | sed 's|PATH/TO/THIS/FOLDER|"$package"|')"

block 'stet file=src/main.stet' > src/main.stet
block sh 2 > ../run.sh
block text > ../expected
sh -e ../run.sh > ../printed
diff ../expected ../printed

block 'stet file=src/examples.stet' > src/examples.stet
grep -q '^test ' src/examples.stet
stet test src/examples.stet
