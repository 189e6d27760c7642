# Makes a new project, adds the package to it as a user would, and leaves the script there. A script
# sources this from the package's folder, and the project is deleted when it exits.
#
# It sets $package to the package's folder, and $added to what `stet add` printed.

fail() {
  echo "$1" >&2
  exit 1
}

package=$PWD
work=$(mktemp -d)
trap 'rm -rf "$work"' EXIT

stet new "$work/app" tool empty > /dev/null
cd "$work/app"
added=$(stet add "$package" local/spaced) || fail "the package couldn't be added: $added"
