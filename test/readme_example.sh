#!/bin/sh
# Adds the package to a new project as a user would, and runs the README's examples there.
set -eu

package=$PWD
work=$(mktemp -d)
trap 'rm -rf "$work"' EXIT

# Prints one of the README's blocks of code in a language, by its number.
block() {
  awk -v fence="\`\`\`$1" -v wanted="$2" '
    $0 == "```" { inside = 0 }
    inside { print }
    $0 == fence { inside = ++seen == wanted }
  ' "$package/README.md"
}

stet new "$work/user" tool empty
cd "$work/user"
stet add "$package" graphs/edgeshard
for example in 1 2 3; do
  block stet $example >src/main.stet
  stet build -o "$work/example"
  "$work/example" >"$work/printed"
  block text $example | diff - "$work/printed"
done
