#!/bin/sh
# Releases each of the README's examples in a new project as a user would, and runs it.
set -eu

. test/lib/release.sh

# Prints one of the README's blocks of code in a language, by its number.
block() {
  awk -v fence="\`\`\`$1" -v wanted="$2" '
    $0 == "```" { inside = 0 }
    inside { print }
    $0 == fence { inside = ++seen == wanted }
  ' README.md
}

for example in 1 2 3; do
  block stet $example | release_and_run >"$work/printed"
  block text $example | diff - "$work/printed"
done
