#!/bin/sh
# Adds the package to a new project as a user would, and runs the README's example there.
set -eu

package=$PWD
work=$(mktemp -d)
trap 'rm -rf "$work"' EXIT

# Prints the README's block of code in a language.
block() { sed -n "/^\`\`\`$1\$/,/^\`\`\`\$/p" "$package/README.md" | sed '1d; $d'; }

stet new "$work/user" tool empty
cd "$work/user"
stet add "$package" graphs/edgeshard
block stet >src/main.stet
stet build -o "$work/example"
"$work/example" >"$work/printed"
block text | diff - "$work/printed"
