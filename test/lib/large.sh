# Runs the programs in tests/large/. Scripts source this from the package's folder.

work=$(mktemp -d)
trap 'rm -rf "$work"' EXIT

# Makes an optimized build of a program, and runs it. It takes the program's name, and a limit in
# seconds, or 0 for none. What it prints is left in $work/measured.
run_large() {
  stet build "tests/large/$1.stet" -o "$work/large"
  timeout "$2" "$work/large" >"$work/measured"
}

# The program has to have printed just the rows of the README's table that has this first heading.
expect_readme_table() {
  sed -n "/^| $1 /,/^\$/p" README.md | sed '1,2d; /^$/d' | diff - "$work/measured"
}

# Each line that it printed has to be somewhere in the README's text, once, and in the same order.
expect_readme_phrases() {
  grep -oF -f "$work/measured" README.md | diff - "$work/measured"
}
