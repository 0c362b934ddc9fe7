# Sets up and releases programs as the package's users do. Scripts source this from the package's
# folder.

package=$PWD
work=$(mktemp -d)
trap 'rm -rf "$work"' EXIT

# Goes into a new project that uses the package. Its program is the one on standard input.
enter_new_project() {
  program=$(cat)
  project=$(mktemp -d "$work/XXXXXX")/user

  stet new "$project" tool empty >&2
  cd "$project"
  stet add "$package" graphs/edgeshard >&2
  printf '%s\n' "$program" >src/main.stet
}

# Releases the program on standard input, and prints what it prints. A release proves the package's
# claims again for the user's own types, without the proofs that the package saved. So each program
# gets a new project and an empty cache.
release_and_run() (
  export STET_CACHE="$(mktemp -d "$work/XXXXXX")/cache"
  enter_new_project
  stet release >&2

  # A search's length depends on the type of node and on the rest of the program. So a proof that
  # only just passes here would fail for some other user, and needs more steps.
  if [ -d proofs/found ]; then
    echo "These proofs took a long search:" $(ls proofs/found) >&2
    exit 1
  fi

  out/main
)

# Releases a program that improves a graph of one edge. It takes the type of the nodes, the edge's
# two ends, and any line that the program needs at its top.
release_with_nodes() {
  echo "Releasing with nodes of type $1" >&2
  release_and_run >"$work/printed" <<EOF
import graphs/edgeshard { Sharder }

${4:-}

fn main() {
  var sharder = Sharder<$1>.new(2, 3)
  sharder.add($2, $3)
  (graph, _) = sharder.finish().improve()
  Console.print("{graph.mirror_count()}")
}
EOF
  echo 0 | diff - "$work/printed"
}
