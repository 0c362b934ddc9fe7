#!/bin/sh
# Releases users' programs with many types of node. It takes a few minutes, so the gate leaves it
# out. Run it from the package's folder after changing a claim or a proof.
set -eu

. test/lib/release.sh

release_with_nodes Text '"a"' '"b"'
release_with_nodes u32 1 2
release_with_nodes u64 1 2
release_with_nodes '(Int, Int)' '(1, 2)' '(3, 4)'
release_with_nodes Text '"a"' '"b"' 'must only panic explicitly'

# This makes every call, with each kind of value that a node can be.
release_and_run >"$work/printed" <<'EOF'
import graphs/edgeshard { Sharder }

type Id = Int where 0 <= it <= 999_999
type Color = red | green
type Vertex = user(u64) | page(Text)
type Mixed = nothing | pair(Int, Int) | words(List<Text>)
type Tree = leaf(Int) | branch(List<Tree>)
data Tagged { kind: u8, id: Int }
data Account { bank: Text?, branch: (Int, Int), number: List<u8> }

fn use_every_call<Node: Key + Copy + Owned>(node: Node) {
  var sharder = Sharder<Node>.new(2, edgeshard.capacity_for(1, 2))
  sharder.set_home(node, 0)
  sharder.add(node, node)
  (graph, moves) = sharder.finish().improve()
  Console.print("{graph.node_count()} {graph.mirror_count()} {graph.replicas_of(node).size}")
  Console.print("{graph.master_of(node)?.shard == 0} {moves.carry([[7], []]) == [[7], []]}")
}

fn main() {
  use_every_call<Int>(1)
  use_every_call<Id>(1)
  use_every_call<u8>(1)
  use_every_call<i32>(1)
  use_every_call<i128>(1)
  use_every_call<Bool>(true)
  use_every_call<Char>('a')
  use_every_call<Color>(:red)
  use_every_call<Vertex>(:user(1))
  use_every_call<Mixed>(:nothing)
  use_every_call<Tree>(:leaf(1))
  use_every_call<Tagged>(Tagged { kind: 1, id: 1 })
  use_every_call<Account>(Account { bank: none, branch: (1, 1), number: [] })
  use_every_call<Int?>(1)
  use_every_call<Text?>("a")
  use_every_call<(Text, u32)>(("a", 1))
  use_every_call<List<u8>>([1])
  use_every_call<List<Text>>(["a"])
  use_every_call<[u8; 16]>([1; 16])
  use_every_call<Frozen<Text>>(Frozen.of(Text("a")))
}
EOF
test "$(sort -u "$work/printed" | xargs)" = "1 0 1 true true"
