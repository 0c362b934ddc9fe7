# Reviews

## 2027-01-09, of commit 370dea7 (second review)
One new bug: `improve` can take minutes where it should take a second. The release bug in the review below is still there, and is wider than it says. I found no wrong partition.

### Bug: `improve` takes minutes on many shards if a few edges arrived late
**Input.** Each of 200,000 nodes is joined to the five before it, which makes 999,985 edges. They're streamed in order onto 40,000 shards, except that the first 15 arrive last.

```stet
import graphs/edgeshard { Sharder }

fn main() {
  (node_count, shard_count, late) = (200_000, 40_000, 15)

  var edges = List<(Int, Int)>()
  for node in 0..node_count {
    for back in 1..=min(node, 5) { edges.push((node, node - back)) }
  }

  var sharder = Sharder<Int>.new(shard_count, edgeshard.capacity_for(edges.size, shard_count))
  for (source, target) in edges[late..] + edges[..late] { sharder.add(source, target) }
  graph = sharder.finish()

  start = Clock.monotonic()
  (better, _) = graph.improve()
  Console.print("{Clock.monotonic() - start}: {graph.mirror_count()} to {better.mirror_count()}")
}
```

**Right answer.** It returns in about a second. With 0, 14 or 16 late edges it takes under 0.4 s. README.md gives 1 s for 2 million edges on 8,192 shards and 3 s on 400,000, and doesn't warn of any slow case for improving.

**What it did.** Built with `stet build`, it takes two minutes, and then returns the old partition. Doubling the nodes and the shards takes four times as long or more:

| Nodes | Shards | Time to improve |
|-:|-:|-:|
| 25,000 | 5,000 | 1.6 s |
| 50,000 | 10,000 | 5.9 s |
| 100,000 | 20,000 | 24 s |
| 200,000 | 40,000 | 122 s |
| 400,000 | 80,000 | 678 s (on a busy machine) |

Other shapes do it too. These have 5% slack:
- The edges `(i / 4 * 4, i + 1)` for i below 655,360, on 16,384 shards with the first 26 last, take 21 s.
- The followers of 3 hubs, `(i % 3, 3 + i / 3)` for i below 125,513, on 7,572 shards with the first 11 last, take 3.4 s. Streams of that size mostly take under 0.1 s.

It's rare, and it only costs seconds or more on thousands of shards. About two dozen of 20,000 generated streams showed it, and each was in order but for a few edges.

### The release bug isn't only for Int nodes
`stet release` fails at the same claim, improving.stet:145, in a new project that calls `improve` with nodes of `type Vertex = user(u64) | page(Text)`, or of `type Id = Int where 0 <= it < 1_000_000`. README.md's warning only names Int, so try the fix on a variant too.

The variant is released if it doesn't call `improve`. With `improve`, so are i32, `[u8; 16]`, `List<u8>`, a record of a u8 and an Int, and Text under `must only panic explicitly`.

### Known gaps, for the owner to decide
1. **Improving a sparse graph takes twice the memory that the README gives.** It says "about 50 to 80 more bytes an edge with Ints for nodes", but measures only a power law with ten edges for each node. With 10 million edges on 64 shards, a path or a star takes about 160 more bytes an edge, and a grid 105. The path peaks at 2.8 GB, or 3.5 GB with a home for each node, where the README's row for that size has 1.0 GB. A user who sizes a machine by it could run out.
2. **Improving again can move half of the edges for almost nothing.** A shuffled grid of 500 by 500, with each edge in both directions, on 16 shards with 5% slack, has 3,065 mirrors once it's improved. Improving again saves 58, and moves 475,419 of its 998,000 edges. A user who has shipped the shards should look at `moved_count` first.

### What else I tried
- Times on those 20,000 streams, on 1,024 to 9,000 shards: paths, rings, grids, bands, trees and followers, with and without slack and leads, in order, reversed and with late edges. None panicked. I didn't check their partitions against a model, as the review below did.
- Graphs with a known good cut: separate pieces that fill the shards exactly, a cube, and grids with loops or with one hub joined to every node. Equal pieces get no mirrors. Unequal ones, three to a shard on 16 shards, go from 177,657 to 1,780 where 0 is possible, which the README allows.
- A million repeats of one edge or one loop, no edges, and 3 edges on 100,000 shards.
- Int nodes that might collide in a hash, such as multiples of 2^32 and 2^40. They give the same mirror and move counts in the same time.
- Finishing and improving a copy of a sharder after every edge, which leaves the original alone, and naming a home and finishing after a `Full`.

## 2027-01-09, of commit 67b60b3
One bug: a program that improves a graph of Ints can't be released. I found no wrong partition.

### Bug: `stet release` fails in a program that calls `improve` with Int nodes
**Input.** Make a project with `stet new user tool empty`, and in it run `stet add PATH graphs/edgeshard`. Put the README's example under "Improving a partition" in src/main.stet, unchanged, and run `stet release`. This smaller program does the same:

```stet
import graphs/edgeshard { Sharder }

fn main() {
  var sharder = Sharder<Int>.new(2, 3)
  sharder.add(1, 2)
  (graph, _) = sharder.finish().improve()
  Console.print("{graph.mirror_count()}")
}
```

**Right answer.** The release is built. SPEC.md asks for a package that other programs import, this is the README's own example, and the README names Int as a type that the proofs cover.

**What it did.** After about a minute, it exits with 1 and builds nothing:

```text
deps/graphs.edgeshard/improving.stet:145: not proved: the step on line 158 isn't proved. The search reached its limit across an iteration of the loop at line 157.
  It couldn't prove `directory.footprints.keys() == @arrivals()` (line 158).
  This is for `Partition.renumbered_edges<Int>`.
...
The release wasn't built.
release: FAILED: the claim at deps/graphs.edgeshard/improving.stet:145 isn't proved.
```

- Both programs fail in new projects, each with an empty `STET_CACHE`. `stet prove --thorough` fails there too. Copying this package's proofs/found/ into the project doesn't help.
- The small program is released with Text, u32, u64 or `(Int, Int)` nodes, or with Int nodes and no `improve`. So are the README's other two examples.
- `stet build` and `stet prove deps` pass in the user's project, and `stet prove --thorough` and `stet release` pass in this one. So the user only finds out when they come to ship.

README.md warns of this under "What's proved". Remove that warning with the fix.

### Known gaps, for the owner to decide
README.md or NOTES.md names each of these. I tried them, and each could hurt a user.

1. **Most homes that a real user names are ignored, with no error.** The ticket's users keep records on machines that were chosen before the stream. With the home `node % 32` for each node of the README's power law on 32 shards, 8,933 of 99,223 masters are at home (9%), and 6,309 after improving. On a grid of a million edges on 16 shards it's 6%, about what chance gives. The ticket's rule 1 puts them all at home, and SPEC.md forbids that. A user who stops forwarding values, and doesn't check `master_of`, updates records on the wrong machine. This is the open question in NOTES.md. The README's figures use homes that were picked from the finished partition, so they don't show it for the stream.
2. **Improving can miss a large gain on a sparse graph too.** The README only warns of dense ones. The binary tree with edges `(i / 2, i + 1)` for i below a million, on 16 shards with 5% slack, goes from 32,814 mirrors to 16,739, and improving again gains nothing. Cutting its depth-first order into 16 equal runs gives 129.
3. **Hubs on thousands of shards are slow to stream.** 10 million edges, as the followers of 4 hubs in order with the README's `max_lead`, take 6 s on 1,024 shards and 104 s on 8,192. A star of 2 million edges takes 42 s on 65,536.
4. **Improving can leave a shard with almost no masters.** The power law has 94 to 99 on each of 1,024 shards before, and 0 to 681 after.
5. **A damaged shard can be read without complaint.** Of the 384 one-bit changes to a shard of 48 bytes, 89 were accepted. So was JSON with an edge to local number 7 on a shard of 3 nodes. Every shard that was cut short was refused.

### What else I tried
- 32,000 generated streams against a separate model of the README's and NOTES.md's rules, with loops, repeats, ties, leads, full and empty shards, and homes that were renamed or named for absent nodes. Each was improved three times. Every placement, master, exchange list, count and record agreed, and homes moved no edge.
- 22 shapes of graph with a million edges, on 16 and 1,024 shards, in order and shuffled, and some of them on up to a million shards. Nothing panicked, and `improve` never stalled. Equal cliques, one for each shard, were improved to no mirrors.
- Nodes that are extreme Ints, u64, i128, odd text, optionals, byte lists, Decimals, Moments, Boxes and recursive variants. Most also went through JSON and bytes, as did a shard of 3 million nodes.
- Bad shard counts, capacities, leads, slack, homes and local numbers, and a list of the wrong size for `carry`. Each panics at once.
- Three slips in a copy of the code, to see what the proofs catch. A wrong `mirror_count` passes them all, so README.md now says that beside the rule that rests on it. The other two, in loops of `improve` that the prover lists as code that it "doesn't build", were caught.
