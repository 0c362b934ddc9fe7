# Reviews

## 2027-01-09, of commit 67b60b3
One bug: a program that improves a graph of Ints can't be released. I found no wrong partition.

### Bug: `stet release` fails in a program that calls `improve` with Int nodes
**Input.** Make a project with `stet new user tool empty`, and in it run `stet add PATH graphs/edgeshard`. Put the README's example under "Improving a partition" in src/main.stet, unchanged, and run `stet release`. This smaller program does the same:

```stet
import graphs/edgeshard { Sharder }

fn main() {
  var sharder = Sharder<Int>.new(2, 3)
  sharder.add(1, 2)
  (graph, _) = sharder.finish().improve()
  Console.print("{graph.mirror_count()}")
}
```

**Right answer.** The release is built. SPEC.md asks for a package that other programs import, this is the README's own example, and the README names Int as a type that the proofs cover.

**What it did.** After about a minute, it exits with 1 and builds nothing:

```text
deps/graphs.edgeshard/improving.stet:145: not proved: the step on line 158 isn't proved. The search reached its limit across an iteration of the loop at line 157.
  It couldn't prove `directory.footprints.keys() == @arrivals()` (line 158).
  This is for `Partition.renumbered_edges<Int>`.
...
The release wasn't built.
release: FAILED: the claim at deps/graphs.edgeshard/improving.stet:145 isn't proved.
```

- Both programs fail in new projects, each with an empty `STET_CACHE`. `stet prove --thorough` fails there too. Copying this package's proofs/found/ into the project doesn't help.
- The small program is released with Text, u32, u64 or `(Int, Int)` nodes, or with Int nodes and no `improve`. So are the README's other two examples.
- `stet build` and `stet prove deps` pass in the user's project, and `stet prove --thorough` and `stet release` pass in this one. So the user only finds out when they come to ship.

README.md warns of this under "What's proved". Remove that warning with the fix.

### Known gaps, for the owner to decide
README.md or NOTES.md names each of these. I tried them, and each could hurt a user.

1. **Most homes that a real user names are ignored, with no error.** The ticket's users keep records on machines that were chosen before the stream. With the home `node % 32` for each node of the README's power law on 32 shards, 8,933 of 99,223 masters are at home (9%), and 6,309 after improving. On a grid of a million edges on 16 shards it's 6%, about what chance gives. The ticket's rule 1 puts them all at home, and SPEC.md forbids that. A user who stops forwarding values, and doesn't check `master_of`, updates records on the wrong machine. This is the open question in NOTES.md. The README's figures use homes that were picked from the finished partition, so they don't show it for the stream.
2. **Improving can miss a large gain on a sparse graph too.** The README only warns of dense ones. The binary tree with edges `(i / 2, i + 1)` for i below a million, on 16 shards with 5% slack, goes from 32,814 mirrors to 16,739, and improving again gains nothing. Cutting its depth-first order into 16 equal runs gives 129.
3. **Hubs on thousands of shards are slow to stream.** 10 million edges, as the followers of 4 hubs in order with the README's `max_lead`, take 6 s on 1,024 shards and 104 s on 8,192. A star of 2 million edges takes 42 s on 65,536.
4. **Improving can leave a shard with almost no masters.** The power law has 94 to 99 on each of 1,024 shards before, and 0 to 681 after.
5. **A damaged shard can be read without complaint.** Of the 384 one-bit changes to a shard of 48 bytes, 89 were accepted. So was JSON with an edge to local number 7 on a shard of 3 nodes. Every shard that was cut short was refused.

### What else I tried
- 32,000 generated streams against a separate model of the README's and NOTES.md's rules, with loops, repeats, ties, leads, full and empty shards, and homes that were renamed or named for absent nodes. Each was improved three times. Every placement, master, exchange list, count and record agreed, and homes moved no edge.
- 22 shapes of graph with a million edges, on 16 and 1,024 shards, in order and shuffled, and some of them on up to a million shards. Nothing panicked, and `improve` never stalled. Equal cliques, one for each shard, were improved to no mirrors.
- Nodes that are extreme Ints, u64, i128, odd text, optionals, byte lists, Decimals, Moments, Boxes and recursive variants. Most also went through JSON and bytes, as did a shard of 3 million nodes.
- Bad shard counts, capacities, leads, slack, homes and local numbers, and a list of the wrong size for `carry`. Each panics at once.
- Three slips in a copy of the code, to see what the proofs catch. A wrong `mirror_count` passes them all, so README.md now says that beside the rule that rests on it. The other two, in loops of `improve` that the prover lists as code that it "doesn't build", were caught.
