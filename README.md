# edgeshard
This package splits a graph into balanced shards, so that several machines can work on it. It's for graphs whose hubs are too large to divide by node, so it divides the edges instead. Each edge goes to one shard, and a node is copied to every shard that has one of its edges.

One copy of each node is its *master*, and the others are its *mirrors*. The copies keep a node's value in step in two phases. In a *gather*, each mirror sends its part of the value to the master, which combines the parts. In a *spread*, the master sends the result back to each mirror. Each phase sends one value for each mirror, so the fewer mirrors there are, the better.

## Sharding a graph
Add the package to a Stet project with `stet add PATH/TO/THIS/FOLDER graphs/edgeshard`. Then give a `Sharder` the edges one at a time, and finish it.

```stet
import graphs/edgeshard { Sharder }

fn main() {
  edges = [("hub", "a"), ("hub", "b"), ("hub", "c"), ("c", "d")]

  var sharder = Sharder<Text>.new(2, edgeshard.capacity_for(edges.size, 2))
  for (source, target) in edges { sharder.add(source, target) }
  graph = sharder.finish()

  for shard in graph.shards {
    Console.print("shard {shard.index} has {shard.nodes.join(" ")}")
    for peer, locals in shard.sends(:gather) {
      Console.print("  and sends {locals.map(local => shard.nodes[local]).join(" ")} to shard {peer}")
    }
  }
}
```
```text
shard 0 has hub a b
shard 1 has hub c d
  and sends hub to shard 0
```

Each edge goes where its endpoints already live. If one has to be copied, it's the one that has had more edges so far. demo/main.stet goes on to run a whole gather and spread.

A node can be any value that can be a Map's key and isn't borrowed, such as a number, a tuple, a record, or a Text but not a Str. The whole graph is kept in memory, and can have up to 2^32 - 1 nodes.

| Call | What it does |
|-|-|
| `capacity_for(edge_count, shard_count, slack_percent = 0)` | It returns a capacity that fits that many edges, with that percentage to spare. |
| `Sharder<Node>.new(shard_count, capacity, max_lead)` | It starts a stream. The capacity is the most edges that a shard may hold, and `max_lead` is optional. |
| `sharder.add(source, target)` | It places an edge, and returns its shard and its nodes' local numbers there, which never change in this partition. It fails with `Full` if every shard is full. Loops and repeated edges are kept. |
| `sharder.finish()` | It picks the masters, builds the lists for gathering and spreading, and returns a `Partition`. |
| `graph.master_of(node)`, `graph.replicas_of(node)` | They find a node's master or all of its copies, each as a shard and a local number. |
| `graph.node_count()`, `graph.mirror_count()` | They count the nodes and the mirrors. |

`graph.shards` lists the shards in order. Each gives its own nodes *local numbers*, from 0. A `Shard` is plain data, which can be written as bytes or JSON if its nodes can. **One that's read back, or built by hand, isn't checked against the rules below.**

| In a shard | What it holds |
|-|-|
| `nodes` | This has the node that each local number stands for. |
| `edges` | These are pairs of local numbers, in the order that they were added. To keep weights, push each onto a list for the shard that `add` returned. |
| `masters`, `is_master(local)` | These say where each local node's master is. |
| `sends(phase)`, `receives(phase)` | For `:gather` or `:spread`, each is a Map from another shard to the local numbers of the values in the message. A shard with nothing to exchange is left out. |

## Keeping shards even
By default only the capacity keeps shards even, so if it's generous, a connected graph can land on one shard. With a `max_lead`, no shard gets more than that many edges ahead of the emptiest.

**Set it if a few hubs have most of the edges, and each quiet node's edges are scattered through the stream.** A twentieth of a shard's expected edges is a good start, as in `Sharder<Int>.new(8, capacity, max_lead: capacity / 20 + 1)`.

**Set it too if you don't know how long the stream is.** Then pass `Size.largest()` as the capacity, and take the lead from a low guess at a shard's edges. A twentieth of that capacity would hold nothing back.

**Leave it out if you know the length, and each quiet node's edges arrive together,** as in a mesh in order, or a list of followers with the hubs that each follows. Such a stream is best cut into one run for each shard, and a lead can copy nearly every node.

## Improving a partition
The mirrors that a stream gets depend on its order. `graph.improve()` deals the edges out again with the whole graph in view, and needs no slack. It returns a partition with fewer mirrors if it finds one, and otherwise the old one. It also returns `Moves`, a record of where each edge went.

```stet
import graphs/edgeshard { Sharder }

fn main() {
  edges = [(1, 2, 0.5), (6, 7, 1.5), (4, 5, 2.5), (2, 3, 3.5), (5, 6, 4.5), (3, 4, 5.5)]

  var sharder = Sharder<Int>.new(2, edgeshard.capacity_for(edges.size, 2))
  var old_weights = List.filled(2, List<F64>())
  for (source, target, weight) in edges {
    old_weights[sharder.add(source, target).shard].push(weight)
  }

  streamed = sharder.finish()
  (graph, moves) = streamed.improve()
  weights = moves.carry(old_weights)

  Console.print("mirrors: {streamed.mirror_count()} before, {graph.mirror_count()} after")
  Console.print("{moves.moved_count} edges changed shard")
  for shard in graph.shards {
    for position, edge in shard.edges {
      (source, target) = (shard.nodes[edge.source], shard.nodes[edge.target])
      Console.print("shard {shard.index}: {source}-{target} weighs {weights[shard.index][position]}")
    }
  }
}
```
```text
mirrors: 3 before, 1 after
2 edges changed shard
shard 0: 1-2 weighs 0.5
shard 0: 2-3 weighs 3.5
shard 0: 3-4 weighs 5.5
shard 1: 4-5 weighs 2.5
shard 1: 6-7 weighs 1.5
shard 1: 5-6 weighs 4.5
```

| In the record | What it is |
|-|-|
| `new_places[shard][position]` | This is the new `Place`, a shard and a position in its `edges`, of the edge that was there. |
| `old_places[shard][position]` | This is the old `Place` of the edge that's there now. |
| `moved_count` | This counts the edges that changed shard. |
| `carry(values)` | It takes a list for each old shard with a value for each edge, and returns the lists for the new shards. |

- **The shard and local numbers that `add` gave hold only for the old partition.** Find an edge's new place in the record, and a node's new numbers with `replicas_of`.
- **Most edges of a shuffled stream change shard,** so improve before you ship the shards if you can.
- **Improving again can move many edges for almost nothing,** so look at `moved_count` before you use the result.
- **It keeps only the edges even, and not the masters.** No shard ends with more edges than the old fullest had, or fewer than the old emptiest had, but one can be left with hardly any masters.
- **It can miss a large gain, on a sparse graph or a dense one.**

## Giving a node a home
If you already keep a node's record on a certain machine, call `set_home` at any time before `finish`, to ask for its master to be on that shard. The last home that you name counts. A home doesn't add a node that's on no edge.

```stet
import graphs/edgeshard { Sharder }

fn main() {
  edges = [("hub", "a"), ("hub", "b"), ("hub", "c"), ("c", "d")]
  homes = [("hub", 1), ("a", 1)]

  var sharder = Sharder<Text>.new(2, edgeshard.capacity_for(edges.size, 2))
  for (node, home) in homes { sharder.set_home(node, home) }
  for (source, target) in edges { sharder.add(source, target) }
  graph = sharder.finish()

  for (node, home) in homes {
    master = graph.master_of(node) else continue
    if master.shard == home {
      Console.print("{node}'s master is at home, on shard {home}")
    } else {
      Console.print("{node} has no edge on shard {home}, so its master is on shard {master.shard}")
    }
  }
}
```
```text
hub's master is at home, on shard 1
a has no edge on shard 1, so its master is on shard 0
```

- **A home only applies if that shard holds one of the node's edges, so check `master_of`.** Otherwise the node gets its master as if it had no home, and you still have to forward its value.
- **Homes that were chosen before the stream seldom apply,** since a home never changes where an edge goes, or any local number.
- **Improving doesn't keep a node's edges at its home.** Homes carry over to each improved partition, and apply wherever they then can.

## Estimating memory
To estimate the peak memory, add up these bytes. If you don't know your mirrors yet, allow 1 to 4 for each node.

| For each | Without improving | With it |
|-|-:|-:|
| Edge | 10 | 55 |
| Node | 110 | 230 |
| Mirror, before improving | 60 | 90 |

These figures are for nodes that are Ints, and larger nodes such as Text need more. A home adds about 40 bytes, or 75 with improving, and a shard adds up to 1 KB. **A sparse graph has about as many nodes as edges, so it needs far more for each edge than a power law.** For a path of 10 million edges, this gives 1.2 GB, or 2.9 GB with improving.

## What's proved
The proofs are checked for three types of node: Int, Text, and a record that holds a tuple, an optional and a list. Other types run the same code, but aren't proved here. Your release proves some of these rules again, for your own type.

The rules for placing edges and masters are proved one choice at a time. No proof says that the whole result is good, or that `improve` finds anything better.

**Placing edges, during the stream**
- Every edge that's accepted is in exactly one shard, between the same nodes, and shards have no other edges.
- No shard exceeds its capacity, or is more than `max_lead` ahead of another. An edge is refused only when every shard is at capacity, and then nothing changes.
- Of the shards with room, an edge goes to one that needs the fewest new copies. Of those, it goes to one that copies the endpoint with more edges so far, then to the emptiest, and then to the one with the lowest number.
- With no `max_lead`, every shard that's under its capacity has room, so nothing else keeps an edge from its endpoints.
- An edge gets the same shard and local numbers whatever the homes are. `set_home` changes nothing but that node's home, and never accepts a shard that doesn't exist.
- `capacity_for` returns the least capacity that has room for the edges and the slack, or the number of edges if that's smaller.

**Every partition, whether or not it's been improved**
- A shard numbers just the nodes that its edges touch, once each, with no gaps.
- Every node has exactly one master, on a shard that holds one of its edges, and all of its copies know which it is.
- A node's master is at the last home that it was given, if the node has an edge there.
- The other copied nodes get their masters one at a time. Each goes to whichever of the node's shards has the fewest masters so far, and a tie goes to the lowest number. Masters at home and nodes that are on just one shard count from the start, once each.
- What one shard lists to send is exactly what the other lists to receive, in order, in both phases.
- Each mirror is listed once to send to its master's shard in a gather, and once to receive from there in a spread. No other copy is.

**Improving**
- The result has as many shards, the same nodes and the same homes. Its nodes get their masters in the same order as before.
- It has a lower `mirror_count`, or else it's the old partition and every edge has its old place. That `mirror_count` counts the mirrors correctly is only tested.
- The record pairs the old places with the new ones, one to one, and each pair holds an edge between the same two nodes in the same direction. `carry` puts each value at its edge's new place.
- A new shard lists its edges by old shard and then by old position, and `moved_count` counts those that changed shard.
- Swapping two of the new shards wouldn't leave more edges on the shard that they came from.

**Panics**
- Given valid arguments, `capacity_for`, `new`, `add`, `set_home`, `finish`, `master_of` and `replicas_of` never panic, unless the graph outgrows memory or the limit on nodes, or one node's degree would pass 2^56. Those limits are checked at run time.
- For `improve` and `carry` that's only tested. Their rules above are proved of every call that returns.
- If your own code says `must not panic`, it can't call `add`, `set_home`, `finish`, `mirror_count`, `improve` or `carry`. Use `must only panic explicitly`.

## What's checked at run time
A call panics if it's given any of these:
- a `shard_count` or a `max_lead` below 1
- a capacity, edge count or slack that's negative or above 2^56, as `Int.max_value()` is
- a local number that a shard doesn't have, or a home on a shard that doesn't exist
- values for `carry` that aren't a list for each old shard with one value for each edge

Every call of `improve` checks that no new shard has more edges than the old fullest or fewer than the old emptiest, which keeps the capacity and the lead too. It's proved never to return a partition that fails that check, but only tested that the check never panics.

## What's only tested
The tests compare every placement and every master with a slow model, and count degrees through a real gather and spread. They also check the following, which no proof covers.

- **A whole graph needs few copies.** A power law in random order needs less than a third of the mirrors that random placement does, on 8 or 32 shards. There are also bounds for a sorted power law, a star, a path and the followers of four hubs.
- **Some streams have even masters.** A ring that's on every shard shares them equally, and a power law in random order is within 5% of that. Others can be far less even.
- **Improving saves mirrors.** The five graphs in its table below are checked against the rules and a limit on their mirrors, with 5% slack and with none.
- **Large graphs keep the rules and don't stall.** Under time limits, the tests stream and improve a path on 400,000 shards, hubs on 50,000, and over 2,000 streams with a few late edges.
- **Improving is repeatable.** It gives the same record whatever the nodes' names, types or homes are, and homes change none of its local numbers.
- **Things come in order.** Nodes get their local numbers in the order that a shard's edges first touch them, source before target. They get their masters in the order that they arrived in the stream. `replicas_of` goes by shard.
- **Other types of node work,** such as tuples, variants, lists and optionals.
- **Your program can be released.** The examples on this page are each released in a new project with nothing cached, where they print what's shown. So are programs that improve graphs with three types of node, or 24 with slow/release_nodes.sh.
- **Counts and formats are right.** That covers `node_count`, `mirror_count`, the numbers in a `Full`, and writing a shard as bytes or JSON.

## Measurements
### Mirrors and masters
These are the mirrors that about a million edges get with 5% slack, with and without a lead.

| Stream | Shards | No `max_lead` | A twentieth of the capacity |
|-|-:|-:|-:|
| 250,000 followers of 4 hubs, shuffled | 8 | 218,357 | 29 |
| The same, one follower after another | 8 | 35 | 238,538 |
| Power law, in random order | 32 | 187,474 | 187,474 |
| Power law, sorted by source | 32 | 360,228 | 221,190 |
| A grid 1,000 wide, row by row | 32 | 45,122 | 474,810 |

These graphs were streamed with 5% slack and no `max_lead`, and then improved once.

| Graph | Shards | Mirrors before | After |
|-|-:|-:|-:|
| A grid of 500 by 500, shuffled | 16 | 256,782 | 3,010 |
| 50,000 members in groups of 100, and 50 hubs | 16 | 159,272 | 11,221 |
| 250,000 followers of 4 hubs, shuffled | 8 | 218,357 | 33 |
| Power law, in random order | 32 | 187,474 | 105,225 |
| A binary tree of a million edges, level by level | 16 | 32,814 | 16,739 |

The tree shows a gain that improving misses. It stays at 16,739 mirrors if it's improved again, though cutting its edges in depth-first order into 16 equal runs gives 129.

The power law shows what improving does to the number of masters on a shard. It has 3,096 to 3,103 before, and 23 to 10,096 after.

If each of its nodes is at home on the remainder of its number by 32, only 8,933 of 99,223 masters are at home when the stream is finished, which is about 9%. If each is at home on the highest-numbered shard that the stream put it on, all of them are, but just 7,340 of 99,223 masters are still at home after improving.

Scripts check all of those figures, but two more cases were only measured by hand. The sorted power law, with no `max_lead`, has from 1,073 to 3,705 masters on a shard. And 1,000 nodes that are each joined to the same 4,000, on 4,000 shards, don't improve at all.

### Time and memory
These were measured by hand on one core of a server, for a power law with a node for every ten edges, and no test checks them. For the second row, run `stet build bench/main.stet -o tmp/bench` and then `tmp/bench 10000000 64 0`, which also compares the result with placing edges at random. The memory is the peak of a program that keeps only the partitions.

| Edges | Shards | Time to stream | To improve | Mirrors before | After | Memory without improving | With it |
|-:|-:|-:|-:|-:|-:|-:|-:|
| 10 million | 8 | 4 s | 7 s | 1,074,728 | 500,224 | 0.2 GB | 0.7 GB |
| 10 million | 64 | 5 s | 10 s | 2,284,248 | 1,382,019 | 0.3 GB | 1.0 GB |
| 10 million | 1,024 | 10 s | 25 s | 3,888,430 | 2,882,906 | 0.5 GB | 1.3 GB |
| 50 million | 64 | 40 s | 66 s | 11,407,725 | 6,895,691 | 1.5 GB | 4.5 GB |

**An edge takes longer the more shards its endpoints are on,** unless the emptiest shard already has them. That shows with giant hubs on thousands of shards. On 8,192 shards, 2 million edges take 0.3 s as a path, 4 s as a star, and 20 s as the followers of 4 hubs in order with a `max_lead`. Improving a star or followers of that size takes about a second, and a path on 400,000 shards about 3 s.

The estimate of memory was within a quarter of the measured peak for these four power laws, and for seven other shapes of graph, both sparse and dense, with 10 million edges on 64 shards. All had Ints for nodes, 5% slack and no homes.

## Where things are
- The code is at the top of this folder. Start at edgeshard.stet for the stream, partition.stet for its result, and improving.stet for `improve`. Claims are beside the code, and proved.stet has those that no one function can state.
- A module's own tests are beside it, in a .tests file of the same name. tests/ has those that only use the public calls, and tests/helpers/ has what the tests share.
- test/ has the scripts that `stet test --scripts` runs. Each large_*.sh runs the program of the same name in tests/large/, and the others try the package in a user's project.
- slow/release_nodes.sh takes a few minutes, so run it by hand after changing a claim or a proof. bench/ has the benchmark, and demo/ has a longer example.
