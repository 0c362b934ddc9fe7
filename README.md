# edgeshard
Splits a stream of edges into balanced shards, for graphs whose hubs are too large to divide by node. Each edge goes where its endpoints already live, and if one has to be copied, it's the better-connected one, which has had more edges so far. Every node then gets one *master* copy, and its other copies are *mirrors*. Each shard gets a compact local graph, and lists for gathering values to masters and spreading them back. A finished partition can be improved, so that it has fewer mirrors.

Add it to a Stet project with `stet add PATH/TO/THIS/FOLDER graphs/edgeshard`.

```stet
import graphs/edgeshard { Sharder }

fn main() {
  edges = [("hub", "a"), ("hub", "b"), ("hub", "c"), ("c", "d")]

  var sharder = Sharder<Text>.new(2, edgeshard.capacity_for(edges.size, 2))
  for (source, target) in edges { sharder.add(source, target) }
  graph = sharder.finish()

  for shard in graph.shards {
    Console.print("shard {shard.index} has {shard.nodes.join(" ")}")
    for peer, locals in shard.sends(:gather) {
      Console.print("  and sends {locals.map(local => shard.nodes[local]).join(" ")} to shard {peer}")
    }
  }
}
```
```text
shard 0 has hub a b
shard 1 has hub c d
  and sends hub to shard 0
```

demo/main.stet goes on to run a whole gather and spread. A node can be any value that can be a Map's key and isn't borrowed, such as a number, a tuple, a record, or a Text but not a Str.

## The calls
| Call | What it does |
|-|-|
| `capacity_for(edge_count, shard_count, slack_percent = 0)` | Returns a capacity that fits that many edges. |
| `Sharder<Node>.new(shard_count, capacity, max_lead)` | Starts a stream. The capacity is the most edges that a shard may hold, and `max_lead` is optional. |
| `sharder.add(source, target)` | Places an edge, and returns its shard and local numbers, which never change in this partition. It fails with `Full` if every shard is. Loops and repeated edges are kept. |
| `sharder.set_home(node, shard)` | Asks for a node's master to be on that shard. It applies if one of the node's edges is there. |
| `sharder.finish()` | Picks the masters, builds the lists, and returns a `Partition`. |
| `graph.shards` | The shards, in order. |
| `graph.master_of(node)`, `graph.replicas_of(node)` | Find a node's master or all of its copies, each as a shard and a local number. |
| `graph.node_count()`, `graph.mirror_count()` | Count the nodes, and the values that one gather or spread sends. |
| `graph.improve()` | Returns a new partition with fewer mirrors if it finds one, and the `Moves` that say where each edge went. |

A `Shard` is plain data, which can be written as bytes or JSON if its nodes can.

| In a shard | What it is |
|-|-|
| `nodes` | The node that each local number stands for. |
| `edges` | Pairs of local numbers, in the order that they were added, unless the partition was improved. To keep weights, push each onto a list for the shard that `add` returned. |
| `masters`, `is_master(local)` | Where each local node's master is. |
| `sends(phase)`, `receives(phase)` | For `:gather` or `:spread`, a Map from each peer to the local numbers of the values in its message. A peer with nothing to exchange is left out. |

## Keeping shards even
By default only the capacity keeps shards even, so if it's generous, a connected graph can land on one shard. With a `max_lead`, no shard gets more than that many edges ahead of the emptiest.

**Set it if a few hubs have most of the edges, and each quiet node's edges are scattered through the stream.** A twentieth of a shard's expected edges is a good start, as in `Sharder<Int>.new(8, capacity, max_lead: capacity / 20 + 1)`.

**Set it too if you don't know how long the stream is.** Then pass `Size.largest()` as the capacity, and take the lead from a low guess at a shard's edges. A twentieth of that capacity would hold nothing back.

**Leave it out if you know the length, and each quiet node's edges arrive together,** as in a mesh in order, or a list of followers with the hubs that each follows. Such a stream is best cut into one run for each shard, and a lead can copy nearly every node.

These are the mirrors for about a million edges, with 5% slack, and test/large_streams.sh checks them:

| Stream | Shards | No `max_lead` | A twentieth of the capacity |
|-|-:|-:|-:|
| 250,000 followers of 4 hubs, shuffled | 8 | 218,357 | 29 |
| The same, one follower after another | 8 | 35 | 238,538 |
| Power law, in random order | 32 | 187,474 | 187,474 |
| Power law, sorted by source | 32 | 360,228 | 221,190 |
| A grid 1,000 wide, row by row | 32 | 45,122 | 474,810 |

## Improving a partition
The mirrors that a stream gets depend on its order. `graph.improve()` deals the edges out again with the whole graph in view, and returns a new partition and a record of where each edge went.

```stet
import graphs/edgeshard { Sharder }

fn main() {
  edges = [(1, 2, 0.5), (6, 7, 1.5), (4, 5, 2.5), (2, 3, 3.5), (5, 6, 4.5), (3, 4, 5.5)]

  var sharder = Sharder<Int>.new(2, edgeshard.capacity_for(edges.size, 2))
  var old_weights = List.filled(2, List<F64>())
  for (source, target, weight) in edges {
    old_weights[sharder.add(source, target).shard].push(weight)
  }

  streamed = sharder.finish()
  (graph, moves) = streamed.improve()
  weights = moves.carry(old_weights)

  Console.print("mirrors: {streamed.mirror_count()} before, {graph.mirror_count()} after")
  Console.print("{moves.moved_count} edges changed shard")
  for shard in graph.shards {
    for position, edge in shard.edges {
      (source, target) = (shard.nodes[edge.source], shard.nodes[edge.target])
      Console.print("shard {shard.index}: {source}-{target} weighs {weights[shard.index][position]}")
    }
  }
}
```
```text
mirrors: 3 before, 1 after
2 edges changed shard
shard 0: 1-2 weighs 0.5
shard 0: 2-3 weighs 3.5
shard 0: 3-4 weighs 5.5
shard 1: 4-5 weighs 2.5
shard 1: 6-7 weighs 1.5
shard 1: 5-6 weighs 4.5
```

**The shard and local numbers that `add` gave during the stream hold only for the old partition.** Find an edge's new place in the record, and a node's new numbers with `replicas_of`.

- The result has fewer mirrors, though maybe not the fewest possible. Otherwise it equals the old partition, and `moved_count` is 0. It can be improved again.
- No shard ends with more edges than the old fullest had, or fewer than the old emptiest had. It needs no slack.
- **It keeps only the edges even, and not the masters.** A power law of a million edges on 32 shards had about 3,100 masters on each shard before improving, and from 20 to 10,243 after. The one in the table below has 3,096 to 3,103 before, and 23 to 10,096 after.
- The new shards are numbered so that swapping two wouldn't leave more edges where they were. Even so, most edges of a shuffled stream change shard, so improve before you ship them if you can.
- A new shard lists its edges by old shard and then by old position, and numbers its nodes as those edges first touch them, source before target.
- The same partition always gives the same result, whatever its nodes are called.

| In the record | What it is |
|-|-|
| `new_places[shard][position]` | The new `Place`, a shard and a position in its `edges`, of the edge that was there. |
| `old_places[shard][position]` | The old `Place` of the edge that's there now. |
| `moved_count` | How many edges changed shard. |
| `carry(values)` | Takes a list for each old shard with a value for each edge, and returns the lists for the new shards. |

These were streamed with 5% slack and no `max_lead`, and then improved once. test/large_improved.sh checks them:

| Graph | Shards | Mirrors before | After |
|-|-:|-:|-:|
| A grid of 500 by 500, shuffled | 16 | 256,782 | 3,010 |
| 50,000 members in groups of 100, and 50 hubs | 16 | 159,272 | 11,221 |
| 250,000 followers of 4 hubs, shuffled | 8 | 218,357 | 33 |
| Power law, in random order | 32 | 187,474 | 105,225 |
| A binary tree of a million edges, level by level | 16 | 32,814 | 16,739 |

**Improving can miss a large gain, on a sparse graph or a dense one.** That tree stays at 16,739 mirrors if it's improved again, though cutting its edges in depth-first order into 16 equal runs gives 129. And 1,000 nodes that are each joined to the same 4,000, on 4,000 shards, were measured not to improve at all.

## Giving a node a home
If you already keep a node's record on a certain machine, name that shard as its home, at any time before `finish`. Its master then goes there, and the exchange lists follow.

```stet
import graphs/edgeshard { Sharder }

fn main() {
  edges = [("hub", "a"), ("hub", "b"), ("hub", "c"), ("c", "d")]
  homes = [("hub", 1), ("a", 1)]

  var sharder = Sharder<Text>.new(2, edgeshard.capacity_for(edges.size, 2))
  for (node, home) in homes { sharder.set_home(node, home) }
  for (source, target) in edges { sharder.add(source, target) }
  graph = sharder.finish()

  for (node, home) in homes {
    master = graph.master_of(node) else continue
    if master.shard == home {
      Console.print("{node}'s master is at home, on shard {home}")
    } else {
      Console.print("{node} has no edge on shard {home}, so its master is on shard {master.shard}")
    }
  }
}
```
```text
hub's master is at home, on shard 1
a has no edge on shard 1, so its master is on shard 0
```

**A home only applies if that shard holds one of the node's edges, so check `master_of`.** Homes never change where an edge goes, or any local number, and a master is always with one of its node's edges. A node with no edge at its home gets its master as if it had no home, and you still have to forward its value.

**Homes that were chosen before the stream seldom apply.** With each node of the power law above at home on the remainder of its number by 32, only 8,933 of 99,223 masters are at home when the stream is finished, which is about 9%.

- If a node is given a home more than once, the last one counts. A home doesn't add a node that's on no edge.
- Masters at home are counted first, like nodes that are on one shard, and the other masters fill in around them.
- Homes carry over to an improved partition, however often it's improved, and each applies wherever it then can. **Improving doesn't keep a node's edges at its home.** If each node of that power law is at home on the highest-numbered shard that the stream put it on, 7,340 of 99,223 masters are still at home after improving.

## Size and speed
The whole graph is kept in memory, and can have up to 2^32 - 1 nodes. An edge takes longer the more shards its endpoints are on, which shows with giant hubs on thousands of shards. On 8,192 shards, 2 million edges take 0.3 s as a path, 4 s as a star, and 20 s as the followers of 4 hubs in order with a `max_lead`.

bench/main.stet times a power-law graph, and compares it with placing edges at random. Build it with `stet build bench/main.stet -o tmp/bench`, and run `tmp/bench 10000000 64 0` for the second row. The times are from one core of a server.

| Edges | Nodes | Shards | Time | Copies of a node, on average | At random |
|-:|-:|-:|-:|-:|-:|
| 10 million | 1 million | 8 | 4 s | 2.1 | 4.7 |
| 10 million | 1 million | 64 | 5 s | 3.3 | 9.5 |
| 10 million | 1 million | 1,024 | 10 s | 4.9 | 14.0 |
| 50 million | 5 million | 64 | 40 s | 3.3 | 9.5 |

The benchmark then improves the partition, on one core too. The memory here is the peak of a program that streams these edges and keeps only the partitions.

| Edges | Shards | Mirrors before | After | Time to improve | Memory without improving | With it |
|-:|-:|-:|-:|-:|-:|-:|
| 10 million | 8 | 1,074,728 | 500,224 | 7 s | 0.2 GB | 0.7 GB |
| 10 million | 64 | 2,284,248 | 1,382,019 | 10 s | 0.3 GB | 1.0 GB |
| 10 million | 1,024 | 3,888,430 | 2,882,906 | 25 s | 0.5 GB | 1.3 GB |
| 50 million | 64 | 11,407,725 | 6,895,691 | 66 s | 1.5 GB | 4.5 GB |

Improving 2 million edges takes about a second as a star or the followers of 4 hubs on 8,192 shards, and about 3 s as a path on 400,000.

**To estimate the peak memory,** add up these bytes. A sparse graph has about as many nodes as edges, so it needs several times as much as that table's.

| For each | Without improving | With it |
|-|-:|-:|
| Edge | 10 | 55 |
| Node | 110 | 230 |
| Mirror, before improving | 60 | 90 |

A path or a star of 10 million edges on 64 shards has hardly any mirrors, so that gives 1.2 GB and 2.9 GB, and they peak at 1.3 GB and 2.9 GB. The power law of that size has a million nodes and 2.3 million mirrors, which gives 0.3 GB and 1.0 GB, as measured. If you don't know your mirrors yet, allow 1 to 4 for each node, as the power law has on 8 to 1,024 shards.

The estimate was within a quarter of the measured peak for the four power laws above, and for 10 million edges on 64 shards as a path, a star, a binary tree, a grid, the followers of 4 hubs, and dense and sparse random graphs. All had Ints for nodes, 5% slack and no homes. Larger nodes such as Text need more. A home adds about 40 bytes, or 75 with improving, and a shard up to 1 KB.

## What's proved
The proofs are checked for three types of node: Int, Text, and a record that holds a tuple, an optional and a list. Other types run the same code, but aren't proved here. Your release proves some of these rules again, for your own type.

**Placing edges, during the stream**
- Every edge that's accepted is in exactly one shard, between the same nodes, and shards have no other edges.
- No shard exceeds its capacity, or is more than `max_lead` ahead of another. An edge is refused only when every shard is at capacity, and then nothing changes.
- Of the shards with room, an edge goes to one that needs the fewest new copies. Of those, it goes to one that copies the endpoint with more edges so far, then to the emptiest, and then to the first.
- With no `max_lead`, every shard that's under its capacity has room, so nothing else keeps an edge from its endpoints.
- An edge gets the same shard and local numbers whatever the homes are.
- `set_home` changes nothing but that node's home, and never accepts a shard that doesn't exist.
- `capacity_for` returns the least capacity that has room for the edges and the slack, or the number of edges if that's smaller.

**Every partition, whether or not it's been improved**
- A shard numbers just the nodes that its edges touch, once each, with no gaps.
- Every node has exactly one master, on a shard that holds one of its edges, and all of its copies know which it is.
- A node's master is at the last home that it was given, if the node has an edge there.
- The other copied nodes get their masters one at a time. Each goes to whichever of the node's shards has the fewest masters so far, and a tie goes to the first. Masters at home and nodes that are on just one shard count from the start, once each.
- What one shard lists to send is exactly what the other lists to receive, in order, in both phases.
- Each mirror is listed once to send to its master's shard in a gather, and once to receive from there in a spread. No other copy is.

**Improving**
- The result has as many shards, the same nodes and the same homes. Its nodes get their masters in the same order as before.
- It has a lower `mirror_count`, or else it's the old partition and every edge has its old place. That `mirror_count` counts the mirrors correctly is only tested.
- The record pairs the old places with the new ones, one to one, and each pair holds an edge between the same two nodes in the same direction.
- A new shard lists its edges by old shard and then by old position, and `moved_count` counts those that changed shard.
- Swapping the numbers of two new shards wouldn't leave more edges on the shard that they came from.
- `carry` puts each value at its edge's new place.
- That the new shards keep the capacity and the lead is checked on every call, as the last section says.

**Panics**
- Given valid arguments, `capacity_for`, `new`, `add`, `set_home`, `finish`, `master_of` and `replicas_of` never panic, unless the graph outgrows memory or the limit on nodes, or one node's degree would pass 2^56. Those limits are checked at run time.
- For `improve` and `carry` that's only tested. Their rules above are proved of every call that returns.
- If your own code says `must not panic`, it can't call `add`, `set_home`, `finish`, `mirror_count`, `improve` or `carry`. Use `must only panic explicitly`.

The rules for placing edges and masters are proved one choice at a time. No proof says that the whole result is good, or that `improve` finds anything better.

## What's only tested
- **How few copies a whole graph needs.** A power law in random order needs less than a third of the mirrors that random placement does, on 8 or 32 shards. There are also bounds for a sorted power law, a star, a path and the followers of four hubs.
- **How even the masters end up.** A ring that's on every shard has its masters shared equally, and a power law in random order has them within 5% of that. Other streams can be far less even: on the sorted one above, with no `max_lead`, shards were measured to have from 1,073 to 3,705 masters.
- **Large streams.** The five in the table under Keeping shards even, and a path of 2 million edges on 400,000 shards, are checked against the rules under a generous time limit. The times were measured by hand, and no test checks them or the use of memory.
- **What improving gains.** The five graphs in its table are checked against the rules and a limit on their mirrors, with 5% slack and with none. So are a shuffled path on 400,000 shards and the followers of 4 hubs on 50,000, with none, under a generous time limit.
- **That improving doesn't stall.** test/large_late.sh improves over 2,000 streams that are in order but for a few late edges, on up to 40,000 shards. Each has a limit on CPU time that's in proportion to its edges.
- **That improving is repeatable,** and gives the same record for nodes with other names or types.
- **That homes move no edge in improving.** The record and the local numbers are compared with those for no homes, on generated graphs and on the power law of a million edges. test/large_homes.sh also checks this page's counts of that graph's masters before and after improving, and of those that are at home.
- **Hubs on many shards.** If the emptiest shard already has an edge's hubs, their other shards aren't searched.
- **Other types of node:** tuples, variants, lists, arrays, optionals, Frozen values, u8, Char and Bool.
- **That your program can be released.** The examples on this page are each released in a new project with nothing cached, and so are programs that improve a graph of Ints, of ranged Ints and of a variant. None may need a long search for a proof. slow/release_nodes.sh, which is run by hand, brings that to 24 types of node.
- **Orders:** that nodes get their local numbers and their masters in the order that they arrived, that an improved shard numbers its nodes as its edges first touch them, and that `replicas_of` goes by shard.
- `node_count`, `mirror_count`, the numbers in a `Full`, writing a shard as bytes or JSON, and the examples on this page.

The tests also compare every placement and every master with a slow model, and count degrees through a real gather and spread.

## What's checked at run time
A `shard_count` or a `max_lead` below 1, a capacity, edge count or slack that's negative or above 2^56 (as `Int.max_value()` is), a local number that a shard doesn't have, or a home on a shard that doesn't exist, is a panic. A `Shard` that's read from bytes or JSON, or built by hand, isn't checked against the rules above.

Every call of `improve` checks that no new shard has more edges than the old fullest or fewer than the old emptiest, which keeps the capacity and the lead too. It's proved never to return a partition that fails that check, but only tested that the check never panics. `carry` panics unless it's given a list for each old shard with one value for each edge.
