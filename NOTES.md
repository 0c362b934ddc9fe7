# Notes

## Rules that must always hold
**Of every partition, however often it's been improved**

1. Every edge that was accepted is in exactly one shard, between the same two nodes, and no shard has more edges than its capacity.
2. A shard numbers just the nodes that its edges touch, once each, from 0 with no gaps.
3. Every node has exactly one master, on a shard that holds one of its edges. That's the last home that the node was given, whenever it has an edge there.
4. What one shard lists to send is exactly what the other lists to receive, in order. Each mirror is listed once, with its own master, so no value is lost or counted twice.
5. Homes never change where an edge goes, or any local number.

**Of the stream**

6. No edge is refused while a shard has room.
7. An edge goes where its endpoints already live. If one has to be copied, it's the one with more edges so far, unless the other's shards have no room.

**Of improving**

8. It gives fewer mirrors, or else the same partition with no edge moved.
9. It gives as many shards, and none ends with more edges than the old fullest had, or fewer than the old emptiest had.
10. Its record pairs old places with new ones, one to one, and each pair holds an edge between the same two nodes in the same direction.
11. Neither very many shards nor the order of the stream stalls it.

**Of the package**

12. A program that uses it as README.md shows can be released, in a new project with nothing cached.

## Other rules
- The same stream always gives the same partition.
- A loop adds 2 to its node's degree, and each repeat of an edge counts again.
- A shard's exchange lists aren't sorted by peer. Within a list, nodes are in the order of the mirrors' local numbers.
- Improving fills shards up to the old fullest's load while the rest can still reach the old emptiest's, so more shards can end at those two bounds than were there before.
