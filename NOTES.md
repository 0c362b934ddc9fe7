# Notes

## Rules that must always hold
1. Every edge that I add is in exactly one shard, between the same two nodes.
2. No shard has more edges than its capacity, and no edge is refused while a shard has room.
3. During the stream, an edge goes where its endpoints already live. If one has to be copied, it's the one with more edges so far, unless the other's shards have no room.
4. A shard numbers just the nodes that its edges touch, once each, from 0 with no gaps.
5. Every node has exactly one master, on a shard that holds one of its edges.
6. What one shard lists to send is exactly what the other lists to receive, in order.
7. No value is lost or counted twice: each mirror is listed once, with its own master.
8. Improving never adds mirrors. It gives fewer, or else the same partition with no edge moved.
9. Improving never makes the shards less even: none ends with more edges than the old fullest had, or fewer than the old emptiest had.
10. The record of an improvement pairs old places with new ones, one to one, and each pair holds an edge between the same two nodes in the same direction.
11. An improved partition has as many shards, and keeps every rule above about capacity, local numbers, masters and exchange lists.
12. Homes never change where an edge goes, or any local number, in the stream or in improving.
13. A node's master is at the last home that it was given, whenever that shard holds one of its edges, however often the partition has been improved.
14. A program that names no home gets the answers and the speed that it would if there were no homes.
15. A program that uses the package as README.md shows can be released, in a new project with nothing cached.
16. Neither very many shards nor the order of the stream stalls improving.

## Other rules
- If several shards suit an edge equally and have as many edges, it goes to the one with the lowest number. Masters break ties the same way, so the same stream always gives the same partition.
- A copied node's master that isn't at home goes to whichever of its shards has the fewest masters so far. Masters at home and nodes that are on one shard are counted first, once each. The rest are taken in the order that their first edges arrived in the stream, however often the partition has been improved.
- Improving fills shards up to the old fullest's load while the rest can still reach the old emptiest's, so more shards can end at those two bounds than were there before.
- A loop adds 2 to its node's degree, and each repeat of an edge counts again.
- A shard's exchange lists aren't sorted by peer. Within a list, nodes are in the order of the mirrors' local numbers.
- `capacity_for` never returns more than the number of edges, whatever the slack.
