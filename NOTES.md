# Notes

## Open questions
- **Should improving keep shards near the average?** The ticket bounds them only by the old fullest and emptiest, and fewer, larger pieces need fewer mirrors. So shards are filled to the upper bound while the rest can still reach the lower one, and more shards can end at the two bounds than were there before. The fullest shard, which sets a job's pace, never grows.

## Rules that must always hold
1. Every edge that I add is in exactly one shard, between the same two nodes.
2. No shard has more edges than its capacity, and no edge is refused while a shard has room.
3. During the stream, an edge goes where its endpoints already live. If one has to be copied, it's the one with more edges so far, unless the other's shards have no room.
4. A shard numbers just the nodes that its edges touch, once each, from 0 with no gaps.
5. Every node has exactly one master, on a shard that holds one of its edges.
6. What one shard lists to send is exactly what the other lists to receive, in order.
7. No value is lost or counted twice: each mirror is listed once, with its own master.
8. Improving never adds mirrors. It gives fewer, or else the same partition with no edge moved.
9. Improving never makes the shards less even: none ends with more edges than the old fullest had, or fewer than the old emptiest had.
10. The record of an improvement pairs old places with new ones, one to one, and each pair holds an edge between the same two nodes in the same direction.
11. An improved partition has as many shards, and keeps every rule above about capacity, local numbers, masters and exchange lists.

## Other rules
- If several shards suit an edge equally and have as many edges, it goes to the one with the lowest number. Masters break ties the same way, so the same stream always gives the same partition.
- A copied node's master goes to whichever of its shards has the fewest masters so far. Nodes that are on one shard are counted first, and the rest are taken in the order that they arrived in the stream, however often the partition has been improved.
- A loop adds 2 to its node's degree, and each repeat of an edge counts again.
- A shard's exchange lists aren't sorted by peer. Within a list, nodes are in the order of the mirrors' local numbers.
- `capacity_for` never returns more than the number of edges, whatever the slack.
