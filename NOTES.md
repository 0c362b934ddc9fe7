# Notes

## Open questions
- **How even is "balanced"?** SPEC.md bounds a shard only by its capacity, and says that an edge goes where its endpoints live. So by default an edge is never sent away from its endpoints while one of their shards is under capacity. That can fill a few shards first, which leaves others empty if the capacity is generous, and copies many quiet nodes if a few hubs have most edges. On a stream that's sorted by source, it also leaves the masters uneven. The optional `max_lead` mends all three. Should it be on by default? It's off, since it sends edges away from shards that aren't full, and costs copies on a mesh.
- **Who is "better connected"?** A stream doesn't tell the final degrees, so it's the endpoint that has had more edges so far.
- **Which copy is the master?** SPEC.md allows any. Each choice costs the same number of messages, so masters are chosen to even out how many each shard has.

## Rules that must always hold
1. Every edge that I add is in exactly one shard, between the same two nodes.
2. No shard has more edges than its capacity, and no edge is refused while a shard has room.
3. An edge goes where its endpoints already live. If one has to be copied, it's the better-connected one, unless the other's shards have no room.
4. A shard numbers just the nodes that its edges touch, once each, from 0 with no gaps.
5. Every node has exactly one master, on a shard that holds one of its edges.
6. What one shard lists to send is exactly what the other lists to receive, in order.
7. No value is lost or counted twice: each mirror is listed once, with its own master.

## Other rules
- If several shards suit an edge equally and have as many edges, it goes to the one with the lowest number. Masters break ties the same way, so the same stream always gives the same partition.
- A copied node's master goes to whichever of its shards has the fewest masters so far. Nodes that are on one shard are counted first, and the rest are taken in the order that they arrived.
- A loop adds 2 to its node's degree, and each repeat of an edge counts again.
- A shard's exchange lists aren't sorted by peer. Within a list, nodes are in the order of the mirrors' local numbers.
- `capacity_for` never returns more than the number of edges, whatever the slack.
