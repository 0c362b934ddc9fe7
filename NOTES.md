# Notes

## Open questions
- **How even is "balanced"?** SPEC.md bounds a shard only by its capacity, and says that an edge goes where its endpoints live. So by default an edge is never sent away from its endpoints while one of their shards is under capacity. That can fill a few shards first, which leaves others empty if the capacity is generous, and copies many quiet nodes if a few hubs have most edges. On a stream that's sorted by source, it also leaves the masters uneven. The optional `max_lead` helps with all three. Should it be on by default? It's off, since it sends edges away from shards that aren't full, and can copy nearly every node of a mesh, or of hubs' followers that arrive in order. README.md has a table of both.
- **Who is "better connected"?** A stream doesn't tell the final degrees, so it's the endpoint that has had more edges so far.
- **Which copy is the master?** SPEC.md allows any. Each choice sends the same number of values, so masters are chosen to even out how many each shard has, taking nodes in the order that they arrived. Should nodes with fewer copies go first? On the README's sorted power law with no `max_lead`, that gives every shard 3,100 or 3,101 masters, and not 1,073 to 3,705. It would cost a sort in `finish`, and change the masters that today's streams get.
- **Will there be thousands of shards?** An edge can take a pass over all of a hub's copies, even those on shards that have no room. On 1,024 shards that was at most about a microsecond an edge, and on 8,192 it was about ten at worst. A heap of each hub's shards should avoid most of those passes, at the cost of more memory and more to prove.
- **Should a shard be checked as it's read from bytes or JSON?** Today only its layout is. One that's cut short is refused, but one with a wrong number in it is accepted, and can then panic or give a node two masters. A check could catch numbers that are out of range or disagree within the shard, for one more pass over it. Only a checksum would catch the rest.

## Rules that must always hold
1. Every edge that I add is in exactly one shard, between the same two nodes.
2. No shard has more edges than its capacity, and no edge is refused while a shard has room.
3. An edge goes where its endpoints already live. If one has to be copied, it's the better-connected one, unless the other's shards have no room.
4. A shard numbers just the nodes that its edges touch, once each, from 0 with no gaps.
5. Every node has exactly one master, on a shard that holds one of its edges.
6. What one shard lists to send is exactly what the other lists to receive, in order.
7. No value is lost or counted twice: each mirror is listed once, with its own master.

## Other rules
- If several shards suit an edge equally and have as many edges, it goes to the one with the lowest number. Masters break ties the same way, so the same stream always gives the same partition.
- A copied node's master goes to whichever of its shards has the fewest masters so far. Nodes that are on one shard are counted first, and the rest are taken in the order that they arrived.
- A loop adds 2 to its node's degree, and each repeat of an edge counts again.
- A shard's exchange lists aren't sorted by peer. Within a list, nodes are in the order of the mirrors' local numbers.
- `capacity_for` never returns more than the number of edges, whatever the slack.
