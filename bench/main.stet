// Times the package on a graph with giant hubs, and compares its copies with placing each edge at
// random. Then it times improving that. Its arguments are the numbers of edges and shards, and the
// slack as a percentage.
import edgeshard { ShardCount, Sharder }
import ../tests/helpers/streams

fn run(edge_count: Size, shard_count: ShardCount, slack_percent: Size) {
  edges = streams.power_law(edge_count, 1)

  start = Clock.monotonic()
  var sharder =
    Sharder<Int>.new(shard_count, edgeshard.capacity_for(edge_count, shard_count, slack_percent))
  for (source, target) in edges { sharder.add(source, target) }
  placed = Clock.monotonic()
  graph = sharder.finish()
  Console.print("placed in {placed - start}, finished in {Clock.monotonic() - placed}")

  loads = graph.shards.map(shard => shard.edges.size).sorted()
  Console.print(
    "{graph.node_count()} nodes, and {loads[0]} to {loads[loads.size - 1]} edges a shard"
  )

  copies = 1.0 + F64(graph.mirror_count()) / F64(graph.node_count())
  baseline = 1.0 + F64(streams.mirrors_at_random(edges, shard_count)) / F64(graph.node_count())
  Console.print("{copies.to_fixed(2)} copies a node, against {baseline.to_fixed(2)} at random")

  improving = Clock.monotonic()
  (better, moves) = graph.improve()
  Console.print("improved in {Clock.monotonic() - improving}, moving {moves.moved_count} edges")
  Console.print("{graph.mirror_count()} mirrors before, and {better.mirror_count()} after")
}

fn main() -> u8 {
  if Env.args().map(argument => argument.to_int()) is [some(edges), some(shards), some(slack)]
      and edges > 0
      and Size.of(edges) is some(edge_count)
      and ShardCount.of(shards) is some(shard_count)
      and Size.of(slack) is some(slack_percent) {
    run(edge_count, shard_count, slack_percent)
    return 0
  }

  Log.line("usage: bench EDGES SHARDS SLACK_PERCENT")
  2
}
