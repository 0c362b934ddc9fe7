// Short ways to write small cases. In a list of steps such as "a-b b@1 c-d", "a-b" is an edge from
// a to b, and "b@1" names shard 1 as b's home.
import edgeshard { Lead, Partition, Place, ShardCount, Sharder }
import ./graphs { named_edges, no_lead }

pub fn run_steps(edit sharder: Sharder<Text>, steps: Str) {
  for step in steps.words() {
    if step.cut('@') is (node, some(shard)) {
      sharder.set_home(Text(node), shard.to_int() else panic("a home is a number"))
    } else {
      (source, target) = step.cut('-')
      sharder.add(Text(source), Text(target else panic("an edge has two ends")))
    }
  }
}

pub fn from_steps(
  shard_count: ShardCount,
  capacity: Size,
  steps: Str,
  max_lead: Lead = no_lead,
) -> Partition<Text> {
  var sharder = Sharder<Text>.new(shard_count, capacity, max_lead)
  run_steps(edit sharder, steps)
  sharder.finish()
}

// Each shard's edges, as in "a-b c-d".
pub fn edges_of(graph: Partition<Text>) -> List<Text> {
  graph.shards.map(shard => {
    named_edges(shard).map(((source, target)) => "{source}-{target}").join(" ")
  })
}

// Each shard's nodes, as in "a b c d".
pub fn nodes_of(graph: Partition<Text>) -> List<Text> {
  graph.shards.map(shard => shard.nodes.join(" "))
}

// The shard of each of these nodes' masters.
pub fn masters_of(graph: Partition<Text>, nodes: Str) -> List<u32?> {
  nodes.words().map(node => graph.master_of(Text(node))?.shard)
}

pub fn place(shard: u32, position: Size) -> Place { Place { shard, position } }
