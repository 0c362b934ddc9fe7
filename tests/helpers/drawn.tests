// The values that generated tests draw. There are few of each, so that edges often share a node.

pub type Name = Int where 0 <= it < 12
pub type Few = Int where 1 <= it <= 5

pub fn as_edges(drawn: [(Name, Name)]) -> List<(Int, Int)> {
  drawn.map(((source, target)) => (Int(source), Int(target)))
}

// Each is a node, and a shard that exists.
pub fn as_homes(drawn: [(Name, Name)], shard_count: Int) -> List<(Int, Int)> {
  drawn.map(((node, shard)) => (Int(node), shard % shard_count))
}
