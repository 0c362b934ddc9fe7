// Compares each placement with a slow model that keeps nothing but the edges.
import edgeshard { Full, Sharder }
import random
import ./helpers/checks { endpoints }
import ./helpers/drawn { Few, Name, as_edges }

type Capacity = Int where 0 <= it <= 8

type Model { capacity: Int, max_lead: Int, shards: List<List<(Int, Int)>> }

fn Model.degree(self, node: Int) -> Int {
  @shards.sum(edges => edges.sum(((source, target)) => Int(source == node) + Int(target == node)))
}

// The nodes of a shard, in the order that they first appear.
fn Model.nodes(self, shard: Int) -> List<Int> { endpoints(@shards[shard]) }

fn Model.has_room(self, shard: Int) -> Bool {
  load = @shards[shard].size
  load < @capacity and @shards.all(other => load - other.size < @max_lead)
}

// The best shard copies the fewest nodes, then the best-connected ones, and then is the emptiest.
fn Model.choice(self, source: Int, target: Int) -> Int? {
  open = List.filled_by(@shards.size, shard => shard).filter(shard => @has_room(shard))
  try open.min_by(shard => {
    copied = [source, target].filter(node => not @nodes(shard).has(node))
    (copied.size, -copied.sum(node => @degree(node)), @shards[shard].size)
  })
}

fn check_against_model(shard_count: Int, capacity: Int, max_lead: Int, edges: [(Int, Int)]) {
  var sharder = Sharder<Int>.new(shard_count, capacity, max_lead)
  var model = Model { capacity, max_lead, shards: List.filled(shard_count, List<(Int, Int)>()) }
  for (source, target) in edges {
    shard = model.choice(source, target) else {
      expect sharder.add(source, target) fails Full { .. }
      continue
    }

    model.shards[shard].push((source, target))
    placed = sharder.add(source, target)
    expect placed.shard == shard
    expect model.nodes(shard).find(source) == Int(placed.edge.source)
    expect model.nodes(shard).find(target) == Int(placed.edge.target)
  }
}

test "short streams match the model" (count: Few, capacity: Capacity, edges: List<(Name, Name)>) {
  check_against_model(count, capacity, each(1, 3, 99), as_edges(edges))
}

test "a long stream with hubs matches the model until every shard is full" {
  var rng = random.new(each(0..4))
  edges = List.filled_by(300, _ => (rng.below(1 + rng.below(12)), rng.below(80)))
  check_against_model(each(3, 17), 17, each(4, 99), edges)
}
