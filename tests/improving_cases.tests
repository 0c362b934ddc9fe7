// Small partitions whose improvements are known exactly.
import edgeshard { Partition, Replica, Sharder }
import sim
import tasks
import ./helpers/notation { edges_of, from_steps, nodes_of, place }

fn expect_no_change(graph: Partition<Text>) {
  (after, moves) = graph.improve()
  expect after == graph and moves.moved_count == 0
  expect moves.new_places
    == graph.shards.map(shard => List.filled_by(shard.edges.size, at => place(shard.index, at)))
}

test "two full shards trade an edge, and need no mirror" {
  graph = from_steps(2, 3, "a-b c-d e-f a-g c-h a-i")
  expect edges_of(graph) == ["a-b e-f a-g", "c-d c-h a-i"] and graph.mirror_count() == 1

  (better, moves) = graph.improve()
  expect edges_of(better) == ["a-b a-g a-i", "e-f c-d c-h"]
  expect nodes_of(better) == ["a b g i", "e f c d h"] and better.mirror_count() == 0
  for shard in better.shards {
    expect shard.sends(:gather).is_empty() and shard.receives(:gather).is_empty()
  }

  expect moves.new_places
    == [[place(0, 0), place(1, 0), place(0, 1)], [place(1, 1), place(1, 2), place(0, 2)]]
  expect moves.moved_count == 2
}

test "a shuffled path is cut once, and then can't be improved" {
  graph = from_steps(2, 3, "1-2 6-7 4-5 2-3 5-6 3-4")
  expect graph.mirror_count() == 3

  (better, _) = graph.improve()
  expect edges_of(better) == ["1-2 2-3 3-4", "4-5 6-7 5-6"]
  expect nodes_of(better) == ["1 2 3 4", "4 5 6 7"] and better.mirror_count() == 1
  expect better.master_of("4") == Replica { shard: 0, local: 3 }
  expect better.shards[1].sends(:gather) == Map.of_pairs([(0, [0])])
  expect better.shards[0].receives(:gather) == Map.of_pairs([(1, [3])])
  expect_no_change(better)
}

test "weights follow their edges, through loops and repeats" {
  var sharder = Sharder<Text>.new(2, 3)
  var weights = List.filled(2, List<Int>())
  for at, (source, target) in [
    ("a", "a"),
    ("b", "c"),
    ("d", "e"),
    ("a", "f"),
    ("c", "b"),
    ("a", "f"),
  ] {
    weights[sharder.add(source, target).shard].push(at + 1)
  }

  graph = sharder.finish()
  (better, moves) = graph.improve()
  expect graph.mirror_count() == 2 and better.mirror_count() == 0
  expect edges_of(better) == ["a-a a-f a-f", "d-e b-c c-b"]
  expect moves.carry(weights) == [[1, 4, 6], [3, 2, 5]]
}

test "carrying refuses lists of the wrong sizes" {
  (_, moves) = from_steps(2, 3, "1-2 6-7 4-5 2-3 5-6 3-4").improve()
  expect moves.carry<Int>([[1, 2, 3], [4, 5, 6]]) == [[1, 3, 6], [2, 4, 5]]

  sim.allow_panics(1)
  wrong: List<List<List<Int>>> = [[[1, 2, 3, 4], [5, 6]], [[1, 2, 3]], [[1, 2, 3], [4, 5, 6], []]]
  values = wrong[each(0..wrong.size)]
  expect tasks.isolated(() => moves.carry(values)) fails tasks.StopReport { reason: :panic, .. }
}

test "a mirror isn't saved by making the shards less even" {
  roomy = from_steps(2, 100, "a-b c-d b-c")
  expect roomy.shards.map(shard => shard.edges.size) == [2, 1] and roomy.mirror_count() == 1
  expect_no_change(roomy)

  star = from_steps(2, 100, "h-a h-b h-c h-d", max_lead: 1)
  expect star.shards.map(shard => shard.edges.size) == [2, 2] and star.mirror_count() == 1
  expect_no_change(star)
}

test "nothing changes with no edges, or with more shards than edges" {
  expect_no_change(from_steps(3, each(0, 5), ""))
  expect_no_change(from_steps(5, 1, "a-b b-c"))
}

test "nothing changes on one shard" (edges: List<(u8, u8)>) {
  expect_no_change(from_steps(1, edges.size, edges.map(((a, b)) => "{a % 8}-{b % 8}").join(" ")))
}
