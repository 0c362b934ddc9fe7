// Improves streams on thousands of shards that are in order but for a few edges. None may stall.
import edgeshard { Partition }
import tasks
import ./linear_checks { check, checked_improvement }
import ../helpers/graphs { sharded_to_fit }
import ../helpers/streams { with_late }

// The limit is about ten times what these streams need. It's on CPU time, so that other work on the
// machine doesn't count.
fn improves_in_time(graph: Partition<Int>) -> Bool {
  limit = 200ms + 5us * graph.shards.sum(shard => shard.edges.size)
  tasks.isolated(limits: tasks.Limits { cpu: :total(limit) }, () => {
    _ = graph.improve()
  }) catch tasks.StopReport(_) {
    return false
  }

  true
}

fn check_case(graph: Partition<Int>, mirrors_before: Int, mirrors_after: Int) {
  check(graph.mirror_count() == mirrors_before, "the stream's mirrors")
  check(improves_in_time(graph), "improving doesn't stall")

  (better, moves) = checked_improvement(graph)
  check(better.mirror_count() == mirrors_after, "the improved mirrors")
  if mirrors_after == mirrors_before {
    check(better == graph and moves.moved_count == 0, "no change")
  }
}

// A stall needs the new shards to be cut at just the wrong offset from the old ones. So this tries
// every amount of spare room in a shard, with every number of late edges that one could hold. Small
// shards make a stall longest.
fn count_stalls(shape: Str, edges: [(Int, Int)]) -> Int {
  var count = 0
  for load in 3..=6 {
    shard_count = edges.size / load
    for spare in 0..load {
      for late_count in 0..load {
        stream = with_late(edges[..shard_count * load - spare], late_count)
        if improves_in_time(sharded_to_fit(shard_count, stream)) { continue }
        Log.line("{shape} stalls at a load of {load}, with {spare} spare and {late_count} late")
        count += 1
      }
    }
  }

  count
}

fn check_every_offset() {
  size = 20_000
  var stall_count = 0
  for width in 1..=5 {
    stall_count += count_stalls("stars of {width}", streams.stars(size, width))
      + count_stalls("band of {width}", streams.band(size / width, width))
      + count_stalls("grid of {width}", streams.grid(width, size / (2 * width - 1)))
      + count_stalls("tree of {width}", streams.tree(size, width))
      + count_stalls("followers of {width}", streams.followers_in_order(size / width, width))
  }

  check(stall_count == 0, "no order of a stream stalls improving")
}

fn main() {
  check_every_offset()

  var band = with_late(streams.band(200_000, 5), 15)
  check_case(sharded_to_fit(40_000, band), 199_995, 199_995)
  band.swap(500_000, 501_000)
  check_case(sharded_to_fit(40_000, band), 200_036, 199_999)

  stars = with_late(streams.stars(655_360, 4), 26)
  check_case(sharded_to_fit(16_384, stars, slack_percent: 5), 15_604, 15_604)

  followers = with_late(streams.followers_in_order(41_838, 3)[..125_513], 11)
  check_case(sharded_to_fit(7572, followers, slack_percent: 5), 20_922, 20_922)
}
