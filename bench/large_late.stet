// Improves streams on thousands of shards that are in order but for a few edges. None may stall.
import edgeshard { Partition }
import tasks
import ./checks { check, checked_improvement, sharded }
import ./streams { with_late }

// This is over ten times what these streams need. It's CPU time, so a busy machine doesn't matter.
const time_per_edge = 5us

fn improves_in_time(graph: Partition<Int>) -> Bool {
  limit = time_per_edge * graph.shards.sum(shard => shard.edges.size)
  tasks.isolated(limits: tasks.Limits { cpu: :total(limit) }, () => {
    _ = graph.improve()
  }) catch tasks.StopReport(_) {
    return false
  }

  true
}

fn check_case(graph: Partition<Int>, mirrors_before: Int, mirrors_after: Int) {
  check(graph.mirror_count() == mirrors_before, "the stream's mirrors")
  check(improves_in_time(graph), "improving doesn't stall")

  (better, moves) = checked_improvement(graph)
  check(better.mirror_count() == mirrors_after, "the improved mirrors")
  if mirrors_after == mirrors_before {
    check(better == graph and moves.moved_count == 0, "no change")
  }
}

fn main() {
  var band = with_late(streams.band(200_000, 5), 15)
  check_case(sharded<Int>(band, 40_000, slack_percent: 0), 199_995, 199_995)
  band.swap(500_000, 501_000)
  check_case(sharded<Int>(band, 40_000, slack_percent: 0), 200_036, 199_999)

  stars = with_late(streams.stars(655_360, 4), 26)
  check_case(sharded<Int>(stars, 16_384, slack_percent: 5), 15_604, 15_604)

  followers = with_late(List.filled_by(125_513, at => (at % 3, 3 + at / 3)), 11)
  check_case(sharded<Int>(followers, 7572, slack_percent: 5), 20_922, 20_922)
}
