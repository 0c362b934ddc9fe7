// The rules would hold for a poor partition too, so these check that hubs get a good one.
import edgeshard { Lead, Partition, Sharder, capacity_for }
import ./helpers/graphs { no_lead, sharded_to_fit }
import ./helpers/streams

test "a star is split evenly by copying nothing but its hub" {
  var sharder = Sharder<Int>.new(100, capacity_for(20_000, 100))
  for leaf in 1..=20_000 { sharder.add(0, leaf) }

  graph = sharder.finish()
  expect graph.shards.all(shard => shard.edges.size == 200)
  expect graph.replicas_of(0).size == 100 and graph.mirror_count() == 99
}

// 2,000 followers each follow all of 4 hubs, in a random order, on 8 shards.
fn shard_followers(max_lead: Lead) -> Partition<Int> {
  sharded_to_fit(8, streams.followers(2000, each(0, 1, 2)), slack_percent: 5, max_lead: max_lead)
}

test "a small lead spreads the hubs out early, so that hardly any follower is copied" {
  expect shard_followers(max_lead: 50).mirror_count() < 100
}

test "with no limit on the lead, followers are stranded on the shards that fill first" {
  expect shard_followers(no_lead).mirror_count() > 1000
}

test "a lead keeps shards even when the capacity is far too large" {
  var sharder = Sharder<Int>.new(4, 1_000_000, max_lead: 10)
  for step in 0..95 { sharder.add(step, step + 1) }
  expect sharder.finish().shards.map(shard => shard.edges.size) == [25, 20, 30, 20]
}

type Ends = two_hubs | one_hub_twice | hub_and_new | new_and_hub

// A pass over all of a hub's shards for each edge would take this far past a test's limit on steps.
test "an edge doesn't search its hubs' shards if they're on the emptiest" {
  ends = each(Ends.all)
  var sharder = Sharder<Int>.new(10_000, 200, max_lead: 1)
  for at in 0..2_000_000 {
    (source, target) = match ends {
      :two_hubs => (-1, -2)
      :one_hub_twice => (-1, -1)
      :hub_and_new => (-1, at)
      :new_and_hub => (at, -1)
    }

    expect sharder.add(source, target).shard == at % 10_000
  }
}
