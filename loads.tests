test "the lightest shard is the first of those with the fewest edges" (picks: List<u8>) {
  var loads = Loads.new(3, 5)
  for pick in picks {
    shard = u32(pick % 3)
    if loads.has_room(shard) { loads.add_edge(shard) }

    expect loads.counts.find_min_by(count => count) == Int(loads.lightest)
    expect loads.is_full() == (loads.counts == [5, 5, 5])
  }
}

test "filling the lightest shard each time goes round them in order" {
  var loads = Loads.new(3, 2)
  for shard in [0, 1, 2, 0, 1, 2] {
    expect not loads.is_full() and loads.lightest == shard
    loads.add_edge(loads.lightest)
  }

  expect loads.is_full()
}

expect Loads.new(1, 0).is_full()
