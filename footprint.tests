test "each replica is found again, in whatever order they were added" (shards: List<u8>) {
  var footprint = Footprint.new(), model = Map<u32, u32>()
  for at, shard in shards {
    if model.has(shard) { continue }
    footprint.add_replica(Replica { shard, local: u32(at) })
    model[shard] = u32(at)
  }

  expect footprint.replicas.map(replica => replica.shard) == model.keys().sorted()
  for shard in 0..=256 {
    expect footprint.local_on(u32(shard)) == model.get(u32(shard))
  }
}
