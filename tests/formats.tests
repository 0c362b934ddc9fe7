import bytes
import edgeshard { Shard, Sharder }
import json

test "a shard survives a trip as bytes or as JSON" (edges: List<(u8, u8)>) {
  var sharder = Sharder<Text>.new(3, edgeshard.capacity_for(edges.size, 3))
  for (source, target) in edges { sharder.add("n{source % 8}", "n{target % 8}") }

  for shard in sharder.finish().shards {
    expect bytes.try_decode<Shard<Text>>(bytes.encode(shard)) == shard
    expect json.try_decode<Shard<Text>>(json.encode(shard)) == shard
  }
}
