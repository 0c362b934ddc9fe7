import bytes { Bytes }
import edgeshard { Shard, Sharder }
import json { Json }

test "a shard survives a trip as bytes or as JSON" (edges: List<(u8, u8)>) {
  var sharder = Sharder<Text>.new(3, edgeshard.capacity_for(edges.size, 3))
  for (source, target) in edges { sharder.add("n{source % 8}", "n{target % 8}") }

  for shard in sharder.finish().shards {
    expect bytes.try_decode<Shard<Text>>(bytes.encode(shard)) == shard
    expect json.try_decode<Shard<Text>>(json.encode(shard)) == shard
  }
}

data Account { bank: Text, number: Int }
Account is Bytes, Json

test "a shard of the caller's own records survives both trips" (edges: List<(Account, Account)>) {
  var sharder = Sharder<Account>.new(3, edgeshard.capacity_for(2 * edges.size, 3))
  for (source, target) in edges + edges { sharder.add(source, target) }

  for shard in sharder.finish().shards {
    expect bytes.try_decode<Shard<Account>>(bytes.encode(shard)) == shard
    expect json.try_decode<Shard<Account>>(json.encode(shard)) == shard
  }
}
