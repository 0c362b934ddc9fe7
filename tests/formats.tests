import bytes { Bytes }
import edgeshard { Shard }
import json { Json }
import ./helpers/graphs { sharded_to_fit }

test "a shard survives a trip as bytes or as JSON" (edges: List<(u8, u8)>) {
  named = edges.map(((source, target)) => ("n{source % 8}", "n{target % 8}"))
  for shard in sharded_to_fit<Text>(3, named).shards {
    expect bytes.try_decode<Shard<Text>>(bytes.encode(shard)) == shard
    expect json.try_decode<Shard<Text>>(json.encode(shard)) == shard
  }
}

data Account { bank: Text, number: Int }
Account is Bytes, Json

test "a shard of the caller's own records survives both trips" (edges: List<(Account, Account)>) {
  for shard in sharded_to_fit<Account>(3, edges + edges).shards {
    expect bytes.try_decode<Shard<Account>>(bytes.encode(shard)) == shard
    expect json.try_decode<Shard<Account>>(json.encode(shard)) == shard
  }
}
