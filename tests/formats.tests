import bytes { Bytes }
import edgeshard { Shard }
import json { Json }
import ./helpers/graphs { sharded_to_fit }
import ./helpers/notation { from_steps }

test "a shard survives a trip as bytes or as JSON" (edges: List<(u8, u8)>) {
  named = edges.map(((source, target)) => ("n{source % 8}", "n{target % 8}"))
  for shard in sharded_to_fit<Text>(3, named).shards {
    expect bytes.try_decode<Shard<Text>>(bytes.encode(shard)) == shard
    expect json.try_decode<Shard<Text>>(json.encode(shard)) == shard
  }
}

test "a shard's JSON keeps its form" {
  shard = from_steps(2, 2, "h-a h-b h-c c-d").shards[1]
  written = `{"index":1,"nodes":["h","c","d"],`
    + `"edges":[{"source":0,"target":1},{"source":1,"target":2}],`
    + `"masters":[{"shard":0,"local":0},{"shard":1,"local":1},{"shard":1,"local":2}],`
    + `"mirror_lists":[[0,[0]]],"master_lists":[]}`
  expect json.encode(shard) == written
  expect json.try_decode<Shard<Text>>(written) == shard
}

data Account { bank: Text, number: Int }
Account is Bytes, Json

test "a shard of the caller's own records survives both trips" (edges: List<(Account, Account)>) {
  for shard in sharded_to_fit<Account>(3, edges + edges).shards {
    expect bytes.try_decode<Shard<Account>>(bytes.encode(shard)) == shard
    expect json.try_decode<Shard<Account>>(json.encode(shard)) == shard
  }
}
