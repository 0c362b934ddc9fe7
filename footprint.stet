// What's known about one node: how many edges it has had, and which shards have a copy of it.

// One copy of a node: the shard that has it, and the node's number there.
pub data Replica { shard: u32, local: u32 }

// Most nodes are on a few shards, so a sorted list takes far less memory than a slot for each
// shard would.
pub type Footprint { pub degree: Size = 0, pub readonly replicas: List<Replica> = [] }
  claim every later in 0..@replicas.size {
    every earlier in 0..later { @replicas[earlier].shard < @replicas[later].shard }
  }

pub fn Footprint.new() -> Footprint {
  claim result.degree == 0 and result.replicas.is_empty()

  Footprint {}
}

pub fn Footprint.count_edge(edit self) { @degree += 1 }

// Returns the node's number on a shard, or none if it has no copy there.
pub fn Footprint.local_on(self, shard: u32) -> u32? {
  claim (result is not none) == @is_on(shard)
  claim if result is some(local) { @replicas.has(Replica { shard, local }) }

  replica = try @replicas.get(@place_for(shard))
  if replica.shard == shard { replica.local } else { none }
}

pub fn Footprint.add_replica(edit self, replica: Replica) {
  proved require not @is_on(replica.shard)
  claim @degree == old @degree
  claim every other: Replica {
    @replicas.has(other) == (other == replica or (old @replicas).has(other))
  }

  @replicas.insert(@place_for(replica.shard), replica)
}

// Returns where a shard's replica is in the list, or else where it would go.
fn Footprint.place_for(self, shard: u32) -> Size {
  claim result <= @replicas.size
  claim every at, replica in @replicas { (at < result) == (replica.shard < shard) }

  @replicas.partition_point(replica => replica.shard < shard)
}

pub spec fn Footprint.is_on(self, shard: Int) -> Bool {
  any replica in @replicas { replica.shard == shard }
}

pub spec fn Footprint.has_replica(self, shard: Int, local: Int) -> Bool {
  any replica in @replicas { replica.shard == shard and replica.local == local }
}
