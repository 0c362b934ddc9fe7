// Counts the edges on each shard, and keeps track of the emptiest one.

// Shards are numbered with 32 bits, which keeps the record of a node's copies small.
pub type ShardCount = Int where 1 <= it < 1 << 32

// How many edges a shard may have beyond what the emptiest has. With 0, no shard could take one.
pub type Lead = Int where it >= 1

pub const any_lead: Lead = Int.max_value()

pub type Loads {
  pub readonly capacity: Size,
  pub readonly max_lead: Lead,
  pub readonly counts: List<Size>,
  pub readonly lightest: u32,
}
  claim @lightest < @counts.size < 1 << 32
  claim every count in @counts {
    count <= @capacity and count - @counts[@lightest] <= @max_lead
  }
  claim every shard in 0..@counts.size { @is_no_heavier(@lightest, shard) }

pub fn Loads.new(shard_count: ShardCount, capacity: Size, max_lead: Lead = any_lead) -> Loads {
  claim result.capacity == capacity
    and result.max_lead == max_lead
    and result.counts.size == shard_count
  claim every count in result.counts { count == 0 }

  Loads { capacity, max_lead, counts: List.filled(shard_count, Size(0)), lightest: 0 }
}

pub fn Loads.has_room(self, shard: u32) -> Bool {
  @counts[shard] < @capacity and @counts[shard] - @counts[@lightest] < @max_lead
}

pub fn Loads.is_full(self) -> Bool {
  claim result == every count in @counts { count == @capacity }

  not @has_room(@lightest)
}

// Orders shards by their loads, and then by their numbers, so that a tie always ends the same way.
pub fn Loads.is_lighter(self, shard: u32, other: u32) -> Bool {
  @counts[shard] < @counts[other] or (@counts[shard] == @counts[other] and shard < other)
}

// Counts one more edge on a shard. The searches take constant time on average, since they pass
// over the shards only twice before every shard has gained an edge.
pub fn Loads.add_edge(edit self, shard: u32) {
  proved require shard < @counts.size and @has_room(shard)
  claim @capacity == old @capacity and @max_lead == old @max_lead
  claim @counts == (old @counts).with_item_at(shard, (old @counts)[shard] + 1)

  load = @counts[shard]
  @counts[shard] += 1
  if shard != @lightest { return }

  if @counts[shard..].find(load) is some(distance) {
    @lightest += u32(distance)
  } else {
    @lightest = u32(@counts.find(load + 1) else panic("this shard has that load"))
  }
}

pub spec fn Loads.is_no_heavier(self, shard: Int, other: Int) -> Bool {
  0 <= shard < @counts.size
    and 0 <= other < @counts.size
    and (@counts[shard] < @counts[other] or (@counts[shard] == @counts[other] and shard <= other))
}
