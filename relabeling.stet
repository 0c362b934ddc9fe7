// The new shards are grown in no useful order. This labels each with an old shard's number, so that
// edges stay where they were if they can. That label is its number in the improved partition.

data Pair { new_shard: u32, old_shard: u32 }

// How many edges a new shard and an old one have in common. With many shards most pairs have none,
// and those are left out.
type Overlaps = Map<Pair, Size>
type Overlap = MapEntry<Pair, Size>

// The old shards that each new one overlaps, and the new shards that each old one does.
type OverlapIndex { old_shards: List<List<u32>>, new_shards: List<List<u32>> }

// The label of each new shard, and the new shard that has each label.
type Labeling { label_of: List<u32>, shard_with: List<u32> }
  claim @label_of.size < 1 << 32 and are_inverses(@label_of, @shard_with, @label_of.size)

// `destinations[shard][position]` is the new shard of the edge at that old place. Returns the same
// with the new shards relabeled, so that swapping two of them wouldn't keep more edges in place.
pub fn relabeled(destinations: [List<u32>]) -> List<List<u32>> {
  proved require destinations.size < 1 << 32
  claim result.size == destinations.size
  claim every shard, row in result { row.size == destinations[shard].size }
  claim no_swap_helps(result)

  overlaps = count_overlaps(destinations)
  Labeling { label_of, shard_with } = choose_labels(overlaps, destinations.size)
  rows = destinations.map(row => row.map(destination => label_of[destination]))

  prove every old_shard, row in rows {
    every label in 0..rows.size {
      row.count(to => to == label) == kept(overlaps, shard_with[label], u32(old_shard))
    }
  }

  rows
}

fn count_overlaps(destinations: [List<u32>]) -> Overlaps {
  proved require destinations.size < 1 << 32
  claim every old_shard, row in destinations {
    every new_shard: u32 {
      kept(result, new_shard, u32(old_shard)) == row.count_of(new_shard)
    }
  }

  var overlaps = Overlaps()
  for old_shard, row in destinations {
    invariant every pair, _ in overlaps { pair.old_shard < old_shard }
    invariant every done in 0..old_shard {
      every other: u32 {
        kept(overlaps, other, u32(done)) == destinations[done].count_of(other)
      }
    }

    for position, new_shard in row {
      invariant every pair, _ in overlaps { pair.old_shard <= old_shard }
      invariant every done in 0..old_shard {
        every other: u32 {
          kept(overlaps, other, u32(done)) == destinations[done].count_of(other)
        }
      }

      invariant every other: u32 {
        kept(overlaps, other, u32(old_shard)) == row[..position].count_of(other)
      }

      overlaps.get_or_insert(Pair { new_shard, old_shard: u32(old_shard) }, 0) += 1
    }
  }

  overlaps
}

// Returns a label for each new shard. A swap can only help if it gives one of the two the number of
// an old shard that it overlaps more, so no others are tried.
fn choose_labels(overlaps: Overlaps, shard_count: Size) -> Labeling {
  proved require shard_count < 1 << 32
  claim result.label_of.size == shard_count
  claim every current, shard in result.shard_with {
    every wanted, rival in result.shard_with {
      not swap_helps(overlaps, shard, u32(current), rival, u32(wanted))
    }
  }

  // Taking the largest overlaps first leaves little to undo.
  var candidates = overlaps.entry_list()
  candidates.sort_by_int(entry => -entry.value)
  var chosen = Labeling.first_guess(overlaps, candidates, shard_count)

  // That pass's later swaps may have made others worth making.
  unsettled = chosen.unsettled_shards(overlaps, candidates)
  prove chosen.is_settled_but_for(overlaps, unsettled)
  if not unsettled.is_empty() {
    chosen.settle(overlaps, OverlapIndex.of(candidates, shard_count), unsettled)
  }

  prove chosen.is_settled_but_for(overlaps, [])
  chosen
}

// Goes through the candidates once, and makes each swap that's worth making at the time.
fn Labeling.first_guess(overlaps: Overlaps, candidates: [Overlap], shard_count: Size) -> Labeling {
  proved require shard_count < 1 << 32
  claim result.label_of.size == shard_count

  in_order = List.filled_by(shard_count, shard => u32(shard))
  var guess = Labeling { label_of: in_order, shard_with: in_order }
  for candidate in candidates {
    Pair { new_shard, old_shard } = candidate.key
    if guess.should_take(overlaps, new_shard, old_shard) {
      guess.swap(new_shard, guess.shard_with[old_shard])
    }
  }

  guess
}

// Lists the new shards that should take another label, once each.
fn Labeling.unsettled_shards(self, overlaps: Overlaps, candidates: [Overlap]) -> List<u32> {
  claim every candidate in candidates {
    if @is_swap_due(overlaps, candidate.key) { result.has(candidate.key.new_shard) }
  }

  var unsettled = Set<u32>()
  for at, candidate in candidates {
    invariant every done in candidates[..at] {
      if @is_swap_due(overlaps, done.key) { unsettled.has(done.key.new_shard) }
    }

    Pair { new_shard, old_shard } = candidate.key
    if @should_take(overlaps, new_shard, old_shard) { unsettled.add(new_shard) }
  }

  unsettled.keys()
}

// Swaps until no swap helps. One can lead to another, in a chain through all the shards, so only
// the two that swapped are looked at again. Each swap keeps more edges in place, so there can't be
// more swaps than edges.
fn Labeling.settle(edit self, overlaps: Overlaps, index: OverlapIndex, take unsettled: List<u32>) {
  proved require index.covers(overlaps) and @is_settled_but_for(overlaps, unsettled)
  claim @label_of.size == old @label_of.size and @is_settled_but_for(overlaps, [])

  while unsettled.pop() is some(shard) {
    invariant @label_of.size == old @label_of.size and @is_settled_but_for(overlaps, unsettled)

    rival = @rival_for(overlaps, index, shard) else continue
    @swap(shard, rival)
    unsettled.extend([shard, rival])
  }
}

// Finds a shard whose label this one should take, or else one that should take this one's.
fn Labeling.rival_for(self, overlaps: Overlaps, index: OverlapIndex, shard: u32) -> u32? {
  proved require index.covers(overlaps)
  claim if result is none {
    every pair, _ in overlaps {
      if @is_swap_due(overlaps, pair) {
        pair.new_shard != shard and @shard_with[pair.old_shard] != shard
      }
    }
  }

  for wanted in index.old_shards[shard] {
    if @should_take(overlaps, shard, wanted) { return @shard_with[wanted] }
  }

  current = @label_of[shard]
  for rival in index.new_shards[current] {
    if @should_take(overlaps, rival, current) { return rival }
  }

  none
}

// Whether swapping for this label would keep more of the shard's own edges, and more in all.
fn Labeling.should_take(self, overlaps: Overlaps, shard: u32, wanted: u32) -> Bool {
  current = @label_of[shard]
  kept(overlaps, shard, wanted) > kept(overlaps, shard, current)
    and swap_helps(overlaps, shard, current, @shard_with[wanted], wanted)
}

fn Labeling.swap(edit self, shard: u32, rival: u32) {
  @shard_with.swap(@label_of[shard], @label_of[rival])
  @label_of.swap(shard, rival)
}

fn OverlapIndex.of(entries: [Overlap], shard_count: Size) -> OverlapIndex {
  claim every entry in entries { result.has(entry.key) }

  empty = List.filled(shard_count, List<u32>())
  var index = OverlapIndex { old_shards: empty, new_shards: empty }
  for entry in entries {
    Pair { new_shard, old_shard } = entry.key
    index.old_shards[new_shard].push(old_shard)
    index.new_shards[old_shard].push(new_shard)
  }

  index
}

// Whether more edges would stay if a shard traded its current label for its rival's.
fn swap_helps(overlaps: Overlaps, shard: u32, current: u32, rival: u32, wanted: u32) -> Bool {
  kept(overlaps, shard, wanted) + kept(overlaps, rival, current)
    > kept(overlaps, shard, current) + kept(overlaps, rival, wanted)
}

// Counts the edges that wouldn't move, if a new shard had this label.
fn kept(overlaps: Overlaps, shard: u32, label: u32) -> Size {
  overlaps.get(Pair { new_shard: shard, old_shard: label }) else 0
}

// No two shards send each other more edges than they keep.
pub spec fn no_swap_helps(destinations: [List<u32>]) -> Bool {
  every a, from_a in destinations {
    every b, from_b in destinations {
      from_a.count(to => to == b) + from_b.count(to => to == a)
        <= from_a.count(to => to == a) + from_b.count(to => to == b)
    }
  }
}

// Any swap that's still to be made involves one of these shards.
spec fn Labeling.is_settled_but_for(self, overlaps: Overlaps, unsettled: [u32]) -> Bool {
  every pair, _ in overlaps {
    if @is_swap_due(overlaps, pair) {
      unsettled.has(pair.new_shard) or unsettled.has(@shard_with[pair.old_shard])
    }
  }
}

spec fn Labeling.is_swap_due(self, overlaps: Overlaps, pair: Pair) -> Bool {
  pair.new_shard < @label_of.size
    and pair.old_shard < @label_of.size
    and @should_take(overlaps, pair.new_shard, pair.old_shard)
}

spec fn OverlapIndex.covers(self, overlaps: Overlaps) -> Bool {
  every pair, _ in overlaps { @has(pair) }
}

spec fn OverlapIndex.has(self, pair: Pair) -> Bool {
  (@old_shards.get(pair.new_shard) is some(olds) and olds.has(pair.old_shard))
    and @new_shards.get(pair.old_shard) is some(news)
    and news.has(pair.new_shard)
}

spec fn are_inverses(label_of: [u32], shard_with: [u32], count: Int) -> Bool {
  label_of.size == count
    and shard_with.size == count
    and (every shard, label in label_of { label < count and shard_with[label] == shard })
    and every label, shard in shard_with { shard < count and label_of[shard] == label }
}
