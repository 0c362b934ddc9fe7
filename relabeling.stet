// The new shards are grown in no useful order. This labels each with an old shard's number, so that
// edges stay where they were if they can. That label is its number in the improved partition.

// For a new shard and an old one, how many edges they have in common. With many shards most pairs
// have none, and those are left out.
type Overlaps = Map<(u32, u32), Size>

// The old shards that each new one overlaps, and the new shards that each old one does.
type OverlapIndex { labels_for: List<List<u32>>, shards_for: List<List<u32>> }

// The label of each new shard, and the new shard that has each label.
type Labeling { label_of: List<u32>, shard_with: List<u32> }
  claim @label_of.size < 1 << 32 and are_inverses(@label_of, @shard_with, @label_of.size)

// `destinations[shard][position]` is the new shard of the edge at that old place. Returns the same
// with the new shards relabeled, so that swapping two of them wouldn't keep more edges in place.
pub fn relabeled(destinations: [List<u32>]) -> List<List<u32>> {
  proved require destinations.size < 1 << 32
  claim result.size == destinations.size
  claim every shard, row in result { row.size == destinations[shard].size }
  claim no_swap_helps(result)

  overlaps = count_overlaps(destinations)
  Labeling { label_of, shard_with } = choose_labels(overlaps, destinations.size)
  rows = destinations.map(row => row.map(destination => label_of[destination]))

  prove every shard, row in rows {
    every label in 0..rows.size {
      row.count(destination => destination == label)
        == kept(overlaps, shard_with[label], u32(shard))
    }
  }

  rows
}

fn count_overlaps(destinations: [List<u32>]) -> Overlaps {
  proved require destinations.size < 1 << 32
  claim every shard, row in destinations {
    every destination: u32 {
      kept(result, destination, u32(shard)) == row.count_of(destination)
    }
  }

  var overlaps = Overlaps()
  for shard, row in destinations {
    invariant every key, _ in overlaps { key.1 < shard }
    invariant every done in 0..shard {
      every destination: u32 {
        kept(overlaps, destination, u32(done)) == destinations[done].count_of(destination)
      }
    }

    for position, destination in row {
      invariant every key, _ in overlaps { key.1 <= shard }
      invariant every done in 0..shard {
        every other: u32 {
          kept(overlaps, other, u32(done)) == destinations[done].count_of(other)
        }
      }

      invariant every other: u32 {
        kept(overlaps, other, u32(shard)) == row[..position].count_of(other)
      }

      overlaps.get_or_insert((destination, u32(shard)), 0) += 1
    }
  }

  overlaps
}

// Returns a label for each new shard. A swap can only help if it gives one of the two the label
// of an old shard that it overlaps more, so no others are tried.
fn choose_labels(overlaps: Overlaps, shard_count: Size) -> Labeling {
  proved require shard_count < 1 << 32
  claim result.label_of.size == shard_count
  claim every current, shard in result.shard_with {
    every wanted, rival in result.shard_with {
      not swap_helps(overlaps, shard, u32(current), rival, u32(wanted))
    }
  }

  label_of = List.filled_by(shard_count, shard => u32(shard))
  var chosen = Labeling { label_of, shard_with: label_of }

  // Taking the largest overlaps first leaves little to undo.
  var candidates = overlaps.entry_list()
  candidates.sort_by_int(entry => -entry.value)
  for candidate in candidates {
    (shard, wanted) = candidate.key
    if chosen.should_take(overlaps, shard, wanted) { chosen.swap(shard, chosen.shard_with[wanted]) }
  }

  // That pass's later swaps may have made others worth making.
  var unsettled = Set<u32>()
  for at, candidate in candidates {
    invariant every done in candidates[..at] {
      if chosen.is_swap_due(overlaps, done.key) { unsettled.has(done.key.0) }
    }

    (shard, wanted) = candidate.key
    if chosen.should_take(overlaps, shard, wanted) { unsettled.add(shard) }
  }

  prove chosen.is_settled_but_for(overlaps, unsettled.keys())
  if not unsettled.is_empty() {
    chosen.settle(overlaps, OverlapIndex.of(candidates, shard_count), unsettled.keys())
  }

  prove chosen.is_settled_but_for(overlaps, [])
  chosen
}

// Swaps until no swap helps. One can lead to another, in a chain through all the shards, so only
// the two that swapped are looked at again. Each swap keeps more edges in place, so there can't be
// more swaps than edges.
fn Labeling.settle(edit self, overlaps: Overlaps, index: OverlapIndex, take unsettled: List<u32>) {
  proved require index.covers(overlaps) and @is_settled_but_for(overlaps, unsettled)
  claim @label_of.size == old @label_of.size and @is_settled_but_for(overlaps, [])

  while unsettled.pop() is some(shard) {
    invariant @label_of.size == old @label_of.size and @is_settled_but_for(overlaps, unsettled)

    rival = @rival_for(overlaps, index, shard) else continue
    @swap(shard, rival)
    unsettled.extend([shard, rival])
  }
}

// Finds a shard whose label this one should take, or else one that should take this one's.
fn Labeling.rival_for(self, overlaps: Overlaps, index: OverlapIndex, shard: u32) -> u32? {
  proved require index.covers(overlaps)
  claim if result is none {
    every key, _ in overlaps {
      if @is_swap_due(overlaps, key) { key.0 != shard and @shard_with[key.1] != shard }
    }
  }

  for wanted in index.labels_for[shard] {
    if @should_take(overlaps, shard, wanted) { return @shard_with[wanted] }
  }

  current = @label_of[shard]
  for rival in index.shards_for[current] {
    if @should_take(overlaps, rival, current) { return rival }
  }

  none
}

// Whether swapping for this label would keep more of the shard's own edges, and more in all.
fn Labeling.should_take(self, overlaps: Overlaps, shard: u32, wanted: u32) -> Bool {
  current = @label_of[shard]
  kept(overlaps, shard, wanted) > kept(overlaps, shard, current)
    and swap_helps(overlaps, shard, current, @shard_with[wanted], wanted)
}

fn Labeling.swap(edit self, shard: u32, rival: u32) {
  @shard_with.swap(@label_of[shard], @label_of[rival])
  @label_of.swap(shard, rival)
}

fn OverlapIndex.of(entries: [MapEntry<(u32, u32), Size>], shard_count: Size) -> OverlapIndex {
  claim every entry in entries { result.has(entry.key.0, entry.key.1) }

  empty = List.filled(shard_count, List<u32>())
  var index = OverlapIndex { labels_for: empty, shards_for: empty }
  for entry in entries {
    (shard, label) = entry.key
    index.labels_for[shard].push(label)
    index.shards_for[label].push(shard)
  }

  index
}

// Whether more edges would stay if a shard traded its current label for its rival's.
fn swap_helps(overlaps: Overlaps, shard: u32, current: u32, rival: u32, wanted: u32) -> Bool {
  kept(overlaps, shard, wanted) + kept(overlaps, rival, current)
    > kept(overlaps, shard, current) + kept(overlaps, rival, wanted)
}

// Counts the edges that wouldn't move, if a new shard had this label.
fn kept(overlaps: Overlaps, shard: u32, label: u32) -> Size { overlaps.get((shard, label)) else 0 }

// No two shards send each other more edges than they keep.
pub spec fn no_swap_helps(destinations: [List<u32>]) -> Bool {
  every a, from_a in destinations {
    every b, from_b in destinations {
      from_a.count(destination => destination == b) + from_b.count(destination => destination == a)
        <= from_a.count(destination => destination == a)
          + from_b.count(destination => destination == b)
    }
  }
}

// Any swap that's still to be made involves one of these shards.
spec fn Labeling.is_settled_but_for(self, overlaps: Overlaps, unsettled: [u32]) -> Bool {
  every key, _ in overlaps {
    if @is_swap_due(overlaps, key) { unsettled.has(key.0) or unsettled.has(@shard_with[key.1]) }
  }
}

spec fn Labeling.is_swap_due(self, overlaps: Overlaps, key: (u32, u32)) -> Bool {
  key.0 < @label_of.size and key.1 < @label_of.size and @should_take(overlaps, key.0, key.1)
}

spec fn OverlapIndex.covers(self, overlaps: Overlaps) -> Bool {
  every key, _ in overlaps { @has(key.0, key.1) }
}

spec fn OverlapIndex.has(self, shard: u32, label: u32) -> Bool {
  (@labels_for.get(shard) is some(labels) and labels.has(label))
    and @shards_for.get(label) is some(shards)
    and shards.has(shard)
}

spec fn are_inverses(label_of: [u32], shard_with: [u32], count: Int) -> Bool {
  label_of.size == count
    and shard_with.size == count
    and (every shard, label in label_of { label < count and shard_with[label] == shard })
    and every label, shard in shard_with { shard < count and label_of[shard] == label }
}
