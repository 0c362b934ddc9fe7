// Numbers the new shards so that edges stay where they were, if they can.

// For a new shard and an old one, how many edges they have in common. With many shards most pairs
// have none, and those are left out.
type Overlaps = Map<(u32, u32), Size>

// The old shards that each new one overlaps, and the new shards that each old one does.
type OverlapIndex { numbers_for: List<List<u32>>, shards_for: List<List<u32>> }

// The number that each new shard has, and the shard that holds each number.
type Numbering { numbers: List<u32>, holders: List<u32> }
  claim @numbers.size < 1 << 32 and are_inverses(@numbers, @holders, @numbers.size)

// `targets[shard][position]` is the new shard of the edge at that old place. Returns the same with
// the new shards renumbered, so that swapping two of them wouldn't keep more edges in place.
pub fn renumbered(targets: [List<u32>]) -> List<List<u32>> {
  proved require targets.size < 1 << 32
  claim result.size == targets.size
  claim every shard, row in result { row.size == targets[shard].size }
  claim no_swap_helps(result)

  overlaps = count_overlaps(targets)
  Numbering { numbers, holders } = choose_numbers(overlaps, targets.size)
  rows = targets.map(row => row.map(target => numbers[target]))

  prove every shard, row in rows {
    every number in 0..rows.size {
      row.count(target => target == number) == kept(overlaps, holders[number], u32(shard))
    }
  }

  rows
}

fn count_overlaps(targets: [List<u32>]) -> Overlaps {
  proved require targets.size < 1 << 32
  claim every shard, row in targets {
    every target: u32 { kept(result, target, u32(shard)) == row.count_of(target) }
  }

  var overlaps = Overlaps()
  for shard, row in targets {
    invariant every key, _ in overlaps { key.1 < shard }
    invariant every done in 0..shard {
      every target: u32 {
        kept(overlaps, target, u32(done)) == targets[done].count_of(target)
      }
    }

    for position, target in row {
      invariant every key, _ in overlaps { key.1 <= shard }
      invariant every done in 0..shard {
        every other: u32 {
          kept(overlaps, other, u32(done)) == targets[done].count_of(other)
        }
      }

      invariant every other: u32 {
        kept(overlaps, other, u32(shard)) == row[..position].count_of(other)
      }

      overlaps.get_or_insert((target, u32(shard)), 0) += 1
    }
  }

  overlaps
}

// Returns a number for each new shard. A swap can only help if it gives one of the two the number
// of an old shard that it overlaps more, so no others are tried.
fn choose_numbers(overlaps: Overlaps, shard_count: Size) -> Numbering {
  proved require shard_count < 1 << 32
  claim result.numbers.size == shard_count
  claim every held, shard in result.holders {
    every wanted, rival in result.holders {
      not swap_helps(overlaps, shard, u32(held), rival, u32(wanted))
    }
  }

  numbers = List.filled_by(shard_count, shard => u32(shard))
  var chosen = Numbering { numbers, holders: numbers }

  // Taking the largest overlaps first leaves little to undo.
  var candidates = overlaps.entry_list()
  candidates.sort_by_int(entry => -entry.value)
  for candidate in candidates {
    (shard, wanted) = candidate.key
    if chosen.should_take(overlaps, shard, wanted) { chosen.swap(shard, chosen.holders[wanted]) }
  }

  // That pass's later swaps may have made others worth making.
  var unsettled = Set<u32>()
  for at, candidate in candidates {
    invariant every done in candidates[..at] {
      if chosen.is_swap_due(overlaps, done.key) { unsettled.has(done.key.0) }
    }

    (shard, wanted) = candidate.key
    if chosen.should_take(overlaps, shard, wanted) { unsettled.add(shard) }
  }

  prove chosen.is_settled_but_for(overlaps, unsettled.keys())
  if not unsettled.is_empty() {
    chosen.settle(overlaps, OverlapIndex.of(candidates, shard_count), unsettled.keys())
  }

  prove chosen.is_settled_but_for(overlaps, [])
  chosen
}

// Swaps until no swap helps. One can lead to another, in a chain through all the shards, so only
// the two that swapped are looked at again. Each swap keeps more edges in place, so there can't be
// more swaps than edges.
fn Numbering.settle(edit self, overlaps: Overlaps, index: OverlapIndex, take unsettled: List<u32>) {
  proved require index.covers(overlaps) and @is_settled_but_for(overlaps, unsettled)
  claim @numbers.size == old @numbers.size and @is_settled_but_for(overlaps, [])

  while unsettled.pop() is some(shard) {
    invariant @numbers.size == old @numbers.size and @is_settled_but_for(overlaps, unsettled)

    rival = @rival_for(overlaps, index, shard) else continue
    @swap(shard, rival)
    unsettled.extend([shard, rival])
  }
}

// Finds a shard whose number this one should take, or else one that should take this one's.
fn Numbering.rival_for(self, overlaps: Overlaps, index: OverlapIndex, shard: u32) -> u32? {
  proved require index.covers(overlaps)
  claim if result is none {
    every key, _ in overlaps {
      if @is_swap_due(overlaps, key) { key.0 != shard and @holders[key.1] != shard }
    }
  }

  for wanted in index.numbers_for[shard] {
    if @should_take(overlaps, shard, wanted) { return @holders[wanted] }
  }

  held = @numbers[shard]
  for rival in index.shards_for[held] {
    if @should_take(overlaps, rival, held) { return rival }
  }

  none
}

// Whether swapping for this number would keep more of the shard's own edges, and more in all.
fn Numbering.should_take(self, overlaps: Overlaps, shard: u32, wanted: u32) -> Bool {
  held = @numbers[shard]
  kept(overlaps, shard, wanted) > kept(overlaps, shard, held)
    and swap_helps(overlaps, shard, held, @holders[wanted], wanted)
}

fn Numbering.swap(edit self, shard: u32, rival: u32) {
  @holders.swap(@numbers[shard], @numbers[rival])
  @numbers.swap(shard, rival)
}

fn OverlapIndex.of(entries: [MapEntry<(u32, u32), Size>], shard_count: Size) -> OverlapIndex {
  claim every entry in entries { result.has(entry.key.0, entry.key.1) }

  empty = List.filled(shard_count, List<u32>())
  var index = OverlapIndex { numbers_for: empty, shards_for: empty }
  for entry in entries {
    (shard, number) = entry.key
    index.numbers_for[shard].push(number)
    index.shards_for[number].push(shard)
  }

  index
}

// Whether more edges would stay if a shard traded the number that it holds for its rival's.
fn swap_helps(overlaps: Overlaps, shard: u32, held: u32, rival: u32, wanted: u32) -> Bool {
  kept(overlaps, shard, wanted) + kept(overlaps, rival, held)
    > kept(overlaps, shard, held) + kept(overlaps, rival, wanted)
}

// Counts the edges that wouldn't move, if a new shard had this number.
fn kept(overlaps: Overlaps, shard: u32, number: u32) -> Size {
  overlaps.get((shard, number)) else 0
}

// No two shards send each other more edges than they keep.
pub spec fn no_swap_helps(targets: [List<u32>]) -> Bool {
  every a, from_a in targets {
    every b, from_b in targets {
      from_a.count(target => target == b) + from_b.count(target => target == a)
        <= from_a.count(target => target == a) + from_b.count(target => target == b)
    }
  }
}

// Any swap that's still to be made involves one of these shards.
spec fn Numbering.is_settled_but_for(self, overlaps: Overlaps, unsettled: [u32]) -> Bool {
  every key, _ in overlaps {
    if @is_swap_due(overlaps, key) { unsettled.has(key.0) or unsettled.has(@holders[key.1]) }
  }
}

spec fn Numbering.is_swap_due(self, overlaps: Overlaps, key: (u32, u32)) -> Bool {
  key.0 < @numbers.size and key.1 < @numbers.size and @should_take(overlaps, key.0, key.1)
}

spec fn OverlapIndex.covers(self, overlaps: Overlaps) -> Bool {
  every key, _ in overlaps { @has(key.0, key.1) }
}

spec fn OverlapIndex.has(self, shard: u32, number: u32) -> Bool {
  (@numbers_for.get(shard) is some(numbers) and numbers.has(number))
    and @shards_for.get(number) is some(shards)
    and shards.has(shard)
}

spec fn are_inverses(numbers: [u32], holders: [u32], count: Int) -> Bool {
  numbers.size == count
    and holders.size == count
    and (every shard, number in numbers { number < count and holders[number] == shard })
    and every number, shard in holders { shard < count and numbers[shard] == number }
}
