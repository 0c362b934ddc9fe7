// Numbers the new shards so that edges stay where they were, if they can.

// For a new shard and an old one, how many edges they have in common. With many shards most pairs
// have none, and those are left out.
type Overlaps = Map<(u32, u32), Size>

// `targets[shard][position]` is the new shard of the edge at that old place. Returns the same with
// the new shards renumbered, so that swapping two of them wouldn't keep more edges in place.
pub fn renumbered(targets: [List<u32>]) -> List<List<u32>> {
  proved require targets.size < 1 << 32
  claim result.size == targets.size
  claim every shard, row in result { row.size == targets[shard].size }
  claim no_swap_helps(result)

  overlaps = count_overlaps(targets)
  (numbers, holders) = choose_numbers(overlaps, targets.size)
  rows = targets.map(row => row.map(target => numbers[target]))

  prove every shard, row in rows {
    every number in 0..rows.size {
      row.count(target => target == number) == kept(overlaps, holders[number], u32(shard))
    }
  }

  rows
}

fn count_overlaps(targets: [List<u32>]) -> Overlaps {
  proved require targets.size < 1 << 32
  claim every shard, row in targets {
    every target: u32 { kept(result, target, u32(shard)) == row.count_of(target) }
  }

  var overlaps = Overlaps()
  for shard, row in targets {
    invariant every key, _ in overlaps { key.1 < shard }
    invariant every done in 0..shard {
      every target: u32 {
        kept(overlaps, target, u32(done)) == targets[done].count_of(target)
      }
    }

    for position, target in row {
      invariant every key, _ in overlaps { key.1 <= shard }
      invariant every done in 0..shard {
        every other: u32 {
          kept(overlaps, other, u32(done)) == targets[done].count_of(other)
        }
      }

      invariant every other: u32 {
        kept(overlaps, other, u32(shard)) == row[..position].count_of(other)
      }

      overlaps.get_or_insert((target, u32(shard)), 0) += 1
    }
  }

  overlaps
}

// Returns a number for each new shard, and the shard that holds each number. A swap can only help
// if it gives one of the two the number of an old shard that it overlaps, so no others are tried.
// Each keeps more edges, so this ends.
fn choose_numbers(overlaps: Overlaps, shard_count: Size) -> (List<u32>, List<u32>) {
  proved require shard_count < 1 << 32
  claim are_inverses(result.0, result.1, shard_count)
  claim every held, shard in result.1 {
    every wanted, rival in result.1 {
      not swap_helps(overlaps, shard, u32(held), rival, u32(wanted))
    }
  }

  var numbers = List.filled_by(shard_count, shard => u32(shard))
  var holders = copy numbers

  // Taking the largest overlaps first leaves little for later passes to undo.
  var candidates = overlaps.entry_list()
  candidates.sort_by_int(entry => -entry.value)

  loop {
    var has_swapped = false
    for at, candidate in candidates {
      invariant has_swapped or every done in candidates[..at] {
        done.key.0 < shard_count
          and done.key.1 < shard_count
          and not swap_helps(
            overlaps,
            done.key.0,
            numbers[done.key.0],
            holders[done.key.1],
            done.key.1,
          )
      }

      (shard, wanted) = candidate.key
      rival = holders[wanted]
      held = numbers[shard]
      if swap_helps(overlaps, shard, held, rival, wanted) {
        numbers.swap(shard, rival)
        holders.swap(held, wanted)
        has_swapped = true
      }
    }

    if not has_swapped { return (numbers, holders) }
  }
}

// Whether more edges would stay if a shard traded the number that it holds for its rival's.
fn swap_helps(overlaps: Overlaps, shard: u32, held: u32, rival: u32, wanted: u32) -> Bool {
  kept(overlaps, shard, wanted) + kept(overlaps, rival, held)
    > kept(overlaps, shard, held) + kept(overlaps, rival, wanted)
}

// Counts the edges that wouldn't move, if a new shard had this number.
fn kept(overlaps: Overlaps, shard: u32, number: u32) -> Size {
  overlaps.get((shard, number)) else 0
}

// No two shards send each other more edges than they keep.
pub spec fn no_swap_helps(targets: [List<u32>]) -> Bool {
  every a, from_a in targets {
    every b, from_b in targets {
      from_a.count(target => target == b) + from_b.count(target => target == a)
        <= from_a.count(target => target == a) + from_b.count(target => target == b)
    }
  }
}

spec fn are_inverses(numbers: [u32], holders: [u32], count: Int) -> Bool {
  numbers.size == count
    and holders.size == count
    and (every shard, number in numbers { number < count and holders[number] == shard })
    and every number, shard in holders { shard < count and numbers[shard] == number }
}
