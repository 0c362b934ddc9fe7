// Numbers the new shards so that edges stay where they were, if they can.

// For a new shard and an old one, how many edges they have in common. With many shards most pairs
// have none, and those are left out.
type Overlaps = Map<(u32, u32), Int>

// `targets[shard][position]` is the new shard of the edge at that old place. Returns the same with
// the new shards renumbered, so that swapping two of them wouldn't keep more edges in place.
pub fn renumbered(targets: [List<u32>]) -> List<List<u32>> {
  numbers = choose_numbers(count_overlaps(targets), targets.size)
  targets.map(row => row.map(target => numbers[target]))
}

fn count_overlaps(targets: [List<u32>]) -> Overlaps {
  var overlaps = Overlaps()
  for shard, row in targets {
    for target in row { overlaps.increment((target, u32(shard))) }
  }

  overlaps
}

// Returns a number for each new shard. A swap can only help if it gives one of the two the number
// of an old shard that it overlaps, so no others are tried. Each keeps more edges, so this ends.
fn choose_numbers(overlaps: Overlaps, shard_count: Size) -> List<u32> {
  var numbers = List.filled_by(shard_count, shard => u32(shard))
  var holders = copy numbers

  // Taking the largest overlaps first leaves little for later passes to undo.
  var candidates = overlaps.entry_list()
  candidates.sort_by_int(entry => -entry.value)

  loop {
    var has_swapped = false
    for candidate in candidates {
      (shard, wanted) = candidate.key
      rival = holders[wanted]
      held = numbers[shard]
      if kept(overlaps, shard, wanted) + kept(overlaps, rival, held)
          > kept(overlaps, shard, held) + kept(overlaps, rival, wanted) {
        numbers.swap(shard, rival)
        holders.swap(held, wanted)
        has_swapped = true
      }
    }

    if not has_swapped { return numbers }
  }
}

// Counts the edges that wouldn't move, if a new shard had this number.
fn kept(overlaps: Overlaps, shard: u32, number: u32) -> Int { overlaps.get((shard, number)) else 0 }
