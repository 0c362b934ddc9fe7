type Target = u32 where it < 5

expect renumbered([[2, 2], [0], [1, 1, 0]]) == [[0, 0], [1], [2, 2, 1]]

test "the largest overlap gives way if two smaller ones keep more" {
  expect renumbered([[0, 0, 0, 1, 1], [0, 0]]) == [[1, 1, 1, 0, 0], [1, 1]]
}

fn staying(targets: [List<u32>]) -> Int {
  var count = 0
  for shard, row in targets { count += row.count(target => target == shard) }
  count
}

fn swapped(targets: [List<u32>], a: u32, b: u32) -> List<List<u32>> {
  targets.map(row => row.map(target => if target == a {
    b
  } else if target == b {
    a
  } else {
    target
  }))
}

test "the same edges stay together, and no swap keeps more in place" (rows: [List<Target>; 5]) {
  before = rows.map(row => row.map(target => u32(target)))
  after = renumbered(before)
  expect after.map(row => row.size) == before.map(row => row.size)

  var renamings = Set<(u32, u32)>()
  for shard, row in before {
    for position, target in row { renamings.add((target, after[shard][position])) }
  }

  expect renamings.all(one => renamings.all(other => (one.0 == other.0) == (one.1 == other.1)))
  for a in 0..5 {
    for b in 0..a {
      expect staying(swapped(after, u32(a), u32(b))) <= staying(after)
    }
  }
}
