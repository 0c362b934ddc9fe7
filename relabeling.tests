type OneOfFive = u32 where it < 5

expect relabeled([[2, 2], [0], [1, 1, 0]]) == [[0, 0], [1], [2, 2, 1]]

test "the largest overlap gives way if two smaller ones keep more" {
  expect relabeled([[0, 0, 0, 1, 1], [0, 0]]) == [[1, 1, 1, 0, 0], [1, 1]]
}

fn staying(destinations: [List<u32>]) -> Int {
  var count = 0
  for shard, row in destinations { count += row.count(label => label == shard) }
  count
}

fn swapped(destinations: [List<u32>], a: u32, b: u32) -> List<List<u32>> {
  destinations.map(row => row.map(label => if label == a {
    b
  } else if label == b {
    a
  } else {
    label
  }))
}

test "the same edges stay together, and no swap keeps more in place" (rows: [List<OneOfFive>; 5]) {
  before = rows.map(row => row.map(label => u32(label)))
  after = relabeled(before)
  expect after.map(row => row.size) == before.map(row => row.size)

  var renamings = Set<(u32, u32)>()
  for shard, row in before {
    for position, label in row { renamings.add((label, after[shard][position])) }
  }

  expect renamings.all(one => renamings.all(other => (one.0 == other.0) == (one.1 == other.1)))
  for a in 0..5 {
    for b in 0..a {
      expect staying(swapped(after, u32(a), u32(b))) <= staying(after)
    }
  }
}
