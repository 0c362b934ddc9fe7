import ./tests/helpers/notation { place }

type OneOfThree = u32 where it < 3

test "a new shard lists its edges by old shard, and then by old position" {
  moves = from_destinations([[1, 0, 1], [], [1, 2]])
  expect moves.new_places
    == [[place(1, 0), place(0, 0), place(1, 1)], [], [place(1, 2), place(2, 0)]]
  expect moves.old_places == [[place(0, 1)], [place(0, 0), place(0, 2), place(2, 0)], [place(2, 1)]]
  expect moves.moved_count == 3
  expect moves.carry<Text>([["a", "b", "c"], [], ["d", "e"]]) == [["b"], ["a", "c", "d"], ["e"]]
}

test "each value is carried to its edge's new place" (rows: [List<OneOfThree>; 3]) {
  destinations = rows.map(row => row.map(shard => u32(shard)))
  moves = from_destinations(destinations)
  labels = List.filled_by(3, shard => List.filled_by(rows[shard].size, at => (shard, at)))
  carried = moves.carry(labels)

  expect carried.sum(row => row.size) == rows.sum(row => row.size)
  for shard, places in moves.new_places {
    expect places.map(to => to.shard) == destinations[shard]
    expect places.map(to => carried[to.shard][to.position]) == labels[shard]
  }
}
