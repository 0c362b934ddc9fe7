type UpToNine = Int where 1 <= it <= 9
type Margin = Int where 0 <= it <= 4

test "the largest components that fit are packed together" {
  expect plan([1, 2, 3, 4, 5], 3, Bounds { least: 5, most: 5 })
    == Plan { order: [4, 3, 0, 2, 1], loads: [5, 5, 5] }
}

test "a shard stops short rather than cut a component, if the bounds allow" {
  expect plan([3, 3, 3], 3, Bounds { least: 2, most: 4 }).loads == [3, 3, 3]
  expect plan([3, 3, 3], 2, Bounds { least: 4, most: 5 }).loads == [5, 4]
}

test "a component that has to be cut goes first, on as few shards as it can" {
  expect plan([1, 20, 1], 4, Bounds { least: 0, most: 10 })
    == Plan { order: [1, 2, 0], loads: [10, 10, 2, 0] }
}

test "a plan has every component once, and keeps the bounds" (
  sizes: List<UpToNine>,
  count: UpToNine,
  below: Margin,
  above: Margin,
) {
  total = sizes.sum()
  bounds = Bounds { least: max(total / count - below, 0), most: total.ceil_div(count) + above }
  made = plan(sizes.map(size => Size(size)), count, bounds)
  expect made.order.sorted() == List.filled_by(sizes.size, component => Size(component))
  expect made.loads.size == count and made.loads.sum() == total
  expect made.loads.all(load => bounds.least <= load <= bounds.most)
}
