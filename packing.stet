// Decides how many edges each new shard gets, so that few connected components have to be cut.
import sorted { SortedSet }

// The fewest and the most edges that a shard may have.
pub data Bounds { least: Size, most: Size }

// The components are laid end to end in this order, and each shard takes the next `loads[shard]`
// edges.
pub data Plan { order: List<Size>, loads: List<Size> }

// A shard starts with the rest of a component that was cut, or else the largest, and then takes the
// largest that fit. It only cuts another if it would have too few edges otherwise.
pub fn plan(component_sizes: [Size], shard_count: Size, bounds: Bounds) -> Plan {
  require shard_count * bounds.least <= component_sizes.sum() <= shard_count * bounds.most

  var waiting = SortedSet<(Int, Int)>.new()
  for component, size in component_sizes { _ = waiting.add((size, component)) }

  var order = List<Size>(), loads = List<Size>()
  var edges_left = component_sizes.sum(), overflow = 0
  for later_shards in reverse 0..shard_count {
    // The later shards have to be able to stay within the bounds too.
    least = max(bounds.least, edges_left - later_shards * bounds.most)
    most = min(bounds.most, edges_left - later_shards * bounds.least)

    var load = overflow
    while load < most {
      fitting = waiting.iter().less_than((most - load + 1, 0)).descending().first()
      if load > 0 and load >= least and fitting is none { break }

      largest = waiting.last() else panic("the edges that are left are in some component")
      (size, component) = if load == 0 { largest } else { fitting else largest }
      _ = waiting.remove((size, component))
      order.push(component)
      load += size
    }

    overflow = max(load - most, 0)
    loads.push(load - overflow)
    edges_left -= load - overflow
  }

  Plan { order, loads }
}
