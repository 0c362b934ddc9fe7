// Chooses the shard for an edge. The rule follows HDRF ("high-degree replicated first", Petroni and
// others, 2015), but has no score for balance. That's left to which shards have room.
import ./footprint { Footprint }
import ./loads { Loads }

// Returns the shard with room that has the best `fit`, and of those the one with the fewest edges.
// It only looks at the endpoints' own shards and the lightest, so a quiet node costs little however
// many there are.
pub fn choose_shard(loads: Loads, source: Footprint, target: Footprint) -> u32 {
  proved require not loads.is_full()
  proved require is_within(source, loads) and is_within(target, loads)
  claim result < loads.counts.size and loads.has_room(result)
  claim every other in 0..loads.counts.size {
    if loads.has_room(u32(other)) {
      fit(source, target, other) < fit(source, target, result)
        or (fit(source, target, other) == fit(source, target, result)
          and loads.is_no_heavier(result, other))
    }
  }

  if lightest_shared(loads, source, target) is some(shard) { return shard }

  holder = if source.degree < target.degree {
    lightest_holder(loads, source) else lightest_holder(loads, target)
  } else if target.degree < source.degree {
    lightest_holder(loads, target) else lightest_holder(loads, source)
  } else {
    lighter_of(loads, lightest_holder(loads, source), lightest_holder(loads, target))
  }

  holder else loads.lightest
}

// Returns the lightest shard that has room and holds both nodes.
fn lightest_shared(loads: Loads, first: Footprint, second: Footprint) -> u32? {
  proved require is_within(first, loads) and is_within(second, loads)

  // Two giant hubs share nearly every shard, so this often saves a pass over all of them.
  if first.local_on(loads.lightest) is not none and second.local_on(loads.lightest) is not none {
    return loads.lightest
  }

  if first.replicas.size <= second.replicas.size {
    lightest_holder_where(loads, first, shard => second.local_on(shard) is not none)
  } else {
    lightest_holder_where(loads, second, shard => first.local_on(shard) is not none)
  }
}

// Returns the lightest shard that has room and holds the node.
fn lightest_holder(loads: Loads, node: Footprint) -> u32? {
  proved require is_within(node, loads)

  // A giant hub is on nearly every shard, so this usually saves a pass over all of them.
  if node.local_on(loads.lightest) is not none { return loads.lightest }
  lightest_holder_where(loads, node, _ => true)
}

fn lightest_holder_where(loads: Loads, node: Footprint, is_wanted: fn(u32) -> Bool) -> u32? {
  proved require is_within(node, loads)
  claim if result is some(shard) {
    node.is_on(shard) and loads.has_room(shard) and is_wanted(shard)
  }

  claim every replica in node.replicas {
    if loads.has_room(replica.shard) and is_wanted(replica.shard) {
      result is some(shard) and loads.is_no_heavier(shard, replica.shard)
    }
  }

  var best: u32? = none
  for replica in node.replicas {
    shard = replica.shard
    if not loads.has_room(shard) { continue }
    if best is some(other) and loads.is_lighter(other, shard) { continue }
    if is_wanted(shard) { best = shard }
  }

  best
}

fn lighter_of(loads: Loads, first: u32?, second: u32?) -> u32? {
  one = first else return second
  other = second else return first
  if loads.is_lighter(one, other) { one } else { other }
}

// How well a shard suits an edge, where more is better.
pub spec fn fit(source: Footprint, target: Footprint, shard: Int) -> Int {
  match (source.is_on(shard), target.is_on(shard)) {
    (true, true) => 3
    (true, false) => if source.degree <= target.degree { 2 } else { 1 }
    (false, true) => if target.degree <= source.degree { 2 } else { 1 }
    (false, false) => 0
  }
}

pub spec fn is_within(node: Footprint, loads: Loads) -> Bool {
  every replica in node.replicas { replica.shard < loads.counts.size }
}
