// Builds the lists by which shards exchange the values of the nodes that they share.
import ./footprint { Replica }

// For each other shard that there's anything to exchange with, the local numbers of the nodes whose
// values make up the message, in order.
pub type ExchangeLists = Map<u32, List<u32>>

// Lists one shard's mirrors, by the shard that has their master.
pub fn list_mirrors(shard: u32, masters: [Replica]) -> ExchangeLists {
  claim are_mirror_lists(result, shard, masters)

  var lists = ExchangeLists()
  for local, master in masters {
    invariant are_mirror_lists(lists, shard, masters[..local])

    if master.shard != shard { lists.get_or_insert(master.shard, []).push(u32(local)) }
  }

  lists
}

// Lists every shard's masters, by the shard that mirrors them. Each list is a translation of the
// mirrors' list, which is why the two ends agree.
pub fn list_masters(
  mirror_lists: [ExchangeLists],
  masters: [List<Replica>],
) -> List<ExchangeLists> {
  proved require mirror_lists.size == masters.size < 1 << 32
  proved require every shard, mirrors in mirror_lists {
    are_in_range(mirrors, masters.size, masters[shard].size)
  }

  claim result.size == masters.size
  claim every lists in result {
    every shard, _ in lists { shard < masters.size }
  }

  claim every shard, mirrors in mirror_lists {
    every peer, lists in result {
      correspond(mirrors, u32(peer), lists, u32(shard), masters[shard])
    }
  }

  var lists = List.filled(masters.size, ExchangeLists())
  for shard, mirrors in mirror_lists {
    invariant every list in lists {
      every done, _ in list { done < shard }
    }

    invariant every done in 0..shard {
      every peer, list in lists {
        correspond(mirror_lists[done], u32(peer), list, u32(done), masters[done])
      }
    }

    add_master_lists(edit lists, u32(shard), mirrors, masters[shard])
  }

  lists
}

// Gives each peer its end of one shard's lists.
fn add_master_lists(
  edit lists: List<ExchangeLists>,
  shard: u32,
  mirrors: ExchangeLists,
  masters: [Replica],
) {
  proved require lists.size < 1 << 32 and every list in lists { not list.has(shard) }
  proved require are_in_range(mirrors, lists.size, masters.size)
  claim lists.size == old lists.size
  claim every peer, list in lists { correspond(mirrors, u32(peer), list, shard, masters) }
  claim every peer, list in lists {
    every other: u32 {
      other == shard or list.get(other) == (old lists)[peer].get(other)
    }
  }

  for peer, locals in mirrors {
    invariant every at, list in lists {
      if _rest.has(u32(at)) {
        not list.has(shard)
      } else {
        correspond(mirrors, u32(at), list, shard, masters)
      }
    }

    lists[peer][shard] = locals.map(local => masters[local].local)
  }
}

// The lists have every mirror, once, under its master's shard, and nothing else.
pub spec fn are_mirror_lists(lists: ExchangeLists, shard: Int, masters: [Replica]) -> Bool {
  (every peer, locals in lists {
    peer != shard
      and not locals.is_empty()
      and is_ascending(locals)
      and every local in locals { local < masters.size and masters[local].shard == peer }
  })
    and every local, master in masters {
      master.shard == shard
        or (lists.get(master.shard) is some(locals) and any listed in locals { listed == local })
    }
}

spec fn are_in_range(lists: ExchangeLists, shard_count: Int, node_count: Int) -> Bool {
  every peer, locals in lists {
    peer < shard_count and every local in locals { local < node_count }
  }
}

spec fn is_ascending(locals: [u32]) -> Bool {
  every later in 0..locals.size {
    every earlier in 0..later { locals[earlier] < locals[later] }
  }
}

// Either both ends have no list, or each mirror's master is at the same place in the other's.
pub spec fn correspond(
  mirror_lists: ExchangeLists,
  peer: u32,
  master_lists: ExchangeLists,
  shard: u32,
  masters: [Replica],
) -> Bool {
  mirrors = mirror_lists.get(peer) else return not master_lists.has(shard)
  locals = master_lists.get(shard) else return false
  locals.size == mirrors.size and every at, mirror in mirrors {
    mirror < masters.size and locals[at] == masters[mirror].local
  }
}
