// Builds the lists by which shards exchange the values of the nodes that they share.
import ./footprint { Replica }

// For each other shard that there's anything to exchange with, the local numbers of the nodes whose
// values make up the message, in order.
pub type ExchangeLists = Map<u32, List<u32>>

// Lists one shard's mirrors, by the shard that has their master.
pub fn list_mirrors(shard: u32, masters: [Replica]) -> ExchangeLists {
  var lists = ExchangeLists()
  for local, master in masters {
    if master.shard != shard { lists.get_or_insert(master.shard, []).push(u32(local)) }
  }

  lists
}

// Lists every shard's masters, by the shard that mirrors them. Each list is a translation of the
// mirrors' list, which is why the two ends agree.
pub fn list_masters(
  mirror_lists: [ExchangeLists],
  masters: [List<Replica>],
) -> List<ExchangeLists> {
  var lists = List.filled(masters.size, ExchangeLists())
  for shard, mirrors in mirror_lists {
    for peer, locals in mirrors {
      lists[peer][u32(shard)] = locals.map(local => masters[shard][local].local)
    }
  }

  lists
}
