// Numbers a call's series in the order of their names, which is how ties are broken.
import ./series { Series }

// A name's rank is how many of the call's series have an earlier name, by their UTF-8 bytes.
pub fn of_name(all_series: [Series], name: Str) -> Size { all_series.count(one => one.name < name) }

pub spec fn are_right(ranks: [Size], all_series: [Series]) -> Bool {
  opaque

  ranks.size == all_series.size
    and all_series.all_distinct(one => one.name)
    and every i, one in all_series { ranks[i] == of_name(all_series, one.name) }
}

pub fn of_all(all_series: [Series]) -> List<Size> {
  proved require all_series.all_distinct(one => one.name)
  claim never panics
  claim result.size == all_series.size and are_right(result, all_series)

  by_name = List.filled_by(all_series.size, i => i).sorted_by(i => all_series[i].name[..])
  var ranks = List.filled(all_series.size, Size(0))
  for rank, i in by_name {
    invariant every done in by_name[..rank] {
      ranks[done] == of_name(all_series, all_series[done].name)
    }

    proof sorting_gives_the_rank(all_series, by_name, rank)
    ranks[i] = rank
  }

  ranks
}

proof fn sorting_gives_the_rank(all_series: [Series], by_name: [Int], rank: Size) {
  spec positions = range_list(0, all_series.size)

  require is_permutation(by_name, positions), rank < by_name.size
  require all_series.all_distinct(one => one.name)
  require every j in 0..by_name.size {
    every i in 0..j { all_series[by_name[i]].name <= all_series[by_name[j]].name }
  }

  claim rank == of_name(all_series, all_series[by_name[rank]].name)

  name = all_series[by_name[rank]].name
  prove by_name[..rank].count(i => all_series[i].name < name) == rank
  prove by_name[rank..].count(i => all_series[i].name < name) == 0
}

// Ranks compare just as their names do.
pub proof fn are_in_order_of_name(ranks: [Size], all_series: [Series], a: Size, b: Size) {
  require are_right(ranks, all_series), a < all_series.size, b < all_series.size
  claim ranks.size == all_series.size
  claim (ranks[a] < ranks[b]) == (all_series[a].name < all_series[b].name)
  claim (ranks[a] == ranks[b]) == (a == b)
}
