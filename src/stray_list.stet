// The strays that a stream has found, grouped as its screen is told of them.
import ./days { Day }
import ./occurrence { Occurrence }

// A skip or a move. `day` is the original date.
pub data Exception { series_index: Size, day: Day, is_move: Bool }

pub spec fn Exception.is_before(self, other: Exception) -> Bool {
  @series_index < other.series_index or (@series_index == other.series_index and @day < other.day)
}

pub spec fn Exception.is_about(self, one: Occurrence) -> Bool {
  @series_index == one.series_index and @day == one.day
}

pub data Group { series_index: Size, skips: List<Day> = [], moves: List<Day> = [] }

spec fn Group.has(self, one: Exception) -> Bool {
  @series_index == one.series_index
    and if one.is_move { @moves.has(one.day) } else { @skips.has(one.day) }
}

// One of its strays, if it has any.
spec fn Group.example(self) -> Exception {
  Exception {
    series_index: @series_index,
    day: @moves.first() else @skips.first() else 0,
    is_move: not @moves.is_empty(),
  }
}

spec fn is_rising(list: [Day]) -> Bool {
  every j in 0..list.size {
    every i in 0..j { list[i] < list[j] }
  }
}

pub type StrayList { pub readonly groups: List<Group> = [] }
  // Only series with a stray are listed, in the request's order.
  claim every group in @groups { group.skips.size + group.moves.size > 0 }
  claim every j in 0..@groups.size {
    every i in 0..j { @groups[i].series_index < @groups[j].series_index }
  }

  // Each list is in date order, with no date twice.
  claim every group in @groups { is_rising(group.skips) and is_rising(group.moves) }

pub spec fn StrayList.has(self, one: Exception) -> Bool {
  any group in @groups { group.has(one) }
}

proof fn groups_have_strays(list: StrayList) {
  claim every group in list.groups {
    list.has(group.example()) and group.example().series_index == group.series_index
  }
}

pub fn StrayList.new() -> StrayList { StrayList {} }

pub fn StrayList.is_empty(self) -> Bool {
  claim result == every one: Exception { not @has(one) }

  proof groups_have_strays(self)
  @groups.is_empty()
}

pub fn StrayList.add(edit self, stray: Exception) {
  proved require every one: Exception {
    if @has(one) { one.is_before(stray) }
  }

  claim every one: Exception { @has(one) == ((old self).has(one) or one == stray) }
  claim every group in @groups { group.series_index <= stray.series_index }

  proof groups_have_strays(self)
  proof if @groups.last() is some(last) and last.series_index == stray.series_index {
    days_are_earlier(last, stray)
  }

  if @groups.last()?.series_index != stray.series_index {
    @groups.push(Group { series_index: stray.series_index })
  }

  edit group = @groups[@groups.size - 1]
  if stray.is_move { group.moves.push(stray.day) } else { group.skips.push(stray.day) }
}

proof fn days_are_earlier(group: Group, stray: Exception) {
  require group.series_index == stray.series_index
  require every one: Exception {
    if group.has(one) { one.is_before(stray) }
  }

  claim every day in group.skips { day < stray.day } by {
    prove group.has(Exception { series_index: group.series_index, day, is_move: false })
  }

  claim every day in group.moves { day < stray.day } by {
    prove group.has(Exception { series_index: group.series_index, day, is_move: true })
  }
}
