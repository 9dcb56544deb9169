// Restates what series_spec says of a series in terms of its list of parts.
part of expansion

proof fn days_of_part(series: Series, parts: [Part], part_index: Size) {
  require series.has_parts(parts), part_index < parts.size
  claim every day: Day {
    (parts[part_index].from <= day) == (part_index <= series_spec.part_on(series, day))
  }

  claim every day: Day {
    (parts.get(part_index + 1) is some(next) and next.from <= day)
      == (part_index < series_spec.part_on(series, day))
  }

  part_lasts_until_the_next(series, parts, part_index)
  if part_index + 1 < parts.size { part_lasts_until_the_next(series, parts, part_index + 1) }
}

proof fn regular_occurrences_of_part(
  series: Series,
  parts: [Part],
  part_index: Size,
  scope: Scope,
) {
  require series.has_parts(parts), part_index < parts.size
  claim every one: Occurrence {
    if series_spec.part_on(series, one.day) == part_index {
      is_regular(series, scope, one)
        == (parts[part_index].schedule(scope.calendar.working_days).gives(one.day)
          and not is_skipped(series, one.day)
          and not is_moved(series, one.day)
          and scope.calendar.lands_in(parts[part_index].slot, parts[part_index].if_closed, one)
          and is_asked_for(scope, one)
          and is_still_to_come(scope, one))
    }
  }

  part_has_its_dates(series, parts, part_index, scope.calendar.working_days)
}

proof fn move_is_as_booked(
  series: Series,
  parts: [Part],
  scope: Scope,
  day: Day,
  move: Move,
  slot: Slot,
) {
  require series.has_parts(parts), series.moves.get(time.date_of_epoch_day(day)) == move
  require parts.get(series_spec.part_on(series, day)) is some(part)
    and slot == part.slot.changed(move.start.time, move.room, move.minutes)
  claim every one: Occurrence {
    if one.day == day {
      is_as_booked(series, scope, one)
        == scope.calendar.is_in_slot(slot, Landing { day: days.day_of(move.start.date) }, one)
    }
  }

  unfold series.has_parts(parts)
}

pub proof fn what_is_owed_is_searched_for(expansion: Expansion, scope: Scope, one: Occurrence) {
  spec part_index = series_spec.part_on(expansion.series, one.day)

  require expansion.is_on_track(scope)

  claim if is_regular(expansion.series, scope, one) and not expansion.has_passed(one.day) {
    not expansion.is_finished_with(part_index) and not expansion.is_finished()
  }
}

pub proof fn is_finished_with_its_parts(expansion: Expansion) {
  require every part_index: Size { expansion.is_finished_with(part_index) }
  claim expansion.is_finished()
}
