// The facts about a schedule that let a walk count as it goes, and jump over days.
part of rule

proof fn no_candidates_in_no_days(schedule: Schedule, day: Int) {
  claim schedule.candidates(day, day) == 0
}

proof fn candidates_around(schedule: Schedule, from: Int, day: Int, end: Int) {
  spec own = Int(schedule.is_candidate(day))

  claim if from <= day {
    schedule.candidates(from, day + 1) == schedule.candidates(from, day) + own
  }

  claim if day < end {
    schedule.candidates(day, end) == own + schedule.candidates(day + 1, end)
  } by {
    unfold schedule.candidates(day, end)
    prove range_list(day, end) == [day] + range_list(day + 1, end)
  }
}

proof fn nothing_is_counted_by_the_start(schedule: Schedule, day: Int) {
  require day <= schedule.start.day_number()
  claim schedule.chosen_before(day) == 0
}

proof fn one_more_day_is_counted(schedule: Schedule, day: Int) {
  claim schedule.chosen_before(day + 1) == schedule.chosen_before(day) + Int(schedule.chooses(day))

  unfold schedule.chosen_before(day + 1)
  unfold schedule.chosen_before(day)
}

proof fn quiet_days_add_nothing(schedule: Schedule, from: Int, end: Int) {
  require from <= end,
    every day: Day {
      if from <= day < end { not schedule.chooses(day) }
    }

  decreases end - from
  claim schedule.chosen_before(end) == schedule.chosen_before(from)

  if from < end {
    quiet_days_add_nothing(schedule, from, end - 1)
    one_more_day_is_counted(schedule, end - 1)
  }
}

proof fn count_never_falls(schedule: Schedule, from: Int, end: Int) {
  require from <= end
  decreases end - from
  claim schedule.chosen_before(end) >= schedule.chosen_before(from)

  if from < end {
    count_never_falls(schedule, from, end - 1)
    one_more_day_is_counted(schedule, end - 1)
  }
}

proof fn count_ends_the_rule(schedule: Schedule, from: Int) {
  require schedule.rule.count is some(count) and schedule.chosen_before(from) == count
  claim every day: Day {
    if day >= from { not schedule.gives(day) }
  } by {
    count_never_falls(schedule, from, day)
  }
}

// `number` is the first period that the rule uses, from the one that has `from`.
proof fn nothing_is_chosen_until(schedule: Schedule, from: Day, number: Int) {
  spec kind = schedule.rule.period
  spec origin = kind.containing(schedule.start.day_number())

  require from >= schedule.start.day_number(), (number - origin) % schedule.rule.interval == 0
  require 0 <= number - kind.containing(from) < schedule.rule.interval

  claim schedule.uses_period(number) and number >= kind.containing(days.first_day)

  claim every day: Day {
    if from <= day < kind.beginning(number) { not schedule.chooses(day) }
  } by {
    period.periods_are_in_order(kind, from, day)
  }
}

// `last` is the last day of a period that the rule uses.
proof fn unused_periods_give_nothing(schedule: Schedule, last: Day) {
  spec kind = schedule.rule.period
  spec number = kind.containing(last)
  spec next_used = number + schedule.rule.interval
  spec resumes = kind.beginning(next_used)

  require schedule.uses_period(number), last + 1 == kind.beginning(number + 1)

  claim resumes > last
  claim schedule.uses_period(next_used) and next_used >= kind.containing(days.first_day)
  claim every day: Day {
    if last < day < resumes { not schedule.gives(day) }
  }

  claim resumes > days.last_day
    or schedule.chosen_before(resumes) == schedule.chosen_before(last + 1)

  if last < days.last_day and last + 1 < resumes {
    nothing_is_chosen_until(schedule, last + 1, next_used)
    quiet_days_add_nothing(schedule, last + 1, resumes)
  }
}

pub proof fn once_gives_its_start(start: Date, working_days: WorkingDays, day: Day) {
  spec schedule = Schedule { rule: once(), start, working_days }
  spec first = days.day_of(start)

  claim schedule.gives(day) == (day == first)

  count_ends_the_rule(schedule, first + 1)
}
