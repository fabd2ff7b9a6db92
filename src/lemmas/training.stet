// Steps in the proofs about entire seasons and forecasts.
part of training

// No season outside the years that are tried could lie within the age window.
proof fn no_season_is_missed(rules: Definition, player: Career, clubs: [Text], served: Span) {
  require rules.age_window(player.born).contains(served)

  first = player.born.year + rules.from_age - 1
  end = player.born.year + rules.to_age + 2
  claim rules.entire_seasons_in(served, player, clubs)
    == range_list(first, end).count(year => rules.has_entire_season(year, served, player, clubs))

  none_is_entire(rules, player, clubs, served, calendar.min_year, first)
  none_is_entire(rules, player, clubs, served, end, calendar.max_year)
}

proof fn none_is_entire(
  rules: Definition,
  player: Career,
  clubs: [Text],
  served: Span,
  first: Int,
  end: Int,
) {
  require calendar.new_year(end) <= served.start or served.end <= calendar.new_year(first)
  claim range_list(first, end).count(year => rules.has_entire_season(year, served, player, clubs))
    == 0

  prove every year in first..end { not rules.has_entire_season(year, served, player, clubs) }
}

// A career that has every credited day of another has at least its days and its entire seasons.
proof fn more_days_more_credit(
  rules: Definition,
  served: Span,
  less: Career,
  less_at: [Text],
  more: Career,
  more_at: [Text],
) {
  require every day in served.start..served.end {
    not rules.gives_day(less, day, less_at) or rules.gives_day(more, day, more_at)
  }

  claim range_list(served.start, served.end).count(day => rules.gives_day(less, day, less_at))
    <= range_list(served.start, served.end).count(day => rules.gives_day(more, day, more_at))
  claim rules.entire_seasons_in(served, less, less_at)
    <= rules.entire_seasons_in(served, more, more_at)

  prove every year in calendar.min_year..calendar.max_year {
    not rules.has_entire_season(year, served, less, less_at)
      or rules.has_entire_season(year, served, more, more_at)
  }
}

proof fn club_training_is_local(rules: Definition, player: Career, home: Home, on: Day) {
  claim if rules.is_trained_at(player, [home.club], on) {
    rules.is_trained_at(player, home.local_clubs, on)
  }

  served = rules.age_window(player.born).before(on)
  more_days_more_credit(rules, served, player, [home.club], player, home.local_clubs)
}

proof fn same_days_same_credit(
  rules: Definition,
  player: Career,
  other: Career,
  clubs: [Text],
  on: Day,
) {
  require other.has_past_of(player, on)
  claim rules.credit(other, clubs, on) == rules.credit(player, clubs, on)

  served = rules.age_window(player.born).before(on)
  more_days_more_credit(rules, served, player, clubs, other, clubs)
  more_days_more_credit(rules, served, other, clubs, player, clubs)
}

proof fn training_ends_with_the_window(rules: Definition, player: Career, clubs: [Text], on: Day) {
  last = min(rules.age_window(player.born).end, on)
  claim rules.is_trained_at(player, clubs, on) == rules.is_trained_at(player, clubs, last)
}

// Whether his training at `clubs` becomes enough on this date, which is after the day `on`.
spec fn Definition.qualifies_on(self, date: Date, player: Career, clubs: [Text], on: Day) -> Bool {
  date.day_number() > on
    and @is_trained_at(player, clubs, date.day_number())
    and not @is_trained_at(player, clubs, date.day_number() - 1)
}

proof fn only_one_date_qualifies(
  rules: Definition,
  player: Career,
  clubs: [Text],
  on: Day,
  date: Date,
) {
  require rules.qualifying_date(player, clubs, on) returns _

  found = rules.qualifying_date(player, clubs, on)
  claim rules.qualifies_on(date, player, clubs, on) == (found == date)

  day = date.day_number()

  // If he isn't trained on the day before this date, he wasn't on the day `on`.
  if on < day { training_is_never_lost(rules, player, clubs, on, day - 1) }
  training_is_never_lost(rules, player, clubs, day, last_date.day_number())

  // Of two dates, he'd already be trained on the day before the later one.
  if found is some(first) {
    if first.day_number() < day {
      training_is_never_lost(rules, player, clubs, first.day_number(), day - 1)
    }

    if day < first.day_number() {
      training_is_never_lost(rules, player, clubs, day, first.day_number() - 1)
    }

    time.epoch_day_round_trip(first)
    time.epoch_day_round_trip(date)
  }
}

proof fn local_comes_first(
  rules: Definition,
  player: Career,
  home: Home,
  on: Day,
  as_local: Date,
  as_own: Date,
) {
  require rules.qualifies_on(as_local, player, home.local_clubs, on)
  require rules.qualifies_on(as_own, player, [home.club], on)
  claim as_local <= as_own

  (local, own) = (as_local.day_number(), as_own.day_number())
  club_training_is_local(rules, player, home, own)
  if own < local {
    training_is_never_lost(rules, player, home.local_clubs, own, local - 1)
  }
}

// A label only changes on a date when he qualifies at the club, or at the local clubs.
proof fn labels_change_by_qualifying(
  rules: Definition,
  player: Career,
  home: Home,
  on: Day,
  milestone: Milestone,
) {
  is_own = rules.qualifies_on(milestone.on, player, [home.club], on)
  is_local = rules.qualifies_on(milestone.on, player, home.local_clubs, on)
  claim rules.is_reached(milestone, player, home, on) == match milestone.label {
    :club_trained => is_own
    :association_trained => is_local and not is_own
    :not_local => false
  }

  day = milestone.on.day_number()
  training_is_never_lost(rules, player, home.local_clubs, day - 1, day)
}
