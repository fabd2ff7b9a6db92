// Steps in the proofs about entire seasons.
part of training

// No season outside the years that are tried could lie within the age window.
proof fn no_season_is_missed(rules: Definition, player: Career, clubs: [Text], served: Span) {
  require rules.age_window(player.born).contains(served)

  first = player.born.year + rules.from_age - 1
  end = player.born.year + rules.to_age + 2
  claim rules.entire_seasons_in(served, player, clubs)
    == range_list(first, end).count(year => rules.has_entire_season(year, served, player, clubs))

  prove calendar.new_year(first) <= served.start and served.end <= calendar.new_year(end)
  none_is_entire(rules, player, clubs, served, calendar.min_year, first)
  none_is_entire(rules, player, clubs, served, end, calendar.max_year)
  range_list_join(calendar.min_year, first, end)
  range_list_join(calendar.min_year, end, calendar.max_year)
}

proof fn none_is_entire(
  rules: Definition,
  player: Career,
  clubs: [Text],
  served: Span,
  first: Int,
  end: Int,
) {
  require calendar.new_year(end) <= served.start or served.end <= calendar.new_year(first)
  claim range_list(first, end).count(year => rules.has_entire_season(year, served, player, clubs))
    == 0

  prove every year in first..end { not rules.has_entire_season(year, served, player, clubs) } by {
    calendar.years_are_in_order(year + 1, end)
    calendar.years_are_in_order(first, year)
  }
}
