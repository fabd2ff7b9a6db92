import ./samples {
  career_of, date, day, loaned, month_day, registered, in_academy, span, three_years, town,
}

fn label_of(rules: Definition, player: Career, on: Str = "2030-01-01") -> Label {
  rules.label(player, town(), day(on))
}

fn by_seasons() -> Definition {
  seasons = EntireSeasons { count: 3, from: month_day("08-15"), to: month_day("05-25") }
  Definition { ..three_years(), window: :seasons, entire_seasons: seasons }
}

test "a window runs between birthdays, or covers their seasons" {
  expect three_years().age_window(date("2000-03-10")) == span("2015-03-10", "2021-03-09")
  expect by_seasons().age_window(date("2000-03-10")) == span("2014-07-01", "2021-06-30")
}

test "a player who is one day short at either end of the window isn't local" {
  rules = three_years()
  expect label_of(rules, career_of([registered("Town", "2018-03-11")])) == :club_trained
  expect label_of(rules, career_of([registered("Town", "2018-03-12")])) == :not_local
  expect label_of(rules, career_of([registered("Town", "2010-01-01", "2018-03-08")]))
    == :club_trained
  expect label_of(rules, career_of([registered("Town", "2010-01-01", "2018-03-07")])) == :not_local
}

test "only days that are over are credited" {
  player = career_of([registered("Town", "2016-07-01", "2025-06-30")])
  expect label_of(three_years(), player, on: "2019-06-30") == :not_local
  expect label_of(three_years(), player, on: "2019-07-01") == :club_trained
}

test "time at local clubs adds up, and time abroad doesn't" {
  first = registered("Town", "2016-01-01", "2017-12-31")
  expect label_of(three_years(), career_of([first, registered("City", "2019-01-01")]))
    == :association_trained
  expect label_of(three_years(), career_of([first, registered("Porto", "2019-01-01")]))
    == :not_local
}

test "a loan abroad costs him the label only where loans go to the borrower" {
  player =
    career_of([registered("Town", "2018-01-01")], [loaned("Porto", "2019-07-01", "2020-06-30")])
  expect label_of(three_years(), player) == :not_local
  expect label_of(Definition { ..three_years(), loans_count_for: :parent }, player) == :club_trained
}

test "three entire seasons are enough without the days, and one missed day spoils a season" {
  stay = [registered("Town", "2018-08-15", "2021-05-25")]
  expect by_seasons().credit(career_of(stay), ["Town"], day("2030-01-01"))
    == Credit { days: 1015, seasons: 3 }
  expect label_of(by_seasons(), career_of(stay), on: "2021-05-26") == :club_trained
  expect label_of(by_seasons(), career_of(stay), on: "2021-05-25") == :not_local
  expect label_of(by_seasons(), career_of(stay, [loaned("City", "2020-01-01", "2020-01-01")]))
    == :association_trained
  expect label_of(Definition { ..by_seasons(), window: :birthdays }, career_of(stay)) == :not_local
}

fn forecast_of(rules: Definition, player: Career, on: Str) -> List<Text> {
  rules.forecast(player, town(), day(on)).map(each => "{each.label.name} {each.on}")
}

test "a young player qualifies by staying, even past the end of his contract" {
  player =
    career_of([registered("Town", "2016-07-01", "2018-06-30"), registered("Porto", "2018-07-01")])
  expect forecast_of(three_years(), player, "2017-09-01") == ["club_trained 2019-07-01"]
  expect forecast_of(by_seasons(), player, "2017-09-01") == ["club_trained 2019-05-26"]
}

test "a player from another local club earns one label and then the other" {
  player =
    career_of([registered("City", "2016-07-01", "2017-06-30"), registered("Town", "2017-07-01")])
  expect forecast_of(three_years(), player, "2017-09-01")
    == ["association_trained 2019-07-01", "club_trained 2020-06-30"]
  expect forecast_of(three_years(), player, "2019-07-01") == ["club_trained 2020-06-30"]
  expect forecast_of(three_years(), player, "2020-06-30") == []
}

test "there's no forecast if the window closes a day too soon" {
  expect forecast_of(three_years(), career_of([registered("Town", "2018-03-11")]), "2019-01-01")
    == ["club_trained 2021-03-10"]
  expect forecast_of(three_years(), career_of([registered("Town", "2018-03-12")]), "2019-01-01")
    == []
}

test "a loan that's under way runs its course, and so does one that we've booked" {
  player =
    career_of([registered("Town", "2016-07-01")], [loaned("Porto", "2018-01-01", "2018-01-31")])
  expect forecast_of(three_years(), player, each("2018-01-01", "2017-12-31"))
    == ["club_trained 2019-08-01"]
}

test "a booked loan only counts for the days on which he's due to be ours" {
  spells = [registered("Town", "2016-07-01", "2018-01-10"), registered("City", "2018-01-11")]
  player = career_of(spells, [loaned("Porto", "2018-01-01", "2018-01-31")])
  expect forecast_of(three_years(), player, "2017-12-31") == ["club_trained 2019-07-11"]
}

test "a borrowed player's extension runs its course, but not a loan after a gap" {
  rules = Definition { ..three_years(), loans_count_for: :parent }
  (from, expected) = each(("2017-01-01", "2020-06-30"), ("2017-01-02", "2020-01-01"))
  player = career_of(
    [registered("Porto", "2015-07-01")],
    [loaned("Town", from, "2017-06-30"), loaned("Town", "2016-07-01", "2016-12-31")],
  )
  expect forecast_of(rules, player, "2016-09-01") == ["club_trained {expected}"]
}

test "a transfer is ignored even if it's due during a loan that's under way" {
  rules = Definition { ..three_years(), loans_count_for: :parent }
  lent = career_of(
    [registered("Town", "2016-07-01", "2017-12-31"), registered("Porto", "2018-01-01")],
    [loaned("City", "2017-07-01", "2018-06-30")],
  )
  expect forecast_of(rules, lent, "2017-09-01") == ["club_trained 2019-07-01"]

  borrowed = career_of(
    [registered("Porto", "2015-07-01", "2016-12-31"), registered("City", "2017-01-01")],
    [loaned("Town", "2016-07-01", "2017-06-30")],
  )
  expect forecast_of(rules, borrowed, "2016-09-01") == ["club_trained 2020-06-30"]
}

test "a forecast credits no day before his birth" {
  rules = Definition { ..three_years(), from_age: 0, window: :seasons }
  expect forecast_of(rules, career_of([]), "1999-09-01") == ["club_trained 2003-03-10"]
}

test "a forecast stops at the end of the calendar" {
  player = Career.new(date("9980-01-01"), [registered("Town", "9998-01-01", "9999-12-31")], [])
  expect forecast_of(by_seasons(), player, each("9999-01-01", "9999-12-31")) == []
}

test "academy days add to his days and fill out a season, only where they count" {
  player = career_of([registered("Town", "2019-01-01", "2019-05-25")], academy: [
    in_academy("Town", "2018-08-15", "2018-12-31"),
  ])
  on = day("2030-01-01")
  expect by_seasons().credit(player, ["Town"], on) == Credit { days: 145, seasons: 0 }
  expect Definition { ..by_seasons(), academy_counts: true }.credit(player, ["Town"], on)
    == Credit { days: 284, seasons: 1 }
}

test "a forecast ignores academy days from the date of the check on" {
  rules = Definition { ..three_years(), academy_counts: true }
  ours = career_of([], academy: [in_academy("Town", "2016-07-01", "2020-06-30")])
  expect forecast_of(rules, ours, "2017-09-01") == ["club_trained 2019-07-01"]

  theirs = career_of([], academy: [in_academy("City", "2016-07-01", "2020-06-30")])
  expect forecast_of(rules, theirs, "2017-09-01")
    == ["association_trained 2019-07-01", "club_trained 2020-08-31"]

  // His January abroad isn't made up for by a spell that was meant to run through it.
  lent = career_of(
    [registered("Town", "2016-07-01")],
    [loaned("Porto", "2018-01-01", "2018-01-31")],
    [in_academy("Town", "2016-07-01", "2020-06-30")],
  )
  expect forecast_of(rules, lent, "2018-01-01") == ["club_trained 2019-08-01"]
}
