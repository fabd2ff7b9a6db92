import ./samples { date, day, month_day, span }

test "a span includes both of its dates" {
  expect Span.of_dates(date("2024-02-28"), date("2024-03-01")).size() == 3
  expect Span.of_dates(date("2024-03-01"), date("2024-02-01")).size() == 0
  expect Span.of_dates(date("2024-02-28"), none).has(day("9999-12-31"))
}

test "a birthday on 29 February moves to 1 March in a common year" {
  expect birthday(date("2004-02-29"), 20) == day("2024-02-29")
  expect birthday(date("2004-02-29"), 21) == day("2025-03-01")
}

test "a birthday is the first day of that age" (born: Date, age: Age) {
  turns = birthday(born, age)
  if born.year + Int(age) > 9999 {
    expect day("9999-12-31") < turns < forever
    return
  }

  expect born.months_until(Date.from_day_number(turns)) / 12 == Int(age)
  if age > 0 {
    expect born.months_until(Date.from_day_number(turns - 1)) / 12 == Int(age) - 1
  }
}

test "a birthday on a season's first day belongs to that season" {
  july = month_day("07-01")
  expect season_of_birthday(date("2005-06-30"), 21, july) == span("2025-07-01", "2026-06-30")
  expect season_of_birthday(date("2005-07-01"), 21, july) == span("2026-07-01", "2027-06-30")
}

test "the season of a birthday is a year that has the birthday in it" (
  born: Date,
  age: Age,
  starts: MonthDay,
) {
  season = season_of_birthday(born, age, starts)
  expect season.has(birthday(born, age))
  expect season.size() is 365 | 366
}

test "a yearly span may run over the new year" {
  expect month_day("08-15").through(month_day("05-25"), 2025) == span("2025-08-15", "2026-05-25")
  expect month_day("03-01").through(month_day("11-30"), 2025) == span("2025-03-01", "2025-11-30")
}

test "a MonthDay is a date that every year has" {
  expect "{month_day("07-01")}" == "07-01"
  expect MonthDay.read(each("02-29", "13-01", "7-1", "2025-07-01", "")) is none
}
