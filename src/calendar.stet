// Days, spans of days, and the dates that come round every year.
import time { Date }

// A day, counted from 1 January 1970. The range is wider than a Date's, so that a birthday or the
// end of a season can be worked out for any date.
pub type Day = Int where -4_000_000 <= it <= 4_000_000

// The end of a spell that has no end date. It's later than any date, birthday or season.
pub const forever: Day = 4_000_000

// Wide enough for any date's year plus any Age.
pub type Year = Int where min_year <= it <= max_year
pub const min_year = -10
pub const max_year = 10_500

pub type Age = u8

// The days from `start` up to, but not including, `end`. It's empty unless start < end.
pub data Span { start: Day, end: Day }

// Both dates are included, as they are in a contract. With no last date, the span never ends.
pub fn Span.of_dates(first: Date, last: Date?) -> Span {
  claim every date: Date {
    result.has(date.day_number()) == (first <= date and not (last is some(end) and end < date))
  }

  end = if last is some(date) { date.day_number() + 1 } else { forever }
  Span { start: first.day_number(), end }
}

pub fn Span.size(self) -> Int { max(@end - @start, 0) }

pub fn Span.has(self, day: Int) -> Bool { @start <= day < @end }

pub fn Span.contains(self, other: Span) -> Bool { @start <= other.start and other.end <= @end }

pub fn Span.overlap(self, other: Span) -> Span {
  claim every day: Day { result.has(day) == (@has(day) and other.has(day)) }

  Span { start: max(@start, other.start), end: min(@end, other.end) }
}

pub fn Span.before(self, day: Day) -> Span {
  claim every other: Day { result.has(other) == (@has(other) and other < day) }

  Span { start: @start, end: min(@end, day) }
}

// A date in every year, written as 07-01. So it can't be 29 February.
pub data MonthDay { month: time.Month, day: time.Day } where day <= time.days_in_month(2001, month)

pub MonthDay is Shown {
  fn text(self) -> Text { "{@month.zero_pad(2)}-{@day.zero_pad(2)}" }
}

pub MonthDay is FromText {
  misfit = "must be a month and a day that every year has, such as 07-01"

  fn read(text: Str) -> MonthDay? {
    date = try Date.read("2001-{text}")
    MonthDay { month: date.month, day: date.day }
  }
}

internal fn MonthDay.in_year(self, year: Year) -> Day {
  claim is_in_year(result, year)
  claim every date: Date {
    (date.day_number() < result) == is_before(date, year, @month, @day)
  }

  claim every date: Date {
    (date.day_number() <= result) == is_before(date, year, @month, @day + 1)
  }

  day_in_year(year, @month, @day)
}

// The days from this date in `year` through the next `last`, which may be in the year after.
internal fn MonthDay.through(self, last: MonthDay, year: Year) -> Span {
  spec is_next_year = last.month < @month or (last.month == @month and last.day < @day)
  require year < max_year
  claim never panics
  claim is_in_year(result.start, year) and result.start < result.end
  claim every date: Date {
    result.has(date.day_number())
      == (not is_before(date, year, @month, @day)
        and is_before(date, year + Int(is_next_year), last.month, last.day + 1))
  }

  last_year = if (last.month, last.day) < (@month, @day) { year + 1 } else { year }
  Span { start: @in_year(year), end: last.in_year(last_year) + 1 }
}

// How many days there are from this date through the next `last`, never counting 29 February.
internal fn MonthDay.days_through(self, last: MonthDay) -> Int {
  claim every year in min_year..max_year { result <= @through(last, year).size() }
  claim any year in min_year..max_year { result == @through(last, year).size() }

  // Neither 2001 nor 2002 is a leap year.
  @through(last, 2001).size()
}

// Someone who was born on 29 February turns a year older on 1 March in a common year, as in
// English law.
pub fn birthday(born: Date, age: Age) -> Day {
  claim is_in_year(result, born.year + age)
  claim every date: Date { (date.day_number() >= result) == (age_on(date, born) >= age) }

  day_in_year(born.year + Int(age), born.month, born.day)
}

// The year-long season during which someone turns `age`, where each season begins on `starts`.
pub fn season_of_birthday(born: Date, age: Age, starts: MonthDay) -> Span {
  spec season = season_of_turning(born, age, starts)
  claim is_in_year(result.start, season) and is_in_year(result.end, season + 1)
  claim result.has(birthday(born, age))
  claim every date: Date {
    (date.day_number() >= result.start) == (season_on(date, starts) >= season)
  }

  claim every date: Date {
    (date.day_number() < result.end) == (season_on(date, starts) <= season)
  }

  year = born.year + Int(age)
  first_year = if birthday(born, age) < starts.in_year(year) { year - 1 } else { year }
  Span { start: starts.in_year(first_year), end: starts.in_year(first_year + 1) }
}

// The calendar repeats every 400 years, which lets this reach years that a Date can't hold. A day
// past the end of its month runs on into the next.
fn day_in_year(year: Year, month: time.Month, day: time.Day) -> Day {
  claim result == day_number_of(year, month, day)

  days_in_400_years = 146_097
  first_of_month = Date { year: year.floor_mod(400), month, day: 1 }
  year.floor_div(400) * days_in_400_years + first_of_month.day_number() + day - 1
}

// The claims above say what a span is by the years, months and days of the dates in it.
pub spec fn age_on(date: Date, born: Date) -> Int {
  date.year - born.year - Int(is_before(date, date.year, born.month, born.day))
}

// A season is known by the year in which it starts.
pub spec fn season_on(date: Date, starts: MonthDay) -> Int {
  date.year - Int(is_before(date, date.year, starts.month, starts.day))
}

// A birthday that moves to 1 March falls in a season that starts that day.
pub spec fn season_of_turning(born: Date, age: Int, starts: MonthDay) -> Int {
  year = born.year + age
  is_moved = born.month == 2 and born.day == 29 and not time.is_leap_year(year)
  if is_moved and starts.month == 3 and starts.day == 1 {
    year
  } else {
    season_on(born, starts) + age
  }
}

spec fn is_before(date: Date, year: Int, month: Int, day: Int) -> Bool {
  date.year < year
    or (date.year == year and (date.month < month or (date.month == month and date.day < day)))
}

pub spec fn is_in_year(day: Int, year: Int) -> Bool { new_year(year) <= day < new_year(year + 1) }

// The Day of 1 January, in any year.
pub spec fn new_year(year: Int) -> Int {
  leap_days = (year + 3).floor_div(4) - (year + 99).floor_div(100) + (year + 399).floor_div(400)
  365 * year + leap_days - 719_528
}

spec fn day_number_of(year: Int, month: time.Month, day: Int) -> Int {
  days_before_month = [0, 31, 59, 90, 120, 151, 181, 212, 243, 273, 304, 334]
  new_year(year)
    + days_before_month[month - 1]
    + Int(month > 2 and time.is_leap_year(year))
    + day
    - 1
}
