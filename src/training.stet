// A competition's definition of a locally trained player, and who meets it.
part lemmas/training

import time { Date }
import ./calendar { Age, Day, MonthDay, Span }
import ./career { Career, Crediting, LoanCredit }

// Only a club-trained or an association-trained player is locally trained.
pub table Label       | title: Str {
  club_trained        | "club-trained"
  association_trained | "association-trained"
  not_local           | "not locally trained"
}

pub type Positive = Int where it >= 1

// Whether the age window runs between the two birthdays themselves, or from the start of the
// season with the first to the end of the season with the second.
pub type Window = birthdays | seasons

// Another way to qualify: being there on every day from `from` through `to`, in `count` seasons.
pub data EntireSeasons { count: Positive, from: MonthDay, to: MonthDay }

// A shorter season is a slip, such as swapped dates, and would make a player local too soon.
pub const min_season_days = 180

pub fn EntireSeasons.is_too_short(self) -> Bool { @from.days_through(@to) < min_season_days }

pub data Definition {
  associations: List<Text>,  // Training at any of their clubs is local.
  from_age: Age = 0,
  to_age: Age,
  window: Window,
  season_starts: MonthDay = MonthDay { month: 7, day: 1 },
  days: Positive,
  entire_seasons: EntireSeasons?,
  loans_count_for: LoanCredit,
  academy_counts: Bool = false,
} where from_age <= to_age, "from_age is above to_age"

fn Definition.crediting(self) -> Crediting {
  Crediting { loans_count_for: @loans_count_for, academy_counts: @academy_counts }
}

// Whether this competition gives that day of his to one of `clubs`.
spec fn Definition.gives_day(self, player: Career, day: Int, clubs: [Text]) -> Bool {
  rule = Crediting { loans_count_for: @loans_count_for, academy_counts: @academy_counts }
  player.is_credited(day, clubs, rule)
}

// Whether the entire season of every year, leap or common, lasts at least 180 days.
pub spec fn Definition.has_no_short_season(self) -> Bool {
  opaque

  rule = @entire_seasons else return true
  every year in calendar.min_year..calendar.max_year {
    season = rule.from.through(rule.to, year)
    season.end - season.start >= 180
  }
}

// The club whose squad it is, and all the clubs that a competition counts as local.
pub data Home { club: Text, local_clubs: List<Text> } where local_clubs.has(club)

// The training that a player has had, at one club or at several together.
pub data Credit { days: Int, seasons: Int }

internal fn Definition.age_window(self, born: Date) -> Span {
  claim every date: Date { result.has(date.day_number()) == @is_in_window(born, date) }

  // All credit is counted within this window, so nobody is trained before he's born.
  claim result.start >= calendar.birthday(born, 0)

  match @window {
    :birthdays => Span {
      start: calendar.birthday(born, @from_age),
      end: calendar.birthday(born, @to_age),
    }
    :seasons => Span {
      start: max(
        calendar.birthday(born, 0),
        calendar.season_of_birthday(born, @from_age, @season_starts).start,
      ),
      end: calendar.season_of_birthday(born, @to_age, @season_starts).end,
    }
  }
}

spec fn Definition.is_in_window(self, born: Date, date: Date) -> Bool {
  match @window {
    :birthdays => @from_age <= calendar.age_on(date, born) < @to_age
    :seasons => calendar.age_on(date, born) >= 0
      and calendar.season_of_turning(born, @from_age, @season_starts)
        <= calendar.season_on(date, @season_starts)
        <= calendar.season_of_turning(born, @to_age, @season_starts)
  }
}

// What he has served at `clubs` by the start of the day `on`.
internal fn Definition.credit(self, player: Career, clubs: [Text], on: Day) -> Credit {
  spec window = @age_window(player.born)
  claim result.days
    == range_list(window.start, min(window.end, on)).count(day => @gives_day(player, day, clubs))
  claim result.seasons == @entire_seasons_in(window.before(on), player, clubs)

  served = @age_window(player.born).before(on)
  Credit {
    days: player.days_credited(served, clubs, @crediting()),
    seasons: @seasons_credited(player, clubs, served),
  }
}

// Of the seasons of all years, those that lie within `served` and have every day credited.
spec fn Definition.entire_seasons_in(self, served: Span, player: Career, clubs: [Text]) -> Int {
  range_list(calendar.min_year, calendar.max_year)
    .count(year => @has_entire_season(year, served, player, clubs))
}

spec fn Definition.has_entire_season(
  self,
  year: Int,
  served: Span,
  player: Career,
  clubs: [Text],
) -> Bool {
  opaque

  @entire_seasons is some(rule)
    and calendar.min_year <= year < calendar.max_year
    and @is_entire(rule.from.through(rule.to, year), served, player, clubs)
}

spec fn Definition.is_entire(
  self,
  season: Span,
  served: Span,
  player: Career,
  clubs: [Text],
) -> Bool {
  served.start <= season.start
    and season.end <= served.end
    and every day in season.start..season.end { @gives_day(player, day, clubs) }
}

fn Definition.seasons_credited(self, player: Career, clubs: [Text], served: Span) -> Int {
  proved require @age_window(player.born).contains(served)
  claim result == @entire_seasons_in(served, player, clubs)

  proof no_season_is_missed(self, player, clubs, served)
  @seasons_to_try(player.born).count(season => @has_served(season, served, player, clubs))
}

fn Definition.has_served(self, season: Span, served: Span, player: Career, clubs: [Text]) -> Bool {
  claim result == @is_entire(season, served, player, clubs)

  prove every day in season.start..season.end {
    range_list(season.start, season.end)[day - season.start] == day
  }

  served.contains(season) and player.days_credited(season, clubs, @crediting()) == season.size()
}

// A window of seasons can reach into the year before one birthday and the year after the other.
fn Definition.seasons_to_try(self, born: Date) -> List<Span> {
  claim if @entire_seasons is some(rule) {
    result == range_list(born.year + @from_age - 1, born.year + @to_age + 2)
      .map(year => rule.from.through(rule.to, year))
  } else {
    result.is_empty()
  }

  rule = @entire_seasons else return []
  first_year = born.year + Int(@from_age) - 1
  last_year = born.year + Int(@to_age) + 1
  List.filled_by(last_year - first_year + 1, at => rule.from.through(rule.to, first_year + at))
}

internal fn Definition.is_enough(self, credit: Credit) -> Bool {
  credit.days >= @days or (@entire_seasons is some(rule) and credit.seasons >= rule.count)
}

internal fn Definition.is_trained_at(self, player: Career, clubs: [Text], on: Day) -> Bool {
  spec served = @credit(player, clubs, on)
  claim if served.days >= @days { result }
  claim if @entire_seasons is some(rule) and served.seasons >= rule.count { result }
  claim if result and served.days < @days {
    @entire_seasons is some(rule) and served.seasons >= rule.count
  }

  @is_enough(@credit(player, clubs, on))
}

internal fn Definition.label(self, player: Career, home: Home, on: Day) -> Label {
  claim (result is :club_trained) == @is_trained_at(player, [home.club], on)
  claim (result is not :not_local) == @is_trained_at(player, home.local_clubs, on)

  proof club_training_is_local(self, player, home, on)
  if @is_trained_at(player, [home.club], on) { return :club_trained }
  if @is_trained_at(player, home.local_clubs, on) { :association_trained } else { :not_local }
}

// A label that a player would earn by staying, and the first date on which he'd have it.
pub data Milestone { label: Label, on: Date }

// The labels that he lacks on the day `on`, and would earn by staying at the club, soonest first.
internal fn Definition.forecast(self, player: Career, home: Home, on: Day) -> List<Milestone> {
  claim @foretells(result, player.staying_at(home.club, on), home, on)

  future = player.staying_at(home.club, on)
  as_local = @qualifying_date(future, home.local_clubs, on)
  as_own = @qualifying_date(future, [home.club], on)

  var milestones = List<Milestone>()
  if as_local is some(date) and as_local != as_own {
    milestones.push(Milestone { label: :association_trained, on: date })
  }

  if as_own is some(date) {
    milestones.push(Milestone { label: :club_trained, on: date })
  }

  proof if as_local is some(local) and as_own is some(own) {
    local_comes_first(self, future, home, on, local, own)
  }

  prove every milestone: Milestone {
    milestones.has(milestone) == @is_reached(milestone, future, home, on)
  } by {
    labels_change_by_qualifying(self, future, home, on, milestone)
    only_one_date_qualifies(self, future, home.local_clubs, on, milestone.on)
    only_one_date_qualifies(self, future, [home.club], on, milestone.on)
  }

  milestones
}

// Whether these are exactly the dates after the day `on` when his label changes, soonest first.
internal spec fn Definition.foretells(
  self,
  milestones: [Milestone],
  future: Career,
  home: Home,
  on: Day,
) -> Bool {
  (every at in 1..milestones.size { milestones[at - 1].on < milestones[at].on })
    and every milestone: Milestone {
      milestones.has(milestone) == @is_reached(milestone, future, home, on)
    }
}

spec fn Definition.is_reached(
  self,
  milestone: Milestone,
  future: Career,
  home: Home,
  on: Day,
) -> Bool {
  opaque

  day = milestone.on.day_number()
  day > on
    and @label(future, home, day) == milestone.label
    and @label(future, home, day - 1) != milestone.label
}

const last_date = Date { year: 9999, month: 12, day: 31 }

// The first date on which his training at `clubs` is enough, unless it already is on the day `on`.
fn Definition.qualifying_date(self, player: Career, clubs: [Text], on: Day) -> Date? {
  claim if result is none and not @is_trained_at(player, clubs, on) {
    not @is_trained_at(player, clubs, last_date.day_number())
  }

  claim if result is some(date) {
    date.day_number() > on
      and @is_trained_at(player, clubs, date.day_number())
      and not @is_trained_at(player, clubs, date.day_number() - 1)
  }

  var too_soon = on, enough: Day = min(@age_window(player.born).end, last_date.day_number())
  proof training_is_never_lost(self, player, clubs, min(enough, on), on)
  proof training_ends_with_the_window(self, player, clubs, last_date.day_number())
  if enough <= on
      or @is_trained_at(player, clubs, on)
      or not @is_trained_at(player, clubs, enough) {
    return none
  }

  while enough - too_soon > 1 {
    invariant on <= too_soon < enough
    invariant @is_trained_at(player, clubs, enough) and not @is_trained_at(player, clubs, too_soon)

    middle = too_soon + (enough - too_soon) / 2
    if @is_trained_at(player, clubs, middle) { enough = middle } else { too_soon = middle }
  }

  Date.from_day_number(enough)
}

// Nobody loses his training, so the search above finds the first date and not just any.
pub proof fn training_is_never_lost(
  rules: Definition,
  player: Career,
  clubs: [Text],
  day: Day,
  later: Day,
) {
  require day <= later
  claim if rules.is_trained_at(player, clubs, day) { rules.is_trained_at(player, clubs, later) }
}

// Supposing that he stays gives him no training for the days that are over, and takes none away.
pub proof fn staying_keeps_the_past(
  rules: Definition,
  player: Career,
  club: Str,
  clubs: [Text],
  on: Day,
) {
  require player.staying_at(club, on) returns _
  claim rules.credit(player.staying_at(club, on), clubs, on) == rules.credit(player, clubs, on)

  same_days_same_credit(rules, player, player.staying_at(club, on), clubs, on)
}

// Unless the competition says so, it makes no difference which academies he has been in.
pub proof fn academies_only_count_by_the_rules(
  rules: Definition,
  player: Career,
  other: Career,
  clubs: [Text],
  on: Day,
) {
  require not rules.academy_counts
  require other.born == player.born
    and other.registrations == player.registrations
    and other.loans == player.loans
  claim rules.credit(other, clubs, on) == rules.credit(player, clubs, on)

  served = rules.age_window(player.born).before(on)
  more_days_more_credit(rules, served, player, clubs, other, clubs)
  more_days_more_credit(rules, served, other, clubs, player, clubs)
}
