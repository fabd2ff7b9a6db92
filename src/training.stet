// A competition's definition of a locally trained player, and who meets it.
import time { Date }
import ./calendar { Age, Day, MonthDay, Span }
import ./career { Career, LoanCredit }

// Only a club-trained or an association-trained player is locally trained.
pub table Label       | title: Str {
  club_trained        | "club-trained"
  association_trained | "association-trained"
  not_local           | "not locally trained"
}

pub type Positive = Int where it >= 1

// Whether the age window runs between the two birthdays themselves, or from the start of the
// season with the first to the end of the season with the second.
pub type Window = birthdays | seasons

// Another way to qualify: being there on every day from `from` through `to`, in `count` seasons.
pub data EntireSeasons { count: Positive, from: MonthDay, to: MonthDay }

pub data Definition {
  associations: List<Text>,  // Training at any of their clubs is local.
  from_age: Age = 0,
  to_age: Age,
  window: Window,
  season_starts: MonthDay = MonthDay { month: 7, day: 1 },
  days: Positive,
  entire_seasons: EntireSeasons?,
  loans_count_for: LoanCredit,
} where from_age <= to_age, "from_age is above to_age"

// The club whose squad it is, and all the clubs that a competition counts as local.
pub data Home { club: Text, local_clubs: List<Text> } where local_clubs.has(club)

// The training that a player has had, at one club or at several together.
pub data Credit { days: Int, seasons: Int }

pub fn Definition.age_window(self, born: Date) -> Span {
  match @window {
    :birthdays => Span {
      start: calendar.birthday(born, @from_age),
      end: calendar.birthday(born, @to_age),
    }
    :seasons => Span {
      start: calendar.season_of_birthday(born, @from_age, @season_starts).start,
      end: calendar.season_of_birthday(born, @to_age, @season_starts).end,
    }
  }
}

// What he has served at `clubs` by the start of the day `on`.
pub fn Definition.credit(self, player: Career, clubs: [Text], on: Day) -> Credit {
  spec window = @age_window(player.born)
  claim result.days == range_list(window.start, min(window.end, on))
    .count(day => player.is_credited(day, clubs, @loans_count_for))

  served = @age_window(player.born).before(on)
  Credit {
    days: player.days_credited(served, clubs, @loans_count_for),
    seasons: @seasons_credited(player, clubs, served),
  }
}

fn Definition.seasons_credited(self, player: Career, clubs: [Text], served: Span) -> Int {
  rule = @entire_seasons else return 0

  // A window of seasons can reach into the year before one birthday and the year after the other.
  first_year = player.born.year + Int(@from_age) - 1
  last_year = player.born.year + Int(@to_age) + 1
  var seasons = 0
  for year in first_year..=last_year {
    season = rule.from.through(rule.to, year)
    if served.contains(season)
        and player.days_credited(season, clubs, @loans_count_for) == season.size() {
      seasons += 1
    }
  }

  seasons
}

pub fn Definition.is_enough(self, credit: Credit) -> Bool {
  credit.days >= @days or (@entire_seasons is some(rule) and credit.seasons >= rule.count)
}

pub fn Definition.is_trained_at(self, player: Career, clubs: [Text], on: Day) -> Bool {
  @is_enough(@credit(player, clubs, on))
}

pub fn Definition.label(self, player: Career, home: Home, on: Day) -> Label {
  if @is_trained_at(player, [home.club], on) { return :club_trained }
  if @is_trained_at(player, home.local_clubs, on) { :association_trained } else { :not_local }
}
