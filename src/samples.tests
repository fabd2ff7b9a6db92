// Short ways to write the values that tests need, and a search that several of them share.
import time { Date }
import ./calendar { Day, MonthDay, Span }
import ./career { AcademySpell, Career, Loan, Registration }
import ./dossiers { Competition, Dossier, Player }
import ./places { Limits }
import ./squads { Squad }
import ./standing { Exemption, Standing }
import ./training { Credit, Definition, Home, Label }

pub fn date(text: Str) -> Date { Date.read(text) else panic("that isn't a date") }

pub fn day(text: Str) -> Day { date(text).day_number() }

pub fn month_day(text: Str) -> MonthDay { MonthDay.read(text) else panic("that isn't a MonthDay") }

// Both dates are included.
pub fn span(first: Str, last: Str) -> Span { Span { start: day(first), end: day(last) + 1 } }

pub fn registered(club: Str, from: Str, to: Str? = none) -> Registration {
  Registration { club, from: date(from), to: to.map(text => date(text)) }
}

pub fn loaned(club: Str, from: Str, to: Str) -> Loan {
  Loan { club, from: date(from), to: date(to) }
}

pub fn in_academy(club: Str, from: Str, to: Str) -> AcademySpell {
  AcademySpell { club, from: date(from), to: date(to) }
}

// He's born on 2000-03-10, so he turns 15 on 2015-03-10, and 21 on 2021-03-10.
pub fn career_of(
  registrations: [Registration],
  loans: [Loan] = [],
  academy: [AcademySpell] = [],
) -> Career {
  Career.new(date("2000-03-10"), registrations, loans, academy)
}

pub fn town() -> Home { Home { club: "Town", local_clubs: ["Town", "City"] } }

// Three years of days between the birthdays of 15 and 21.
pub fn three_years() -> Definition {
  Definition {
    associations: ["England"],
    from_age: 15,
    to_age: 21,
    window: :birthdays,
    days: 1095,
    entire_seasons: none,
    loans_count_for: :borrower,
  }
}

// A player who's at the club and needs a place.
pub fn senior(player: Str, label: Label) -> Standing {
  nothing = Credit { days: 0, seasons: 0 }
  Standing {
    player,
    presence: :at_club,
    label,
    is_exempt: false,
    club_credit: nothing,
    local_credit: nothing,
    forecast: [],
  }
}

// A number of places that's small enough for a drawn list to fill.
pub type Few = Int where 0 <= it <= 2

// The limits of a list with these numbers of club, local and open places.
pub fn limits_of(club: Int, local: Int, open: Int) -> Limits {
  Limits { places: club + local + open, reserved: club + local, reserved_for_club_trained: club }
}

pub const one_of_each = limits_of(1, 1, 1)

// Tries every way to hand out these numbers of club, local and open places.
pub fn can_all_be_seated(labels: [Label], club: Int, local: Int, open: Int) -> Bool {
  label = labels.first() else return true
  rest = labels[1..]
  (club > 0 and label is :club_trained and can_all_be_seated(rest, club - 1, local, open))
    or (local > 0 and label is not :not_local and can_all_be_seated(rest, club, local - 1, open))
    or (open > 0 and can_all_be_seated(rest, club, local, open - 1))
}

// Al had his training in Wales, which only the League counts as local. Bo is 19.
pub fn sample_dossier() -> Dossier {
  league = Competition {
    name: "League",
    limits: Limits { places: 1, reserved: 1 },
    training: Definition { ..three_years(), associations: ["England", "Wales"] },
    exemptions: [Exemption { born_from: date("2005-01-01") }],
    list: ["Al", "Bo"],
  }

  cup = Competition {
    name: "Cup",
    limits: Limits { places: 2, reserved: 1 },
    training: three_years(),
    list: ["Al", "Bo"],
  }

  al = [registered("Valley", "2014-07-01", "2022-06-30"), registered("Town", "2022-07-01")]
  Dossier {
    club: "Town",
    as_of: date("2026-09-01"),
    associations: Map.of_pairs([("England", ["Town", "City"]), ("Wales", ["Valley"])]),
    players: [
      Player { name: "Al", born: date("2000-01-01"), registrations: al },
      Player {
        name: "Bo",
        born: date("2007-01-01"),
        registrations: [registered("Town", "2024-07-01")],
      },
    ],
    competitions: [league, cup],
  }
}

// Checks the sample once this change is made to it.
pub fn changed(change: fn(edit Dossier)) -> Squad {
  var dossier = sample_dossier()
  change(edit dossier)
  Squad.new(dossier)
}
