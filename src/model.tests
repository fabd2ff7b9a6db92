// Compares a player's standing with a slow model that keeps a diary, one day at a time. The model
// calls none of the library's functions. Ages are small, to keep the diary short.
import time { Date }
import ./calendar { MonthDay }
import ./career { Career, Loan, LoanCredit, Registration }
import ./samples { date, month_day }
import ./standing { Assessor, Exemption, Presence, Standing }
import ./training { Credit, Definition, EntireSeasons, Home, Label, Milestone, Window }

type Club = ours | local | foreign
type Length = Int where 1 <= it <= 500
type Years = Int where 0 <= it <= 2
type Offset = Int where 0 <= it <= 1500

// Part of a career. With no parent he has no club, and with another borrower he's on loan.
data Stretch { parent: Club?, borrower: Club?, days: Length }

data Page { date: Date, parent: Club?, playing: Club?, stretch: Int? }

const diary_days = 2200

table Birth    | text: Str {
  leap_day     | "2004-02-29"
  season_end   | "2003-06-30"
  season_start | "2003-07-01"
  new_year     | "2004-01-01"
}

table Fixtures | starts: Str | first: Str | last: Str {
  winter       | "07-01"     | "08-15"    | "05-25"
  summer       | "01-01"     | "03-01"    | "11-30"
  full         | "07-01"     | "07-01"    | "06-30"
}

data Rules {
  from_age: Years,
  years: Years,
  window: Window,
  fixtures: Fixtures,
  days: Length,
  seasons: Years,
  loans: LoanCredit,
  unbroken_days: Length,
}

fn after(day: Date, days: Int) -> Date { day.plus_days(days) else panic("the diary is short") }

fn diary_of(born: Date, stretches: [Stretch]) -> List<Page> {
  var pages = List<Page>()
  for at, stretch in stretches {
    playing = if stretch.parent is none { none } else { stretch.borrower else stretch.parent }
    for _ in 0..stretch.days {
      pages.push(Page {
        date: after(born, pages.size),
        parent: stretch.parent,
        playing,
        stretch: at,
      })
    }
  }

  while pages.size < diary_days {
    pages.push(Page { date: after(born, pages.size), parent: none, playing: none, stretch: none })
  }

  pages.truncate(diary_days)
  pages
}

fn age_on(day: Date, born: Date) -> Int {
  day.year - born.year - Int((day.month, day.day) < (born.month, born.day))
}

fn season_on(day: Date, starts: MonthDay) -> Int {
  day.year - Int((day.month, day.day) < (starts.month, starts.day))
}

// His credit at the start of each day of the diary.
fn credits(pages: [Page], rules: Rules, clubs: [Club]) -> List<Credit> {
  born = pages[0].date
  starts = month_day(rules.fixtures.starts)
  first = month_day(rules.fixtures.first)
  last = month_day(rules.fixtures.last)
  to_age = rules.from_age + rules.years
  [first_season, last_season] = [rules.from_age, to_age].map(age => {
    turns = pages.first_where(page => age_on(page.date, born) == age) else panic("he gets that old")
    season_on(turns.date, starts)
  }) else panic("there are two ages")

  var history = List<Credit>(), credit = Credit { days: 0, seasons: 0 }, is_unbroken = false
  for page in pages {
    history.push(credit)
    is_in_window = match rules.window {
      :birthdays => rules.from_age <= age_on(page.date, born) < to_age
      :seasons => first_season <= season_on(page.date, starts) <= last_season
    }

    club = if rules.loans is :parent { page.parent } else { page.playing }
    counts = is_in_window and club is some(known) and clubs.has(known)
    today = (page.date.month, page.date.day)
    is_unbroken = counts and (is_unbroken or today == (first.month, first.day))
    if counts { credit.days += 1 }
    if rules.seasons > 0 and is_unbroken and today == (last.month, last.day) { credit.seasons += 1 }
  }

  history
}

// His label at the start of each day of the diary.
fn labels(pages: [Page], rules: Rules) -> List<Label> {
  [own, local] = [credits(pages, rules, [:ours]), credits(pages, rules, [:ours, :local])].map(
    history => {
      history.map(credit => credit.days >= rules.days or 0 < rules.seasons <= credit.seasons)
    }
  ) else panic("there are two histories")
  List.filled_by(pages.size, at => {
    if own[at] { Label.club_trained } else if local[at] { :association_trained } else { :not_local }
  })
}

fn forecast(pages: [Page], rules: Rules, on: Int) -> List<Milestone> {
  today = pages[on]
  is_our_loan = today.parent != today.playing and (today.parent == :ours or today.playing == :ours)
  var future = copy pages
  for edit page in future[on..] {
    if is_our_loan and page.stretch == today.stretch { continue }
    page.parent = :ours
    page.playing = :ours
  }

  by_day = labels(future, rules)
  var milestones = List<Milestone>()
  for at in on + 1..pages.size {
    if by_day[at] != by_day[at - 1] {
      milestones.push(Milestone { label: by_day[at], on: pages[at].date })
    }
  }

  milestones
}

fn is_exempt(pages: [Page], rules: Rules, on: Int) -> Bool {
  var run = 0
  for page in pages[..on] {
    run = if page.playing == :ours and age_on(page.date, pages[0].date) >= rules.from_age {
      run + 1
    } else {
      0
    }

    if run == rules.unbroken_days { return true }
  }

  false
}

fn modeled(pages: [Page], rules: Rules, on: Int) -> Standing {
  presence: Presence = match (pages[on].parent, pages[on].playing) {
    (_, some(:ours)) => :at_club
    (some(:ours), _) => :out_on_loan
    else => :elsewhere
  }

  Standing {
    player: "Sam",
    presence,
    label: labels(pages, rules)[on],
    is_exempt: is_exempt(pages, rules, on),
    club_credit: credits(pages, rules, [:ours])[on],
    local_credit: credits(pages, rules, [:ours, :local])[on],
    forecast: forecast(pages, rules, on),
  }
}

fn career_of(born: Date, stretches: [Stretch]) -> Career {
  var registrations = List<Registration>(), loans = List<Loan>(), from = born
  for stretch in stretches {
    to = after(from, stretch.days - 1)
    if stretch.parent is some(parent) {
      registrations.insert(0, Registration { club: parent.name, from, to })
      if stretch.borrower is some(club) and club != parent {
        loans.push(Loan { club: club.name, from, to })
      }
    }

    from = after(to, 1)
  }

  Career.new(born, registrations, loans)
}

fn assessor_of(rules: Rules, born: Date, on: Int) -> Assessor {
  entire_seasons = if rules.seasons == 0 {
    none
  } else {
    EntireSeasons {
      count: rules.seasons,
      from: month_day(rules.fixtures.first),
      to: month_day(rules.fixtures.last),
    }
  }

  Assessor {
    training: Definition {
      associations: [],
      from_age: u8(rules.from_age),
      to_age: u8(rules.from_age + rules.years),
      window: rules.window,
      season_starts: month_day(rules.fixtures.starts),
      days: rules.days,
      entire_seasons,
      loans_count_for: rules.loans,
    },
    exemptions: [
      Exemption {
        born_from: born,
        unbroken_days_at_club: rules.unbroken_days,
        from_age: u8(rules.from_age),
      },
    ],
    home: Home { club: "ours", local_clubs: ["ours", "local"] },
    on: after(born, on).day_number(),
  }
}

test "a standing is what a day-by-day diary shows" (
  birth: Birth,
  stretches: List<Stretch>,
  rules: Rules,
  on: Offset,
) {
  born = date(birth.text)
  expect assessor_of(rules, born, on).assess("Sam", career_of(born, stretches))
    == modeled(diary_of(born, stretches), rules, on)
}
