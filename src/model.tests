// Compares a player's standing with a slow model that keeps a diary, one day at a time. The model
// calls none of the library's functions. Ages are small, to keep the diary short.
import time { Date }
import ./calendar { MonthDay }
import ./career { AcademySpell, Career, Loan, LoanCredit, Registration }
import ./samples { date, month_day }
import ../squad { Player }
import ./standing { Assessor, Exemption, Presence, Standing }
import ./training { Credit, Definition, EntireSeasons, Home, Label, Milestone, Window }

pub type Club = ours | local | foreign
pub type Length = Int where 1 <= it <= 500
pub type Years = Int where 0 <= it <= 2
pub type Offset = Int where 0 <= it <= 1500

// Part of a career. With no parent he has no club, and with another borrower he's on loan. It may
// carry on the registration or the loan of the stretch before, in place of its own.
pub data Stretch { parent: Club?, borrower: Club?, days: Length, carries_on: CarriedOn }
pub type CarriedOn = nothing | registration | loan

// A spell in an academy, which starts so many days after his birth, whatever else he's doing.
pub data DrawnAcademySpell { club: Club, start: Offset, days: Length }

// With `has_no_end`, the registration of the last stretch goes on for good.
pub data History {
  birth: Birth,
  stretches: List<Stretch>,
  has_no_end: Bool,
  academy: List<DrawnAcademySpell>,
}

data Page { date: Date, parent: Club?, playing: Club?, academy: Club? = none }

const diary_days = 2200

pub table Birth | text: Str {
  leap_day      | "2004-02-29"
  season_end    | "2003-06-30"
  season_start  | "2003-07-01"
  new_year      | "2004-01-01"
}

pub table Fixtures | starts: Str | first: Str | last: Str {
  winter           | "07-01"     | "08-15"    | "05-25"
  summer           | "01-01"     | "03-01"    | "11-30"
  full             | "07-01"     | "07-01"    | "06-30"
}

pub data Rules {
  from_age: Years,
  years: Years,
  window: Window,
  fixtures: Fixtures,
  days: Length,
  seasons: Years,
  loans_count_for: LoanCredit,
  academy_counts: Bool,
  exemptions: List<DrawnExemption>,
  counts_foreign: Bool,
} where exemptions.size <= 2

fn Rules.local_clubs(self) -> List<Club> {
  if @counts_foreign { [:ours, :local, :foreign] } else { [:ours, :local] }
}

// An exemption, whose date of birth is within a day of one that a player may have.
pub data DrawnExemption { birth: Birth, shift: Shift, unbroken_days: Length?, from_age: Years }
pub type Shift = Int where -1 <= it <= 1

fn DrawnExemption.born_from(self) -> Date { after(date(@birth.text), @shift) }

pub fn after(day: Date, days: Int) -> Date { day.plus_days(days) else panic("the diary is short") }

// Gives each stretch the clubs that it carries on, and drops a loan that has no other parent.
fn settled(stretches: [Stretch]) -> List<Stretch> {
  var all = copy stretches, parent: Club? = none, borrower: Club? = none
  for edit stretch in all {
    match stretch.carries_on {
      :registration if parent is not none => stretch.parent = parent
      :loan if borrower is not none => stretch.borrower = borrower
      else => stretch.carries_on = :nothing
    }

    if stretch.parent is none or stretch.borrower == stretch.parent { stretch.borrower = none }
    parent = stretch.parent
    borrower = stretch.borrower
  }

  all
}

// Leaves out each academy spell that has a day of an earlier one at another club.
pub fn without_clashes(history: History) -> History {
  var academy = List<DrawnAcademySpell>(), clubs = Map<Int, Club>()
  for spell in history.academy {
    days = List.filled_by(spell.days, at => spell.start + at)
    if days.any(day => clubs.get(day) is some(club) and club != spell.club) { continue }
    for day in days { clubs[day] = spell.club }
    academy.push(spell)
  }

  History { ..history, academy }
}

fn diary_of(history: History) -> List<Page> {
  var pages = List<Page>()
  var page = Page { date: date(history.birth.text), parent: none, playing: none }
  for stretch in settled(history.stretches) {
    page.parent = stretch.parent
    page.playing = stretch.borrower else stretch.parent
    for _ in 0..stretch.days {
      pages.push(page)
      page.date = after(page.date, 1)
    }
  }

  parent = if history.has_no_end { page.parent } else { none }
  for days in 0..diary_days - pages.size {
    pages.push(Page { date: after(page.date, days), parent, playing: parent })
  }

  pages.truncate(diary_days)
  for spell in history.academy {
    for at in spell.start..spell.start + spell.days { pages[at].academy = spell.club }
  }

  pages
}

fn age_on(day: Date, born: Date) -> Int {
  day.year - born.year - Int((day.month, day.day) < (born.month, born.day))
}

fn season_on(day: Date, starts: MonthDay) -> Int {
  day.year - Int((day.month, day.day) < (starts.month, starts.day))
}

// His credit at the start of each day of the diary.
fn credits(pages: [Page], rules: Rules, clubs: [Club]) -> List<Credit> {
  born = pages[0].date
  starts = month_day(rules.fixtures.starts)
  first = month_day(rules.fixtures.first)
  last = month_day(rules.fixtures.last)
  to_age = rules.from_age + rules.years
  [first_season, last_season] = [rules.from_age, to_age].map(age => {
    turns = pages.first_where(page => age_on(page.date, born) == age) else panic("he gets that old")
    season_on(turns.date, starts)
  }) else panic("there are two ages")

  var history = List<Credit>(), credit = Credit { days: 0, seasons: 0 }, is_unbroken = false
  for page in pages {
    history.push(credit)
    is_in_window = match rules.window {
      :birthdays => rules.from_age <= age_on(page.date, born) < to_age
      :seasons => first_season <= season_on(page.date, starts) <= last_season
    }

    signed_for = if rules.loans_count_for is :parent { page.parent } else { page.playing }
    club = if rules.academy_counts and signed_for is none { page.academy } else { signed_for }
    counts = is_in_window and club is some(known) and clubs.has(known)
    today = (page.date.month, page.date.day)
    is_unbroken = counts and (is_unbroken or today == (first.month, first.day))
    if counts { credit.days += 1 }
    if rules.seasons > 0 and is_unbroken and today == (last.month, last.day) { credit.seasons += 1 }
  }

  history
}

fn is_trained(pages: [Page], rules: Rules, clubs: [Club]) -> List<Bool> {
  credits(pages, rules, clubs)
    .map(credit => credit.days >= rules.days or 0 < rules.seasons <= credit.seasons)
}

// His label at the start of each day of the diary.
fn labels(pages: [Page], rules: Rules) -> List<Label> {
  own = is_trained(pages, rules, [:ours])
  local = is_trained(pages, rules, rules.local_clubs())
  List.filled_by(pages.size, at => {
    if own[at] { Label.club_trained } else if local[at] { :association_trained } else { :not_local }
  })
}

fn forecast(pages: [Page], rules: Rules, on: Int) -> List<Milestone> {
  today = pages[on]
  var future = copy pages, is_still_lent = today.parent == :ours or today.playing == :ours
  for edit page in future[on..] {
    is_still_lent = is_still_lent and page.playing != page.parent and page.playing == today.playing
    if is_still_lent {
      page.parent = today.parent
    } else if page.parent != :ours {
      page.parent = :ours
      page.playing = :ours
    }

    page.academy = none
  }

  by_day = labels(future, rules)
  var milestones = List<Milestone>()
  for at in on + 1..pages.size {
    if by_day[at] != by_day[at - 1] {
      milestones.push(Milestone { label: by_day[at], on: pages[at].date })
    }
  }

  milestones
}

fn is_exempt(pages: [Page], exemption: DrawnExemption, on: Int) -> Bool {
  born = pages[0].date
  if born < exemption.born_from() { return false }
  needed = exemption.unbroken_days else return true
  var run = 0
  for page in pages[..on] {
    counts = page.playing == :ours and age_on(page.date, born) >= exemption.from_age
    run = if counts { run + 1 } else { 0 }
    if run == needed { return true }
  }

  false
}

pub fn modeled(name: Str, history: History, rules: Rules, today: Date) -> Standing {
  standing_in(diary_of(history), name, rules, today)
}

pub fn modeled_signing(name: Str, history: History, rules: Rules, today: Date) -> Standing {
  pages = diary_of(history).map(page => {
    if page.date < today { page } else { Page { date: page.date, parent: :ours, playing: :ours } }
  })

  standing_in(pages, name, rules, today)
}

fn standing_in(pages: [Page], name: Str, rules: Rules, today: Date) -> Standing {
  on = pages.find_where(page => page.date == today) else panic("the diary has that date")
  presence: Presence = match (pages[on].parent, pages[on].playing) {
    (_, some(:ours)) => :at_club
    (some(:ours), _) => :out_on_loan
    else => :elsewhere
  }

  Standing {
    player: name,
    presence,
    label: labels(pages, rules)[on],
    is_exempt: rules.exemptions.any(exemption => is_exempt(pages, exemption, on)),
    club_credit: credits(pages, rules, [:ours])[on],
    local_credit: credits(pages, rules, rules.local_clubs())[on],
    forecast: forecast(pages, rules, on),
  }
}

pub fn player_of(name: Str, history: History) -> Player {
  born = date(history.birth.text)
  var registrations = List<Registration>(), loans = List<Loan>(), start = born
  for at, stretch in settled(history.stretches) {
    to = after(start, stretch.days - 1)
    if stretch.parent is some(club) {
      from = if stretch.carries_on is :registration { registrations.remove(0).from } else { start }
      has_no_end = history.has_no_end and at == history.stretches.size - 1
      last: Date? = if has_no_end { none } else { to }
      registrations.insert(0, Registration { club: club.name, from, to: last })
    }

    if stretch.borrower is some(club) {
      from = if stretch.carries_on is :loan { loans.remove(loans.size - 1).from } else { start }
      loans.push(Loan { club: club.name, from, to })
    }

    start = after(to, 1)
  }

  academy = history.academy.map(spell => AcademySpell {
    club: spell.club.name,
    from: after(born, spell.start),
    to: after(born, spell.start + spell.days - 1),
  })

  Player { name, born, registrations, loans, academy }
}

pub fn definition_of(rules: Rules) -> Definition {
  entire_seasons = if rules.seasons == 0 {
    none
  } else {
    EntireSeasons {
      count: rules.seasons,
      from: month_day(rules.fixtures.first),
      to: month_day(rules.fixtures.last),
    }
  }

  Definition {
    associations: if rules.counts_foreign { ["Abroad", "Home"] } else { ["Home"] },
    from_age: u8(rules.from_age),
    to_age: u8(rules.from_age + rules.years),
    window: rules.window,
    season_starts: month_day(rules.fixtures.starts),
    days: rules.days,
    entire_seasons,
    loans_count_for: rules.loans_count_for,
    academy_counts: rules.academy_counts,
  }
}

pub fn exemptions_of(rules: Rules) -> List<Exemption> {
  rules.exemptions.map(exemption => Exemption {
    born_from: exemption.born_from(),
    unbroken_days_at_club: exemption.unbroken_days else 0,
    from_age: u8(exemption.from_age),
  })
}

fn assessor_of(rules: Rules, today: Date) -> Assessor {
  Assessor {
    training: definition_of(rules),
    exemptions: exemptions_of(rules),
    home: Home { club: "ours", local_clubs: rules.local_clubs().map(club => "{club.name}") },
    on: today.day_number(),
  }
}

fn career_from(history: History) -> Career {
  sam = player_of("Sam", history)
  Career.new(sam.born, sam.registrations, sam.loans, sam.academy)
}

// The refusal has to name two clubs whose academies he's in on the day that it gives.
fn expect_clash(history: History) {
  _ = career_from(history) catch flaw {
    :in_two_academies(first, second, on) = flaw else panic("he has no other flaw")
    spells = player_of("Sam", history).academy.filter(spell => spell.from <= on <= spell.to)
    clubs = spells.map(spell => spell.club)
    expect first != second and clubs.has(first) and clubs.has(second)
    return
  }

  panic("two academies share a day, and it wasn't refused")
}

test "a standing is what a day-by-day diary shows" (drawn: History, rules: Rules, day: Offset) {
  // A drawn clash is refused, and then mended so that the rest is still assessed.
  history = without_clashes(drawn)
  if history != drawn { expect_clash(drawn) }
  player = career_from(history)

  // A drawn day seldom falls in a short loan, so both ends of the first few stretches are tried
  // too.
  var days: List<Int> = [day], start = 0
  for stretch in history.stretches.first_items(4) {
    days.extend([start, start + stretch.days - 1])
    start += stretch.days
  }

  for spell in history.academy.first_items(2) { days.push(spell.start + spell.days - 1) }
  for on in days {
    today = after(player.born, on)
    expect assessor_of(rules, today).assess("Sam", player) == modeled("Sam", history, rules, today)
  }
}
