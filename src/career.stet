// Where a player was on each day, and which club that day is credited to.
part lemmas/career

import time { Date }
import ./calendar { Day, Span, forever }

// Both dates are included. With no `to`, the registration has no end.
pub data Registration { club: Text, from: Date, to: Date? }

// A spell at `club`, while the player stays registered with his parent club.
pub data Loan { club: Text, from: Date, to: Date }

// Training in `club`'s academy, which doesn't make him its player. Both dates are included.
pub data AcademySpell { club: Text, from: Date, to: Date }

// The club that a day on loan is credited to.
pub type LoanCredit = parent | borrower

pub data Spell { club: Text, span: Span }

// Why a history was refused. Each of these would leave us guessing whose player he was.
pub type Flaw =
  | ends_before_start(club: Text, from: Date)
  | starts_before_birth(club: Text, from: Date)
  | registered_twice(first: Text, second: Text, on: Date)
  | loaned_twice(first: Text, second: Text, on: Date)
  | loan_without_parent(club: Text, from: Date)
  | in_two_academies(first: Text, second: Text, on: Date)

pub Flaw is Shown {
  fn text(self) -> Text {
    match self {
      :ends_before_start(club, from) => "the spell at {club} from {from} ends before it starts"
      :starts_before_birth(club, from) => "the spell at {club} from {from} starts before his birth"
      :registered_twice(first, second, on) => "registered with both {first} and {second} on {on}"
      :loaned_twice(first, second, on) => "on loan to both {first} and {second} on {on}"
      :loan_without_parent(club, from) =>
        "not registered with another club for all of the loan to {club} from {from}"
      :in_two_academies(first, second, on) =>
        "in the academies of both {first} and {second} on {on}"
    }
  }
}

pub type Career {
  pub readonly born: Date,
  pub readonly registrations: List<Spell>,
  pub readonly loans: List<Spell>,
  pub readonly academy: List<Spell>,  // These may overlap registrations and loans.
}
  claim are_in_order(@registrations) and are_in_order(@loans) and are_in_order(@academy)
  claim every loan in @loans { has_parent(loan, @registrations) }

spec fn are_apart(spells: [Spell]) -> Bool {
  every i in 0..spells.size {
    every j in 0..i { spells[j].span.overlap(spells[i].span).size() == 0 }
  }
}

// Each is over before the next starts, so a day can be found by binary search.
spec fn are_in_order(spells: [Spell]) -> Bool {
  every i in 0..spells.size {
    spells[i].span.start <= spells[i].span.end
      and every j in 0..i { spells[j].span.end <= spells[i].span.start }
  }
}

// Spells that share a day are at the same club.
spec fn agree(spells: [Spell]) -> Bool {
  every one in spells {
    every other in spells {
      one.club == other.club or one.span.overlap(other.span).size() == 0
    }
  }
}

spec fn is_at(spells: [Spell], club: Str, day: Int) -> Bool {
  spells.any(spell => spell.club == club and spell.span.has(day))
}

spec fn have_same_days(spells: [Spell], others: [Spell]) -> Bool {
  every club: Text {
    every day: Int { is_at(spells, club, day) == is_at(others, club, day) }
  }
}

spec fn has_parent(loan: Spell, registrations: [Spell]) -> Bool {
  every day in loan.span.start..loan.span.end { has_parent_on(day, loan, registrations) }
}

spec fn has_parent_on(day: Int, loan: Spell, registrations: [Spell]) -> Bool {
  any parent in registrations {
    parent.club != loan.club and parent.span.start <= day < parent.span.end
  }
}

spec fn registered_spells(registrations: [Registration]) -> [Spell] {
  registrations.map(each => Spell { club: each.club, span: Span.of_dates(each.from, each.to) })
}

spec fn loaned_spells(loans: [Loan]) -> [Spell] {
  loans.map(each => Spell { club: each.club, span: Span.of_dates(each.from, each.to) })
}

spec fn academy_spells(academy: [AcademySpell]) -> [Spell] {
  academy.map(each => Spell { club: each.club, span: Span.of_dates(each.from, each.to) })
}

pub spec fn Career.is_made_from(
  self,
  born: Date,
  registrations: [Registration],
  loans: [Loan],
  academy: [AcademySpell],
) -> Bool {
  opaque

  @born == born
    and is_permutation(@registrations, registered_spells(registrations))
    and is_permutation(@loans, loaned_spells(loans))
    and have_same_days(@academy, academy_spells(academy))
}

pub spec fn is_consistent(
  born: Date,
  registrations: [Registration],
  loans: [Loan],
  academy: [AcademySpell],
) -> Bool {
  opaque

  registrations.all(each => born <= each.from <= (each.to else each.from))
    and loans.all(each => born <= each.from <= each.to)
    and academy.all(each => born <= each.from <= each.to)
    and are_apart(registered_spells(registrations))
    and are_apart(loaned_spells(loans))
    and agree(academy_spells(academy))
    and loaned_spells(loans).all(loan => has_parent(loan, registered_spells(registrations)))
}

// The spells may be in any order. Fails with a Flaw if they contradict each other.
pub fn Career.new(
  born: Date,
  registrations: [Registration],
  loans: [Loan],
  academy: [AcademySpell] = [],
) -> Career {
  claim succeeds == is_consistent(born, registrations, loans, academy)
  claim if succeeds { result.is_made_from(born, registrations, loans, academy) }

  registered = registrations.map(each => checked_spell(born, each.club, each.from, each.to))
  if first_clash(registered) is some((first, second, on)) {
    fail Flaw.registered_twice(first, second, on)
  }

  loaned = loans.map(each => checked_spell(born, each.club, each.from, each.to))
  if first_clash(loaned) is some((first, second, on)) { fail Flaw.loaned_twice(first, second, on) }
  for loan in loaned {
    if not has_parent_throughout(loan, registered) {
      fail Flaw.loan_without_parent(loan.club, Date.from_day_number(loan.span.start))
    }
  }

  trained = academy.map(each => checked_spell(born, each.club, each.from, each.to))
  prove registered == registered_spells(registrations) and loaned == loaned_spells(loans)
  Career {
    born,
    registrations: in_order(registered),
    loans: in_order(loaned),
    academy: academy_stays(trained),
  }
}

fn checked_spell(born: Date, club: Str, from: Date, to: Date?) -> Spell {
  if to is some(last) and last < from { fail Flaw.ends_before_start(club, from) }
  if from < born { fail Flaw.starts_before_birth(club, from) }
  Spell { club, span: Span.of_dates(from, to) }
}

// Returns the clubs of two spells that overlap, and the first day that they share.
fn first_clash(spells: [Spell]) -> (Text, Text, Date)? {
  claim (result is none) == are_apart(spells)

  for at, spell in spells {
    for earlier in spells[..at] {
      both = earlier.span.overlap(spell.span)
      if both.size() > 0 {
        return (earlier.club, spell.club, Date.from_day_number(both.start))
      }
    }
  }

  none
}

fn in_order(take spells: List<Spell>) -> List<Spell> {
  proved require are_apart(spells) and spells.all(spell => spell.span.start < spell.span.end)
  claim are_in_order(result) and is_permutation(result, old spells)

  spells.sort_by_int(spell => spell.span.start)
  spells
}

// Puts academy spells in order, and joins those that overlap. Fails if two clubs share a day.
fn academy_stays(take spells: List<Spell>) -> List<Spell> {
  proved require spells.all(spell => spell.span.start < spell.span.end)
  claim succeeds == agree(old spells)
  claim if succeeds { are_in_order(result) and have_same_days(result, old spells) }

  spells.sort_by_int(spell => spell.span.start)
  var stays = List<Spell>()
  for at, spell in spells {
    invariant are_in_order(stays) and have_same_days(stays, spells[..at])
    invariant stays.all(stay => spells[at..].all(later => stay.span.start <= later.span.start))

    if edit stays.last() is some(last) and spell.span.start < last.span.end {
      if last.club != spell.club {
        prove is_at(stays, last.club, spell.span.start)
        prove is_at(spells, last.club, spell.span.start)
        prove not agree(spells)
        fail Flaw.in_two_academies(last.club, spell.club, Date.from_day_number(spell.span.start))
      }

      last.span.end = max(last.span.end, spell.span.end)
    } else {
      stays.push(spell)
    }
  }

  proof same_days_agree(stays, old spells)
  stays
}

// A loan may run across a renewal or a transfer.
fn has_parent_throughout(loan: Spell, registrations: [Spell]) -> Bool {
  proved require are_apart(registrations)
  claim result == has_parent(loan, registrations)

  proof overlaps_count_the_days(registrations, loan.span, club => club != loan.club)
  proof a_full_count_misses_no_day(loan, registrations)
  days = registrations.sum(parent => {
    if parent.club != loan.club { parent.span.overlap(loan.span).size() } else { 0 }
  })

  days == loan.span.size()
}

// The position of the first spell that isn't over by `day`.
fn first_not_over(spells: [Spell], day: Int) -> Int {
  proved require are_in_order(spells)
  claim 0 <= result <= spells.size
  claim every at, spell in spells { (spell.span.end <= day) == (at < result) }

  spells.partition_point(spell => spell.span.end <= day)
}

fn spell_on(spells: [Spell], day: Int) -> read Spell? {
  proved require are_in_order(spells)

  spell = try spells.get(first_not_over(spells, day))
  if spell.span.has(day) { spell } else { none }
}

// The one club that gets this day, if he had a club. With `:borrower`, it's the club that he was
// playing for. Being in an academy isn't having a club.
pub fn Career.club_on(self, day: Int, credit: LoanCredit) -> Str? {
  spec is_lent = credit is :borrower and @loans.any(loan => loan.span.has(day))
  spec spells = if is_lent { @loans } else { @registrations }
  claim every spell in spells {
    if spell.span.has(day) { result == spell.club }
  }

  claim (result is not none) == spells.any(spell => spell.span.has(day))

  if credit is :borrower and spell_on(@loans, day) is some(loan) { return loan.club }
  (try spell_on(@registrations, day)).club
}

// A day can only go to one club, so an academy only gets one on which he had no club.
pub spec fn Career.is_credited(
  self,
  day: Int,
  clubs: [Text],
  credit: LoanCredit,
  academy_counts: Bool,
) -> Bool {
  spec is_lent = credit is :borrower and @loans.any(loan => loan.span.has(day))
  spec spells = if is_lent { @loans } else { @registrations }

  // If he has no club, an academy gets each day that he spent in it, whatever other spells he has.
  claim if academy_counts and not spells.any(spell => spell.span.has(day)) {
    result == @academy.any(spell => spell.span.has(day) and clubs.has(spell.club))
  } else {
    result == spells.any(spell => spell.span.has(day) and clubs.has(spell.club))
  }

  if @club_on(day, credit) is some(club) { return clubs.has(club) }
  academy_counts and spell_on(@academy, day) is some(spell) and clubs.has(spell.club)
}

// How many of the days in `span` are credited to one of `clubs`.
pub fn Career.days_credited(
  self,
  span: Span,
  clubs: [Text],
  credit: LoanCredit,
  academy_counts: Bool = false,
) -> Int {
  claim result == range_list(span.start, span.end)
    .count(day => @is_credited(day, clubs, credit, academy_counts))

  var total = 0, from: Day = span.start
  while from < span.end {
    invariant total
      == range_list(span.start, from).count(day => @is_credited(day, clubs, credit, academy_counts))

    until = min(@next_change(from), span.end)
    if @club_on(from, credit) is some(club) {
      if clubs.has(club) { total += until - from }
    } else if academy_counts {
      total += days_at(@academy, Span { start: from, end: until }, clubs)
    }

    proof range_list_join(span.start, from, until)
    from = until
  }

  total
}

// How many of the days in `span` are in a spell at one of `clubs`. There may be a spell for each
// day of his life, so this only looks at those that reach into `span`.
fn days_at(spells: [Spell], span: Span, clubs: [Text]) -> Int {
  proved require are_in_order(spells)
  claim result == range_list(span.start, span.end)
    .count(day => is_counted(spells, day, club => clubs.has(club)))

  later = spells[first_not_over(spells, span.start)..]
  during = later[..later.partition_point(spell => spell.span.start < span.end)]
  var total = 0
  for at, spell in during {
    invariant total == days_overlapping(during[..at], span, club => clubs.has(club))

    // So the total can't overflow.
    invariant 0 <= total <= if at == 0 { 0 } else { during[at - 1].span.end + forever }

    if clubs.has(spell.club) { total += spell.span.overlap(span).size() }
  }

  prove every day in span.start..span.end {
    is_counted(during, day, club => clubs.has(club))
      == is_counted(spells, day, club => clubs.has(club))
  }

  proof overlaps_count_the_days(during, span, club => clubs.has(club))
  total
}

spec fn is_counted(spells: [Spell], day: Int, counts: fn(Str) -> Bool) -> Bool {
  spells.any(spell => spell.span.has(day) and counts(spell.club))
}

// The most days in a row within `span` on which he was playing for `club`. A renewal doesn't break
// the run, and a loan to another club does.
pub fn Career.longest_run(self, span: Span, club: Str) -> Int {
  claim result == 0 or (result > 0 and @has_run(span, club, result))
  claim every days: Int { days <= result or not @has_run(span, club, days) }

  var longest = 0, run = 0, from: Day = span.start
  spec var longest_start = span.start + 0
  while from < span.end {
    invariant 0 <= run <= longest and span.start <= from - run and from <= max(span.start, span.end)
    invariant @plays_throughout(club, from - run, from)
    invariant from - run == span.start or @club_on(from - run - 1, :borrower) != club

    // There has been a run of `longest` days, and none longer.
    invariant @plays_throughout(club, longest_start, longest_start + longest)
    invariant span.start <= longest_start and longest_start + longest <= from  // It's in the span.
    invariant every start in span.start..from - longest {
      not @plays_throughout(club, start, start + longest + 1)
    }

    until = min(@next_change(from), span.end)
    prove every day in from..until { @club_on(day, :borrower) == @club_on(from, :borrower) }
    run = if @club_on(from, :borrower) == club { run + until - from } else { 0 }
    spec longest_start = if run > longest { until - run } else { longest_start }
    longest = max(longest, run)

    from = until
  }

  longest
}

// Whether he played for `club` on this many days in a row, somewhere within `span`.
pub spec fn Career.has_run(self, span: Span, club: Str, days: Int) -> Bool {
  any start in span.start..span.end {
    start + days <= span.end and @plays_throughout(club, start, start + days)
  }
}

spec fn Career.plays_throughout(self, club: Str, start: Int, end: Int) -> Bool {
  every day: Day { not (start <= day < end) or @club_on(day, :borrower) == club }
}

// Whether he's the club's own player or on loan to it.
pub fn Career.belongs_to(self, club: Str, day: Day) -> Bool {
  @club_on(day, :parent) == club or @club_on(day, :borrower) == club
}

// The career that he'd have if he stayed with `club` from `day` on, whatever transfers have been
// agreed. A loan that's under way, to or from that club, runs its course first, with the same
// parent club. After that, he's only away on days when he's due to be its own and lent out.
pub fn Career.staying_at(self, club: Str, day: Day) -> Career {
  // The past is left as it was.
  claim result.born == @born and result.academy == @academy
  claim every earlier: Day {
    every credit: LoanCredit {
      if earlier < day { result.club_on(earlier, credit) == @club_on(earlier, credit) }
    }
  }

  spec is_ours = @club_on(day, :parent) == club or @club_on(day, :borrower) == club
  claim every later in day..forever {
    is_still_lent = is_ours and @is_on_one_loan(day, later)
    is_our_own = @club_on(later, :parent) == club
    every credit: LoanCredit {
      if is_still_lent {
        result.club_on(later, credit) == @club_on(day, credit)
      } else {
        is_our_own or result.club_on(later, credit) == club
      }
    }
  }

  // On any day when he's due to be the club's own, he's just where the dossier has him.
  claim every later in day..forever {
    every credit: LoanCredit {
      if @club_on(later, :parent) == club {
        result.club_on(later, credit) == @club_on(later, credit)
      }
    }
  }

  // He has a club on every day from `day` on, so none of those goes to an academy.
  claim every later in day..forever {
    every credit: LoanCredit {
      every clubs: List<Text> {
        result.is_credited(later, clubs, credit, true)
          == result.is_credited(later, clubs, credit, false)
      }
    }
  }

  var registrations = cut_at(@registrations, day), from = day
  if @belongs_to(club, day) and spell_on(@loans, day) is some(loan) {
    from = @end_of_loan(loan.club, day)
    parent = @club_on(day, :parent) else panic("every day of a loan has a parent club")
    registrations.push(Spell { club: parent, span: Span { start: day, end: from } })
  }

  registrations.push(Spell { club, span: Span { start: from, end: forever } })
  loans = @loans_kept(club, from)
  proof kept_loans_have_parents(self, loans, registrations, club, from)
  stayed = Career { ..self, registrations, loans }
  proof kept_loans_keep_their_days(self, stayed, club, from)

  // Until that loan ends, his parent and his borrower are those of `day`.
  prove every other: Day {
    stayed.club_on(other, :parent)
      == if other < from {
        @club_on(min(other, day), :parent)
      } else if other < forever {
        some(club)
      } else {
        none
      }
  }

  prove every lent in day..from {
    @loans.any(loan => loan.span.has(lent))
      and @club_on(lent, :borrower) == @club_on(day, :borrower)
  }

  stayed
}

// Whether he's on loan to the same club on every day from `first` through `last`.
spec fn Career.is_on_one_loan(self, first: Int, last: Int) -> Bool {
  any loan in @loans {
    loan.span.has(first) and every day in first..last + 1 { is_at(@loans, loan.club, day) }
  }
}

// The first day from `day` on when he isn't on loan to `club`. Back-to-back loans are one loan.
fn Career.end_of_loan(self, club: Str, day: Day) -> Day {
  claim result >= day and not is_at(@loans, club, result)
  claim every lent in day..result { is_at(@loans, club, lent) }

  var end = day
  while spell_on(@loans, end) is some(loan) and loan.club == club { end = loan.span.end }
  end
}

// His loans before `day`, and the parts of later ones during which he's registered with `club`.
fn Career.loans_kept(self, club: Str, day: Day) -> List<Spell> {
  claim @are_kept(result, club, day, forever)

  var kept = cut_at(@loans, day), from = day
  while from < forever {
    invariant from >= day and kept.all(loan => loan.span.end <= from)
    invariant @are_kept(kept, club, day, from)  // The days before `from` are settled.

    until = @next_change(from)
    if @club_on(from, :parent) == club and spell_on(@loans, from) is some(loan) {
      kept.push(Spell { club: loan.club, span: Span { start: from, end: until } })
    }

    from = until
  }

  kept
}

spec fn Career.are_kept(self, kept: [Spell], club: Str, day: Int, end: Int) -> Bool {
  are_in_order(kept) and every borrower: Text {
    every lent: Int {
      is_kept = lent < day or (lent < end and is_at(@registrations, club, lent))
      is_at(kept, borrower, lent) == (is_kept and is_at(@loans, borrower, lent))
    }
  }
}

// The career that he'd have as `club`'s own player from `day` on. Any loan ends the day before.
pub fn Career.joining(self, club: Str, day: Day) -> Career {
  claim result.born == @born and result.academy == @academy
  claim every earlier: Day {
    every credit: LoanCredit {
      if earlier < day { result.club_on(earlier, credit) == @club_on(earlier, credit) }
    }
  }

  claim every later in day..forever {
    every credit: LoanCredit { result.club_on(later, credit) == club }
  }

  var registrations = cut_at(@registrations, day)
  registrations.push(Spell { club, span: Span { start: day, end: forever } })
  Career { ..self, registrations, loans: cut_at(@loans, day) }
}

// The career that he'd have with this loan, in place of any others from its first day on. It's none
// unless he's registered with another club on each of its days.
pub fn Career.with_loan(self, loan: Spell) -> Career? {
  claim (result is not none) == every day in loan.span.start..loan.span.end {
    @club_on(day, :parent) is some(parent) and parent != loan.club
  }

  claim if result is some(lent) {
    lent.born == @born and lent.academy == @academy and every day: Day {
      lent.club_on(day, :parent) == @club_on(day, :parent)
        and if loan.span.has(day) {
          lent.club_on(day, :borrower) == loan.club
        } else {
          lent.club_on(day, :borrower)
            == @club_on(day, if day < loan.span.start { :borrower } else { :parent })
        }
    }
  }

  if not has_parent_throughout(loan, @registrations) { return none }
  var loans = cut_at(@loans, loan.span.start)
  if loan.span.size() > 0 { loans.push(loan) }
  Career { ..self, loans }
}

// The career that he'd have if he left `club` for good on `day`. Any loan ends the day before.
pub fn Career.leaving(self, club: Str, day: Day) -> Career {
  claim result.born == @born and result.academy == @academy
  claim every earlier: Day {
    every credit: LoanCredit {
      if earlier < day { result.club_on(earlier, credit) == @club_on(earlier, credit) }
    }
  }

  claim every later in day..forever { not result.belongs_to(club, later) }

  kept = @registrations.filter(spell => spell.club != club or spell.span.start < day)
  registrations = kept.map(spell => {
    Spell { ..spell, span: if spell.club == club { spell.span.before(day) } else { spell.span } }
  })

  Career { ..self, registrations, loans: cut_at(@loans, day) }
}

pub fn Career.is_registered_throughout(self, club: Str, span: Span) -> Bool {
  claim result == every day in span.start..span.end { @club_on(day, :parent) == club }

  @days_credited(span, [club], :parent) == span.size()
}

fn cut_at(spells: [Spell], day: Day) -> List<Spell> {
  spells
    .filter(spell => spell.span.start < day)
    .map(spell => Spell { ..spell, span: spell.span.before(day) })
}

// The first day after `day` on which a registration or a loan starts or ends.
fn Career.next_change(self, day: Day) -> Day {
  min(next_boundary(@registrations, day), next_boundary(@loans, day))
}

fn next_boundary(spells: [Spell], day: Day) -> Day {
  require day < forever
  proved require are_in_order(spells)
  claim result > day
  claim every spell in spells {
    not (day < spell.span.start < result) and not (day < spell.span.end < result)
  }

  spell = spells.get(first_not_over(spells, day)) else return forever
  if spell.span.start > day { spell.span.start } else { spell.span.end }
}

// No day is credited to two clubs. The span can be a single day.
pub proof fn no_day_is_credited_twice(
  career: Career,
  span: Span,
  credit: LoanCredit,
  academy_counts: Bool,
  some_clubs: [Text],
  other_clubs: [Text],
) {
  require every club in some_clubs { not other_clubs.has(club) }
  claim career.days_credited(span, some_clubs, credit, academy_counts)
      + career.days_credited(span, other_clubs, credit, academy_counts)
    <= span.size()
}

// Counting academies takes no day from any club, and only adds one that he spent in its academy.
pub proof fn academies_only_add_their_own_days(
  career: Career,
  day: Day,
  clubs: [Text],
  credit: LoanCredit,
) {
  without = career.is_credited(day, clubs, credit, false)
  counted = career.is_credited(day, clubs, credit, true)
  claim counted or not without
  claim counted == without
    or career.academy.any(spell => spell.span.has(day) and clubs.has(spell.club))
}
