// Where a player was on each day. The parts make a career from his records, count the days that a
// competition credits, and suppose what he does next.
part career/records, career/crediting, career/futures, lemmas/career

import time { Date }
import ./calendar { Day, Span, forever }
import ./spells {
  Spell, are_apart, are_in_order, cut_at, days_at, is_at, is_at_any, next_boundary,
  overlaps_count_the_days, spell_on,
}

pub type Career {
  pub readonly born: Date,
  pub readonly registrations: List<Spell>,
  pub readonly loans: List<Spell>,
  pub readonly academy: List<Spell>,  // These may overlap registrations and loans.
}
  claim are_in_order(@registrations) and are_in_order(@loans) and are_in_order(@academy)
  claim every loan in @loans { has_parent(loan, @registrations) }

spec fn has_parent(loan: Spell, registrations: [Spell]) -> Bool {
  every day in loan.span.start..loan.span.end { has_parent_on(day, loan, registrations) }
}

spec fn has_parent_on(day: Int, loan: Spell, registrations: [Spell]) -> Bool {
  any parent in registrations {
    parent.club != loan.club and parent.span.start <= day < parent.span.end
  }
}

// A loan may run across a renewal or a transfer.
fn has_parent_throughout(loan: Spell, registrations: [Spell]) -> Bool {
  proved require are_apart(registrations)
  claim result == has_parent(loan, registrations)

  proof overlaps_count_the_days(registrations, loan.span, club => club != loan.club)
  proof a_full_count_misses_no_day(loan, registrations)
  days = registrations.sum(parent => {
    if parent.club != loan.club { parent.span.overlap(loan.span).size() } else { 0 }
  })

  days == loan.span.size()
}

// The club whose own player he was, even if it had lent him out. An academy isn't such a club.
pub fn Career.registered_with(self, day: Int) -> Str? {
  claim names_club_on(day, @registrations, result)

  (try spell_on(@registrations, day)).club
}

// The club that had borrowed him, or else the one that he was registered with.
pub fn Career.playing_for(self, day: Int) -> Str? {
  spec is_lent = @loans.any(loan => loan.span.has(day))
  claim names_club_on(day, if is_lent { @loans } else { @registrations }, result)

  if spell_on(@loans, day) is some(loan) { return loan.club }
  @registered_with(day)
}

// Whether `club` is that of the spell that has this day, and is none just if there's no such spell.
spec fn names_club_on(day: Int, spells: [Spell], club: Str?) -> Bool {
  (club is not none) == spells.any(spell => spell.span.has(day))
    and every spell in spells { not spell.span.has(day) or club == spell.club }
}

// Whether he's the club's own player or on loan to it.
pub fn Career.belongs_to(self, club: Str, day: Day) -> Bool {
  @registered_with(day) == club or @playing_for(day) == club
}

pub fn Career.is_registered_throughout(self, club: Str, span: Span) -> Bool {
  claim result == every day in span.start..span.end { @registered_with(day) == club }

  prove every day in span.start..span.end {
    range_list(span.start, span.end)[day - span.start] == day
      and is_at_any(@registrations, day, each => [club].has(each))
        == (@registered_with(day) == club)
  }

  days_at(@registrations, span, [club]) == span.size()
}

// The first day after `day` on which a registration or a loan starts or ends.
fn Career.next_change(self, day: Day) -> Day {
  min(next_boundary(@registrations, day), next_boundary(@loans, day))
}

// The most days in a row within `span` on which he was playing for `club`. A renewal doesn't break
// the run, and a loan to another club does.
pub fn Career.longest_run(self, span: Span, club: Str) -> Int {
  claim result == 0 or (result > 0 and @has_run(span, club, result))
  claim every days: Int { days <= result or not @has_run(span, club, days) }

  var longest = 0, run = 0, from: Day = span.start
  spec var longest_start = span.start + 0
  while from < span.end {
    invariant 0 <= run <= longest and span.start <= from - run and from <= max(span.start, span.end)
    invariant @plays_throughout(club, from - run, from)
    invariant from - run == span.start or @playing_for(from - run - 1) != club

    // There has been a run of `longest` days, and none longer.
    invariant @plays_throughout(club, longest_start, longest_start + longest)
    invariant span.start <= longest_start and longest_start + longest <= from  // It's in the span.
    invariant every start in span.start..from - longest {
      not @plays_throughout(club, start, start + longest + 1)
    }

    until = min(@next_change(from), span.end)
    prove every day in from..until { @playing_for(day) == @playing_for(from) }
    run = if @playing_for(from) == club { run + until - from } else { 0 }
    spec longest_start = if run > longest { until - run } else { longest_start }
    longest = max(longest, run)

    from = until
  }

  longest
}

// Whether he played for `club` on this many days in a row, somewhere within `span`.
pub spec fn Career.has_run(self, span: Span, club: Str, days: Int) -> Bool {
  any start in span.start..span.end {
    start + days <= span.end and @plays_throughout(club, start, start + days)
  }
}

spec fn Career.plays_throughout(self, club: Str, start: Int, end: Int) -> Bool {
  every day: Day { not (start <= day < end) or @playing_for(day) == club }
}
