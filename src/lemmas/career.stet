// Steps in the proofs about careers.
part of career

spec fn days_with_parent(loan: Spell, registrations: [Spell]) -> Int {
  range_list(loan.span.start, loan.span.end)
    .count(day => is_at_any(registrations, day, club => club != loan.club))
}

proof fn a_full_count_misses_no_day(loan: Spell, registrations: [Spell]) {
  claim (days_with_parent(loan, registrations) == loan.span.size())
    == has_parent(loan, registrations)

  days = range_list(loan.span.start, loan.span.end)
  prove every day in days {
    is_at_any(registrations, day, club => club != loan.club)
      == has_parent_on(day, loan, registrations)
  }

  if days_with_parent(loan, registrations) == days.size {
    prove every day in loan.span.start..loan.span.end {
      has_parent_on(day, loan, registrations)
    } by {
      prove days[day - loan.span.start] == day
    }
  }
}

// A day that two spells share is in just one of the stays, which has the club of both.
proof fn same_days_agree(stays: [Spell], spells: [Spell]) {
  require are_in_order(stays) and have_same_days(stays, spells)
  claim agree(spells)

  prove every one in spells {
    every other in spells {
      day = max(one.span.start, other.span.start)
      not (one.span.has(day) and other.span.has(day))
        or (is_at(stays, day, one.club) and is_at(stays, day, other.club))
    }
  }
}

// From `day` on, a loan is only kept where `club` was its parent, so it isn't a loan to `club`.
proof fn kept_loans_have_parents(
  career: Career,
  kept: [Spell],
  registrations: [Spell],
  club: Str,
  day: Day,
) {
  require career.are_kept(kept, club, day, forever)
  require every loan in cut_at(career.loans, day) { has_parent(loan, registrations) }
  require any own in registrations {
    own.club == club and own.span.start == day and own.span.end == forever
  }

  claim every loan in kept { has_parent(loan, registrations) }

  prove every loan in kept {
    every lent in loan.span.start..loan.span.end { has_parent_on(lent, loan, registrations) }
  } by {
    prove is_at(kept, lent, loan.club)
    prove lent >= day or is_at(cut_at(career.loans, day), lent, loan.club)
  }
}

// A day of a loan that's kept still goes to its borrower, and any other day goes to his parent.
proof fn kept_loans_keep_their_days(career: Career, stayed: Career, club: Str, day: Day) {
  require career.are_kept(stayed.loans, club, day, forever)
  claim every lent: Day {
    is_kept = career.loans.any(loan => loan.span.has(lent))
      and (lent < day or career.registered_with(lent) == club)
    stayed.playing_for(lent)
      == if is_kept { career.playing_for(lent) } else { stayed.registered_with(lent) }
  } by {
    prove every loan in career.loans {
      not loan.span.has(lent) or is_at(career.loans, lent, loan.club)
    }

    prove every loan in stayed.loans {
      not loan.span.has(lent) or is_at(stayed.loans, lent, loan.club)
    }
  }
}

proof fn one_loan_has_one_borrower(career: Career, day: Day, end: Day) {
  require end <= day or career.is_on_one_loan(day, end - 1)
  claim every lent in day..end {
    career.loans.any(loan => loan.span.has(lent))
      and career.playing_for(lent) == career.playing_for(day)
  }
}
