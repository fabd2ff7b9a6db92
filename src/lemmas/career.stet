// Steps in the proofs about careers.
part of career

// Registrations don't overlap, so adding up their overlaps with a loan counts no day twice.
proof fn overlaps_count_the_days(loan: Spell, registrations: [Spell]) {
  require are_apart(registrations)
  claim registrations
      .filter(parent => parent.club != loan.club)
      .sum(parent => parent.span.overlap(loan.span).size())
    == days_with_parent(loan, registrations)

  if registrations.last() is some(last) {
    earlier = registrations[..registrations.size - 1]
    days = range_list(loan.span.start, loan.span.end)
    overlaps_count_the_days(loan, earlier)
    days_in_both(last.span, loan.span.start, loan.span.end)
    prove every day in days {
      Int(has_parent_on(day, loan, registrations))
        == Int(has_parent_on(day, loan, earlier))
          + Int(last.club != loan.club and last.span.has(day))
    }

    prove days_with_parent(loan, registrations)
      == days_with_parent(loan, earlier)
        + days.count(day => last.club != loan.club and last.span.has(day))
  }
}

spec fn days_with_parent(loan: Spell, registrations: [Spell]) -> Int {
  range_list(loan.span.start, loan.span.end).count(day => has_parent_on(day, loan, registrations))
}

proof fn days_in_both(span: Span, start: Int, end: Int) {
  decreases end - start
  claim range_list(start, end).count(day => span.start <= day < span.end)
    == max(min(end, span.end) - max(start, span.start), 0)

  if start < end { days_in_both(span, start, end - 1) }
}

proof fn a_full_count_misses_no_day(loan: Spell, registrations: [Spell]) {
  claim (days_with_parent(loan, registrations) == loan.span.size())
    == has_parent(loan, registrations)

  days = range_list(loan.span.start, loan.span.end)
  if days_with_parent(loan, registrations) == days.size {
    prove every day in loan.span.start..loan.span.end {
      has_parent_on(day, loan, registrations)
    } by {
      prove days[day - loan.span.start] == day
    }
  }
}

// A day that two spells share is in just one of the stays, which has the club of both.
proof fn same_days_agree(stays: [Spell], spells: [Spell]) {
  require are_in_order(stays) and have_same_days(stays, spells)
  claim agree(spells)

  prove every one in spells {
    every other in spells {
      day = max(one.span.start, other.span.start)
      not (one.span.has(day) and other.span.has(day))
        or (is_at(stays, one.club, day) and is_at(stays, other.club, day))
    }
  }
}
