// Which club a competition credits with each day.
part of career

// The club that a day on loan is credited to.
pub type LoanCredit = parent | borrower

// A competition's rule for who gets a day.
pub data Crediting { loans_count_for: LoanCredit, academy_counts: Bool }

// The club that gets this day by a registration or a loan, if he had either.
// It's inline so that the proofs about labels can see that counting days returns.
inline fn Career.club_credited(self, day: Int, crediting: Crediting) -> Str? {
  match crediting.loans_count_for {
    :parent => @registered_with(day)
    :borrower => @playing_for(day)
  }
}

// A day can only go to one club, so an academy only gets one on which he had no club.
pub spec fn Career.is_credited(self, day: Int, clubs: [Text], crediting: Crediting) -> Bool {
  spec is_lent = crediting.loans_count_for is :borrower and @loans.any(loan => loan.span.has(day))
  spec spells = if is_lent { @loans } else { @registrations }

  // If he has no club, an academy gets each day that he spent in it, whatever other spells he has.
  claim if crediting.academy_counts and not spells.any(spell => spell.span.has(day)) {
    result == @academy.any(spell => spell.span.has(day) and clubs.has(spell.club))
  } else {
    result == spells.any(spell => spell.span.has(day) and clubs.has(spell.club))
  }

  if @club_credited(day, crediting) is some(club) { return clubs.has(club) }
  crediting.academy_counts and spell_on(@academy, day) is some(spell) and clubs.has(spell.club)
}

// How many of the days in `span` are credited to one of `clubs`.
pub fn Career.days_credited(self, span: Span, clubs: [Text], crediting: Crediting) -> Int {
  claim result == range_list(span.start, span.end).count(day => @is_credited(day, clubs, crediting))

  var total = 0, from: Day = span.start
  while from < span.end {
    invariant total
      == range_list(span.start, from).count(day => @is_credited(day, clubs, crediting))

    until = min(@next_change(from), span.end)
    if @club_credited(from, crediting) is some(club) {
      if clubs.has(club) { total += until - from }
    } else if crediting.academy_counts {
      total += days_at(@academy, Span { start: from, end: until }, clubs)
    }

    proof range_list_join(span.start, from, until)
    from = until
  }

  total
}

// No day is credited to two clubs. The span can be a single day.
pub proof fn no_day_is_credited_twice(
  career: Career,
  span: Span,
  crediting: Crediting,
  some_clubs: [Text],
  other_clubs: [Text],
) {
  require every club in some_clubs { not other_clubs.has(club) }
  claim career.days_credited(span, some_clubs, crediting)
      + career.days_credited(span, other_clubs, crediting)
    <= span.size()
}

// Counting academies takes no day from any club, and only adds one that he spent in its academy.
pub proof fn academies_only_add_their_own_days(
  career: Career,
  day: Day,
  clubs: [Text],
  loans_count_for: LoanCredit,
) {
  without = career.is_credited(day, clubs, Crediting { loans_count_for, academy_counts: false })
  counted = career.is_credited(day, clubs, Crediting { loans_count_for, academy_counts: true })
  claim counted or not without
  claim counted == without
    or career.academy.any(spell => spell.span.has(day) and clubs.has(spell.club))
}
