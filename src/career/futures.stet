// The careers that a player would have if he stayed, joined, went on loan or left.
part of career

// The career that he'd have if he stayed with `club` from `day` on, whatever transfers have been
// agreed. A loan that's under way, to or from that club, runs its course first, with the same
// parent club. After that, he's only away on days when he's due to be its own and lent out.
pub fn Career.staying_at(self, club: Str, day: Day) -> Career {
  claim result.has_past_of(self, day)
  claim every later in day..forever { result.stays_on(later, self, club, day) }
  claim every later in day..forever { result.gives_no_academy(later) }

  var registrations = cut_at(@registrations, day), from = day
  if @belongs_to(club, day) and spell_on(@loans, day) is some(loan) {
    from = @end_of_loan(loan.club, day)
    parent = @registered_with(day) else panic("every day of a loan has a parent club")
    registrations.push(Spell { club: parent, span: Span { start: day, end: from } })
  }

  registrations.push(Spell { club, span: Span { start: from, end: forever } })
  loans = @loans_kept(club, from)
  proof kept_loans_have_parents(self, loans, registrations, club, from)
  stayed = Career { ..self, registrations, loans }
  proof kept_loans_keep_their_days(self, stayed, club, from)
  proof one_loan_has_one_borrower(self, day, from)
  stayed
}

// The first day from `day` on when he isn't on loan to `club`. Back-to-back loans are one loan.
fn Career.end_of_loan(self, club: Str, day: Day) -> Day {
  claim result >= day and not is_at(@loans, result, club)
  claim every lent in day..result { is_at(@loans, lent, club) }

  var end = day
  while spell_on(@loans, end) is some(loan) and loan.club == club { end = loan.span.end }
  end
}

// His loans before `day`, and the parts of later ones during which he's registered with `club`.
fn Career.loans_kept(self, club: Str, day: Day) -> List<Spell> {
  claim @are_kept(result, club, day, forever)

  var kept = cut_at(@loans, day), from = day
  while from < forever {
    invariant from >= day and kept.all(loan => loan.span.end <= from)
    invariant @are_kept(kept, club, day, from)  // The days before `from` are settled.

    until = @next_change(from)
    if @registered_with(from) == club and spell_on(@loans, from) is some(loan) {
      kept.push(Spell { club: loan.club, span: Span { start: from, end: until } })
    }

    from = until
  }

  kept
}

// The career that he'd have as `club`'s own player from `day` on. Any loan ends the day before.
pub fn Career.joining(self, club: Str, day: Day) -> Career {
  claim result.has_past_of(self, day)
  claim every later in day..forever { result.is_settled_at(club, later) }

  var registrations = cut_at(@registrations, day)
  registrations.push(Spell { club, span: Span { start: day, end: forever } })
  Career { ..self, registrations, loans: cut_at(@loans, day) }
}

// The career that he'd have with this loan, in place of any others from its first day on. It's none
// unless he's registered with another club on each of its days.
pub fn Career.with_loan(self, loan: Spell) -> Career? {
  claim (result is not none) == every day in loan.span.start..loan.span.end {
    @registered_with(day) is some(parent) and parent != loan.club
  }

  claim if result is some(lent) {
    lent.born == @born and lent.academy == @academy and every day: Day {
      lent.registered_with(day) == @registered_with(day)
        and if loan.span.has(day) {
          lent.playing_for(day) == loan.club
        } else {
          lent.playing_for(day)
            == if day < loan.span.start { @playing_for(day) } else { @registered_with(day) }
        }
    }
  }

  if not has_parent_throughout(loan, @registrations) { return none }
  var loans = cut_at(@loans, loan.span.start)
  if loan.span.size() > 0 { loans.push(loan) }
  Career { ..self, loans }
}

// The career that he'd have if he left `club` for good on `day`. Any loan ends the day before.
pub fn Career.leaving(self, club: Str, day: Day) -> Career {
  claim result.has_past_of(self, day)
  claim every later in day..forever { not result.belongs_to(club, later) }

  kept = @registrations.filter(spell => spell.club != club or spell.span.start < day)
  registrations = kept.map(spell => {
    Spell { ..spell, span: if spell.club == club { spell.span.before(day) } else { spell.span } }
  })

  Career { ..self, registrations, loans: cut_at(@loans, day) }
}

// Whether he has the other's birth and academy spells, and its clubs on every day before `day`.
pub spec fn Career.has_past_of(self, other: Career, day: Day) -> Bool {
  @born == other.born and @academy == other.academy and every earlier: Day {
    earlier >= day or @clubs_on(earlier) == other.clubs_on(earlier)
  }
}

spec fn Career.clubs_on(self, day: Int) -> (Str?, Str?) {
  (@registered_with(day), @playing_for(day))
}

// Whether he's the club's own player, and isn't lent out.
spec fn Career.is_settled_at(self, club: Str, day: Int) -> Bool {
  @registered_with(day) == club and @playing_for(day) == club
}

// Whether he's in the right place on `later`, given that `planned` stays at `club` from `day` on.
spec fn Career.stays_on(self, later: Int, planned: Career, club: Str, day: Int) -> Bool {
  is_ours = planned.registered_with(day) == club or planned.playing_for(day) == club
  is_still_lent = is_ours and planned.is_on_one_loan(day, later)
  is_our_own = planned.registered_with(later) == club

  // On any day when he's due to be the club's own, he's just where the dossier has him.
  (not is_our_own or @clubs_on(later) == planned.clubs_on(later))
    and (not is_still_lent or @clubs_on(later) == planned.clubs_on(day))
    and (is_our_own or is_still_lent or @is_settled_at(club, later))
}

// Whether he's on loan to the same club on every day from `first` through `last`.
spec fn Career.is_on_one_loan(self, first: Int, last: Int) -> Bool {
  any loan in @loans {
    loan.span.has(first) and every day in first..last + 1 { is_at(@loans, day, loan.club) }
  }
}

// Whether this day goes to the same clubs, whether or not academies count.
spec fn Career.gives_no_academy(self, day: Int) -> Bool {
  every crediting: Crediting {
    every clubs: List<Text> {
      @is_credited(day, clubs, crediting)
        == @is_credited(day, clubs, Crediting { ..crediting, academy_counts: false })
    }
  }
}

// Whether `kept` has his loans before `day`, and those up to `end` while he's `club`'s own.
spec fn Career.are_kept(self, kept: [Spell], club: Str, day: Int, end: Int) -> Bool {
  are_in_order(kept) and every borrower: Text {
    every lent: Int {
      is_kept = lent < day or (lent < end and is_at(@registrations, lent, club))
      is_at(kept, lent, borrower) == (is_kept and is_at(@loans, lent, borrower))
    }
  }
}
