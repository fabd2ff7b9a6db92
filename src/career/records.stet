// Checks a player's records, and makes a career of them.
part of career

// Both dates are included. With no `to`, the registration has no end.
pub data Registration { club: Text, from: Date, to: Date? }

// A spell at `club`, while the player stays registered with his parent club.
pub data Loan { club: Text, from: Date, to: Date }

// Training in `club`'s academy, which doesn't make him its player. Both dates are included.
pub data AcademySpell { club: Text, from: Date, to: Date }

// Why a history was refused. Each of these would leave us guessing whose player he was.
pub type Flaw =
  | ends_before_start(club: Text, from: Date)
  | starts_before_birth(club: Text, from: Date)
  | registered_twice(first: Text, second: Text, on: Date)
  | loaned_twice(first: Text, second: Text, on: Date)
  | loan_without_parent(club: Text, from: Date)
  | in_two_academies(first: Text, second: Text, on: Date)

pub Flaw is Shown {
  fn text(self) -> Text {
    match self {
      :ends_before_start(club, from) => "the spell at {club} from {from} ends before it starts"
      :starts_before_birth(club, from) => "the spell at {club} from {from} starts before his birth"
      :registered_twice(first, second, on) => "registered with both {first} and {second} on {on}"
      :loaned_twice(first, second, on) => "on loan to both {first} and {second} on {on}"
      :loan_without_parent(club, from) =>
        "not registered with another club for all of the loan to {club} from {from}"
      :in_two_academies(first, second, on) =>
        "in the academies of both {first} and {second} on {on}"
    }
  }
}

// The spells may be in any order. Fails with a Flaw if they contradict each other.
pub fn Career.new(
  born: Date,
  registrations: [Registration],
  loans: [Loan],
  academy: [AcademySpell] = [],
) -> Career {
  claim succeeds == is_consistent(born, registrations, loans, academy)
  claim if succeeds { result.is_made_from(born, registrations, loans, academy) }

  registered = registrations.map(each => checked_spell(born, each.club, each.from, each.to))
  if first_clash(registered) is some((first, second, on)) {
    fail Flaw.registered_twice(first, second, on)
  }

  loaned = loans.map(each => checked_spell(born, each.club, each.from, each.to))
  if first_clash(loaned) is some((first, second, on)) { fail Flaw.loaned_twice(first, second, on) }
  for loan in loaned {
    if not has_parent_throughout(loan, registered) {
      fail Flaw.loan_without_parent(loan.club, Date.from_day_number(loan.span.start))
    }
  }

  trained = academy.map(each => checked_spell(born, each.club, each.from, each.to))
  prove registered == registered_spells(registrations) and loaned == loaned_spells(loans)
  Career {
    born,
    registrations: in_order(registered),
    loans: in_order(loaned),
    academy: academy_stays(trained),
  }
}

fn checked_spell(born: Date, club: Str, from: Date, to: Date?) -> Spell {
  if to is some(last) and last < from { fail Flaw.ends_before_start(club, from) }
  if from < born { fail Flaw.starts_before_birth(club, from) }
  Spell { club, span: Span.of_dates(from, to) }
}

// Returns the clubs of two spells that overlap, and the first day that they share. This compares
// every pair, because the refusal names the first clash in the order that the spells were given.
// Sorting them would find the earliest by date, which may be another.
fn first_clash(spells: [Spell]) -> (Text, Text, Date)? {
  claim (result is none) == are_apart(spells)

  for at, spell in spells {
    for earlier in spells[..at] {
      both = earlier.span.overlap(spell.span)
      if both.size() > 0 {
        return (earlier.club, spell.club, Date.from_day_number(both.start))
      }
    }
  }

  none
}

fn in_order(take spells: List<Spell>) -> List<Spell> {
  proved require are_apart(spells) and spells.all(spell => spell.span.start < spell.span.end)
  claim are_in_order(result) and is_permutation(result, old spells)

  spells.sort_by_int(spell => spell.span.start)
  spells
}

// Puts academy spells in order, and joins those that overlap. Fails if two clubs share a day.
// Unlike `first_clash`, this sorts them, as it has to for joining, and because an attendance
// register has a spell for each day. So its refusal names the earliest clash by date.
fn academy_stays(take spells: List<Spell>) -> List<Spell> {
  proved require spells.all(spell => spell.span.start < spell.span.end)
  claim succeeds == agree(old spells)
  claim if succeeds { are_in_order(result) and have_same_days(result, old spells) }

  spells.sort_by_int(spell => spell.span.start)
  var stays = List<Spell>()
  for at, spell in spells {
    invariant are_in_order(stays) and have_same_days(stays, spells[..at])
    invariant stays.all(stay => spells[at..].all(later => stay.span.start <= later.span.start))

    if edit stays.last() is some(last) and spell.span.start < last.span.end {
      if last.club != spell.club {
        prove is_at(stays, spell.span.start, last.club)
        prove is_at(spells, spell.span.start, last.club)
        prove not agree(spells)
        fail Flaw.in_two_academies(last.club, spell.club, Date.from_day_number(spell.span.start))
      }

      last.span.end = max(last.span.end, spell.span.end)
    } else {
      stays.push(spell)
    }
  }

  proof same_days_agree(stays, old spells)
  stays
}

pub spec fn Career.is_made_from(
  self,
  born: Date,
  registrations: [Registration],
  loans: [Loan],
  academy: [AcademySpell],
) -> Bool {
  opaque

  @born == born
    and is_permutation(@registrations, registered_spells(registrations))
    and is_permutation(@loans, loaned_spells(loans))
    and have_same_days(@academy, academy_spells(academy))
}

pub spec fn is_consistent(
  born: Date,
  registrations: [Registration],
  loans: [Loan],
  academy: [AcademySpell],
) -> Bool {
  opaque

  registrations.all(each => born <= each.from <= (each.to else each.from))
    and loans.all(each => born <= each.from <= each.to)
    and academy.all(each => born <= each.from <= each.to)
    and are_apart(registered_spells(registrations))
    and are_apart(loaned_spells(loans))
    and agree(academy_spells(academy))
    and loaned_spells(loans).all(loan => has_parent(loan, registered_spells(registrations)))
}

spec fn registered_spells(registrations: [Registration]) -> [Spell] {
  registrations.map(each => Spell { club: each.club, span: Span.of_dates(each.from, each.to) })
}

spec fn loaned_spells(loans: [Loan]) -> [Spell] {
  loans.map(each => Spell { club: each.club, span: Span.of_dates(each.from, each.to) })
}

spec fn academy_spells(academy: [AcademySpell]) -> [Spell] {
  academy.map(each => Spell { club: each.club, span: Span.of_dates(each.from, each.to) })
}

// Spells that share a day are at the same club.
spec fn agree(spells: [Spell]) -> Bool {
  every one in spells {
    every other in spells {
      one.club == other.club or one.span.overlap(other.span).size() == 0
    }
  }
}

spec fn have_same_days(spells: [Spell], others: [Spell]) -> Bool {
  every club: Text {
    every day: Int { is_at(spells, day, club) == is_at(others, day, club) }
  }
}
