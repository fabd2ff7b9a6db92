// A player's spells at clubs, and searches of those that are in order.
part lemmas/spells

import ./calendar { Day, Span, forever }

pub data Spell { club: Text, span: Span }

// No two share a day.
pub spec fn are_apart(spells: [Spell]) -> Bool {
  every i in 0..spells.size {
    every j in 0..i { spells[j].span.overlap(spells[i].span).size() == 0 }
  }
}

// Each is over before the next starts, so a day can be found by binary search.
pub spec fn are_in_order(spells: [Spell]) -> Bool {
  every i in 0..spells.size {
    spells[i].span.start <= spells[i].span.end
      and every j in 0..i { spells[j].span.end <= spells[i].span.start }
  }
}

// Whether, on this day, he's in a spell at a club for which `counts` is true.
pub spec fn is_at_any(spells: [Spell], day: Int, counts: fn(Str) -> Bool) -> Bool {
  spells.any(spell => spell.span.has(day) and counts(spell.club))
}

pub spec fn is_at(spells: [Spell], day: Int, club: Str) -> Bool {
  is_at_any(spells, day, each => each == club)
}

// The position of the first spell that isn't over by `day`.
fn first_not_over(spells: [Spell], day: Int) -> Int {
  proved require are_in_order(spells)
  claim 0 <= result <= spells.size
  claim every at, spell in spells { (spell.span.end <= day) == (at < result) }

  spells.partition_point(spell => spell.span.end <= day)
}

pub fn spell_on(spells: [Spell], day: Int) -> read Spell? {
  proved require are_in_order(spells)

  spell = try spells.get(first_not_over(spells, day))
  if spell.span.has(day) { spell } else { none }
}

// The first day after `day` on which a spell starts or ends.
pub fn next_boundary(spells: [Spell], day: Day) -> Day {
  require day < forever
  proved require are_in_order(spells)
  claim result > day
  claim every spell in spells {
    not (day < spell.span.start < result) and not (day < spell.span.end < result)
  }

  spell = spells.get(first_not_over(spells, day)) else return forever
  if spell.span.start > day { spell.span.start } else { spell.span.end }
}

// How many of the days in `span` are in a spell at one of `clubs`. There may be a spell for each
// day of his life, so this only looks at those that reach into `span`.
pub fn days_at(spells: [Spell], span: Span, clubs: [Text]) -> Int {
  proved require are_in_order(spells)
  claim result == range_list(span.start, span.end)
    .count(day => is_at_any(spells, day, club => clubs.has(club)))

  later = spells[first_not_over(spells, span.start)..]
  during = later[..later.partition_point(spell => spell.span.start < span.end)]
  var total = 0
  for at, spell in during {
    invariant total == days_overlapping(during[..at], span, club => clubs.has(club))

    // So the total can't overflow.
    invariant 0 <= total <= if at == 0 { 0 } else { during[at - 1].span.end + forever }

    if clubs.has(spell.club) { total += spell.span.overlap(span).size() }
  }

  prove every day in span.start..span.end {
    is_at_any(during, day, club => clubs.has(club))
      == is_at_any(spells, day, club => clubs.has(club))
  }

  proof overlaps_count_the_days(during, span, club => clubs.has(club))
  total
}

// What there is of the spells before `day`.
pub fn cut_at(spells: [Spell], day: Day) -> List<Spell> {
  spells
    .filter(spell => spell.span.start < day)
    .map(spell => Spell { ..spell, span: spell.span.before(day) })
}
