// Steps in the proofs about counting the days of spells.
part of spells

spec fn days_overlapping(spells: [Spell], span: Span, counts: fn(Str) -> Bool) -> Int {
  spells.sum(spell => if counts(spell.club) { spell.span.overlap(span).size() } else { 0 })
}

// The spells are apart, so adding up their overlaps with a span counts no day twice.
pub proof fn overlaps_count_the_days(spells: [Spell], span: Span, counts: fn(Str) -> Bool) {
  require are_apart(spells)

  days = range_list(span.start, span.end)
  claim days_overlapping(spells, span, counts) == days.count(day => is_at_any(spells, day, counts))

  if spells.last() is some(last) {
    earlier = spells[..spells.size - 1]
    overlaps_count_the_days(earlier, span, counts)
    days_in_both(last.span, span.start, span.end)
    prove every day in days {
      Int(is_at_any(spells, day, counts))
        == Int(is_at_any(earlier, day, counts)) + Int(counts(last.club) and last.span.has(day))
    }

    prove days.count(day => is_at_any(spells, day, counts))
      == days.count(day => is_at_any(earlier, day, counts))
        + days.count(day => counts(last.club) and last.span.has(day))
  }
}

proof fn days_in_both(span: Span, start: Int, end: Int) {
  decreases end - start
  claim range_list(start, end).count(day => span.start <= day < span.end)
    == max(min(end, span.end) - max(start, span.start), 0)

  if start < end { days_in_both(span, start, end - 1) }
}
