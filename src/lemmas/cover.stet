// Why the search misses no set when it gives up on a pool, or drops some of its players.
part of cover

spec fn is_left_by(leaver: Candidate, excess: [Count], left: [Count]) -> Bool {
  left.size == excess.size
    and every limit, over in excess { left[limit] == max(over - Int(leaver.eases(limit)), 0) }
}

spec fn score_of(candidate: Candidate, weights: [Weight]) -> Int {
  claim result >= 0

  weight = weights.last() else return 0
  limit = weights.size - 1
  score_of(candidate, weights[..limit]) + if candidate.eases(limit) { weight } else { 0 }
}

spec fn weighed(excess: [Count], weights: [Weight]) -> Int {
  weight = weights.last() else return 0
  limit = weights.size - 1
  weighed(excess, weights[..limit]) + (excess.get(limit) else 0) * weight
}

// Some of the pool's players never add up to more than all of them.
proof fn part_of_sum(some_players: [Candidate], pool: [Candidate], value: fn(Candidate) -> Int) {
  require some_players.all_distinct(each => each.player), some_players.all(each => pool.has(each))
  require every each in pool { value(each) >= 0 }
  decreases some_players.size
  claim some_players.sum(value) <= pool.sum(value)

  if some_players.last() is some(last) and pool.find(last) is some(at) {
    part_of_sum(some_players[..some_players.size - 1], pool.without(at), value)
  }
}

proof fn part_is_not_enough(pool: [Candidate], excess: [Count], room: Int) {
  require not removes(pool, excess)
  claim needs_more_than(room, pool, excess)

  prove every rival: List<Candidate> {
    if is_way_out(rival, pool, excess) { removes(pool, excess) }
  } by {
    prove every limit, over in excess { pool.count(each => each.eases(limit)) >= over } by {
      part_of_sum(rival, pool, each => Int(each.eases(limit)))
    }
  }
}

// A set that's enough scores at least what the excess weighs.
proof fn enough_score_enough(leavers: [Candidate], excess: [Count], weights: [Weight]) {
  require removes(leavers, excess), weights.size <= excess.size
  decreases weights.size
  claim leavers.sum(each => score_of(each, weights)) >= weighed(excess, weights)

  if weights.last() is some(weight) {
    limit = weights.size - 1
    enough_score_enough(leavers, excess, weights[..limit])
    one_more_limit(leavers, weights)
  }
}

proof fn one_more_limit(leavers: [Candidate], weights: [Weight]) {
  require weights.size > 0
  decreases leavers.size

  limit = weights.size - 1
  claim leavers.sum(each => score_of(each, weights))
    == leavers.sum(each => score_of(each, weights[..limit]))
      + leavers.count(each => each.eases(limit)) * weights[limit]

  if leavers.size > 0 { one_more_limit(leavers[..leavers.size - 1], weights) }
}

proof fn the_scores_are_the_pools(
  scores: [Int],
  pool: [Candidate],
  weights: [Weight],
  cutoff: Int,
) {
  require scores.size == pool.size, every at, each in pool { scores[at] == score_of(each, weights) }
  decreases pool.size
  claim scores.sum(score => max(score - cutoff, 0))
    == pool.sum(each => max(score_of(each, weights) - cutoff, 0))

  if pool.size > 0 {
    the_scores_are_the_pools(scores[..pool.size - 1], pool[..pool.size - 1], weights, cutoff)
  }
}

proof fn scores_fall_short(
  pool: [Candidate],
  excess: [Count],
  weights: [Weight],
  room: Int,
  cutoff: Int,
) {
  require weights.size == excess.size, cutoff >= 0
  require room * cutoff + pool.sum(each => max(score_of(each, weights) - cutoff, 0))
    < weighed(excess, weights)
  claim needs_more_than(room, pool, excess)

  prove every rival: List<Candidate> {
    if is_way_out(rival, pool, excess) { rival.size > room }
  } by {
    enough_score_enough(rival, excess, weights)
    part_of_sum(rival, pool, each => max(score_of(each, weights) - cutoff, 0))
  }
}

// If `last` can stand in for one of a set, the others remove what he would leave.
proof fn the_others_suffice(
  rival: [Candidate],
  at: Int,
  last: Candidate,
  excess: [Count],
  left: [Count],
) {
  require removes(rival, excess), is_left_by(last, excess, left), 0 <= at < rival.size
  require last.can_replace(rival[at], excess)
  claim removes(rival.without(at), left)
}

proof fn nobody_he_replaces_is_needed(
  before: [Candidate],
  rest: [Candidate],
  kept: [Candidate],
  last: Candidate,
  excess: [Count],
  left: [Count],
  room: Int,
) {
  require before == rest + [last], is_left_by(last, excess, left)
  require every each in rest { kept.has(each) or last.can_replace(each, excess) }
  require needs_more_than(room - 1, rest, left)
  claim needs_more_than(room, before, excess) or not needs_more_than(room, kept, excess)

  prove every rival: List<Candidate> {
    if rival.size <= room and is_way_out(rival, before, excess) { is_way_out(rival, kept, excess) }
  } by {
    if (rival.find(last) else rival.find_where(each => not kept.has(each))) is some(at) {
      the_others_suffice(rival, at, last, excess, left)
      prove is_way_out(rival.without(at), rest, left)
    }
  }
}
