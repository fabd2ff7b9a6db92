// Chooses the fewest players whose leaving removes the excess over several limits at once. The
// limits are known by their positions, and `excess` says how far over each one is.
part lemmas/cover

import ./places { Count }

// A player who may leave, and whether he counts toward each limit.
pub data Candidate { player: Text, counts_toward: List<Bool> }

pub fn Candidate.eases(self, limit: Int) -> Bool { @counts_toward.get(limit) == true }

// Whether his leaving would ease each broken limit that the other's would.
fn Candidate.can_replace(self, other: Candidate, excess: [Count]) -> Bool {
  claim result
    == every limit, over in excess { over == 0 or not other.eases(limit) or @eases(limit) }

  for limit, over in excess {
    if over > 0 and other.eases(limit) and not @eases(limit) { return false }
  }

  true
}

fn Candidate.excess_after(self, excess: [Count]) -> List<Count> {
  claim is_left_by(self, excess, result)

  List.filled_by(excess.size, limit => max(excess[limit] - Int(@eases(limit)), 0))
}

pub spec fn removes(leavers: [Candidate], excess: [Count]) -> Bool {
  every limit, over in excess { leavers.count(each => each.eases(limit)) >= over }
}

// Whether these are different players from the pool, and are enough.
pub spec fn is_way_out(leavers: [Candidate], pool: [Candidate], excess: [Count]) -> Bool {
  leavers.all_distinct(each => each.player)
    and leavers.all(each => pool.has(each))
    and removes(leavers, excess)
}

pub spec fn needs_more_than(room: Int, pool: [Candidate], excess: [Count]) -> Bool {
  opaque

  every rival: List<Candidate> { rival.size > room or not is_way_out(rival, pool, excess) }
}

pub fn are_enough(leavers: [Candidate], excess: [Count]) -> Bool {
  claim result == removes(leavers, excess)

  for limit, over in excess {
    if leavers.count(each => each.eases(limit)) < over { return false }
  }

  true
}

// A smallest set that's enough, in the pool's order, or none if that takes more than `most`. Of
// equal sets, it's the one whose last player comes latest, then whose next-to-last does, and so on.
pub fn smallest(pool: [Candidate], excess: [Count], most: u8) -> List<Candidate>? {
  proved require pool.all_distinct(each => each.player)
  claim if result is some(leavers) {
    is_way_out(leavers, pool, excess)
      and leavers.size <= most
      and needs_more_than(leavers.size - 1, pool, excess)
  } else {
    needs_more_than(most, pool, excess)
  }

  for room in 0..=most {
    // Every smaller size has been ruled out, so the first set that's found is a smallest.
    invariant needs_more_than(room - 1, pool, excess)

    if search(pool, excess, room, no_weights(excess)) is some(leavers) { return leavers }
  }

  none
}

// Everyone in the pool who's in a set as small as `smallest_set`.
pub fn in_any_smallest(
  pool: [Candidate],
  excess: [Count],
  smallest_set: [Candidate],
) -> List<Text> {
  proved require pool.all_distinct(each => each.player)
  proved require 1 <= smallest_set.size <= 255
  claim every name in result { pool.any(each => each.player == name) }

  var inside = copy smallest_set, outside = List<Candidate>(), names = List<Text>()
  for at, candidate in pool {
    // Most players can be settled by comparing them with one who has been.
    if outside.any(each => each.can_replace(candidate, excess)) { continue }
    if not inside.any(each => candidate.can_replace(each, excess)) {
      others = pool[..at] + pool[at + 1..]
      partners = search(
        others,
        candidate.excess_after(excess),
        u8(smallest_set.size - 1),
        no_weights(excess),
      ) else {
        outside.push(candidate)
        continue
      }

      inside.append(partners + [candidate])
    }

    names.push(candidate.player)
  }

  names
}

// A set of at most `room` that's enough. It tries the last player first. The weights only affect
// how long it takes.
fn search(
  candidates: [Candidate],
  excess: [Count],
  room: u8,
  take weights: List<Weight>,
) -> List<Candidate>? {
  proved require candidates.all_distinct(each => each.player), weights.size == excess.size
  decreases room
  claim if result is some(leavers) {
    leavers.size <= room and is_way_out(leavers, candidates, excess)
  } else {
    needs_more_than(room, candidates, excess)
  }

  if excess.all(over => over == 0) { return some([]) }
  if excess.any(over => over > room) { return none }

  for limit, over in excess {
    if over == 0 { weights[limit] = 0 }
  }

  var pool = copy candidates
  while are_enough(pool, excess) and not is_hopeless(pool, excess, room, edit weights) {
    invariant pool.all_distinct(each => each.player) and pool.all(each => candidates.has(each))

    // The players who have been dropped were no help.
    invariant needs_more_than(room, candidates, excess) or not needs_more_than(room, pool, excess)
    decreases pool.size

    spec before = pool
    last = pool.pop() else panic("it takes somebody to be enough")
    left = last.excess_after(excess)
    if search(pool, left, room - 1, copy weights) is some(others) { return others + [last] }

    // If a set had someone whom he can replace, there would have been one with him.
    spec rest = pool
    pool.retain(each => not last.can_replace(each, excess))
    proof nobody_he_replaces_is_needed(before, rest, pool, last, excess, left, room)
  }

  proof if not removes(pool, excess) { part_is_not_enough(pool, excess, room) }
  none
}

// How much a limit matters. A player's score is the weight of all the limits that he eases.
type Weight = Int where 0 <= it <= max_weight

// These two only trade the cost of a bound against how much of the search it saves.
const max_weight = 1000
const tuning_rounds = 10

fn no_weights(excess: [Count]) -> List<Weight> { List.filled(excess.size, 0) }

fn Candidate.score(self, weights: [Weight]) -> Count {
  var total = 0
  for limit, weight in weights {
    total += if @eases(limit) { weight } else { 0 }
  }

  total
}

// Looks for weights by which even the best `room` players score less than the excess weighs.
fn is_hopeless(pool: [Candidate], excess: [Count], room: u8, edit weights: List<Weight>) -> Bool {
  proved require weights.size == excess.size, excess.all(over => over <= room)
  claim weights.size == excess.size
  claim if result { needs_more_than(room, pool, excess) }

  for _ in 0..tuning_rounds {
    invariant weights.size == excess.size

    scores = pool.map(each => each.score(weights))
    best = highest(scores, room)
    prove every at in best { 0 <= at < pool.size }
    cutoff = scores[best.last() else break]
    if most_scored(scores, room, cutoff) < weight_of(excess, weights) {
      prove scores.sum(score => max(score - cutoff, 0))
          == pool.sum(each => max(score_of(each, weights) - cutoff, 0)) by {
        the_scores_are_the_pools(scores, pool, weights, cutoff)
      }

      proof scores_fall_short(pool, excess, weights, room, cutoff)
      return true
    }

    // Weight moves toward the limits that the best players would leave broken.
    left = List.filled_by(excess.size, limit => {
      excess[limit] - best.count(at => pool[at].eases(limit))
    })

    prove every over in left { over <= room }
    if left.all(over => over <= 0) { break }
    for limit, over in left {
      weights[limit] = (weights[limit] + over).clamp(0, max_weight)
    }
  }

  false
}

// The positions of the highest scores, from the top down.
fn highest(scores: [Count], count: u8) -> List<Int> {
  claim every at in result { 0 <= at < scores.size }

  var order = List.filled_by(scores.size, at => at)
  order.sort_by_int(at => -scores[at])
  order.truncate(count)
  order
}

// No `room` of the scores add up to more than this, whatever the cutoff. It's exact if that's the
// lowest of the best.
fn most_scored(scores: [Count], room: u8, cutoff: Count) -> i128 {
  claim result == room * cutoff + scores.sum(score => max(score - cutoff, 0))

  i128(room) * cutoff + scores.sum(score => i128(max(score - cutoff, 0)))
}

fn weight_of(excess: [Count], weights: [Weight]) -> i128 {
  proved require weights.size == excess.size
  claim result == weighed(excess, weights)

  var total: i128 = 0
  for limit, over in excess {
    invariant 0 <= total <= limit * max_weight * Int.max_value()

    total += i128(over) * weights[limit]
  }

  total
}
