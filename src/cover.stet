// Chooses the fewest players whose leaving removes the excess over several limits at once. The
// limits are known by their positions, and `excess` says how far over each one is.
import ./places { Count }

// A player who may leave, and whether he counts toward each limit.
pub data Candidate { player: Text, counts_toward: List<Bool> }

pub fn Candidate.eases(self, limit: Int) -> Bool { @counts_toward.get(limit) == true }

// Whether his leaving would ease each broken limit that the other's would.
fn Candidate.can_replace(self, other: Candidate, excess: [Count]) -> Bool {
  for limit, over in excess {
    if over > 0 and other.eases(limit) and not @eases(limit) { return false }
  }

  true
}

fn Candidate.excess_after(self, excess: [Count]) -> List<Count> {
  List.filled_by(excess.size, limit => max(excess[limit] - Int(@eases(limit)), 0))
}

pub fn are_enough(leavers: [Candidate], excess: [Count]) -> Bool {
  for limit, over in excess {
    if leavers.count(each => each.eases(limit)) < over { return false }
  }

  true
}

// A smallest set that's enough, in the pool's order, or none if that takes more than `most`. Of
// equal sets, it's the one whose last player comes latest, then whose next-to-last does, and so on.
pub fn smallest(pool: [Candidate], excess: [Count], most: u8) -> List<Candidate>? {
  for room in 0..=most {
    if search(pool, excess, room) is some(leavers) { return leavers }
  }

  none
}

// Everyone in the pool who's in a set as small as `smallest_set`.
pub fn in_any_smallest(
  pool: [Candidate],
  excess: [Count],
  smallest_set: [Candidate],
) -> List<Text> {
  var inside = copy smallest_set, outside = List<Candidate>(), names = List<Text>()
  for at, candidate in pool {
    // Most players can be settled by comparing them with one who has been.
    if outside.any(each => each.can_replace(candidate, excess)) { continue }
    if not inside.any(each => candidate.can_replace(each, excess)) {
      others = pool[..at] + pool[at + 1..]
      partners = search(others, candidate.excess_after(excess), smallest_set.size - 1) else {
        outside.push(candidate)
        continue
      }

      inside.append(partners + [candidate])
    }

    names.push(candidate.player)
  }

  names
}

// A set of at most `room` that's enough. It tries the last player first.
fn search(candidates: [Candidate], excess: [Count], room: Int) -> List<Candidate>? {
  if excess.all(over => over == 0) { return some([]) }
  var pool = copy candidates
  while not is_hopeless(pool, excess, room) {
    last = try pool.pop()
    if search(pool, last.excess_after(excess), room - 1) is some(others) { return others + [last] }

    // If a set had someone whom he can replace, there would have been one with him.
    pool.retain(each => not last.can_replace(each, excess))
  }

  none
}

fn is_hopeless(pool: [Candidate], excess: [Count], room: Int) -> Bool {
  excess.any(over => over > room) or not are_enough(pool, excess)
}
