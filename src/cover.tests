import sim

// Every set of the pool's players that's enough and as small as any. Counting in binary puts them
// in order of their last player, then of their next-to-last, and so on.
fn smallest_sets(pool: [Candidate], excess: [Count]) -> List<List<Candidate>> {
  var sets = List<List<Candidate>>()
  for bits in 0..1 << pool.size {
    var set = List<Candidate>(), left: List<Int> = excess.map(over => Int(over))
    for at, candidate in pool {
      if (bits >> at) % 2 == 0 { continue }
      set.push(candidate)
      for limit, counts in candidate.counts_toward { left[limit] -= Int(counts) }
    }

    if left.any(over => over > 0) { continue }
    sets.retain(each => each.size <= set.size)
    if sets.all(each => each.size == set.size) { sets.push(set) }
  }

  sets
}

// The parameter only makes this run many times.
test "the search finds what trying every set does" (_run: Int) {
  limits = 1 + Sim.below(8)
  pool = List.filled_by(Sim.below(12), at => Candidate {
    player: "P{at}",
    counts_toward: List.filled_by(limits, _ => Sim.below(5) < 3),
  })

  excess: List<Count> = List.filled_by(limits, _ => Sim.below(4))
  sets = smallest_sets(pool, excess)
  expect are_enough(pool, excess) == not sets.is_empty()
  best = sets.last() else {
    expect smallest(pool, excess, 11) is none
    return
  }

  expect smallest(pool, excess, u8(best.size + Sim.below(3))) == best
  if best.is_empty() { return }
  expect smallest(pool, excess, u8(best.size - 1)) is none
  expect in_any_smallest(pool, excess, best)
    == pool.filter(each => sets.any(set => set.has(each))).map(each => each.player)
}

fn candidate(player: Str, limits: Str) -> Candidate {
  Candidate { player, counts_toward: limits.bytes.map(mark => mark == 'x') }
}

test "the player who eases the most limits needn't be in a smallest set" {
  pool = [candidate("Al", "xxx..."), candidate("Bo", "...xxx"), candidate("Cy", "xx.xx.")]
  excess: List<Count> = [1, 1, 1, 1, 1, 1]
  expect smallest(pool, excess, 10) == copy pool[..2]
  expect in_any_smallest(pool, excess, pool[..2]) == ["Al", "Bo"]
}
