// Who would have to leave to bring every list within its limits at once.
import ./cover { Candidate }
import ./lists
import ./places { Count, Limits, Quota }
import ./standing { Standing }

pub const max_leavers = 10

pub type Departures =
  | not_needed
  | fewest(such_as: List<Text>, could_be_among: List<Text>)
  | too_many    // Some would be enough, but it takes more than ten.
  | not_enough  // It wouldn't be enough if everyone left who may.

// One competition's limits, and the standings of those whom its list names.
pub data Listing { limits: Limits, list: List<Standing> }

// The players who count toward one limit, and how many too many they are.
data Excess { players: Set<Text>, over: Count }

// Names are given in the order of `may_leave`.
pub fn find(listings: [Listing], may_leave: [Text]) -> Departures {
  excesses = listings.flat_map(listing => excesses_of(listing))
  if excesses.is_empty() { return :not_needed }

  pool = may_leave.map(player => {
    Candidate { player, counts_toward: excesses.map(each => each.players.has(player)) }
  })

  excess = excesses.map(each => each.over)
  if not cover.are_enough(pool, excess) { return :not_enough }
  leavers = cover.smallest(pool, excess, max_leavers) else return :too_many
  :fewest(leavers.map(each => each.player), cover.in_any_smallest(pool, excess, leavers))
}

fn excesses_of(listing: Listing) -> List<Excess> {
  seniors = lists.seniors_of(listing.list)
  var excesses = List<Excess>()
  for quota in Quota.all {
    players = seniors.filter(each => places.counts(quota, each.label)).map(each => each.player)
    over = players.size - listing.limits.most(quota)
    if over > 0 { excesses.push(Excess { players: Set.of(players), over }) }
  }

  excesses
}
