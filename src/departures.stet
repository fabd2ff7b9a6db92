// Who would have to leave to bring every list within its limits at once.
part lemmas/departures

import ./cover { Candidate }
import ./lists
import ./places { Count, Limits, Quota }
import ./standing { Standing }

pub const max_leavers = 10

pub type Departures =
  | not_needed
  | fewest(such_as: List<Text>, could_be_among: List<Text>)
  | too_many    // Some would be enough, but it takes more than ten.
  | not_enough  // It wouldn't be enough if everyone left who may.

// One competition's limits, and the standings of those whom its list names.
pub data Listing { limits: Limits, list: List<Standing> }

// The players who count toward one limit, and how many too many they are.
data Excess { players: List<Text>, over: Count }

// Whether the list would be within its limits once these players had come off it.
pub spec fn Listing.fits_without(self, leavers: [Text]) -> Bool {
  remaining = @list.filter(named => not leavers.has(named.player))
  lists.keeps_quotas(@limits, lists.needing_places(remaining))
}

pub spec fn make_room(leavers: [Text], listings: [Listing]) -> Bool {
  listings.all(listing => listing.fits_without(leavers))
}

// Whether no `count` of those who may leave would make room, nor any fewer.
pub spec fn takes_more_than(count: Int, listings: [Listing], may_leave: [Text]) -> Bool {
  every rival: List<Text> {
    rival.size > count
      or not rival.all(name => may_leave.has(name))
      or not make_room(rival, listings)
  }
}

pub spec fn is_true_of(answer: Departures, listings: [Listing], may_leave: [Text]) -> Bool {
  opaque

  (answer is :not_needed) == make_room([], listings) and match answer {
    :not_needed => true
    :fewest(such_as, could_be_among) => make_room(such_as, listings)
      and such_as.size <= 10
      and takes_more_than(such_as.size - 1, listings, may_leave)
      and such_as.all(name => may_leave.has(name))
      and could_be_among.all(name => may_leave.has(name))
    :too_many => make_room(may_leave, listings) and takes_more_than(10, listings, may_leave)
    :not_enough => not make_room(may_leave, listings)
  }
}

// Names are given in the order of `may_leave`.
pub fn find(listings: [Listing], may_leave: [Text]) -> Departures {
  proved require may_leave.all_distinct(name => name)
  claim is_true_of(result, listings, may_leave)

  excesses = excesses_of_all(listings)
  if excesses.is_empty() { return :not_needed }

  pool = may_leave.map(player => candidate(player, excesses))
  excess = excesses.map(each => each.over)
  prove pool.map(each => each.player) == may_leave
  proof names_ease_alike(pool, excess, excesses)
  if not cover.are_enough(pool, excess) { return :not_enough }
  leavers = cover.smallest(pool, excess, max_leavers) else {
    proof no_names_do_better(max_leavers, pool, excess, excesses, listings, may_leave)
    return :too_many
  }

  such_as = leavers.map(each => each.player)
  proof names_ease_alike(leavers, excess, excesses)
  proof no_names_do_better(leavers.size - 1, pool, excess, excesses, listings, may_leave)
  :fewest(such_as, cover.in_any_smallest(pool, excess, leavers))
}

fn candidate(player: Str, excesses: [Excess]) -> Candidate {
  claim result.player == player and is_counted_rightly(result, excesses)

  Candidate { player, counts_toward: excesses.map(each => each.players.has(player)) }
}

fn excesses_of_all(listings: [Listing]) -> List<Excess> {
  claim result.all(each => each.is_real())
  claim every leavers: List<Text> { make_room(leavers, listings) == are_removed(result, leavers) }

  var excesses = List<Excess>()
  for listing in listings { excesses.append(excesses_of(listing)) }

  excesses
}

fn excesses_of(listing: Listing) -> List<Excess> {
  claim result.all(each => each.is_real())
  claim every leavers: List<Text> {
    listing.fits_without(leavers) == are_removed(result, leavers)
  } by {
    leavers_come_off_each_count(listing, leavers)
  }

  seniors = lists.seniors_of(listing.list)
  var excesses = List<Excess>()
  for at, quota in Quota.all {
    invariant every leavers: List<Text> {
      are_removed(excesses, leavers) == Quota.all[..at].all(each => is_kept(each, listing, leavers))
    }

    players = seniors.filter(each => places.counts(quota, each.label)).map(each => each.player)
    prove players == counted(quota, lists.needing_places(listing.list))
    proof counted_once(quota, listing.list)
    over = players.size - listing.limits.most(quota)
    if over > 0 { excesses.push(Excess { players, over }) }
  }

  excesses
}
