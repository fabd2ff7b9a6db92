// How the search's counts stand for the lists that they were taken from.
part of departures

spec fn Excess.is_real(self) -> Bool { @over > 0 and @players.all_distinct(name => name) }

spec fn Excess.is_removed_by(self, leavers: [Text]) -> Bool {
  @players.count(name => leavers.has(name)) >= @over
}

spec fn are_removed(excesses: [Excess], leavers: [Text]) -> Bool {
  excesses.all(each => each.is_removed_by(leavers))
}

spec fn is_counted_rightly(candidate: Candidate, excesses: [Excess]) -> Bool {
  every limit, each in excesses { candidate.eases(limit) == each.players.has(candidate.player) }
}

spec fn is_pool_for(pool: [Candidate], excess: [Count], excesses: [Excess]) -> Bool {
  pool.all_distinct(each => each.player)
    and pool.all(each => is_counted_rightly(each, excesses))
    and excesses.all(each => each.is_real())
    and excess == excesses.map(each => each.over)
}

spec fn counted(quota: Quota, seniors: [Standing]) -> [Text] {
  seniors.filter(each => places.counts(quota, each.label)).map(each => each.player)
}

proof fn counted_once(quota: Quota, list: [Standing]) {
  claim counted(quota, lists.needing_places(list)).all_distinct(name => name)

  seniors = lists.needing_places(list)
  prove seniors.all_distinct(each => each.player)
  prove seniors.filter(each => places.counts(quota, each.label)).all_distinct(each => each.player)
}

spec fn is_kept(quota: Quota, listing: Listing, leavers: [Text]) -> Bool {
  players = counted(quota, lists.needing_places(listing.list))
  players.size - players.count(name => leavers.has(name)) <= listing.limits.most(quota)
}

proof fn leavers_come_off_each_count(listing: Listing, leavers: [Text]) {
  seniors = lists.needing_places(listing.list)
  claim listing.fits_without(leavers)
    == (is_kept(:everyone, listing, leavers)
      and is_kept(:not_club_trained, listing, leavers)
      and is_kept(:not_local, listing, leavers))

  lists.striking_off(listing.list, leavers)
  remaining = lists.needing_places(listing.list.filter(named => not leavers.has(named.player)))
  either_filter_first(lists.present_once(listing.list), leavers)
  who_remains(:everyone, seniors, leavers)
  who_remains(:not_club_trained, seniors, leavers)
  who_remains(:not_local, seniors, leavers)
  prove remaining.count(each => each.label is not :club_trained)
    == remaining.count(each => places.counts(:not_club_trained, each.label))
}

proof fn either_filter_first(list: [Standing], leavers: [Text]) {
  claim list.filter(named => not leavers.has(named.player)).filter(named => not named.is_exempt)
    == list.filter(named => not named.is_exempt).filter(named => not leavers.has(named.player))
}

proof fn who_remains(quota: Quota, seniors: [Standing], leavers: [Text]) {
  claim seniors
      .filter(named => not leavers.has(named.player))
      .count(each => places.counts(quota, each.label))
    == counted(quota, seniors).size - counted(quota, seniors).count(name => leavers.has(name))
}

// Two lists without repeats have the same names in common, whichever is counted.
proof fn in_common(a: [Text], b: [Text]) {
  require a.all_distinct(name => name), b.all_distinct(name => name)
  claim a.count(name => b.has(name)) == b.count(name => a.has(name))

  pigeonhole(a.filter(name => b.has(name)), name => name, b.filter(name => a.has(name)))
  pigeonhole(b.filter(name => a.has(name)), name => name, a.filter(name => b.has(name)))
}

proof fn names_ease_alike(leavers: [Candidate], excess: [Count], excesses: [Excess]) {
  require is_pool_for(leavers, excess, excesses)

  names = leavers.map(each => each.player)
  claim cover.removes(leavers, excess) == are_removed(excesses, names)

  prove every limit, one in excesses {
    leavers.count(each => each.eases(limit)) == one.players.count(name => names.has(name))
  } by {
    in_common(one.players, names)
  }
}

proof fn no_names_do_better(
  count: Int,
  pool: [Candidate],
  excess: [Count],
  excesses: [Excess],
  listings: [Listing],
  may_leave: [Text],
) {
  require is_pool_for(pool, excess, excesses), pool.map(each => each.player) == may_leave
  require every leavers: List<Text> {
    make_room(leavers, listings) == are_removed(excesses, leavers)
  }

  require cover.needs_more_than(count, pool, excess), count <= 10
  claim takes_more_than(count, listings, may_leave)

  prove every rival: List<Text> {
    if rival.size <= count and rival.all(name => may_leave.has(name)) {
      not are_removed(excesses, rival)
    }
  } by {
    chosen = pool.filter(each => rival.has(each.player))
    names = chosen.map(each => each.player)
    pigeonhole(chosen, each => each.player, rival)
    names_ease_alike(chosen, excess, excesses)
    prove every name: Text { names.has(name) == rival.has(name) }
  }
}
