// Judges a proposed list.
part lemmas/lists

import ./places { Limits, Quota, Sheet }
import ./standing { Standing }

pub type Breach =
  | named_twice(player: Text)
  | not_at_club(player: Text)
  | too_many(quota: Quota, named: Int, allowed: Int)

pub data Verdict {
  sheet: Sheet,
  exempt: List<Text>,
  without_place: List<Text>,  // Dropping these players would bring the list within its limits.
  breaches: List<Breach>,
}

pub fn Verdict.is_passed(self) -> Bool { @breaches.is_empty() }

// It's no breach to have named a player who's about to join. Naming him twice still is.
pub fn Verdict.excusing(self, joiner: Str) -> Verdict {
  claim result == Verdict { ..self, breaches: result.breaches }
  claim every breach: Breach {
    result.breaches.has(breach) == (@breaches.has(breach) and breach != :not_at_club(joiner))
  }

  Verdict { ..self, breaches: @breaches.filter(breach => breach != :not_at_club(joiner)) }
}

// Places are given in the order of the list, so those who are named last are the first to miss out.
pub fn judge(limits: Limits, list: [Standing]) -> Verdict {
  claim result.sheet.limits == limits
  claim every seat in result.sheet.seats {
    any named in list { named.player == seat.player and named.label == seat.label }
  }

  claim result.is_passed() == keeps_the_rules(limits, list)
  claim if result.is_passed() {
    every named in list { named.is_exempt or result.sheet.has(named.player) }
  }

  // Who gets a place and who doesn't, whether or not the list passes.
  claim seats_in_order(result.sheet, placed(limits, needing_places(list)))
  claim result.exempt
    == present_once(list).filter(named => named.is_exempt).map(named => named.player)
  claim result.without_place
    == needing_places(list)
      .filter(named => not result.sheet.has(named.player))
      .map(named => named.player)

  claim placed(limits, needing_places(list))
    == needing_places(list).filter(named => result.sheet.has(named.player))

  // Nobody is left out while there's room for him.
  claim every named in needing_places(list) {
    result.sheet.has(named.player) or not result.sheet.has_room_for(named.label)
  }

  // Every breach is given once, and nothing else is.
  claim every breach: Breach { result.breaches.has(breach) == commits(breach, limits, list) }
  claim result.breaches.all_distinct(breach => breach)

  (present, name_breaches) = roll_call(list)
  seniors = present.filter(named => not named.is_exempt)
  sheet = fill_places(limits, seniors)
  Verdict {
    sheet,
    exempt: present.filter(named => named.is_exempt).map(named => named.player),
    without_place: seniors.filter(named => not sheet.has(named.player)).map(named => named.player),
    breaches: name_breaches + broken_quotas(limits, seniors),
  }
}

// Those on a list who count toward its limits.
pub fn seniors_of(list: [Standing]) -> List<Standing> {
  claim result == needing_places(list)

  roll_call(list).0.filter(named => not named.is_exempt)
}

// Returns the named players who are at the club, once each, and a breach for the other names.
fn roll_call(list: [Standing]) -> (List<Standing>, List<Breach>) {
  claim result.0.all_distinct(named => named.player)
  claim every named in result.0 { list.has(named) }
  claim result.1.is_empty() == are_all_present_once(list)
  claim if result.1.is_empty() { result.0 == list }
  claim result.0 == present_once(list)
  claim every breach: Breach { result.1.has(breach) == is_wrong_name(breach, list) }
  claim result.1.all_distinct(breach => breach)

  var present = List<Standing>(), breaches = List<Breach>()
  for at, named in list {
    if list[..at].any(earlier => earlier.player == named.player) {
      breaches.push_unique(:named_twice(named.player))
    } else if named.presence is not :at_club {
      breaches.push(:not_at_club(named.player))
    } else {
      present.push(named)
    }
  }

  (present, breaches)
}

fn fill_places(limits: Limits, seniors: [Standing]) -> Sheet {
  proved require seniors.all_distinct(named => named.player)
  claim result.limits == limits
  claim every seat in result.seats {
    any named in seniors { named.player == seat.player and named.label == seat.label }
  }

  claim if keeps_quotas(limits, seniors) { holds_exactly(result, seniors) }
  claim seats_in_order(result, placed(limits, seniors))
  claim placed(limits, seniors) == seniors.filter(named => result.has(named.player))
  claim every named in seniors {
    result.has(named.player) or not result.has_room_for(named.label)
  }

  var sheet = Sheet.new(limits)
  for at, named in seniors {
    invariant every seat in sheet.seats {
      any each in seniors[..at] { each.player == seat.player and each.label == seat.label }
    }

    invariant if keeps_quotas(limits, seniors[..at]) { holds_exactly(sheet, seniors[..at]) }
    invariant seats_in_order(sheet, placed(limits, seniors[..at]))
    invariant placed(limits, seniors[..at]) == seniors[..at].filter(each => sheet.has(each.player))
    invariant holds_exactly(sheet, placed(limits, seniors[..at]))
    invariant every each in seniors[..at] {
      sheet.has(each.player) or not sheet.has_room_for(each.label)
    }

    // The sheet has room for him just when he and those placed so far keep the quotas.
    spec before = placed(limits, seniors[..at])
    prove sheet.toward(:everyone) == before.size
    prove sheet.toward(:not_club_trained) == before.count(each => each.label is not :club_trained)
    prove sheet.toward(:not_local) == before.count(each => each.label is :not_local)
    prove sheet.has_room_for(named.label) == keeps_quotas(limits, before + [named])
    prove placed(limits, seniors[..at + 1])
      == if sheet.has_room_for(named.label) { before + [named] } else { before }
    spec was = sheet
    sheet.offer(named.player, named.label)
    proof filter_same(seniors[..at], each => was.has(each.player), each => sheet.has(each.player))
  }

  sheet
}

fn broken_quotas(limits: Limits, seniors: [Standing]) -> List<Breach> {
  claim result.is_empty() == keeps_quotas(limits, seniors)
  claim every breach: Breach { result.has(breach) == is_excess(breach, limits, seniors) }
  claim result.all_distinct(breach => breach)

  var breaches = List<Breach>()
  for quota in Quota.all {
    named = seniors.count(each => places.counts(quota, each.label))
    allowed = limits.most(quota)
    if has_quota(limits, quota) and named > allowed {
      breaches.push(:too_many(quota, named, allowed))
    }
  }

  breaches
}

// A quota that no places are reserved for would only repeat the breach of another.
fn has_quota(limits: Limits, quota: Quota) -> Bool {
  match quota {
    :everyone => true
    :not_club_trained => limits.size_of(:club) > 0
    :not_local => limits.size_of(:local) > 0
  }
}

// The list without its repeats, and without those who aren't at the club.
pub spec fn present_once(list: [Standing]) -> [Standing] {
  claim are_all_present_once(result)
  claim if are_all_present_once(list) { result == list }
  claim every named in result { list.has(named) }

  named = list.last() else return []
  earlier = list[..list.size - 1]
  is_new = earlier.all(each => each.player != named.player)
  if is_new and named.presence is :at_club {
    present_once(earlier) + [named]
  } else {
    present_once(earlier)
  }
}

pub spec fn needing_places(list: [Standing]) -> [Standing] {
  present_once(list).filter(named => not named.is_exempt)
}

// Each in turn gets a place if he and those who already have one are within the limits.
pub spec fn placed(limits: Limits, seniors: [Standing]) -> [Standing] {
  claim keeps_quotas(limits, result)

  named = seniors.last() else return []
  earlier = placed(limits, seniors[..seniors.size - 1])
  if keeps_quotas(limits, earlier + [named]) { earlier + [named] } else { earlier }
}

pub spec fn seats_in_order(sheet: Sheet, players: [Standing]) -> Bool {
  sheet.seats.size == players.size and every at, seat in sheet.seats {
    seat.player == players[at].player and seat.label == players[at].label
  }
}

spec fn commits(breach: Breach, limits: Limits, list: [Standing]) -> Bool {
  is_wrong_name(breach, list) or is_excess(breach, limits, needing_places(list))
}

spec fn is_wrong_name(breach: Breach, list: [Standing]) -> Bool {
  match breach {
    :named_twice(player) => list.count(named => named.player == player) > 1
    :not_at_club(player) => list.first_where(named => named.player == player) is some(first)
      and first.presence is not :at_club
    :too_many(_, _, _) => false
  }
}

// A limit on a kind of player is only cited if some places are reserved against that kind.
spec fn is_excess(breach: Breach, limits: Limits, seniors: [Standing]) -> Bool {
  :too_many(quota, named, allowed) = breach else return false
  named > allowed and match quota {
    :everyone => named == seniors.size and allowed == limits.places
    :not_club_trained => limits.reserved_for_club_trained > 0
      and named == seniors.count(each => each.label is not :club_trained)
      and allowed == limits.places - limits.reserved_for_club_trained
    :not_local => limits.reserved > limits.reserved_for_club_trained
      and named == seniors.count(each => each.label is :not_local)
      and allowed == limits.places - limits.reserved
  }
}

// What remains of a list once its wrong names are struck off, and those without a place too.
pub spec fn Verdict.remainder_of(self, list: [Standing]) -> [Standing] {
  present_once(list).filter(named => named.is_exempt or @sheet.has(named.player))
}

pub spec fn keeps_the_rules(limits: Limits, list: [Standing]) -> Bool {
  are_all_present_once(list) and keeps_quotas(limits, list.filter(named => not named.is_exempt))
}

spec fn are_all_present_once(list: [Standing]) -> Bool {
  list.all_distinct(named => named.player) and list.all(named => named.presence is :at_club)
}

pub spec fn keeps_quotas(limits: Limits, seniors: [Standing]) -> Bool {
  seniors.size <= limits.places
    and seniors.count(named => named.label is not :club_trained)
      <= limits.places - limits.reserved_for_club_trained
    and seniors.count(named => named.label is :not_local) <= limits.places - limits.reserved
}

spec fn holds_exactly(sheet: Sheet, seniors: [Standing]) -> Bool {
  seniors.all(named => sheet.has(named.player)) and every quota: Quota {
    sheet.toward(quota) == seniors.count(named => places.counts(quota, named.label))
  }
}
