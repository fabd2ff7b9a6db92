// What follows from judge's claims when a name is added or dropped. The signings' proofs use these.
part of lists

// The remainder of a list would pass, with the same players in its places.
pub proof fn the_remainder_passes(limits: Limits, list: [Standing]) {
  require judge(limits, list) returns _

  verdict = judge(limits, list)
  remainder = verdict.remainder_of(list)
  claim keeps_the_rules(limits, remainder)
  claim seats_in_order(verdict.sheet, remainder.filter(named => not named.is_exempt))

  seniors_that_remain(present_once(list), verdict.sheet)
  names_that_remain(present_once(list), verdict.sheet)
}

pub proof fn a_passed_list_remains_whole(limits: Limits, list: [Standing]) {
  require judge(limits, list) returns _

  verdict = judge(limits, list)
  claim if verdict.is_passed() { verdict.remainder_of(list) == list }

  if verdict.is_passed() { nobody_is_struck_off(verdict, list) }
}

proof fn nobody_is_struck_off(verdict: Verdict, list: [Standing]) {
  require are_all_present_once(list)
  require every named in list { named.is_exempt or verdict.sheet.has(named.player) }
  claim verdict.remainder_of(list) == list
}

proof fn names_that_remain(list: [Standing], sheet: Sheet) {
  require are_all_present_once(list)
  claim are_all_present_once(list.filter(named => named.is_exempt or sheet.has(named.player)))
}

proof fn seniors_that_remain(list: [Standing], sheet: Sheet) {
  claim list
      .filter(named => named.is_exempt or sheet.has(named.player))
      .filter(named => not named.is_exempt)
    == list.filter(named => not named.is_exempt).filter(named => sheet.has(named.player))
}

pub spec fn named_toward(quota: Quota, list: [Standing]) -> Int {
  list.filter(named => not named.is_exempt).count(named => places.counts(quota, named.label))
}

// What one more name does to a list whose names are in order.
pub proof fn adding_a_player(limits: Limits, list: [Standing], signing: Standing) {
  require are_all_present_once(list), signing.presence is :at_club
  require every named in list { named.player != signing.player }
  claim keeps_the_rules(limits, list + [signing]) == every quota: Quota {
    named_toward(quota, list) + Int(not signing.is_exempt and places.counts(quota, signing.label))
      <= limits.most(quota)
  }

  seniors = list.filter(named => not named.is_exempt)
  prove named_toward(:not_club_trained, list)
    == seniors.count(named => named.label is not :club_trained)
  prove named_toward(:not_local, list) == seniors.count(named => named.label is :not_local)
}

pub proof fn dropping_a_player(list: [Standing], at: Int) {
  require are_all_present_once(list), 0 <= at < list.size
  claim are_all_present_once(list.without(at))
  claim every quota: Quota {
    named_toward(quota, list.without(at))
      == named_toward(quota, list)
        - Int(not list[at].is_exempt and places.counts(quota, list[at].label))
  }
}

pub proof fn an_unlisted_player_is_new(limits: Limits, list: [Standing], signing: Standing) {
  require judge(limits, list) returns _

  verdict = judge(limits, list)

  require not verdict.sheet.has(signing.player), not verdict.exempt.has(signing.player)

  claim every named in verdict.remainder_of(list) { named.player != signing.player }

  filter_is(present_once(list), named => named.is_exempt)
  filter_is(present_once(list), named => named.is_exempt or verdict.sheet.has(named.player))
  prove every named in present_once(list).filter(each => each.is_exempt) {
    named.player != signing.player
  }
}

// Taking some players off a list changes nothing for the others.
pub proof fn striking_off(list: [Standing], names: [Text]) {
  decreases list.size
  claim present_once(list.filter(named => not names.has(named.player)))
    == present_once(list).filter(named => not names.has(named.player))

  if list.size > 0 { striking_off(list[..list.size - 1], names) }
}
