// How a sheet's counts stand for the list whose players it holds.
part of signings

spec fn is_sheet_of(sheet: Sheet, list: [Standing]) -> Bool {
  lists.keeps_the_rules(sheet.limits, list)
    and lists.seats_in_order(sheet, list.filter(named => not named.is_exempt))
}

proof fn counts_agree(sheet: Sheet, list: [Standing]) {
  require is_sheet_of(sheet, list)
  claim every quota: Quota { sheet.toward(quota) == lists.named_toward(quota, list) }

  claim every quota: Quota { lists.named_toward(quota, list) <= sheet.limits.most(quota) }
}

proof fn room_on_the_sheet(sheet: Sheet, list: [Standing], signing: Standing) {
  require is_sheet_of(sheet, list), signing.presence is :at_club
  require every named in list { named.player != signing.player }
  claim lists.keeps_the_rules(sheet.limits, list + [signing])
    == (signing.is_exempt or sheet.has_room_for(signing.label))

  counts_agree(sheet, list)
  lists.adding_a_player(sheet.limits, list, signing)
}

proof fn swap_on_the_sheet(sheet: Sheet, list: [Standing], signing: Standing, at: Int) {
  require is_sheet_of(sheet, list), signing.presence is :at_club, 0 <= at < list.size
  require every named in list { named.player != signing.player }
  require not signing.is_exempt, not sheet.has_room_for(signing.label)
  claim lists.keeps_the_rules(sheet.limits, list.without(at) + [signing])
    == (not list[at].is_exempt and swap_keeps_quotas(sheet, list[at].label, signing.label))

  counts_agree(sheet, list)
  lists.dropping_a_player(list, at)
  lists.adding_a_player(sheet.limits, list.without(at), signing)
}

proof fn leaver_by_name(sheet: Sheet, list: [Standing], signing: Label, at: Int) {
  require is_sheet_of(sheet, list), 0 <= at < list.size
  claim leavers_for(sheet, signing).has(list[at].player)
    == (not list[at].is_exempt and swap_keeps_quotas(sheet, list[at].label, signing))

  leaver = list[at]
  seniors = list.filter(named => not named.is_exempt)
  filter_is(list, named => not named.is_exempt)
  filter_is(sheet.seats, seat => swap_keeps_quotas(sheet, seat.label, signing))
  prove every named in list { named.player != leaver.player or named == leaver }
  prove every named in seniors { named.player != leaver.player or named == leaver }
  prove every seat in sheet.seats {
    seat.player != leaver.player or (seat.label == leaver.label and not leaver.is_exempt)
  }

  prove leaver.is_exempt or any seat in sheet.seats { seat.player == leaver.player }
  prove leavers_for(sheet, signing).has(leaver.player) == any seat in sheet.seats {
    seat.player == leaver.player and swap_keeps_quotas(sheet, seat.label, signing)
  }
}
