// Whether a signing would force someone off a list.
part lemmas/signings

import ./lists { Verdict }
import ./places { Limits, Place, Quota, Sheet }
import ./standing { Standing }
import ./training { Label }

pub type Outcome =
  | already_listed
  | exempt
  | fits(Place)
  | forces_off(one_of: List<Text>)
  | no_place  // The list has no places of a kind that he may fill.

pub fn Outcome.has_room(self) -> Bool { self is :already_listed | :exempt | :fits(_) }

// He's measured against those who have a place. Anyone who already lacks one stays without.
pub fn outcome(verdict: Verdict, signing: Standing) -> Outcome {
  spec needs_place = not (signing.is_exempt
    or verdict.sheet.has(signing.player)
    or verdict.exempt.has(signing.player))
  claim result.has_room() == (not needs_place or verdict.sheet.has_room_for(signing.label))
  claim (result is :already_listed)
    == (verdict.sheet.has(signing.player) or verdict.exempt.has(signing.player))
  claim (result is :exempt) == (signing.is_exempt and result is not :already_listed)
  claim if result is :fits(place) {
    verdict.sheet.free(place) > 0
      and (place is not :club or signing.label is :club_trained)
      and (place is not :local or signing.label is not :not_local)
  }

  // He's only offered a wider place if the narrower ones that he may fill are taken.
  claim if result is :fits(:local | :open) and signing.label is :club_trained {
    verdict.sheet.free(:club) == 0
  }

  claim if result is :fits(:open) and signing.label is not :not_local {
    verdict.sheet.free(:local) == 0
  }

  claim if result is :forces_off(one_of) {
    one_of.size > 0 and one_of == leavers_for(verdict.sheet, signing.label)
  }

  claim if result is :no_place { leavers_for(verdict.sheet, signing.label).size == 0 }

  if verdict.sheet.has(signing.player) or verdict.exempt.has(signing.player) {
    return :already_listed
  }

  if signing.is_exempt { return :exempt }
  if verdict.sheet.place_for(signing.label) is some(place) { return :fits(place) }

  leavers = could_make_way(verdict.sheet, signing.label)
  if leavers.is_empty() { :no_place } else { :forces_off(leavers) }
}

// It needn't be someone whose place he could take, since the others may move around.
fn could_make_way(sheet: Sheet, signing: Label) -> List<Text> {
  claim result == leavers_for(sheet, signing)

  leavers = Label.all.filter(label => can_swap(sheet, label, signing))
  sheet.seats.filter(seat => leavers.has(seat.label)).map(seat => seat.player)
}

fn can_swap(sheet: Sheet, leaver: Label, signing: Label) -> Bool {
  claim result == swap_keeps_quotas(sheet, leaver, signing)

  Quota.all.all(quota => {
    change = Int(places.counts(quota, signing)) - Int(places.counts(quota, leaver))
    sheet.toward(quota) + change <= sheet.limits.most(quota)
  })
}

spec fn leavers_for(sheet: Sheet, signing: Label) -> [Text] {
  sheet.seats.filter(seat => swap_keeps_quotas(sheet, seat.label, signing)).map(seat => seat.player)
}

spec fn swap_keeps_quotas(sheet: Sheet, leaver: Label, signing: Label) -> Bool {
  every quota: Quota {
    not places.counts(quota, signing)
      or places.counts(quota, leaver)
      or sheet.toward(quota) < sheet.limits.most(quota)
  }
}

// A new player is said to have room exactly when the list would pass with him on it. The remainder
// of a list that passes is all of it.
pub proof fn a_signing_who_fits_passes(limits: Limits, list: [Standing], signing: Standing) {
  require signing.presence is :at_club
  require lists.judge(limits, list) returns _, outcome(lists.judge(limits, list), signing) returns _

  verdict = lists.judge(limits, list)
  remainder = verdict.remainder_of(list)
  answer = outcome(verdict, signing)
  claim if answer is not :already_listed {
    answer.has_room() == lists.keeps_the_rules(limits, remainder + [signing])
  }

  if answer is :already_listed { return }
  lists.the_remainder_passes(limits, list)
  lists.an_unlisted_player_is_new(limits, list, signing)
  room_on_the_sheet(verdict.sheet, remainder, signing)
}

// Dropping any one of the players who are named is enough, and dropping anyone else isn't.
pub proof fn making_way_is_enough(limits: Limits, list: [Standing], signing: Standing, at: Int) {
  require signing.presence is :at_club
  require lists.judge(limits, list) returns _, outcome(lists.judge(limits, list), signing) returns _

  verdict = lists.judge(limits, list)
  remainder = verdict.remainder_of(list)
  answer = outcome(verdict, signing)
  claim if not answer.has_room() and 0 <= at < remainder.size {
    (answer is :forces_off(one_of) and one_of.has(remainder[at].player))
      == lists.keeps_the_rules(limits, remainder.without(at) + [signing])
  }

  if answer.has_room() or not (0 <= at < remainder.size) { return }
  lists.the_remainder_passes(limits, list)
  lists.an_unlisted_player_is_new(limits, list, signing)
  swap_on_the_sheet(verdict.sheet, remainder, signing, at)
  leaver_by_name(verdict.sheet, remainder, signing.label, at)
}
