// Whether a signing would force someone off a list.
import ./lists { Verdict }
import ./places { Place, Quota, Sheet }
import ./standing { Standing }
import ./training { Label }

pub type Outcome =
  | already_listed
  | exempt
  | fits(Place)
  | forces_off(one_of: List<Text>)
  | no_place  // The list has no places of a kind that he may fill.

pub fn Outcome.has_room(self) -> Bool { self is :already_listed | :exempt | :fits(_) }

// He's measured against those who have a place. Anyone who already lacks one stays without.
pub fn outcome(verdict: Verdict, signing: Standing) -> Outcome {
  spec needs_place = not (signing.is_exempt
    or verdict.sheet.has(signing.player)
    or verdict.exempt.has(signing.player))
  claim result.has_room() == (not needs_place or verdict.sheet.has_room_for(signing.label))

  if verdict.sheet.has(signing.player) or verdict.exempt.has(signing.player) {
    return :already_listed
  }

  if signing.is_exempt { return :exempt }
  if verdict.sheet.place_for(signing.label) is some(place) { return :fits(place) }

  leavers = could_make_way(verdict.sheet, signing.label)
  if leavers.is_empty() { :no_place } else { :forces_off(leavers) }
}

// It needn't be someone whose place he could take, since the others may move around.
fn could_make_way(sheet: Sheet, signing: Label) -> List<Text> {
  leavers = Label.all.filter(label => can_swap(sheet, label, signing))
  sheet.seats.filter(seat => leavers.has(seat.label)).map(seat => seat.player)
}

fn can_swap(sheet: Sheet, leaver: Label, signing: Label) -> Bool {
  Quota.all.all(quota => {
    change = Int(places.counts(quota, signing)) - Int(places.counts(quota, leaver))
    sheet.toward(quota) + change <= sheet.limits.most(quota)
  })
}
