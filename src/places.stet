// The places on a list, and who may fill them.
import ./training { Label }

pub type Count = Int where it >= 0

// Of all the `places`, `reserved` are for locally trained players. Of those,
// `reserved_for_club_trained` are for club-trained players alone.
pub data Limits { places: Count, reserved: Count = 0, reserved_for_club_trained: Count = 0 }
  where reserved <= places, "more places are reserved than there are",
    reserved_for_club_trained <= reserved, "reserved_for_club_trained is above reserved"

pub type Place = club | local | open

pub table may_fill(label: Label, place: Place) -> Bool {
  :club_trained        | _               => true
  :association_trained | :local or :open => true
  :not_local           | :open           => true
  _                    | _               => false
}

pub fn Limits.size_of(self, place: Place) -> Int {
  match place {
    :club => @reserved_for_club_trained
    :local => @reserved - @reserved_for_club_trained
    :open => @places - @reserved
  }
}

// The same limits as rule books put them: no more than so many players of some kind.
pub table Quota    | title: Str {
  everyone         | "players who need a place"
  not_club_trained | "players who aren't club-trained"
  not_local        | "players who aren't locally trained"
}

pub table counts(quota: Quota, label: Label) -> Bool {
  :everyone         | _                                  => true
  :not_club_trained | :association_trained or :not_local => true
  :not_local        | :not_local                         => true
  _                 | _                                  => false
}

pub fn Limits.most(self, quota: Quota) -> Int {
  match quota {
    :everyone => @places
    :not_club_trained => @places - @reserved_for_club_trained
    :not_local => @places - @reserved
  }
}

pub data Seat { player: Text, label: Label, place: Place }

// A list's places, and the players who have been given one.
pub type Sheet { pub readonly limits: Limits, pub readonly seats: List<Seat> }
  // A player fills at most one place.
  claim @seats.all_distinct(seat => seat.player)

  // A reserved place is never filled by a player who lacks the training.
  claim every seat in @seats { seat.place is not :club or seat.label is :club_trained }
  claim every seat in @seats { seat.place is not :local or seat.label is not :not_local }

  claim filled(@seats, :club) <= @limits.size_of(:club)
  claim filled(@seats, :local) <= @limits.size_of(:local)
  claim filled(@seats, :open) <= @limits.size_of(:open)

  // Nobody has a wider place while a narrower one that he could fill is free.
  claim filled(@seats, :club) == min(@limits.size_of(:club), labeled(@seats, :club_trained))
  claim filled(@seats, :club) + filled(@seats, :local) == min(
    @limits.reserved,
    labeled(@seats, :club_trained)
      + min(@limits.size_of(:local), labeled(@seats, :association_trained)),
  )

fn filled(seats: [Seat], place: Place) -> Int { seats.count(seat => seat.place == place) }

fn labeled(seats: [Seat], label: Label) -> Int { seats.count(seat => seat.label == label) }

internal fn Sheet.new(limits: Limits) -> Sheet { Sheet { limits, seats: [] } }

pub fn Sheet.has(self, player: Str) -> Bool { @seats.any(seat => seat.player == player) }

pub fn Sheet.free(self, place: Place) -> Int { @limits.size_of(place) - filled(@seats, place) }

// The reserved places that must stay empty, because nobody who needs a place can fill them.
pub fn Sheet.empty_reserved(self) -> Int {
  spec own = labeled(@seats, :club_trained)
  spec local = own + labeled(@seats, :association_trained)
  claim result == max(0, max(@limits.reserved_for_club_trained - own, @limits.reserved - local))

  @free(:club) + @free(:local)
}

// How many of the players with a place count toward a quota.
pub fn Sheet.toward(self, quota: Quota) -> Int { @seats.count(seat => counts(quota, seat.label)) }

// The narrowest free place that such a player may fill. Taking that one never shuts out anyone who
// could have had a place, so nobody has to be moved later.
pub fn Sheet.place_for(self, label: Label) -> Place? {
  claim (result is not none) == @has_room_for(label)

  for place in [Place.club, Place.local, Place.open] {
    if may_fill(label, place) and @free(place) > 0 { return place }
  }

  none
}

pub spec fn Sheet.has_room_for(self, label: Label) -> Bool {
  every quota: Quota {
    @toward(quota) + Int(counts(quota, label)) <= @limits.most(quota)
  }
}

// Gives him a place, if there's one that he may fill.
internal fn Sheet.offer(edit self, player: Str, label: Label) {
  proved require not @has(player)

  if @place_for(label) is some(place) { @seats.push(Seat { player, label, place }) }
}

// If a sheet has no room for a player, moving the others around wouldn't make any.
pub proof fn no_arrangement_has_more_room(sheet: Sheet, label: Label, arrangement: [Seat]) {
  require arrangement.map(seat => seat.label) == sheet.seats.map(seat => seat.label) + [label]
  require every seat in arrangement { seat.place is not :club or seat.label is :club_trained }
  require every seat in arrangement { seat.place is not :local or seat.label is not :not_local }
  require every place: Place { filled(arrangement, place) <= sheet.limits.size_of(place) }
  claim sheet.has_room_for(label)

  labels = arrangement.map(seat => seat.label)

  prove every quota: Quota {
    sheet.toward(quota) + Int(counts(quota, label)) == labels.count(each => counts(quota, each))
  }

  // Each quota's players can only be in the places that make up its limit.
  prove arrangement.count(seat => counts(:not_local, seat.label)) <= filled(arrangement, :open)

  // Those who aren't club-trained may also hold the local places.
  prove arrangement.count(seat => counts(:not_club_trained, seat.label))
    <= filled(arrangement, :open) + filled(arrangement, :local)
  prove arrangement.count(seat => counts(:everyone, seat.label))
    <= filled(arrangement, :open) + filled(arrangement, :local) + filled(arrangement, :club)
}
