import ./samples { Few, can_all_be_seated, limits_of }

const european = Limits { places: 25, reserved: 8, reserved_for_club_trained: 4 }

// Offers places to the players in turn.
fn sheet_of(limits: Limits, labels: [Label]) -> Sheet {
  var sheet = Sheet.new(limits)
  for at, label in labels { sheet.offer("player {at}", label) }
  sheet
}

fn european_sheet(own: Size, association: Size, others: Size) -> Sheet {
  labels = List.filled(own, Label.club_trained)
    + List.filled(association, Label.association_trained)
    + List.filled(others, Label.not_local)
  sheet_of(european, labels)
}

test "a list is shorter by each reserved place that it can't fill" {
  expect european_sheet(4, 4, 30).seats.size == 25
  expect european_sheet(8, 0, 30).empty_reserved() == 0
  expect european_sheet(0, 0, 30).seats.size == 17
  expect european_sheet(0, 0, 30).empty_reserved() == 8
  expect european_sheet(1, 9, 30).seats.size == 22
  expect european_sheet(1, 9, 30).empty_reserved() == 3
}

test "a player is turned away only if no arrangement has room" (
  club: Few,
  local: Few,
  open: Few,
  labels: List<Label>,
) {
  var sheet = Sheet.new(limits_of(club, local, open))
  for at, label in labels {
    has_room = can_all_be_seated(sheet.seats.map(seat => seat.label) + [label], club, local, open)
    sheet.offer("player {at}", label)
    expect sheet.has("player {at}") == has_room
  }
}
