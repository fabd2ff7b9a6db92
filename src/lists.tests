import ./samples { one_of_each, senior }

test "a short list passes, with its reserved places empty" {
  verdict = judge(one_of_each, [senior("Al", :not_local)])
  expect verdict.is_passed() and verdict.sheet.empty_reserved() == 2
  expect judge(one_of_each, []).is_passed()
}

test "an untrained player is left out although reserved places are free" {
  verdict = judge(one_of_each, [senior("Al", :not_local), senior("Bo", :not_local)])
  expect verdict.breaches == [:too_many(:not_local, 2, 1)]
  expect verdict.without_place == ["Bo"]
}

test "an association-trained player can't fill a club-trained player's place" {
  list = [
    senior("Al", :association_trained),
    senior("Bo", :association_trained),
    senior("Cy", :not_local),
  ]
  expect judge(one_of_each, list).breaches == [:too_many(:not_club_trained, 3, 2)]
}

test "a list with no reserved places has only its size to keep" {
  list = [senior("Al", :not_local), senior("Bo", :not_local)]
  expect judge(Limits { places: 1 }, list).breaches == [:too_many(:everyone, 2, 1)]
}

test "an exempt player takes no place" {
  youngster = Standing { ..senior("Al", :not_local), is_exempt: true }
  verdict = judge(one_of_each, [youngster, senior("Bo", :not_local)])
  expect verdict.is_passed() and verdict.exempt == ["Al"] and verdict.sheet.seats.size == 1
}

test "a player who's named again doesn't fill another place" {
  al = senior("Al", :club_trained)
  verdict = judge(one_of_each, [al, al, al])
  expect verdict.breaches == [:named_twice("Al")]
  expect verdict.sheet.seats.size == 1 and verdict.sheet.empty_reserved() == 1
}

test "a player who isn't at the club gets no place, even if he's young" {
  al = Standing {
    ..senior("Al", :club_trained),
    presence: each(:out_on_loan, :elsewhere),
    is_exempt: each(false, true),
  }

  verdict = judge(one_of_each, [al])
  expect verdict.breaches == [:not_at_club("Al")]
  expect verdict.sheet.seats == [] and verdict.exempt == []
}
