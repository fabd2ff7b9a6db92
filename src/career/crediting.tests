import ../samples { career_of, in_academy, loaned, registered, span }

test "a day on loan goes to the parent or to the borrower, and not to both" {
  career =
    career_of([registered("Town", "2021-01-01")], [loaned("City", "2021-03-01", "2021-03-31")])
  year = span("2021-01-01", "2021-12-31")
  expect career.days_credited(year, ["Town"], to_parent) == 365
  expect career.days_credited(year, ["City"], to_parent) == 0
  expect career.days_credited(year, ["Town"], to_borrower) == 334
  expect career.days_credited(year, ["City"], to_borrower) == 31
  expect career.days_credited(year, ["City", "Town", "Town"], to_borrower) == 365
}

test "a day at one club counts once, however many spells cover it" {
  academy = [
    in_academy("Town", "2021-01-01", "2021-01-20"),
    in_academy("Town", "2021-01-11", "2021-02-10"),
  ]
  expect shares(career_of([registered("Town", "2021-02-01", "2021-02-28")], [], academy))
    == [59, 0, 59]
}

test "a registration or a loan keeps its day from another club's academy" {
  january = [in_academy("Town", "2021-01-01", "2021-01-31")]
  expect shares(career_of([registered("City", "2021-01-11", "2021-01-20")], [], january))
    == [21, 10, 31]
  expect shares(career_of([registered("Porto", "2021-01-11", "2021-01-20")], [], january))
    == [21, 0, 21]

  lent = career_of(
    [registered("Town", "2021-01-01", "2021-01-31")],
    [loaned("City", "2021-01-11", "2021-01-20")],
    [in_academy(each("Town", "City"), "2021-01-01", "2021-01-31")],
  )
  expect shares(lent, :borrower) == [21, 10, 31]
  expect shares(lent, :parent) == [31, 0, 31]
}
