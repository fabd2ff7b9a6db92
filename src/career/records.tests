import ../samples { career_of, date, in_academy, loaned, registered, span }

test "spells may be in any order, and a gap goes to nobody" {
  career =
    career_of([registered("City", "2021-02-01"), registered("Town", "2021-01-01", "2021-01-10")])
  expect career.days_credited(span("2020-01-01", "2021-02-05"), ["City", "Town"], to_parent) == 15
}

test "a loan may run across a transfer" {
  career = career_of(
    [registered("Town", "2021-01-01", "2021-01-31"), registered("Rovers", "2021-02-01")],
    [loaned("City", "2021-01-22", "2021-02-10")],
  )
  expect career.days_credited(span("2021-01-01", "2021-12-31"), ["City"], to_borrower) == 20
}

test "a history that contradicts itself is refused" {
  town = registered("Town", "2021-01-01", "2021-06-30")
  spring = loaned("City", "2021-03-01", "2021-05-31")
  expect career_of([registered("Town", "2021-01-02", "2021-01-01")]) fails Flaw.ends_before_start(
    "Town",
    date("2021-01-02"),
  )
  expect career_of([registered("Town", "2000-03-09")]) fails Flaw.starts_before_birth(
    "Town",
    date("2000-03-09"),
  )
  expect career_of([town, registered("City", "2021-06-30")]) fails Flaw.registered_twice(
    "Town",
    "City",
    date("2021-06-30"),
  )
  expect career_of(
    [town],
    [spring, loaned("Rovers", "2021-02-01", "2021-03-01")],
  ) fails Flaw.loaned_twice("City", "Rovers", date("2021-03-01"))
  expect career_of(
    [town],
    [loaned("City", "2021-03-01", "2021-07-01")],
  ) fails Flaw.loan_without_parent("City", date("2021-03-01"))
  expect career_of(
    [town],
    [loaned("Town", "2021-03-01", "2021-03-31")],
  ) fails Flaw.loan_without_parent("Town", date("2021-03-01"))
}

test "two academies may follow each other, but can't share a day" {
  town: List<AcademySpell> = [
    in_academy("Town", "2021-01-01", "2021-01-31"),
    in_academy("Town", "2021-01-05", "2021-01-10"),
  ]
  expect shares(career_of([], [], [in_academy("City", "2021-02-01", "2021-02-10")] + town))
    == [31, 10, 41]

  // It makes no difference that a registration has the day.
  from = each("2021-01-02", "2021-01-20", "2021-01-31")
  academy = [in_academy("City", from, "2021-02-10")] + town
  expect career_of([registered("Porto", "2020-01-01")], [], academy) fails Flaw.in_two_academies(
    "Town",
    "City",
    date(from),
  )
}
