import ../samples { career_of, day, loaned, registered, span }

test "a new loan ends the one that's under way, and cancels later ones" {
  career = career_of(
    [registered("Town", "2021-01-01")],
    [loaned("City", "2021-03-01", "2021-05-31"), loaned("City", "2021-09-01", "2021-09-30")],
  )
  lent = career.with_loan(Spell { club: "Rovers", span: span("2021-04-01", "2021-04-10") })
    else panic("he's registered with Town")
  year = span("2021-01-01", "2021-12-31")
  expect lent.days_credited(year, ["City"], to_borrower) == 31
  expect lent.days_credited(year, ["Rovers"], to_borrower) == 10
  expect lent.days_credited(year, ["Town"], to_parent) == 365
}

test "a new loan needs another parent club on each of its days" {
  career = career_of([
    registered("Town", "2021-01-01", "2021-01-31"),
    registered("City", "2021-02-01", "2021-06-30"),
  ])
  spring = span("2021-01-15", "2021-06-30")
  expect career.with_loan(Spell { club: "Rovers", span: spring }) is not none
  expect career.with_loan(Spell { club: "City", span: spring }) is none
  expect career.with_loan(Spell { club: "Rovers", span: span("2021-01-15", "2021-07-01") }) is none
  expect career.is_registered_throughout("Town", span("2021-01-15", "2021-01-31"))
  expect not career.is_registered_throughout("Town", span("2021-01-15", "2021-02-01"))
}

test "leaving ends a loan to the club, and cancels a later transfer to it" {
  career = career_of(
    [registered("City", "2021-01-01", "2021-06-30"), registered("Town", "2021-07-01")],
    [loaned("Town", "2021-03-01", "2021-05-31")],
  )
  gone = career.leaving("Town", day("2021-04-01"))
  year = span("2021-01-01", "2021-12-31")
  expect gone.days_credited(year, ["Town"], to_borrower) == 31
  expect gone.days_credited(year, ["City"], to_parent) == 181
}
