import ./samples { career_of, date, day, loaned, registered, in_academy, span }

// Neither of these counts academies.
const to_parent = Crediting { loans_count_for: :parent, academy_counts: false }
const to_borrower = Crediting { loans_count_for: :borrower, academy_counts: false }

test "a day on loan goes to the parent or to the borrower, and not to both" {
  career =
    career_of([registered("Town", "2021-01-01")], [loaned("City", "2021-03-01", "2021-03-31")])
  year = span("2021-01-01", "2021-12-31")
  expect career.days_credited(year, ["Town"], to_parent) == 365
  expect career.days_credited(year, ["City"], to_parent) == 0
  expect career.days_credited(year, ["Town"], to_borrower) == 334
  expect career.days_credited(year, ["City"], to_borrower) == 31
  expect career.days_credited(year, ["City", "Town", "Town"], to_borrower) == 365
}

test "spells may be in any order, and a gap goes to nobody" {
  career =
    career_of([registered("City", "2021-02-01"), registered("Town", "2021-01-01", "2021-01-10")])
  expect career.days_credited(span("2020-01-01", "2021-02-05"), ["City", "Town"], to_parent) == 15
}

test "a loan breaks a run, and a renewal doesn't" {
  career = career_of(
    [registered("Town", "2021-01-01", "2021-01-31"), registered("Town", "2021-02-01")],
    [loaned("City", "2021-03-01", "2021-03-01")],
  )
  expect career.longest_run(span("2021-01-01", "2021-03-31"), "Town") == 59
  expect career.longest_run(span("2021-02-15", "2021-03-31"), "Town") == 30
}

test "a loan may run across a transfer" {
  career = career_of(
    [registered("Town", "2021-01-01", "2021-01-31"), registered("Rovers", "2021-02-01")],
    [loaned("City", "2021-01-22", "2021-02-10")],
  )
  expect career.days_credited(span("2021-01-01", "2021-12-31"), ["City"], to_borrower) == 20
}

test "a history that contradicts itself is refused" {
  town = registered("Town", "2021-01-01", "2021-06-30")
  spring = loaned("City", "2021-03-01", "2021-05-31")
  expect career_of([registered("Town", "2021-01-02", "2021-01-01")]) fails Flaw.ends_before_start(
    "Town",
    date("2021-01-02"),
  )
  expect career_of([registered("Town", "2000-03-09")]) fails Flaw.starts_before_birth(
    "Town",
    date("2000-03-09"),
  )
  expect career_of([town, registered("City", "2021-06-30")]) fails Flaw.registered_twice(
    "Town",
    "City",
    date("2021-06-30"),
  )
  expect career_of(
    [town],
    [spring, loaned("Rovers", "2021-02-01", "2021-03-01")],
  ) fails Flaw.loaned_twice("City", "Rovers", date("2021-03-01"))
  expect career_of(
    [town],
    [loaned("City", "2021-03-01", "2021-07-01")],
  ) fails Flaw.loan_without_parent("City", date("2021-03-01"))
  expect career_of(
    [town],
    [loaned("Town", "2021-03-01", "2021-03-31")],
  ) fails Flaw.loan_without_parent("Town", date("2021-03-01"))
}

test "a new loan ends the one that's under way, and cancels later ones" {
  career = career_of(
    [registered("Town", "2021-01-01")],
    [loaned("City", "2021-03-01", "2021-05-31"), loaned("City", "2021-09-01", "2021-09-30")],
  )
  lent = career.with_loan(Spell { club: "Rovers", span: span("2021-04-01", "2021-04-10") })
    else panic("he's registered with Town")
  year = span("2021-01-01", "2021-12-31")
  expect lent.days_credited(year, ["City"], to_borrower) == 31
  expect lent.days_credited(year, ["Rovers"], to_borrower) == 10
  expect lent.days_credited(year, ["Town"], to_parent) == 365
}

test "a new loan needs another parent club on each of its days" {
  career = career_of([
    registered("Town", "2021-01-01", "2021-01-31"),
    registered("City", "2021-02-01", "2021-06-30"),
  ])
  spring = span("2021-01-15", "2021-06-30")
  expect career.with_loan(Spell { club: "Rovers", span: spring }) is not none
  expect career.with_loan(Spell { club: "City", span: spring }) is none
  expect career.with_loan(Spell { club: "Rovers", span: span("2021-01-15", "2021-07-01") }) is none
  expect career.is_registered_throughout("Town", span("2021-01-15", "2021-01-31"))
  expect not career.is_registered_throughout("Town", span("2021-01-15", "2021-02-01"))
}

test "leaving ends a loan to the club, and cancels a later transfer to it" {
  career = career_of(
    [registered("City", "2021-01-01", "2021-06-30"), registered("Town", "2021-07-01")],
    [loaned("Town", "2021-03-01", "2021-05-31")],
  )
  gone = career.leaving("Town", day("2021-04-01"))
  year = span("2021-01-01", "2021-12-31")
  expect gone.days_credited(year, ["Town"], to_borrower) == 31
  expect gone.days_credited(year, ["City"], to_parent) == 181
}

// His days of 2021 at Town, at City and at both together, where academies count.
fn shares(career: Career, loans_count_for: LoanCredit = :borrower) -> List<Int> {
  groups: List<List<Text>> = [["Town"], ["City"], ["Town", "City"]]
  year = span("2021-01-01", "2021-12-31")
  crediting = Crediting { loans_count_for, academy_counts: true }
  groups.map(clubs => career.days_credited(year, clubs, crediting))
}

test "a day at one club counts once, however many spells cover it" {
  academy = [
    in_academy("Town", "2021-01-01", "2021-01-20"),
    in_academy("Town", "2021-01-11", "2021-02-10"),
  ]
  expect shares(career_of([registered("Town", "2021-02-01", "2021-02-28")], [], academy))
    == [59, 0, 59]
}

test "a registration or a loan keeps its day from another club's academy" {
  january = [in_academy("Town", "2021-01-01", "2021-01-31")]
  expect shares(career_of([registered("City", "2021-01-11", "2021-01-20")], [], january))
    == [21, 10, 31]
  expect shares(career_of([registered("Porto", "2021-01-11", "2021-01-20")], [], january))
    == [21, 0, 21]

  lent = career_of(
    [registered("Town", "2021-01-01", "2021-01-31")],
    [loaned("City", "2021-01-11", "2021-01-20")],
    [in_academy(each("Town", "City"), "2021-01-01", "2021-01-31")],
  )
  expect shares(lent, :borrower) == [21, 10, 31]
  expect shares(lent, :parent) == [31, 0, 31]
}

test "two academies may follow each other, but can't share a day" {
  town: List<AcademySpell> = [
    in_academy("Town", "2021-01-01", "2021-01-31"),
    in_academy("Town", "2021-01-05", "2021-01-10"),
  ]
  expect shares(career_of([], [], [in_academy("City", "2021-02-01", "2021-02-10")] + town))
    == [31, 10, 41]

  // It makes no difference that a registration has the day.
  from = each("2021-01-02", "2021-01-20", "2021-01-31")
  academy = [in_academy("City", from, "2021-02-10")] + town
  expect career_of([registered("Porto", "2020-01-01")], [], academy) fails Flaw.in_two_academies(
    "Town",
    "City",
    date(from),
  )
}

test "an academy makes him nobody's player, and adds nothing to a run" {
  career = career_of([registered("Town", "2021-02-01")], academy: [
    in_academy("Town", "2021-01-01", "2021-01-31"),
  ])
  expect not career.belongs_to("Town", day("2021-01-31"))
  expect not career.is_registered_throughout("Town", span("2021-01-31", "2021-02-01"))
  expect career.longest_run(span("2021-01-01", "2021-02-10"), "Town") == 10
}
