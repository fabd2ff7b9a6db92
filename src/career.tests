// The tests of each part are beside it, and can use the helpers here.
import ./samples { career_of, day, loaned, registered, in_academy, span }

// Neither of these counts academies.
const to_parent = Crediting { loans_count_for: :parent, academy_counts: false }
const to_borrower = Crediting { loans_count_for: :borrower, academy_counts: false }

// His days of 2021 at Town, at City and at both together, where academies count.
fn shares(career: Career, loans_count_for: LoanCredit = :borrower) -> List<Int> {
  groups: List<List<Text>> = [["Town"], ["City"], ["Town", "City"]]
  year = span("2021-01-01", "2021-12-31")
  crediting = Crediting { loans_count_for, academy_counts: true }
  groups.map(clubs => career.days_credited(year, clubs, crediting))
}

test "a loan breaks a run, and a renewal doesn't" {
  career = career_of(
    [registered("Town", "2021-01-01", "2021-01-31"), registered("Town", "2021-02-01")],
    [loaned("City", "2021-03-01", "2021-03-01")],
  )
  expect career.longest_run(span("2021-01-01", "2021-03-31"), "Town") == 59
  expect career.longest_run(span("2021-02-15", "2021-03-31"), "Town") == 30
}

test "an academy makes him nobody's player, and adds nothing to a run" {
  career = career_of([registered("Town", "2021-02-01")], academy: [
    in_academy("Town", "2021-01-01", "2021-01-31"),
  ])
  expect not career.belongs_to("Town", day("2021-01-31"))
  expect not career.is_registered_throughout("Town", span("2021-01-31", "2021-02-01"))
  expect career.longest_run(span("2021-01-01", "2021-02-10"), "Town") == 10
}
