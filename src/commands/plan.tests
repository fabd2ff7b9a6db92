// What `plan` prints. The top of main.tests says how cases are kept.
import server/scenarios { CommandResult }
import ../main {
  dossier_of, example, example_checked, expect_case, plan_of, run_on, run_plan, without_luc,
}

test "a plan with no moves prints what check does, and then its verdict" with scenarios {
  expect run_plan(without_luc(), plan_of(""))
    == CommandResult { stdout: run_on(without_luc(), "check in").stdout + "\nPlan: clear\n" }

  expect run_plan(example, plan_of("")) == CommandResult {
    exit_code: 1,
    stdout: example_checked + """

      Plan: in breach
        Fewest to leave: 1, such as Théo Marchal.
        Could be among them: Josh Okafor, Owen Pryce, Rui Matos, Luc Perrin, Théo Marchal.

      """,
  }
}

test "a plan that passes exits with 0, and says what its loans cost" with scenarios {
  name = each("borrow_sign_release", "lend_youngsters")
  expect_case("plan/{name}", "plan in moves", exit_code: 0)
}

test "a loan that replaces a booked one only costs what it adds" with scenarios {
  expect_case("plan/replace_booked_loans", "plan in moves", exit_code: 0)
}

test "a plan says when a loan puts off his first local label, or costs him it" with scenarios {
  expect_case("plan/local_labels", "plan in moves", exit_code: 0)
}

test "what a loan costs takes academy time into account" with scenarios {
  expect_case("plan/academy_lend", "plan in moves", exit_code: 0)
}

// What's said after the verdict if Sam Birch, who's on loan through 2027-05-31, is lent afresh.
fn cost_of_lending_sam(to: Str) -> Text {
  move = `{"player": "Sam Birch", "move": "lend", "club": "Valmont", "to": "` + to + `"}`
  printed = run_plan(without_luc(), plan_of(move)).stdout
  printed.cut_text("Plan: clear\n").1 else panic("the plan is clear")
}

test "a new loan only costs what it adds to the one that it replaces" with scenarios {
  (to, local_from, club_cost) = each(
    ("2026-09-01", "2027-07-02", ""),
    ("2027-05-31", "2028-03-30", ""),
    (
      "2027-06-01",
      "2028-03-31",
      "  European Cup: Sam Birch is club-trained from 2028-05-01 instead of 2028-04-30.\n",
    ),
  )

  // His loan is to a local club, so any day abroad spoils his third local season.
  expect cost_of_lending_sam(to)
    == "  European Cup: Sam Birch is locally trained from {local_from} instead of 2027-05-26.\n"
      + club_cost
}

test "a plan that's over a limit exits with 1, and says who else must leave" with scenarios {
  name = each("two_targets", "two_must_leave", "nobody_may_leave", "eleven_must_leave")
  expect_case("plan/{name}", "plan in moves", exit_code: 1)
}

test "ten may be suggested, and more are only asked for if they would be enough" with scenarios {
  twelve_for_one_place = dossier_of("plan/eleven_must_leave")
  expect run_plan(twelve_for_one_place, plan_of(`{"player": "P7", "move": "release"}`)).stdout
    .contains("  Fewest to leave: 10, such as P2, P3, P4, P5, P6, P8, P9, P10, P11, P12.\n")
  expect run_plan(twelve_for_one_place, `{"moves": [], "keep": ["P1", "P2"]}`).stdout
    .ends_with("Plan: in breach\n  No departures would be enough.\n")
}

test "a repeated or absent name is a breach that nobody is asked to leave for" with scenarios {
  names = `"list": ["Nuno Faria", "Rui Matos", `
  outcome = run_plan(without_luc().replace(`"list": [`, names), plan_of(""))
  expect outcome.exit_code == 1 and outcome.stdout.ends_with("\nPlan: in breach\n")
}

test "lists and keep may repeat a name, and empty lists add him to none" with scenarios {
  expect_case("plan/repeats_and_empty_lists", "plan in moves", exit_code: 1)
}
