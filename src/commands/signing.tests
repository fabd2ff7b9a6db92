// What `signing` prints. The top of main.tests says how cases are kept.
import server/scenarios { CommandResult }
import ../main { example, expect_case, run_on, with_zed, without_luc }

test "signing says who would have to go, and exits with 1" with scenarios {
  expect run_on(without_luc(), "signing in 'Nuno Faria'") == CommandResult {
    exit_code: 1,
    stdout: """
      League: Nuno Faria fits, in a place that's open
        He is not locally trained.

      European Cup: Nuno Faria would force someone off
        He is not locally trained.
        One of these must go: Josh Okafor, Owen Pryce, Rui Matos, Théo Marchal.

      """,
  }
}

test "signing exits with 0 only if he fits and every list passes" with scenarios {
  expect run_on(without_luc(), "signing in 'Ben Carver'").exit_code == 0
  outcome = run_on(example, "signing in 'Ben Carver'")
  expect outcome.exit_code == 1
  expect outcome.stdout.contains("European Cup: Ben Carver fits, in a place that's reserved")
  expect outcome.stdout.contains("Already without a place: Théo Marchal.")
}

test "signing tells when a young player would qualify" with scenarios {
  expect run_on(example, "signing in 'Sam Birch'").stdout.starts_with("""
    League: Sam Birch is exempt, and needs no place
      He is not locally trained.
      By staying, Sam Birch is club-trained from 2027-07-01.
    """)
}

test "signing says when he's already listed, or no place could be his" with scenarios {
  listed = run_on(without_luc(), "signing in 'Tom Hale'")
  expect listed.exit_code == 0
  expect listed.stdout.starts_with("League: Tom Hale is already on the list\n")

  shut_out = run_on(example.replace(`"reserved": 4}`, `"reserved": 7}`), "signing in 'Nuno Faria'")
  expect shut_out.exit_code == 1
  expect shut_out.stdout.starts_with(
    "League: Nuno Faria can't be listed, since there's no place that he may fill\n"
  )
}

test "a list that's over its limits is measured by those who have places" with scenarios {
  expect_case("signing/already_over_limits", "signing in Zed", exit_code: 1)
}

test "signing a lent player ends his loan, and cancels one that's booked" with scenarios {
  expect_case("signing/brought_back", "signing in Bo", exit_code: 0)
}

test "naming a signing before he has joined is a breach for check, and not for signing"
    with scenarios {
  named = without_luc().replace(`"list": [`, `"list": ["Ben Carver", `)
  outcome = run_on(named, "signing in 'Ben Carver'")
  expect outcome == run_on(without_luc(), "signing in 'Ben Carver'") and outcome.exit_code == 0

  other = run_on(named, each("check in", "signing in 'Tom Hale'"))
  expect other.exit_code == 1 and other.stdout.contains("Ben Carver isn't playing for the club.")
}

test "a birth on as_of is accepted" with scenarios {
  expect run_on(with_zed("2026-09-01"), "signing in Zed").stdout
    .starts_with("League: Zed is exempt")
}

test "a signing's forecast counts his academy days up to as_of" with scenarios {
  expect_case("signing/academy_forecast", "signing in 'Ben Carver'", exit_code: 0)
}

test "one day is enough beside a from_age, and a from_age of 0 needs none" with scenarios {
  expect_case("signing/exemption_from_age", "signing in Jo", exit_code: 0)
}
