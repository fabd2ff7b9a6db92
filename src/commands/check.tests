// What `check` prints. The top of main.tests says how cases are kept.
import server/scenarios { CommandResult }
import ../main {
  example, example_checked, expect_case, run_on, with_academy, with_season, without_luc,
}

test "check reports on each competition, and exits with 1 for a breach" with scenarios {
  expect run_on(example, "check in") == CommandResult { exit_code: 1, stdout: example_checked }
}

test "check exits with 0 when every list passes" with scenarios {
  outcome = run_on(without_luc(), "check in")
  expect outcome.exit_code == 0 and outcome.stdout.contains("European Cup: passes\n")
  expect outcome.stdout.contains("not listed\n")
}

test "check names the players who can't be on a list" with scenarios {
  names = `"list": ["Sam Birch", "Nuno Faria", "Tom Hale", `
  expect run_on(example.replace(`"list": [`, names), "check in").stdout.starts_with("""
    League: in breach
      Breach: Sam Birch isn't playing for the club.
      Breach: Nuno Faria isn't playing for the club.
      Breach: Tom Hale is named more than once.
      Places: 6 of 7 filled
    """)
}

// The League's list has two club-trained players, two association-trained ones and two others.
fn league_report(limits: Str) -> Text {
  run_on(example.replace(`"places": 7, "reserved": 4`, limits), "check in").stdout
}

test "check says which places must stay empty, and no others" with scenarios {
  expect league_report(`"places": 7, "reserved": 5`)
    .contains("Must stay empty: 1 (1 reserved for locally trained).\n")
  expect league_report(`"places": 9, "reserved": 7, "reserved_for_club_trained": 3`)
    .contains("Must stay empty: 3 (1 reserved for club-trained, 2 reserved for locally trained).\n")
}

test "check names each limit that's broken" with scenarios {
  expect league_report(`"places": 3, "reserved": 2, "reserved_for_club_trained": 1`).starts_with("""
    League: in breach
      Breach: too many players who need a place (6, and the limit is 3).
      Breach: too many players who aren't club-trained (4, and the limit is 2).
      Breach: too many players who aren't locally trained (2, and the limit is 1).
      Left without a place: Owen Pryce, Rui Matos, Luc Perrin.
    """)
}

test "check shows that a player who isn't listed would be exempt" with scenarios {
  newcomer = `{"name": "Zed", "born": "2010-01-01", `
    + `"registrations": [{"club": "Northbridge", "from": "2026-08-01"}]},`
  outcome = run_on(example.replace(`"players": [`, `"players": [` + newcomer), "check in")
  row = outcome.stdout.lines().first_where(line => line.starts_with("  Zed "))
    else panic("he has a row")
  expect row.ends_with("not listed, exempt")
}

test "a name can't add a line to the report" with scenarios {
  outcome = run_on(example.replace("Théo Marchal", `Théo\nCup: passes`), "check in")
  expect outcome.exit_code == 1 and not outcome.stdout.contains("\nCup: passes")
}

test "a forecast allows for the loans that we've booked, and for extensions" with scenarios {
  expect_case("check/booked_loans", "check in", exit_code: 0)
}

test "only a loan that's under way runs on past his transfer" with scenarios {
  expect_case("check/loans_past_transfer", "check in", exit_code: 0)
}

test "a birthday on 29 February is on 1 March in a common year" with scenarios {
  expect_case("check/leap_day_birthdays", "check in", exit_code: 0)
}

test "a loan of one day keeps him off a list, or breaks his unbroken stay" with scenarios {
  expect_case("check/loans_and_exemptions", "check in", exit_code: 1)
}

test "a season of 180 days counts, even across season_starts" with scenarios {
  expect run_on(with_season("09-01", "02-27"), "signing in 'Kai Mensah'").stdout
    .contains("By staying, Kai Mensah is club-trained from 2027-02-28.")
  expect run_on(with_season("01-03", "07-01"), "check in").stdout
    .contains("Kai Mensah    association-trained  792 days, 2 seasons")
}

test "check counts academy time toward training, and toward nothing else" with scenarios {
  (name, exit_code) = each(
    ("only_where_counted", 1),
    ("local_clubs", 0),
    ("entire_seasons", 0),
    ("not_our_player", 1),
    ("one_at_a_time", 0),
  )
  expect_case("check/academy_{name}", "check in", u8(exit_code))
}

test "a registration or a loan keeps its days from an academy" with scenarios {
  expect_case("check/academy_around_registration", "check in", exit_code: 1)
}

test "one academy's spells may overlap, and change nothing where they don't count" with scenarios {
  spells = `{"club": "Northbridge", "from": "2001-10-09", "to": "9999-12-31"}, `
    + `{"club": "Northbridge", "from": "2012-07-01", "to": "2012-07-01"}`
  command = each("check in", "signing in 'Nuno Faria'")
  expect run_on(with_academy(spells), command) == run_on(example, command)
}
