// These tests run the real main on a simulated machine.
import server/scenarios { CommandResult, run_command }

const example: Str = embed "../examples/northbridge.json"
const example_checked: Str = embed "../test/check.out"

// The example with Luc Perrin left off both lists, which then pass.
fn without_luc() -> Text { example.replace(`"Luc Perrin",` + "\n", "\n") }

// Runs a command on a machine where the file `in` holds this dossier.
fn run_on(dossier: Str, arguments: Str) -> CommandResult {
  var outcome = CommandResult {}
  scenarios.run(main, autostart: false, files: [("in", dossier)], () => {
    outcome = run_command(arguments)
  })

  outcome
}

test "check reports on each competition, and exits with 1 for a breach" with scenarios {
  expect run_on(example, "check in") == CommandResult { exit_code: 1, stdout: example_checked }
}

test "check exits with 0 when every list passes" with scenarios {
  outcome = run_on(without_luc(), "check in")
  expect outcome.exit_code == 0 and outcome.stdout.contains("European Cup: passes\n")
  expect outcome.stdout.contains("not listed\n")
}

test "check names the players who can't be on a list" with scenarios {
  names = `"list": ["Sam Birch", "Nuno Faria", "Tom Hale", `
  expect run_on(example.replace(`"list": [`, names), "check in").stdout.starts_with("""
    League: in breach
      Breach: Sam Birch isn't playing for the club.
      Breach: Nuno Faria isn't playing for the club.
      Breach: Tom Hale is named more than once.
      Places: 6 of 7 filled
    """)
}

// The League's list has two club-trained players, two association-trained ones and two others.
fn league_report(limits: Str) -> Text {
  run_on(example.replace(`"places": 7, "reserved": 4`, limits), "check in").stdout
}

test "check says which places must stay empty, and no others" with scenarios {
  expect league_report(`"places": 7, "reserved": 5`)
    .contains("Must stay empty: 1 (1 reserved for locally trained).\n")
  expect league_report(`"places": 9, "reserved": 7, "reserved_for_club_trained": 3`)
    .contains("Must stay empty: 3 (1 reserved for club-trained, 2 reserved for locally trained).\n")
}

test "check names each limit that's broken" with scenarios {
  expect league_report(`"places": 3, "reserved": 2, "reserved_for_club_trained": 1`).starts_with("""
    League: in breach
      Breach: too many players who need a place (6, and the limit is 3).
      Breach: too many players who aren't club-trained (4, and the limit is 2).
      Breach: too many players who aren't locally trained (2, and the limit is 1).
      Left without a place: Owen Pryce, Rui Matos, Luc Perrin.
    """)
}

test "check shows that a player who isn't listed would be exempt" with scenarios {
  newcomer = `{"name": "Zed", "born": "2010-01-01", `
    + `"registrations": [{"club": "Northbridge", "from": "2026-08-01"}]},`
  outcome = run_on(example.replace(`"players": [`, `"players": [` + newcomer), "check in")
  row = outcome.stdout.lines().first_where(line => line.starts_with("  Zed "))
    else panic("he has a row")
  expect row.ends_with("not listed, exempt")
}

test "a name can't add a line to the report" with scenarios {
  outcome = run_on(example.replace("Théo Marchal", `Théo\nCup: passes`), "check in")
  expect outcome.exit_code == 1 and not outcome.stdout.contains("\nCup: passes")
}

table Mistake | right: Str             | wrong: Str           | message: Str {
  no_days     | `"days": 1095`         | `"days": 0`          | `"competitions[0].training.days": must be at least 1`
  too_many    | `"reserved": 4}`       | `"reserved": 8}`     | `"competitions[0].limits": more places are reserved than there are`
  ages        | `"from_age": 15,`      | `"from_age": 22,`    | `"competitions[1].training": from_age is above to_age`
  misspelled  | `"loans"`              | `"loan"`             | `"players[1]": line 15: loan isn't allowed here. Did you mean loans?`
  overlap     | `"to": "2020-06-30"`   | `"to": "2020-07-01"` | `Dan Reeve: registered with both Eastham and Northbridge on 2020-07-01`
  no_club     | `"Wales": ["Aberlas"]` | `"Wales": []`        | `Owen Pryce: Aberlas isn't in any of the associations`
  twice       | `"Ben Carver"`         | `"tom hale"`         | `tom hale is declared twice`
  no_player   | `["Tom Hale",`         | `["Tom Hall",`       | `League: Tom Hall isn't one of the players`
  no_country  | `["England"]`          | `["Britain"]`        | `European Cup: Britain isn't one of the associations`
  not_local   | `["England"]`          | `["Wales"]`          | `European Cup: its associations must include that of Northbridge`
  backward    | `"to": "2020-06-30"`   | `"to": "2010-06-30"` | `Dan Reeve: the spell at Eastham from 2011-07-01 ends before it starts`
  unborn      | `"1998-04-12"`         | `"2018-04-12"`       | `Tom Hale: the spell at Northbridge from 2008-07-01 starts before his birth`
  no_parent   | `"2021-07-01"`         | `"2018-07-01"`       | `Josh Okafor: not registered with another club for all of the loan to Porto Velho from 2018-07-01`
}

test "a mistake in the dossier is explained, and nothing is judged" with scenarios {
  mistake = each(Mistake.all)
  expect run_on(example.replace(mistake.right, mistake.wrong), "check in")
    == CommandResult { exit_code: 2, stderr: "squad: {mistake.message}\n" }
}

// Every command has to refuse this dossier, with just this message.
fn expect_refusal(dossier: Str, message: Str) {
  refusal = CommandResult { exit_code: 2, stderr: "squad: {message}\n" }
  command = each("check in", "signing in 'Nuno Faria'", "plan")
  expect refusal
    == if command == "plan" { run_plan(dossier, plan_of("")) } else { run_on(dossier, command) }
}

// The example with other dates for the European Cup's entire seasons.
fn with_season(from: Str, to: Str) -> Text {
  example.replace(`"08-15", "to": "05-25"`, "\"{from}\", \"to\": \"{to}\"")
}

test "a season that's shorter than 180 days is refused" with scenarios {
  (from, to) = each(("07-01", "07-01"), ("05-25", "08-15"), ("09-01", "02-26"), ("09-04", "03-01"))
  expect_refusal(
    with_season(from, to),
    "European Cup: entire_seasons from {from} to {to} are shorter than the minimum of 180 days",
  )
}

test "a season of 180 days counts, even across season_starts" with scenarios {
  expect run_on(with_season("09-01", "02-27"), "signing in 'Kai Mensah'").stdout
    .contains("By staying, Kai Mensah is club-trained from 2027-02-28.")
  expect run_on(with_season("01-03", "07-01"), "check in").stdout
    .contains("Kai Mensah    association-trained  792 days, 2 seasons")
}

test "a player who's pasted in again with other spacing can't fill two places" with scenarios {
  name = each("Tom\u{a0}Hale", "Tom  Hale", "Tom \u{200b}Hale")
  again = `{"name": "`
    + name
    + `", "born": "1998-04-12", `
    + `"registrations": [{"club": "Northbridge", "from": "2008-07-01"}]},`
  dossier = example
    .replace(`{"name": "Ben Carver"`, again + `{"name": "Ben Carver"`)
    .replace(`"list": [`, "\"list\": [\"{name}\", ")
  expect_refusal(dossier, "{name} is declared twice")
}

test "a blank name is refused" with scenarios {
  expect_refusal(
    example.replace("Ben Carver", each("", `\u0020\u200b`)),
    "one of the players has a blank name",
  )
}

// The example with one more player, Zed, who has never had a club.
fn with_zed(born: Str) -> Text {
  zed = `{"name": "Zed", "born": "` + born + `", "registrations": []},`
  example.replace(`"players": [`, `"players": [` + zed)
}

test "a birth after as_of is refused" with scenarios {
  born = each("2098-01-01", "2026-09-02")
  expect_refusal(with_zed(born), "Zed: born on {born}, which is after as_of")
}

test "a birth on as_of is accepted" with scenarios {
  expect run_on(with_zed("2026-09-01"), "signing in Zed").stdout
    .starts_with("League: Zed is exempt")
}

// The example with these spells in the academy of Nuno Faria, who was born on 2001-10-09.
fn with_academy(spells: Str) -> Text {
  example.replace(`"born": "2001-10-09",`, `"born": "2001-10-09", "academy": [` + spells + "],")
}

table BadSpell | spell: Str                                  | message: Str {
  no_club      | `{"club": "Rome", "from": "2012-07-01", "to": "2013-06-30"}` | `Nuno Faria: Rome isn't in any of the associations`
  backward     | `{"club": "Eastham", "from": "2012-07-01", "to": "2012-06-30"}` | `Nuno Faria: the spell at Eastham from 2012-07-01 ends before it starts`
  unborn       | `{"club": "Eastham", "from": "2001-10-08", "to": "2013-06-30"}` | `Nuno Faria: the spell at Eastham from 2001-10-08 starts before his birth`
  late_slip    | `{"club": "Eastham", "from": "2030-07-01", "to": "2030-06-30"}` | `Nuno Faria: the spell at Eastham from 2030-07-01 ends before it starts`
  no_start     | `{"club": "Eastham", "to": "2013-06-30"}`   | `"players[9].academy[0].from": is needed`
  no_end       | `{"club": "Eastham", "from": "2012-07-01"}` | `"players[9].academy[0].to": is needed`
}

test "a mistake in an academy spell is refused, though no competition counts it" with scenarios {
  mistake = each(BadSpell.all)
  expect_refusal(with_academy(mistake.spell), mistake.message)
}

test "one academy's spells may overlap, and change nothing where they don't count" with scenarios {
  spells = `{"club": "Northbridge", "from": "2001-10-09", "to": "9999-12-31"}, `
    + `{"club": "Northbridge", "from": "2012-07-01", "to": "2012-07-01"}`
  command = each("check in", "signing in 'Nuno Faria'")
  expect run_on(with_academy(spells), command) == run_on(example, command)
}

test "two academies can't share a day, even one that's yet to come" with scenarios {
  day = each("2012-07-01", "2040-07-01")
  spells = `{"club": "Northbridge", "from": "2001-10-09", "to": "9999-12-31"}, `
    + `{"club": "Eastham", "from": "DAY", "to": "DAY"}`.replace("DAY", day)
  expect_refusal(
    with_academy(spells),
    "Nuno Faria: in the academies of both Northbridge and Eastham on {day}",
  )
}

test "a dossier with no competitions is refused" with scenarios {
  (start, _) = example.cut_text(`"competitions"`)
  expect_refusal(start + `"competitions": []}`, "the dossier has no competitions")
}

test "help is printed, and exits with 0" with scenarios {
  expect run_on(example, each("check --help", "help check")) == CommandResult {
    stdout: """
      usage: squad check FILE
      label the players and judge each list
        -h, --help

      """,
  }
}

test "a missing file is reported" with scenarios {
  expect run_on(example, "check x")
    == CommandResult { exit_code: 2, stderr: "squad: \"x\": no such file or folder\n" }
}

test "signing says who would have to go, and exits with 1" with scenarios {
  expect run_on(without_luc(), "signing in 'Nuno Faria'") == CommandResult {
    exit_code: 1,
    stdout: """
      League: Nuno Faria fits, in a place that's open
        He is not locally trained.

      European Cup: Nuno Faria would force someone off
        He is not locally trained.
        One of these must go: Josh Okafor, Owen Pryce, Rui Matos, Théo Marchal.

      """,
  }
}

test "signing exits with 0 only if he fits and every list passes" with scenarios {
  expect run_on(without_luc(), "signing in 'Ben Carver'").exit_code == 0
  outcome = run_on(example, "signing in 'Ben Carver'")
  expect outcome.exit_code == 1
  expect outcome.stdout.contains("European Cup: Ben Carver fits, in a place that's reserved")
  expect outcome.stdout.contains("Already without a place: Théo Marchal.")
}

test "signing tells when a young player would qualify" with scenarios {
  expect run_on(example, "signing in 'Sam Birch'").stdout.starts_with("""
    League: Sam Birch is exempt, and needs no place
      He is not locally trained.
      By staying, Sam Birch is club-trained from 2027-07-01.
    """)
}

test "signing says when he's already listed, or no place could be his" with scenarios {
  listed = run_on(without_luc(), "signing in 'Tom Hale'")
  expect listed.exit_code == 0
  expect listed.stdout.starts_with("League: Tom Hale is already on the list\n")

  shut_out = run_on(example.replace(`"reserved": 4}`, `"reserved": 7}`), "signing in 'Nuno Faria'")
  expect shut_out.exit_code == 1
  expect shut_out.stdout.starts_with(
    "League: Nuno Faria can't be listed, since there's no place that he may fill\n"
  )
}

test "naming a signing before he has joined is a breach for check, and not for signing"
    with scenarios {
  named = without_luc().replace(`"list": [`, `"list": ["Ben Carver", `)
  outcome = run_on(named, "signing in 'Ben Carver'")
  expect outcome == run_on(without_luc(), "signing in 'Ben Carver'") and outcome.exit_code == 0

  other = run_on(named, each("check in", "signing in 'Tom Hale'"))
  expect other.exit_code == 1 and other.stdout.contains("Ben Carver isn't playing for the club.")
}

test "signing refuses a player who isn't in the dossier" with scenarios {
  expect run_on(example, "signing in Zed")
    == CommandResult { exit_code: 2, stderr: "squad: Zed isn't one of the players\n" }
}

// Runs `plan` on a dossier and the text of a plan, and checks that neither file is changed.
fn run_plan(dossier: Str, plan: Str) -> CommandResult {
  var outcome = CommandResult {}
  scenarios.run(main, autostart: false, files: [("in", dossier), ("moves", plan)], () => {
    outcome = run_command("plan in moves")
    expect scenarios.read_file("in") == dossier and scenarios.read_file("moves") == plan
  })

  outcome
}

fn plan_of(moves: Str) -> Text { `{"moves": [` + moves + "]}" }

test "a plan with no moves prints what check does, and then its verdict" with scenarios {
  expect run_plan(without_luc(), plan_of(""))
    == CommandResult { stdout: run_on(without_luc(), "check in").stdout + "\nPlan: clear\n" }

  expect run_plan(example, plan_of("")) == CommandResult {
    exit_code: 1,
    stdout: example_checked + """

      Plan: in breach
        Fewest to leave: 1, such as Théo Marchal.
        Could be among them: Josh Okafor, Owen Pryce, Rui Matos, Luc Perrin, Théo Marchal.

      """,
  }
}

table BadMove | move: Str                                     | message: Str {
  no_player   | `{"player": "Zed", "move": "sign"}`           | `Zed isn't one of the players`
  no_club     | `{"player": "Tom Hale", "move": "lend", "club": "Rome", "to": "2027-01-31"}` | `Tom Hale: Rome isn't in any of the associations`
  no_list     | `{"player": "Ben Carver", "move": "sign", "lists": ["League", "Cup"]}` | `Ben Carver: Cup isn't one of the competitions`
  no_kind     | `{"player": "Tom Hale", "move": "sell"}`      | `Tom Hale (sell): moves[0].move must be sign, borrow, lend or release`
  twice       | `{"player": "Tom Hale", "move": "release"}, {"player": "Tom Hale", "move": "release"}` | `Tom Hale has more than one move`
  too_soon    | `{"player": "Ben Carver", "move": "borrow", "to": "2026-08-31"}` | `Ben Carver: the loan ends on 2026-08-31, which is before as_of`
  ours        | `{"player": "Sam Birch", "move": "borrow", "to": "2027-01-31"}` | `Sam Birch: not registered with another club on every day from as_of through 2027-01-31`
  theirs      | `{"player": "Ben Carver", "move": "lend", "club": "Valmont", "to": "2027-01-31"}` | `Ben Carver: not registered with the club on every day from as_of through 2027-01-31`
  to_us       | `{"player": "Tom Hale", "move": "lend", "club": "Northbridge", "to": "2027-01-31"}` | `Tom Hale: Northbridge can't lend him to itself`
  stranger    | `{"player": "Ben Carver", "move": "release"}` | `Ben Carver: neither the club's own nor on loan to it on as_of`
  nameless    | `{"move": "release"}`                         | `"moves[0].player": is needed`
  no_move     | `{"player": "Tom Hale"}`                      | `"moves[0].move": is needed`
  no_end      | `{"player": "Ben Carver", "move": "borrow"}`  | `Ben Carver (borrow): moves[0].to is needed`
  unknown     | `{"player": "Ben Carver", "move": "sign", "fee": 9}` | `Ben Carver (sign): moves[0].fee isn't allowed here`
  sign_to     | `{"player": "Ben Carver", "move": "sign", "to": "2027-01-31"}` | `Ben Carver (sign): moves[0].to isn't allowed here`
  lists_out   | `{"player": "Tom Hale", "move": "release", "lists": []}` | `Tom Hale (release): moves[0].lists isn't allowed here`
}

fn expect_plan_refusal(plan: Str, message: Str) {
  expect run_plan(example, plan) == CommandResult { exit_code: 2, stderr: "squad: {message}\n" }
}

test "a mistake in a move is explained, and nothing is judged" with scenarios {
  mistake = each(BadMove.all)
  expect_plan_refusal(plan_of(mistake.move), mistake.message)
}

test "a plan needs its moves, and may only add keep" with scenarios {
  expect_plan_refusal(`{"keep": []}`, `"moves": is needed`)
  expect_plan_refusal(`{"moves": [], "keep": ["Zed"]}`, "Zed isn't one of the players")
  expect_plan_refusal(
    `{"moves": [], "keeps": []}`,
    "line 1: keeps isn't allowed here. Did you mean keep?",
  )
}

test "a player who's kept can't be lent or released" with scenarios {
  move = each(`"release"`, `"lend", "club": "Valmont", "to": "2027-01-31"`)
  expect_plan_refusal(
    `{"keep": ["Tom Hale"], "moves": [{"player": "Tom Hale", "move": ` + move + "}]}",
    "Tom Hale is in keep, so he can't be lent or released",
  )
}

// Each case has a dossier, any plan and, unless it's refused, what's printed.
const plan_files = embed "../test/plans/"

fn plan_file(name: Str) -> Text {
  (_, bytes) = plan_files.first_where(file => file.0 == name) else panic("that file exists")
  bytes.utf8_lossy()
}

fn run_case(name: Str) -> CommandResult {
  run_plan(plan_file("{name}.dossier.json"), plan_file("{name}.plan.json"))
}

test "a plan that passes exits with 0, and says what its loans cost" with scenarios {
  name = each("borrow_sign_release", "lend_youngsters")
  expect run_case(name) == CommandResult { stdout: plan_file("{name}.out") }
}

test "a forecast allows for the loans that we've booked, and for extensions" with scenarios {
  expect run_on(plan_file("booked_loans.json"), "check in")
    == CommandResult { stdout: plan_file("booked_loans.out") }
}

test "a loan that replaces a booked one only costs what it adds" with scenarios {
  expect run_case("replace_booked_loans")
    == CommandResult { stdout: plan_file("replace_booked_loans.out") }
}

test "a plan says when a loan puts off his first local label, or costs him it" with scenarios {
  expect run_case("local_labels") == CommandResult { stdout: plan_file("local_labels.out") }
}

test "a loan can't outlast his contract, or follow his signing" with scenarios {
  (name, message) = each(
    (
      "loan_past_contract",
      "Kai Mensah: not registered with the club on every day from as_of through 2027-07-01",
    ),
    ("two_moves", "Nuno Faria has more than one move"),
  )
  expect run_case(name) == CommandResult { exit_code: 2, stderr: "squad: {message}\n" }
}

// What's said after the verdict if Sam Birch, who's on loan through 2027-05-31, is lent afresh.
fn cost_of_lending_sam(to: Str) -> Text {
  move = `{"player": "Sam Birch", "move": "lend", "club": "Valmont", "to": "` + to + `"}`
  printed = run_plan(without_luc(), plan_of(move)).stdout
  printed.cut_text("Plan: clear\n").1 else panic("the plan is clear")
}

test "a new loan only costs what it adds to the one that it replaces" with scenarios {
  (to, local_from, club_cost) = each(
    ("2026-09-01", "2027-07-02", ""),
    ("2027-05-31", "2028-03-30", ""),
    (
      "2027-06-01",
      "2028-03-31",
      "  European Cup: Sam Birch is club-trained from 2028-05-01 instead of 2028-04-30.\n",
    ),
  )

  // His loan is to a local club, so any day abroad spoils his third local season.
  expect cost_of_lending_sam(to)
    == "  European Cup: Sam Birch is locally trained from {local_from} instead of 2027-05-26.\n"
      + club_cost
}

test "a plan that's over a limit exits with 1, and says who else must leave" with scenarios {
  name = each("two_targets", "two_must_leave", "nobody_may_leave", "eleven_must_leave")
  expect run_case(name) == CommandResult { exit_code: 1, stdout: plan_file("{name}.out") }
}

test "ten may be suggested, and more are only asked for if they would be enough" with scenarios {
  twelve_for_one_place = plan_file("eleven_must_leave.dossier.json")
  expect run_plan(twelve_for_one_place, plan_of(`{"player": "P7", "move": "release"}`)).stdout
    .contains("  Fewest to leave: 10, such as P2, P3, P4, P5, P6, P8, P9, P10, P11, P12.\n")
  expect run_plan(twelve_for_one_place, `{"moves": [], "keep": ["P1", "P2"]}`).stdout
    .ends_with("Plan: in breach\n  No departures would be enough.\n")
}

test "a repeated or absent name is a breach that nobody is asked to leave for" with scenarios {
  names = `"list": ["Nuno Faria", "Rui Matos", `
  outcome = run_plan(without_luc().replace(`"list": [`, names), plan_of(""))
  expect outcome.exit_code == 1 and outcome.stdout.ends_with("\nPlan: in breach\n")
}

// Each case has a dossier and, unless it's refused, what's printed.
const academy_files = embed "../test/academy/"

fn academy_file(name: Str) -> Text {
  (_, bytes) = academy_files.first_where(file => file.0 == name) else panic("that file exists")
  bytes.utf8_lossy()
}

test "check counts academy time toward training, and toward nothing else" with scenarios {
  (name, exit_code) = each(
    ("only_where_counted", 1),
    ("local_clubs", 0),
    ("entire_seasons", 0),
    ("not_our_player", 1),
    ("one_at_a_time", 0),
  )
  expect run_on(academy_file("{name}.json"), "check in")
    == CommandResult { exit_code, stdout: academy_file("{name}.out") }
}

test "a signing's forecast counts his academy days up to as_of" with scenarios {
  expect run_on(academy_file("signing.json"), "signing in 'Ben Carver'")
    == CommandResult { stdout: academy_file("signing.out") }
}

test "what a loan costs takes academy time into account" with scenarios {
  move = `{"player": "Theo Marchal", "move": "lend", "club": "Valmont", "to": "2026-12-31"}`
  expect run_plan(academy_file("lend.json"), plan_of(move))
    == CommandResult { stdout: academy_file("lend.out") }
}

test "a boy who's only in our academy can't be released or lent" with scenarios {
  (move, message) = each(
    (`"release"`, "neither the club's own nor on loan to it on as_of"),
    (
      `"lend", "club": "Valmont", "to": "2026-12-31"`,
      "not registered with the club on every day from as_of through 2026-12-31",
    ),
  )
  expect run_plan(
    academy_file("release.json"),
    plan_of(`{"player": "Ben Carver", "move": ` + move + "}"),
  ) == CommandResult { exit_code: 2, stderr: "squad: Ben Carver: {message}\n" }
}

test "an academy at an unknown club is refused with both names" with scenarios {
  expect_refusal(
    academy_file("unknown_club.json"),
    "Kai Mensah: Westham isn't in any of the associations",
  )
}

test "a day in two clubs' academies is refused, whether or not it would count" with scenarios {
  (name, message) = each(
    ("two_at_once", "Al: in the academies of both Town and Porto on 2021-08-01"),
    ("one_day_shared", "Ivo: in the academies of both Town and City on 2022-06-30"),
  )
  expect_refusal(academy_file("{name}.json"), message)
}

const no_days: Str = embed "../test/exemptions/no_days.json"
const complete: Str = embed "../test/exemptions/complete.json"
const complete_signed: Str = embed "../test/exemptions/complete.out"

test "an exemption with a from_age and no days is refused" with scenarios {
  days = each("", `, "unbroken_days_at_club": 0`)
  expect_refusal(
    no_days.replace(`"from_age": 16`, `"from_age": 16` + days),
    "Cup: an exemption with from_age 16 needs unbroken_days_at_club above 0",
  )
}

test "one day is enough beside a from_age, and a from_age of 0 needs none" with scenarios {
  expect run_on(complete, "signing in Jo") == CommandResult { stdout: complete_signed }
}
