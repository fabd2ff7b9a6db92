// Input that's refused, with exit code 2. The top of main.tests says how cases are kept.
import server/scenarios { CommandResult }
import ../main {
  dossier_of, example, plan_of, run_case, run_on, run_plan, with_academy, with_season, with_zed,
}

fn refusal(message: Str) -> CommandResult {
  CommandResult { exit_code: 2, stderr: "squad: {message}\n" }
}

// Every command has to refuse this dossier, with just this message.
fn expect_refusal(dossier: Str, message: Str) {
  command = each("check in", "signing in 'Nuno Faria'", "plan in moves")
  expect run_on(dossier, command, plan_of("")) == refusal(message)
}

// Arguments

test "a missing file is reported" with scenarios {
  expect run_on(example, "check x") == refusal("\"x\": no such file or folder")
}

test "signing refuses a player who isn't in the dossier" with scenarios {
  expect run_on(example, "signing in Zed") == refusal("Zed isn't one of the players")
}

// Dossiers

table Mistake | right: Str             | wrong: Str           | message: Str {
  no_days     | `"days": 1095`         | `"days": 0`          | `"competitions[0].training.days": must be at least 1`
  too_many    | `"reserved": 4}`       | `"reserved": 8}`     | `"competitions[0].limits": more places are reserved than there are`
  ages        | `"from_age": 15,`      | `"from_age": 22,`    | `"competitions[1].training": from_age is above to_age`
  misspelled  | `"loans"`              | `"loan"`             | `"players[1]": line 15: loan isn't allowed here. Did you mean loans?`
  overlap     | `"to": "2020-06-30"`   | `"to": "2020-07-01"` | `Dan Reeve: registered with both Eastham and Northbridge on 2020-07-01`
  no_club     | `"Wales": ["Aberlas"]` | `"Wales": []`        | `Owen Pryce: Aberlas isn't in any of the associations`
  twice       | `"Ben Carver"`         | `"tom hale"`         | `tom hale is declared twice`
  no_player   | `["Tom Hale",`         | `["Tom Hall",`       | `League: Tom Hall isn't one of the players`
  no_country  | `["England"]`          | `["Britain"]`        | `European Cup: Britain isn't one of the associations`
  not_local   | `["England"]`          | `["Wales"]`          | `European Cup: its associations must include that of Northbridge`
  backward    | `"to": "2020-06-30"`   | `"to": "2010-06-30"` | `Dan Reeve: the spell at Eastham from 2011-07-01 ends before it starts`
  unborn      | `"1998-04-12"`         | `"2018-04-12"`       | `Tom Hale: the spell at Northbridge from 2008-07-01 starts before his birth`
  no_parent   | `"2021-07-01"`         | `"2018-07-01"`       | `Josh Okafor: not registered with another club for all of the loan to Porto Velho from 2018-07-01`
}

test "a mistake in the dossier is explained, and nothing is judged" with scenarios {
  mistake = each(Mistake.all)
  expect run_on(example.replace(mistake.right, mistake.wrong), "check in")
    == refusal(mistake.message)
}

test "of two clashes, the first in the file is named, and not the earliest" with scenarios {
  expect_refusal(
    dossier_of("refusals/two_clashes"),
    "Al: registered with both Town and City on 2022-06-30",
  )
}

test "a dossier with no competitions is refused" with scenarios {
  (start, _) = example.cut_text(`"competitions"`)
  expect_refusal(start + `"competitions": []}`, "the dossier has no competitions")
}

test "a player who's pasted in again with other spacing can't fill two places" with scenarios {
  name = each("Tom\u{a0}Hale", "Tom  Hale", "Tom \u{200b}Hale")
  again = `{"name": "`
    + name
    + `", "born": "1998-04-12", `
    + `"registrations": [{"club": "Northbridge", "from": "2008-07-01"}]},`
  dossier = example
    .replace(`{"name": "Ben Carver"`, again + `{"name": "Ben Carver"`)
    .replace(`"list": [`, "\"list\": [\"{name}\", ")
  expect_refusal(dossier, "{name} is declared twice")
}

test "a blank name is refused" with scenarios {
  expect_refusal(
    example.replace("Ben Carver", each("", `\u0020\u200b`)),
    "one of the players has a blank name",
  )
}

test "a birth after as_of is refused" with scenarios {
  born = each("2098-01-01", "2026-09-02")
  expect_refusal(with_zed(born), "Zed: born on {born}, which is after as_of")
}

test "a season that's shorter than 180 days is refused" with scenarios {
  (from, to) = each(("07-01", "07-01"), ("05-25", "08-15"), ("09-01", "02-26"), ("09-04", "03-01"))
  expect_refusal(
    with_season(from, to),
    "European Cup: entire_seasons from {from} to {to} are shorter than the minimum of 180 days",
  )
}

test "an exemption with a from_age and no days is refused" with scenarios {
  days = each("", `, "unbroken_days_at_club": 0`)
  expect_refusal(
    dossier_of("refusals/exemption_no_days").replace(`"from_age": 16`, `"from_age": 16` + days),
    "Cup: an exemption with from_age 16 needs unbroken_days_at_club above 0",
  )
}

// Academy spells

table BadSpell | spell: Str                                  | message: Str {
  no_club      | `{"club": "Rome", "from": "2012-07-01", "to": "2013-06-30"}` | `Nuno Faria: Rome isn't in any of the associations`
  backward     | `{"club": "Eastham", "from": "2012-07-01", "to": "2012-06-30"}` | `Nuno Faria: the spell at Eastham from 2012-07-01 ends before it starts`
  unborn       | `{"club": "Eastham", "from": "2001-10-08", "to": "2013-06-30"}` | `Nuno Faria: the spell at Eastham from 2001-10-08 starts before his birth`
  late_slip    | `{"club": "Eastham", "from": "2030-07-01", "to": "2030-06-30"}` | `Nuno Faria: the spell at Eastham from 2030-07-01 ends before it starts`
  no_start     | `{"club": "Eastham", "to": "2013-06-30"}`   | `"players[9].academy[0].from": is needed`
  no_end       | `{"club": "Eastham", "from": "2012-07-01"}` | `"players[9].academy[0].to": is needed`
}

test "a mistake in an academy spell is refused, though no competition counts it" with scenarios {
  mistake = each(BadSpell.all)
  expect_refusal(with_academy(mistake.spell), mistake.message)
}

test "an academy at an unknown club is refused with both names" with scenarios {
  expect_refusal(
    dossier_of("refusals/academy_unknown_club"),
    "Kai Mensah: Westham isn't in any of the associations",
  )
}

test "two academies can't share a day, even one that's yet to come" with scenarios {
  day = each("2012-07-01", "2040-07-01")
  spells = `{"club": "Northbridge", "from": "2001-10-09", "to": "9999-12-31"}, `
    + `{"club": "Eastham", "from": "DAY", "to": "DAY"}`.replace("DAY", day)
  expect_refusal(
    with_academy(spells),
    "Nuno Faria: in the academies of both Northbridge and Eastham on {day}",
  )
}

test "a day in two clubs' academies is refused, whether or not it would count" with scenarios {
  (name, message) = each(
    ("two_at_once", "Al: in the academies of both Town and Porto on 2021-08-01"),
    ("one_day_shared", "Ivo: in the academies of both Town and City on 2022-06-30"),
  )
  expect_refusal(dossier_of("refusals/academy_{name}"), message)
}

// Plans

table BadMove | move: Str                                     | message: Str {
  no_player   | `{"player": "Zed", "move": "sign"}`           | `Zed isn't one of the players`
  no_club     | `{"player": "Tom Hale", "move": "lend", "club": "Rome", "to": "2027-01-31"}` | `Tom Hale: Rome isn't in any of the associations`
  no_list     | `{"player": "Ben Carver", "move": "sign", "lists": ["League", "Cup"]}` | `Ben Carver: Cup isn't one of the competitions`
  no_kind     | `{"player": "Tom Hale", "move": "sell"}`      | `Tom Hale (sell): moves[0].move must be sign, borrow, lend or release`
  twice       | `{"player": "Tom Hale", "move": "release"}, {"player": "Tom Hale", "move": "release"}` | `Tom Hale has more than one move`
  too_soon    | `{"player": "Ben Carver", "move": "borrow", "to": "2026-08-31"}` | `Ben Carver: the loan ends on 2026-08-31, which is before as_of`
  ours        | `{"player": "Sam Birch", "move": "borrow", "to": "2027-01-31"}` | `Sam Birch: not registered with another club on every day from as_of through 2027-01-31`
  theirs      | `{"player": "Ben Carver", "move": "lend", "club": "Valmont", "to": "2027-01-31"}` | `Ben Carver: not registered with the club on every day from as_of through 2027-01-31`
  to_us       | `{"player": "Tom Hale", "move": "lend", "club": "Northbridge", "to": "2027-01-31"}` | `Tom Hale: Northbridge can't lend him to itself`
  stranger    | `{"player": "Ben Carver", "move": "release"}` | `Ben Carver: neither the club's own nor on loan to it on as_of`
  nameless    | `{"move": "release"}`                         | `"moves[0].player": is needed`
  no_move     | `{"player": "Tom Hale"}`                      | `"moves[0].move": is needed`
  no_end      | `{"player": "Ben Carver", "move": "borrow"}`  | `Ben Carver (borrow): moves[0].to is needed`
  unknown     | `{"player": "Ben Carver", "move": "sign", "fee": 9}` | `Ben Carver (sign): moves[0].fee isn't allowed here`
  sign_to     | `{"player": "Ben Carver", "move": "sign", "to": "2027-01-31"}` | `Ben Carver (sign): moves[0].to isn't allowed here`
  lists_out   | `{"player": "Tom Hale", "move": "release", "lists": []}` | `Tom Hale (release): moves[0].lists isn't allowed here`
}

fn expect_plan_refusal(plan: Str, message: Str) {
  expect run_plan(example, plan) == refusal(message)
}

test "a mistake in a move is explained, and nothing is judged" with scenarios {
  mistake = each(BadMove.all)
  expect_plan_refusal(plan_of(mistake.move), mistake.message)
}

test "a plan needs its moves, and may only add keep" with scenarios {
  expect_plan_refusal(`{"keep": []}`, `"moves": is needed`)
  expect_plan_refusal(`{"moves": [], "keep": ["Zed"]}`, "Zed isn't one of the players")
  expect_plan_refusal(
    `{"moves": [], "keeps": []}`,
    "line 1: keeps isn't allowed here. Did you mean keep?",
  )
}

test "a player who's kept can't be lent or released" with scenarios {
  move = each(`"release"`, `"lend", "club": "Valmont", "to": "2027-01-31"`)
  expect_plan_refusal(
    `{"keep": ["Tom Hale"], "moves": [{"player": "Tom Hale", "move": ` + move + "}]}",
    "Tom Hale is in keep, so he can't be lent or released",
  )
}

test "a loan can't outlast his contract, or follow his signing" with scenarios {
  (name, message) = each(
    (
      "loan_past_contract",
      "Kai Mensah: not registered with the club on every day from as_of through 2027-07-01",
    ),
    ("two_moves", "Nuno Faria has more than one move"),
  )
  expect run_case("refusals/{name}", "plan in moves") == refusal(message)
}

test "a boy who's only in our academy can't be released or lent" with scenarios {
  (move, message) = each(
    (`"release"`, "neither the club's own nor on loan to it on as_of"),
    (
      `"lend", "club": "Valmont", "to": "2026-12-31"`,
      "not registered with the club on every day from as_of through 2026-12-31",
    ),
  )
  expect run_plan(
    dossier_of("refusals/academy_release"),
    plan_of(`{"player": "Ben Carver", "move": ` + move + "}"),
  ) == refusal("Ben Carver: {message}")
}
