// Runs the real main on a simulated machine. This file has the helpers for that, and the tests that
// belong to no one command. The rest are in commands/, where check.tests, signing.tests and
// plan.tests have what each prints, and refusals.tests has any input that's refused.
//
// Most tests make a small change to the example dossier. One that needs a dossier of its own has a
// case in test/cases/, in the folder that's named after its file. A case is NAME.dossier.json, with
// NAME.plan.json if it has a plan, and NAME.out for what's printed, unless it's refused.
import server/scenarios { CommandResult, run_command }

pub const example: Str = embed "../examples/northbridge.json"
pub const example_checked: Str = embed "../test/check.out"
const readme: Str = embed "../README.md"
const first_example: Str = embed "../examples/town.json"
const case_files = embed "../test/cases/"

// Runs a command on a machine where the file `in` holds the dossier, and `moves` holds any plan.
// It checks that neither is changed.
pub fn run_on(dossier: Str, arguments: Str, plan: Str? = none) -> CommandResult {
  var files: List<(Str, [u8])> = [("in", dossier.bytes)], outcome = CommandResult {}
  if plan is some(text) { files.push(("moves", text.bytes)) }
  scenarios.run(main, autostart: false, files: files, () => {
    outcome = run_command(arguments)
    for (name, bytes) in files { expect scenarios.read_file(name) == bytes.utf8_lossy() }
  })

  outcome
}

pub fn run_plan(dossier: Str, plan: Str) -> CommandResult { run_on(dossier, "plan in moves", plan) }

pub fn plan_of(moves: Str) -> Text { `{"moves": [` + moves + "]}" }

fn case_file(path: Str) -> Text? {
  (try case_files.first_where(file => file.0 == path)).1.utf8_lossy()
}

// A case is named with its folder, as in "check/booked_loans".
pub fn dossier_of(case: Str) -> Text {
  case_file("{case}.dossier.json") else panic("there's such a case")
}

pub fn run_case(case: Str, arguments: Str) -> CommandResult {
  plan = case_file("{case}.plan.json")
  run_on(dossier_of(case), arguments, plan)
}

pub fn expect_case(case: Str, arguments: Str, exit_code: u8) {
  stdout = case_file("{case}.out") else panic("the case says what's printed")
  expect run_case(case, arguments) == CommandResult { exit_code, stdout }
}

// The example with Luc Perrin left off both lists, which then pass.
pub fn without_luc() -> Text { example.replace(`"Luc Perrin",` + "\n", "\n") }

// The example with other dates for the European Cup's entire seasons.
pub fn with_season(from: Str, to: Str) -> Text {
  example.replace(`"08-15", "to": "05-25"`, "\"{from}\", \"to\": \"{to}\"")
}

// The example with one more player, Zed, who has never had a club.
pub fn with_zed(born: Str) -> Text {
  zed = `{"name": "Zed", "born": "` + born + `", "registrations": []},`
  example.replace(`"players": [`, `"players": [` + zed)
}

// The example with these spells in the academy of Nuno Faria, who was born on 2001-10-09.
pub fn with_academy(spells: Str) -> Text {
  example.replace(`"born": "2001-10-09",`, `"born": "2001-10-09", "academy": [` + spells + "],")
}

test "README.md shows a whole dossier, and all that check prints for it" with scenarios {
  outcome = run_on(first_example, "check in")
  expect readme.contains("```json\n{first_example}```\n")
  expect readme.contains("```text\n{outcome.stdout}```\n") and outcome.exit_code == 1
}

test "help is printed, and exits with 0" with scenarios {
  expect run_on(example, each("check --help", "help check")) == CommandResult {
    stdout: """
      usage: squad check FILE
      label the players and judge each list
        -h, --help

      """,
  }
}
