// The command that drives the library.
import cli
import io
import json
import system
import ./report
import ../squad { Dossier, Plan, Squad }

// Tests a football squad against the registration rules of several competitions.
data Options { command: Command }

type Command =
  | check(file: cli.File)                    // label the players and judge each list
  | signing(file: cli.File, player: Text)    // say whether he would force someone off
  | plan(dossier: cli.File, plan: cli.File)  // try several moves together

Options is cli.Cli { command as "COMMAND" }

// What to print, and whether the club can go ahead.
data Answer { text: Text, is_clear: Bool }

fn load(file: cli.File) -> Squad { Squad.new(json.decode_strict<Dossier>(io.read(file.path()))) }

fn check(club: Squad) -> Answer {
  claim result.is_clear == every review in club.reviews() { review.verdict.breaches.size == 0 }

  reviews = club.reviews()
  Answer {
    text: report.of_reviews(reviews),
    is_clear: reviews.all(review => review.verdict.is_passed()),
  }
}

fn signing(club: Squad, player: Str) -> Answer {
  claim succeeds == (club.try_signing(player) succeeds)
  claim if succeeds {
    result.is_clear == every impact in club.try_signing(player) { impact.is_clear() }
  }

  impacts = club.try_signing(player)
  Answer {
    text: impacts.map(impact => report.of_impact(impact)).join("\n"),
    is_clear: impacts.all(impact => impact.is_clear()),
  }
}

fn appraise(club: Squad, plan: Plan) -> Answer {
  claim succeeds == (club.try_plan(plan) succeeds)
  claim if succeeds {
    result.is_clear
      == every review in club.try_plan(plan).reviews { review.verdict.breaches.size == 0 }
  }

  appraisal = club.try_plan(plan)
  Answer { text: report.of_appraisal(appraisal), is_clear: appraisal.is_clear() }
}

fn run(command: Command) -> Answer {
  match command {
    :check(file) => check(load(file))
    :signing(file, player) => signing(load(file), player)
    :plan(dossier, plan) => appraise(load(dossier), Plan.from_json(io.read(plan.path())))
  }
}

fn main() -> u8 {
  claim every run(_) returned answer { result == Int(not answer.is_clear) or result == 3 }
  claim if io.write_stdout returned _ { result <= 1 }
  claim if io.write_stdout failed _ { result == 3 }
  claim if run failed _ { result == 2 }
  claim run called or cli.report called or cli.read failed cli.Error { reason: :help, .. }

  // Any other way to print or to exit could lose output without exit code 3.
  claim Console.print never called, Console.line never called, Stdout.write never called
  claim Exit.quit never called
  claim if result <= 1 { io.write_stdout returned _ }

  options = cli.read<Options>("squad", prints_help: false) catch e {
    if e.reason is not :help { return cli.report(e) }
    return finish(e.help.map(line => "{line}\n").join(""), 0)
  }

  answer = run(options.command) catch e {
    return io.report(2, "squad: {system.unquoted_line("{e}")}")
  }

  finish(answer.text, if answer.is_clear { 0 } else { 1 })
}

// Prints the text, and returns `exit_code` unless the text was lost.
fn finish(text: Str, exit_code: u8) -> u8 {
  io.write_stdout(text) catch e { return io.report(3, "squad: output was lost: {e}") }
  exit_code
}
