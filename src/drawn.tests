// Draws dossiers and moves at random, for the tests that need whole ones. Those tests take a `_run`
// parameter, which only makes them run many times.
import sim
import time { Date }
import ./career { LoanCredit }
import ./dossiers { Competition, Dossier }
import ./model {
  Birth, CarriedOn, Club, DrawnAcademySpell, DrawnExemption, Fixtures, History, Rules, Stretch,
}
import ./plans { Borrow, Lend, Move, Release, Sign }
import ./samples { date, limits_of }
import ./training { Window }

pub const names: List<Text> = ["Al", "Bo", "Cy", "Di", "Ed", "Flo"]

// A competition, with so many places of each kind. Its list has positions in `names`.
pub data Cup { name: Text, rules: Rules, club: Int, local: Int, open: Int, list: List<Int> }

// A dossier in the model's terms, with a history for each of `names`.
pub data Sketch { histories: List<History>, cups: List<Cup>, as_of: Date }

// Its date is in the three years after the last of them is born, by when most age windows are over.
pub fn drawn_sketch() -> Sketch {
  Sketch {
    histories: names.map(_ => drawn_history()),
    cups: [drawn_cup("League"), drawn_cup("Cup")],
    as_of: date_within(3 * 365),
  }
}

// For tests of forecasts. Its date is early enough that most players could still earn a label.
pub fn drawn_young_sketch() -> Sketch { Sketch { ..drawn_sketch(), as_of: date_within(500) } }

// It's never before a birth, since such a dossier is refused.
fn date_within(days: Int) -> Date { model.after(date("2004-03-01"), Sim.below(days)) }

// Generated values lean toward zero, which would leave nearly every list empty or absent. These
// are drawn evenly, and most players end up at our club.
fn drawn_history() -> History {
  var stretches = List.filled_by(Sim.below(4), _ => Stretch {
    parent: Club.all.get(Sim.below(4)),
    borrower: Club.all.get(Sim.below(6)),
    days: 1 + Sim.below(500),
    carries_on: sim.one_of(CarriedOn.all),
  })

  stretches.push(Stretch { parent: :ours, borrower: none, days: 1, carries_on: :nothing })
  model.without_clashes(History {
    birth: sim.one_of(Birth.all),
    stretches,
    has_no_end: Sim.below(10) > 0,
    academy: List.filled_by(Sim.below(4), _ => drawn_academy_spell()),
  })
}

pub fn drawn_academy_spell() -> DrawnAcademySpell {
  DrawnAcademySpell {
    club: sim.one_of(Club.all),
    start: sim.one_of([0, Sim.below(1000)]),
    days: 1 + Sim.below(500),
  }
}

fn drawn_rules() -> Rules {
  Rules {
    from_age: Sim.below(2),
    years: 1 + Sim.below(2),
    window: sim.one_of(Window.all),
    fixtures: sim.one_of(Fixtures.all),
    days: 300 + Sim.below(200),
    seasons: Sim.below(3),
    loans_count_for: sim.one_of(LoanCredit.all),
    academy_counts: Sim.below(2) == 0,
    exemptions: List.filled_by(Sim.below(2), _ => DrawnExemption {
      birth: sim.one_of(Birth.all),
      shift: Sim.below(2),
      unbroken_days: 1 + Sim.below(500),
      from_age: Sim.below(3),
    }),
    counts_foreign: Sim.below(4) == 0,
  }
}

fn drawn_cup(name: Str) -> Cup {
  var list = List<Int>()
  for _ in 0..Sim.below(9) {
    named = Sim.below(names.size)
    if not list.has(named) or Sim.below(5) == 0 { list.push(named) }
  }

  rules = drawn_rules()
  Cup { name, rules, club: Sim.below(3), local: Sim.below(3), open: Sim.below(3), list }
}

pub fn Sketch.dossier(self) -> Dossier {
  Dossier {
    club: "ours",
    as_of: @as_of,
    associations: Map.of_pairs([("Home", ["local", "ours"]), ("Abroad", ["foreign"])]),
    players: List.filled_by(names.size, at => model.player_of(names[at], @histories[at])),
    competitions: @cups.map(cup => Competition {
      name: cup.name,
      limits: limits_of(cup.club, cup.local, cup.open),
      training: model.definition_of(cup.rules),
      exemptions: model.exemptions_of(cup.rules),
      list: cup.list.map(at => names[at]),
    }),
  }
}

pub fn drawn_move(player: Str, as_of: Date) -> Move {
  to = model.after(as_of, sim.one_of([-1, 0, 1, 30, 30, 200, 200, 600]))
  some_lists: List<Text> = ["League", "Cup"].filter(_ => Sim.below(2) == 0).map(name => "{name}")
  lists: List<Text>? = if Sim.below(2) == 0 { none } else { some_lists }
  match Sim.below(4) {
    0 => :sign(Sign { player, lists })
    1 => :borrow(Borrow { player, to, lists })
    2 => :lend(Lend { player, club: sim.one_of(Club.all).name, to })
    else => :release(Release { player })
  }
}
