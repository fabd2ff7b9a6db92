// Compares the library's answers for a dossier with its own answers for a variant of it: without
// its academy spells, with its spells in pieces, or on a later date.
import sim
import time { Date }
import ./career { AcademySpell, Loan }
import ./dossiers { Competition, Dossier }
import ./drawn {
  Cup, Sketch, drawn_academy_spell, drawn_move, drawn_sketch, drawn_young_sketch, names,
}
import ./entries { Impact, Review }
import ./model { History, Rules, Stretch }
import ./plans { Plan }
import ./samples { date }
import ./squads { Appraisal, Squad }
import ./training { Label }

test "academy time changes nothing but training, and only where it counts" (_run: Int) {
  var sketch = drawn_sketch()
  cup = sketch.cups[0]
  sketch.cups = [false, true].map(academy_counts => Cup {
    ..cup,
    name: "Cup {academy_counts}",
    rules: Rules { ..cup.rules, academy_counts },
  })

  histories = sketch.histories.map(history => History { ..history, academy: [] })
  without = Squad.new(Sketch { ..sketch, histories }.dossier()).reviews()
  reviews = Squad.new(sketch.dossier()).reviews()
  expect without[1] == Review { ..without[0], competition: "Cup true" }
  expect reviews[0] == without[0]
  for name, counted in reviews[1].standings {
    plain = without[1].standings[name]
    expect counted.presence == plain.presence and counted.is_exempt == plain.is_exempt
    expect counted.club_credit.days >= plain.club_credit.days
    expect counted.local_credit.days >= plain.local_credit.days
  }
}

// The first and last dates of back-to-back spells that make up this one. Some end near `as_of`.
fn drawn_pieces(from: Date, to: Date, as_of: Date) -> List<(Date, Date)> {
  last = sim.one_of([
    to,
    model.after(as_of, Sim.below(3) - 1),
    model.after(from, Sim.below(time.days_between(from, to) + 1)),
  ])

  if not (from <= last < to) { return [(from, to)] }
  drawn_pieces(model.after(last, 1), to, as_of) + drawn_pieces(from, last, as_of)
}

fn in_pieces(take dossier: Dossier) -> Dossier {
  as_of = dossier.as_of
  for edit player in dossier.players {
    player.loans = player.loans.flat_map(loan => {
      drawn_pieces(loan.from, loan.to, as_of).map(((from, to)) => Loan { ..loan, from, to })
    })

    player.academy = player.academy.flat_map(spell => {
      drawn_pieces(spell.from, spell.to, as_of)
        .map(((from, to)) => AcademySpell { ..spell, from, to })
    })
  }

  dossier
}

// All that's said of a dossier. A plan that's refused has no appraisal.
data Answers { reviews: List<Review>, impacts: List<Impact>, appraisals: List<Appraisal?> }

fn answers_to(dossier: Dossier, plans: [Plan]) -> Answers? {
  club = Squad.new(dossier) catch _ { return none }
  Answers {
    reviews: club.reviews(),
    impacts: names.flat_map(name => club.try_signing(name)),
    appraisals: plans.map(plan => some(club.try_plan(plan)) catch _ { none }),
  }
}

test "entering a stay or a loan as several back-to-back spells changes no answer" (_run: Int) {
  var sketch = drawn_sketch()
  sketch.histories[0].academy.push(drawn_academy_spell())  // This one may clash.
  dossier = sketch.dossier()
  plans = names.map(name => Plan { moves: [drawn_move(name, dossier.as_of)] })
  expect answers_to(in_pieces(dossier), plans) == answers_to(dossier, plans)
}

// He's ours for good, and may be lent out at any time.
fn as_stayer(history: History) -> History {
  stretches = history.stretches.map(stretch => Stretch { ..stretch, parent: :ours })
  History { ..history, stretches, has_no_end: true }
}

test "a player who stays and serves his loans qualifies on the date given, and not before" (
  _run: Int,
) {
  sketch = drawn_young_sketch()
  histories = sketch.histories.map(history => as_stayer(history))
  dossier = Sketch { ..sketch, histories }.dossier()
  for cup, review in Squad.new(dossier).reviews() {
    for name, standing in review.standings {
      var label = standing.label
      for milestone in standing.forecast {
        expect label_on(model.after(milestone.on, -1), dossier, cup, name) == label
        expect label_on(milestone.on, dossier, cup, name) == milestone.label
        label = milestone.label
      }

      expect label_on(date("2020-01-01"), dossier, cup, name) == label
    }
  }
}

fn label_on(as_of: Date, dossier: Dossier, cup: Int, player: Str) -> Label {
  competitions: List<Competition> = [dossier.competitions[cup]]
  Squad.new(Dossier { ..dossier, as_of, competitions }).reviews()[0].standings[player].label
}
