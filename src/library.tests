// Imports the library by its name, and so sees only what another project would.
import json
import squad {
  AcademySpell, Competition, Definition, Departures, Dossier, EntireSeasons, Exemption, Goal, Lend,
  LendingCost, Limits, Loan, Milestone, MonthDay, NoSuchPlayer, Plan, PlanProblem, Player, Problem,
  Registration, Seat, Sign, Squad,
}
import time { Date }

const example: Str = embed "../examples/northbridge.json"

// This is the sample in README.md.
fn costly_competitions(dossier_json: Str, player: Str) -> List<Text> {
  club = Squad.new(json.decode_strict<Dossier>(dossier_json))
  impacts = club.try_signing(player)
  impacts.filter(impact => impact.outcome is :forces_off(_)).map(impact => impact.competition)
}

test "a caller can read a dossier and try a signing" {
  expect costly_competitions(example, "Nuno Faria") == ["European Cup"]
  expect costly_competitions(example, "Zed") fails NoSuchPlayer { name: "Zed" }
}

fn july(year: time.Year) -> Date { Date { year, month: 7, day: 1 } }

test "a caller can build a dossier and read its review" {
  al = Player {
    name: "Al",
    born: july(2007),
    registrations: [Registration { club: "City", from: july(2020), to: none }],
    loans: [Loan { club: "Town", from: july(2025), to: july(2027) }],
  }

  cup = Competition {
    name: "Cup",
    limits: Limits { places: 3, reserved: 2 },
    training: Definition {
      associations: ["England"],
      to_age: 21,
      window: :seasons,
      days: 1095,
      entire_seasons: EntireSeasons {
        count: 3,
        from: MonthDay { month: 8, day: 15 },
        to: MonthDay { month: 6, day: 30 },
      },
      loans_count_for: :borrower,
    },
    exemptions: [Exemption { born_from: july(2008) }],
    list: ["Al"],
  }

  dossier = Dossier {
    club: "Town",
    as_of: july(2026),
    associations: Map.of_pairs([("England", ["Town", "City"])]),
    players: [al],
    competitions: [cup],
  }

  review = Squad.new(dossier).reviews()[0]
  expect review.verdict.is_passed() and review.verdict.sheet.empty_reserved() == 1
  expect review.verdict.sheet.seats
    == [Seat { player: "Al", label: :association_trained, place: :local }]
  expect review.standings.values()[0].forecast
    == [Milestone { label: :club_trained, on: Date { year: 2028, month: 6, day: 30 } }]
  expect Squad.new(Dossier { ..dossier, players: [] }) fails Problem.unknown_player("Al", "Cup")
}

test "a caller can build or read a plan, and try it" {
  club = Squad.new(json.decode_strict<Dossier>(example))
  plan = Plan {
    moves: [
      :sign(Sign { player: "Nuno Faria" }),
      :lend(Lend { player: "Sam Birch", club: "Valmont", to: july(2029) }),
    ],
    keep: ["Luc Perrin"],
  }

  expect Plan.from_json(json.encode(plan)) == plan
  appraisal = club.try_plan(plan)
  expect not appraisal.is_clear()
  expect appraisal.lending_costs == [
    LendingCost {
      competition: "European Cup",
      player: "Sam Birch",
      goal: Goal.locally_trained,
      from: none,
      instead_of: Date { year: 2027, month: 5, day: 26 },
    },
    LendingCost {
      competition: "European Cup",
      player: "Sam Birch",
      goal: Goal.club_trained,
      from: none,
      instead_of: Date { year: 2028, month: 4, day: 30 },
    },
  ]
  expect appraisal.departures == Departures.fewest(
    ["Rui Matos", "Théo Marchal"],
    ["Josh Okafor", "Owen Pryce", "Rui Matos", "Théo Marchal"],
  )
  expect club.try_plan(Plan { ..plan, keep: ["Sam Birch"] }) fails PlanProblem.must_be_kept(
    "Sam Birch"
  )
}

test "a caller can give academy spells, and say where they count" {
  var dossier = json.decode_strict<Dossier>(example)
  dossier.players.push(Player {
    name: "Al",
    born: july(2000),
    registrations: [],
    academy: [AcademySpell { club: "Northbridge", from: july(2016), to: july(2019) }],
  })

  dossier.competitions[1].training.academy_counts = true
  expect json.decode_strict<Dossier>(json.encode(dossier)) == dossier
  expect Squad.new(dossier).try_signing("Al").map(impact => impact.signing.label)
    == [:not_local, :club_trained]
}
