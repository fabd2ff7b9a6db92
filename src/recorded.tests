// Compares what's said of a signing or a plan with checks of a dossier that's edited to record it.
// Both answers come from the library, so this finds where they disagree, and not a shared mistake.
import sim
import time { Date }
import ./career { Loan, Registration }
import ./departures { Departures }
import ./dossiers { Dossier, Player }
import ./drawn { drawn_move, drawn_sketch, drawn_young_sketch, names }
import ./entries { Review }
import ./lending { Goal, LendingCost }
import ./model
import ./plans { Lend, Move, Plan, Release, Sign }
import ./squads { Squad }
import ./standing { Standing }
import ./training { Label }

fn parent_on(player: Player, day: Date) -> Str? {
  (try player.registrations.first_where(each => each.from <= day <= (each.to else day))).club
}

fn parents_between(player: Player, first: Date, last: Date) -> List<Str?> {
  List.filled_by(time.days_between(first, last) + 1, days => {
    parent_on(player, model.after(first, days))
  })
}

fn is_allowed(move: Move, player: Player, today: Date) -> Bool {
  match move {
    :sign(_) => true
    :borrow(borrow) => borrow.to >= today
      and parents_between(player, today, borrow.to).all(club => club is not none and club != "ours")
    :lend(lend) => lend.to >= today
      and lend.club != "ours"
      and parents_between(player, today, lend.to).all(club => club == "ours")
    :release(_) => parent_on(player, today) == "ours"
      or player.loans.any(loan => loan.club == "ours" and loan.from <= today <= loan.to)
  }
}

// The dossier as the analysts would write it once this move is made.
fn with_move_recorded(take dossier: Dossier, move: Move) -> Dossier {
  today = dossier.as_of
  yesterday = model.after(today, -1)
  name: Text = move.player()
  edit player = dossier.players.first_where(each => each.name == name) else panic("he's a player")
  player.loans.retain(each => each.from < today)
  for edit each in player.loans { each.to = min(each.to, yesterday) }
  if move is :sign(_) or (move is :release(_) and parent_on(player, today) == "ours") {
    player.registrations.retain(each => each.from < today)
    for edit each in player.registrations { each.to = min(each.to else today, yesterday) }
  }

  var lists: List<Text>? = none
  match move {
    :sign(sign) => {
      player.registrations.push(Registration { club: "ours", from: today, to: none })
      lists = sign.lists
    }
    :borrow(borrow) => {
      player.loans.push(Loan { club: "ours", from: today, to: borrow.to })
      lists = borrow.lists
    }
    :lend(lend) => player.loans.push(Loan { club: lend.club, from: today, to: lend.to })
    :release(_) => player.registrations.retain(each => each.club != "ours" or each.from < today)
  }

  for edit competition in dossier.competitions {
    if move is :lend(_) | :release(_) {
      competition.list.retain(each => each != name)
    } else if not (lists is some(only) and not only.has(competition.name)) {
      competition.list.push_unique(name)
    }
  }

  dossier
}

test "what's said of a signing is what a check shows once he has joined" (_run: Int) {
  dossier = drawn_sketch().dossier()
  for player in names {
    reviews = Squad.new(with_move_recorded(dossier, :sign(Sign { player }))).reviews()
    for at, impact in Squad.new(dossier).try_signing(player) {
      review = reviews[at]
      expect impact.signing == review.standings[player]
      expect impact.is_clear() == review.verdict.is_passed()
      expect impact.verdict.breaches.filter(breach => breach is not :too_many(_, _, _))
        == review.verdict.breaches.filter(breach => breach is not :too_many(_, _, _))
    }
  }
}

fn dates_of(review: Review, player: Str, labels: [Label]) -> List<Date> {
  review.standings[player].forecast.filter(each => labels.has(each.label)).map(each => each.on)
}

// Each goal, with the label that he has to be due without the plan, and those that meet it after.
const goals: List<(Goal, Label, List<Label>)> = [
  (:locally_trained, :association_trained, [:association_trained, :club_trained]),
  (:club_trained, :club_trained, [:club_trained]),
]

fn lending_costs(plan: Plan, before: [Review], after: [Review]) -> List<LendingCost> {
  var costs = List<LendingCost>()
  for at, review in before {
    for move in plan.moves {
      :lend(lend) = move else continue
      for (goal, due, enough) in goals {
        [instead_of] = dates_of(review, lend.player, [due]) else continue
        dates = dates_of(after[at], lend.player, enough)
        if dates.all(day => day > instead_of) {
          costs.push(LendingCost {
            competition: review.competition,
            player: lend.player,
            goal,
            from: dates.min(),
            instead_of,
          })
        }
      }
    }
  }

  costs
}

// Records the release of every set of these players in turn. Counting in binary puts the sets in
// order of their last player, then of their next-to-last, and so on.
fn departures_from(dossier: Dossier, may_leave: [Text]) -> Departures {
  var sets = List<List<Text>>()
  for bits in 0..1 << may_leave.size {
    var leavers = List<Text>(), released = copy dossier
    for at, player in may_leave {
      if (bits >> at) % 2 == 0 { continue }
      leavers.push(player)
      released = with_move_recorded(released, :release(Release { player }))
    }

    reviews = Squad.new(released).reviews()
    if reviews.all(review => review.verdict.without_place.is_empty()) {
      if leavers.is_empty() { return :not_needed }
      sets.push(leavers)
    }
  }

  fewest = sets.map(set => set.size).min() else return :not_enough
  sets.retain(set => set.size == fewest)
  :fewest(sets[sets.size - 1], may_leave.filter(player => sets.any(set => set.has(player))))
}

test "a plan's appraisal is what checks show once its moves are recorded" (_run: Int) {
  dossier = drawn_sketch().dossier()
  as_of = dossier.as_of
  club = Squad.new(dossier)
  var plan = Plan { moves: [], keep: names.filter(_ => Sim.below(8) == 0) }, recorded = dossier
  for _ in 0..Sim.below(8) {
    player = sim.one_of(dossier.players)
    move = drawn_move(player.name, as_of)
    is_first = plan.moves.all(each => each.player() != player.name)
    is_kept = plan.keep.has(player.name) and move is :lend(_) | :release(_)
    if is_first and not is_kept and is_allowed(move, player, as_of) {
      plan.moves.push(move)
      recorded = with_move_recorded(recorded, move)
    } else {
      expect club.try_plan(Plan { ..plan, moves: plan.moves + [move] }) fails _
    }
  }

  appraisal = club.try_plan(plan)
  reviews = Squad.new(recorded).reviews()
  expect appraisal.reviews == reviews
  expect appraisal.reviews.all(review => review.standings.keys() == names)
  expect appraisal.lending_costs == lending_costs(plan, club.reviews(), reviews)
  expect appraisal.is_clear() == reviews.all(review => review.verdict.breaches.is_empty())

  spoken_for = plan.keep + plan.moves.map(move => "{move.player()}")
  expect appraisal.departures
    == departures_from(recorded, names.filter(name => not spoken_for.has(name)))
}

// How many kinds of reserved place he could fill on this date, by staying.
fn worth_on(day: Date, standing: Standing) -> Int {
  match standing.forecast.last_where(milestone => milestone.on <= day)?.label else standing.label {
    :club_trained => 2
    :association_trained => 1
    :not_local => 0
  }
}

test "a loan has a cost on exactly the dates when it leaves him with a worse label" (_run: Int) {
  // He may have trained anywhere before he joined us.
  var dossier = drawn_young_sketch().dossier()
  for player in names {
    dossier = with_move_recorded(dossier, :sign(Sign { player }))
  }

  club = Squad.new(dossier)
  to = model.after(dossier.as_of, Sim.below(400))
  borrower = sim.one_of(["local", "foreign"])
  moves = names.map(player => Move.lend(Lend { player, club: borrower, to }))
  appraisal = club.try_plan(Plan { moves })
  expect appraisal.lending_costs == lending_costs(Plan { moves }, club.reviews(), appraisal.reviews)
  for at, review in club.reviews() {
    costs = appraisal.lending_costs.filter(cost => cost.competition == review.competition)
    for name, before in review.standings {
      after = appraisal.reviews[at].standings[name]
      expect_costs_on_worse_dates(costs.filter(cost => cost.player == name), before, after)
    }
  }
}

fn expect_costs_on_worse_dates(costs: [LendingCost], before: Standing, after: Standing) {
  for milestone in before.forecast + after.forecast {
    for day in [model.after(milestone.on, -1), milestone.on] {
      expect (worth_on(day, after) < worth_on(day, before))
        == costs.any(cost => cost.instead_of <= day and not (cost.from is some(on) and on <= day))
    }
  }
}
