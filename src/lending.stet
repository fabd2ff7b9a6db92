// What a plan's loans cost in training.
import time { Date }
import ./career { Career }
import ./entries { Entry }
import ./plans { Plan }
import ./training { Milestone }

// What a loan may keep a player from becoming. Either label makes him locally trained.
pub table Goal    | title: Str {
  locally_trained | "locally trained"
  club_trained    | "club-trained"
}

// A loan puts off the date on which he'd reach a goal. With no `from`, he no longer would.
pub data LendingCost {
  competition: Text,
  player: Text,
  goal: Goal = :club_trained,
  from: Date?,
  instead_of: Date,
}

// Compares each lent player's career `before` the plan with his career `after` it.
pub fn costs(
  plan: Plan,
  entries: [Entry],
  before: Map<Text, Career>,
  after: Map<Text, Career>,
) -> List<LendingCost> {
  proved require plan.moves.all(move => before.has(move.player()) and after.has(move.player()))
  claim never panics

  var found = List<LendingCost>()
  for entry in entries {
    for move in plan.moves {
      if move is not :lend(_) { continue }
      name = move.player()
      without_loan = entry.assessor.assess(name, before[name])
      with_loan = entry.assessor.assess(name, after[name])
      found.append(delays(entry.competition, name, without_loan.forecast, with_loan.forecast))
    }
  }

  found
}

// Compares his forecasts without the loan and with it. Each label that he was due has its own cost,
// so one who was going straight to club-trained has just that.
fn delays(
  competition: Str,
  player: Str,
  before: [Milestone],
  after: [Milestone],
) -> List<LendingCost> {
  before.filter_map(due => {
    goal: Goal = if due.label is :club_trained { :club_trained } else { :locally_trained }
    from = after.first_where(each => goal is :locally_trained or each.label is :club_trained)?.on
    if from is some(date) and date <= due.on { return none }
    LendingCost { competition, player, goal, from, instead_of: due.on }
  })
}
