import ./places { Limits }
import ./samples { senior }

const one_of_each = Limits { places: 3, reserved: 2, reserved_for_club_trained: 1 }

fn outcome_of(limits: Limits, list: [Standing], signing: Standing) -> Outcome {
  outcome(lists.judge(limits, list), signing)
}

test "a signing takes the narrowest place that he may fill" {
  expect outcome_of(one_of_each, [], senior("Zed", :club_trained)) == :fits(:club)
  expect outcome_of(one_of_each, [], senior("Zed", :association_trained)) == :fits(:local)
  expect outcome_of(one_of_each, [], senior("Zed", :not_local)) == :fits(:open)
}

test "an untrained signing forces someone off a list that has empty reserved places" {
  list = [senior("Al", :club_trained), senior("Bo", :not_local)]
  expect outcome_of(one_of_each, list, senior("Zed", :not_local)) == :forces_off(["Bo"])
}

test "a player in a reserved place can make way, if another can move into it" {
  list = [
    senior("Al", :club_trained),
    senior("Bo", :association_trained),
    senior("Cy", :association_trained),
  ]
  expect outcome_of(one_of_each, list, senior("Zed", :not_local)) == :forces_off(["Bo", "Cy"])
}

test "nobody makes way for a player who's exempt or already listed" {
  full = [senior("Al", :not_local)]
  youngster = Standing { ..senior("Zed", :not_local), is_exempt: true }
  expect outcome_of(one_of_each, full, youngster) == :exempt
  expect outcome_of(one_of_each, full, full[0]) == :already_listed
  expect outcome_of(one_of_each, [youngster], youngster) == :already_listed
}

test "nobody can make way if every place is reserved" {
  all_reserved = Limits { places: 1, reserved: 1 }
  expect outcome_of(all_reserved, [senior("Al", :club_trained)], senior("Zed", :not_local))
    == :no_place
}

type Few = Int where 0 <= it <= 2

test "the outcome is what judging the new lists would show" (
  club: Few,
  local: Few,
  open: Few,
  labels: List<Label>,
  label: Label,
) {
  limits = Limits {
    places: club + local + open,
    reserved: club + local,
    reserved_for_club_trained: club,
  }

  proposed = List.filled_by(labels.size, at => senior("player {at}", labels[at]))
  verdict = lists.judge(limits, proposed)
  kept = proposed.filter(named => not verdict.without_place.has(named.player))
  expect lists.judge(limits, kept).is_passed()

  signing = senior("Zed", label)
  passes = lists.judge(limits, kept + [signing]).is_passed()
  leavers = kept.map(named => named.player).filter(leaver => {
    lists.judge(limits, kept.filter(named => named.player != leaver) + [signing]).is_passed()
  })

  match outcome(verdict, signing) {
    :fits(_) => expect passes
    :forces_off(one_of) => expect not passes and one_of == leavers
    :no_place => expect not passes and leavers == []
    :already_listed | :exempt => panic("he's a new senior player")
  }
}
