import ./samples { Few, limits_of, one_of_each, senior }

fn outcome_of(limits: Limits, list: [Standing], signing: Standing) -> Outcome {
  outcome(lists.judge(limits, list), signing)
}

test "a signing takes the narrowest place that he may fill" {
  expect outcome_of(one_of_each, [], senior("Zed", :club_trained)) == :fits(:club)
  expect outcome_of(one_of_each, [], senior("Zed", :association_trained)) == :fits(:local)
  expect outcome_of(one_of_each, [], senior("Zed", :not_local)) == :fits(:open)
}

test "an untrained signing forces someone off a list that has empty reserved places" {
  list = [senior("Al", :club_trained), senior("Bo", :not_local)]
  expect outcome_of(one_of_each, list, senior("Zed", :not_local)) == :forces_off(["Bo"])
}

test "a player in a reserved place can make way, if another can move into it" {
  list = [
    senior("Al", :club_trained),
    senior("Bo", :association_trained),
    senior("Cy", :association_trained),
  ]
  expect outcome_of(one_of_each, list, senior("Zed", :not_local)) == :forces_off(["Bo", "Cy"])
}

test "nobody makes way for a player who's exempt or already listed" {
  full = [senior("Al", :not_local)]
  youngster = Standing { ..senior("Zed", :not_local), is_exempt: true }
  expect outcome_of(one_of_each, full, youngster) == :exempt
  expect outcome_of(one_of_each, full, full[0]) == :already_listed
  expect outcome_of(one_of_each, [youngster], youngster) == :already_listed
}

test "nobody can make way if every place is reserved" {
  all_reserved = Limits { places: 1, reserved: 1 }
  expect outcome_of(all_reserved, [senior("Al", :club_trained)], senior("Zed", :not_local))
    == :no_place
}

type Name = Int where 0 <= it <= 11

// A name on a list. Unless he has a quirk, he's a senior at the club who's named once.
data Named { label: Label, quirk: Quirk? }
type Quirk = exempt | out_on_loan | elsewhere | repeats(Name)

fn list_of(names: [Named]) -> List<Standing> {
  var list = List<Standing>()
  for at, named in names {
    plain = senior("player {at}", named.label)
    list.push(match named.quirk {
      none => plain
      some(:exempt) => Standing { ..plain, is_exempt: true }
      some(:out_on_loan) => Standing { ..plain, presence: :out_on_loan }
      some(:elsewhere) => Standing { ..plain, presence: :elsewhere }
      some(:repeats(earlier)) => if at == 0 { plain } else { list[earlier % at] }
    })
  }

  list
}

fn expect_outcome_by_judging(limits: Limits, proposed: [Standing], signing: Standing) {
  verdict = lists.judge(limits, proposed)
  var kept = List<Standing>()
  for named in proposed {
    if named.presence is :at_club and not verdict.without_place.has(named.player) {
      kept.push_unique(named)
    }
  }

  expect lists.judge(limits, kept).is_passed()

  joined = Standing { ..signing, presence: :at_club }
  passes = lists.judge(limits, kept + [joined]).is_passed()
  leavers = kept.map(named => named.player).filter(leaver => {
    lists.judge(limits, kept.filter(named => named.player != leaver) + [joined]).is_passed()
  })

  answer = outcome(verdict, signing)
  expect (answer is :already_listed) == kept.has(signing)
  match answer {
    :already_listed => {}
    :exempt => expect passes and signing.is_exempt
    :fits(_) => expect passes and not signing.is_exempt
    :forces_off(one_of) => expect not passes and one_of == leavers and leavers != []
    :no_place => expect not passes and leavers == []
  }
}

test "the outcome is what judging the new lists would show" (
  club: Few,
  local: Few,
  open: Few,
  names: List<Named>,
) {
  limits = limits_of(club, local, open)
  for proposed in [list_of(names), list_of(names.map(named => Named { ..named, quirk: none }))] {
    for named in proposed { expect_outcome_by_judging(limits, proposed, named) }
    for label in Label.all {
      zed = Standing { ..senior("Zed", label), presence: :elsewhere }
      expect_outcome_by_judging(limits, proposed, zed)
      expect_outcome_by_judging(limits, proposed, Standing { ..zed, is_exempt: true })
    }
  }
}
