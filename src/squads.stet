// The library's calls, with what's proved of each. The modules that they call do the work.
import time { Date }
import ./career { Career }
import ./departures { Departures }
import ./dossiers { Dossier, Problem }
import ./entries { Entry, Impact, Review }
import ./lending { LendingCost }
import ./plans { Plan, PlanProblem }

// A dossier that has been checked, so that reviewing it can't fail.
pub type Squad {
  club: Text,
  as_of: Date,
  known_clubs: Set<Text>,
  careers: Map<Text, Career>,
  entries: List<Entry>,
}
  claim every entry in @entries { entry.list.all(name => @careers.has(name)) }

  // A squad is never clear just because nothing was checked.
  claim not @entries.is_empty()

  // Nobody is credited with an entire season that's shorter than 180 days.
  claim every entry in @entries { entry.assessor.training.has_no_short_season() }

  // No exemption covers a boy who's younger than its `from_age`.
  claim every entry in @entries { entry.assessor.exemptions.all(each => each.waits_for_age()) }

  // Nobody is assessed before he's born.
  claim every entry in @entries {
    every _, player in @careers { player.born.day_number() <= entry.assessor.on }
  }

// Checks the dossier, and refuses it with the first Problem that it finds.
pub fn Squad.new(dossier: Dossier) -> Squad fails Problem {
  claim never panics
  claim terminates
  claim succeeds == dossiers.is_sound(dossier)
  claim if succeeds {
    result.club == dossier.club
      and result.as_of == dossier.as_of
      and dossiers.are_clubs_of(result.known_clubs, dossier)
      and dossiers.are_careers_of(result.careers, dossier.players)
      and dossiers.are_entries_of(result.entries, dossier)
  }

  known_clubs = dossiers.check_declarations(dossier)
  careers = dossiers.careers_of(dossier, known_clubs)
  entries = dossiers.entries_of(dossier, careers)
  Squad { club: dossier.club, as_of: dossier.as_of, known_clubs, careers, entries }
}

// One review for each competition, in the dossier's order.
pub fn Squad.reviews(self) -> List<Review> {
  claim never panics
  claim terminates
  claim result.size == @entries.size
  claim every at, review in result { @entries[at].is_answered_by(review, @careers) }

  @entries.map(entry => entry.review(@careers))
}

pub data NoSuchPlayer { name: Text }

pub NoSuchPlayer is Shown {
  fn text(self) -> Text { "{@name} isn't one of the players" }
}

// Supposes that he joins on the dossier's date, as the club's own player, which ends any loan.
pub fn Squad.try_signing(self, name: Str) -> List<Impact> fails NoSuchPlayer {
  claim never panics
  claim terminates
  claim succeeds == @careers.has(name)
  claim if succeeds {
    result.size == @reviews().size and every at, review in @reviews() {
      @entries[at].is_impact_of(result[at], review.verdict, name, @careers[name])
    }
  }

  player = @careers.get(name) else fail NoSuchPlayer { name }
  reviews = @reviews()
  List.filled_by(reviews.size, at => @entries[at].impact(reviews[at].verdict, name, player))
}

// What would come of a plan. `reviews` are those of the dossier with its moves recorded.
pub data Appraisal {
  reviews: List<Review>,
  lending_costs: List<LendingCost>,  // By competition, then by move, and then by goal.
  departures: Departures,            // Who else must leave.
}

// Makes all of the plan's moves together, on the dossier's date.
pub fn Squad.try_plan(self, plan: Plan) -> Appraisal fails PlanProblem {
  claim never panics except ["deep recursion"]  // The search only goes ten players deep.
  claim terminates
  claim succeeds == @allows(plan)

  // A plan gets exactly the verdicts that a check gives once its moves are recorded.
  claim if succeeds and @after(plan) returns changed {
    changed.records(plan, self) and result.reviews == changed.reviews()
  }

  // Releasing the suggested players brings every list within its limits, and no fewer would.
  claim if succeeds and @after(plan) returns changed {
    departures.is_true_of(
      result.departures,
      entries.listings(changed.entries, result.reviews),
      plans.free_to_leave(plan, @careers),
    )
  }

  // Nobody whom we keep, sign or borrow is suggested to leave.
  claim if succeeds and result.departures is :fewest(such_as, could_be_among) {
    every name in such_as + could_be_among {
      not plan.keep.has(name) and plan.moves.all(move => move.player() != name)
    }
  }

  changed = @after(plan)
  reviews = changed.reviews()
  Appraisal {
    reviews,
    lending_costs: lending.costs(plan, @entries, @careers, changed.careers),
    departures: departures.find(
      entries.listings(changed.entries, reviews),
      plans.free_to_leave(plan, @careers),
    ),
  }
}

// Whether every list would pass.
pub fn Appraisal.is_clear(self) -> Bool { @reviews.all(review => review.verdict.is_passed()) }

spec fn Squad.allows(self, plan: Plan) -> Bool {
  plans.is_coherent(plan, @careers, @known_clubs, @entries.map(entry => entry.competition))
    and plans.are_possible(plan.moves, @careers, @club, @as_of)
}

// Whether this is the squad `before`, with the plan's moves recorded and nothing else changed.
spec fn Squad.records(self, plan: Plan, before: Squad) -> Bool {
  plans.are_recorded(plan.moves, before.careers, @careers, before.club, before.as_of)
    and plans.are_entries_after(@entries, plan, before.entries)
}

fn Squad.after(self, plan: Plan) -> Squad {
  claim succeeds == @allows(plan)
  claim if succeeds { result.records(plan, self) }

  plans.check_coherent(plan, @careers, @known_clubs, @entries.map(entry => entry.competition))
  Squad {
    ..self,
    careers: plans.careers_after(plan, @careers, @club, @as_of),
    entries: plans.entries_after(plan, @entries),
  }
}
