// The library's way in: checks what the analysts supply, and reviews it for each competition.
pub module

import json { Json }
import time { Date }
import unicode
import ./src/calendar
import ./src/career { Career }
import ./src/departures { Listing }
import ./src/entries { Entry }
import ./src/lists
import ./src/places
import ./src/plans
import ./src/signings
import ./src/standing { Assessor }
import ./src/training { Home }

// The parts of a dossier.
pub type Registration = career.Registration
pub type Loan = career.Loan
pub type AcademySpell = career.AcademySpell
pub type Limits = places.Limits
pub type Definition = training.Definition
pub type Window = training.Window
pub type MonthDay = calendar.MonthDay
pub type EntireSeasons = training.EntireSeasons
pub type LoanCredit = career.LoanCredit
pub type Exemption = standing.Exemption
pub type Count = places.Count
pub type Positive = training.Positive

// The parts of a transfer plan.
pub type Plan = plans.Plan
pub type Move = plans.Move
pub type Sign = plans.Sign
pub type Borrow = plans.Borrow
pub type Lend = plans.Lend
pub type Release = plans.Release

// The parts of an answer.
pub type Review = entries.Review
pub type Impact = entries.Impact
pub type Flaw = career.Flaw
pub type Standing = standing.Standing
pub type Presence = standing.Presence
pub type Label = training.Label
pub type Credit = training.Credit
pub type Milestone = training.Milestone
pub type Verdict = lists.Verdict
pub type Breach = lists.Breach
pub type Quota = places.Quota
pub type Sheet = places.Sheet
pub type Seat = places.Seat
pub type Place = places.Place
pub type Outcome = signings.Outcome
pub type LendingCost = plans.LendingCost
pub type Goal = plans.Goal
pub type Departures = departures.Departures
pub type PlanProblem = plans.PlanProblem

pub data Dossier {
  club: Text,
  as_of: Date,
  associations: Map<Text, List<Text>>,  // The clubs in each one.
  players: List<Player>,                // The squad, and anyone whom the club might sign.
  competitions: List<Competition>,
}

pub data Player {
  name: Text,
  born: Date,
  registrations: List<Registration>,
  loans: List<Loan> = [],
  academy: List<AcademySpell> = [],
}

pub data Competition {
  name: Text,
  limits: Limits,
  training: Definition,
  exemptions: List<Exemption> = [],
  list: List<Text>,
}

pub Dossier is Json

// The kinds of name that a dossier declares.
pub type Section = players | clubs | associations | competitions

// Why a dossier was refused. Every name has to be declared, or a misspelled club would silently
// cost a player his training.
pub type Problem =
  | no_competitions
  | blank_name(among: Section)
  | declared_twice(name: Text)
  | unknown_club(club: Text, named_by: Text)
  | unknown_association(association: Text, competition: Text)
  | unknown_player(player: Text, competition: Text)
  | club_is_not_local(club: Text, competition: Text)
  | short_season(competition: Text, from: MonthDay, to: MonthDay)
  | age_without_days(competition: Text, from_age: Int)
  | not_born_yet(player: Text, born: Date)
  | bad_career(player: Text, flaw: Flaw)

pub Problem is Shown {
  fn text(self) -> Text {
    match self {
      :no_competitions => "the dossier has no competitions"
      :blank_name(section) => "one of the {section.name} has a blank name"
      :declared_twice(name) => "{name} is declared twice"
      :unknown_club(club, named_by) => "{named_by}: {club} isn't in any of the associations"
      :unknown_association(name, competition) =>
        "{competition}: {name} isn't one of the associations"
      :unknown_player(name, competition) => "{competition}: {name} isn't one of the players"
      :club_is_not_local(club, competition) =>
        "{competition}: its associations must include that of {club}"
      :short_season(competition, from, to) =>
        "{competition}: entire_seasons from {from} to {to} are shorter than the minimum of "
          + "{training.min_season_days} days"
      :age_without_days(competition, age) =>
        "{competition}: an exemption with from_age {age} needs unbroken_days_at_club above 0"
      :not_born_yet(player, born) => "{player}: born on {born}, which is after as_of"
      :bad_career(player, flaw) => "{player}: {flaw}"
    }
  }
}

// A dossier that has been checked, so that reviewing it can't fail.
pub type Squad {
  club: Text,
  as_of: Date,
  known_clubs: Set<Text>,
  careers: Map<Text, Career>,
  entries: List<Entry>,
}
  claim every entry in @entries { entry.list.all(name => @careers.has(name)) }

  // A squad is never clear just because nothing was checked.
  claim not @entries.is_empty()

  // Nobody is credited with an entire season that's shorter than 180 days.
  claim every entry in @entries { entry.assessor.training.has_no_short_season() }

  // No exemption covers a boy who's younger than its `from_age`.
  claim every entry in @entries { entry.assessor.exemptions.all(each => each.waits_for_age()) }

  // Nobody is assessed before he's born.
  claim every entry in @entries {
    every _, player in @careers { player.born.day_number() <= entry.assessor.on }
  }

// Fails with a Problem.
pub fn Squad.new(dossier: Dossier) -> Squad fails Problem {
  claim never panics
  claim terminates
  claim succeeds == dossier.is_sound()
  claim if succeeds { are_careers_of(result.careers, dossier.players) }
  claim if succeeds {
    result.club == dossier.club and result.as_of == dossier.as_of and every club: Text {
      result.known_clubs.has(club)
        == dossier.associations.values().flat_map(members => members).has(club)
    }
  }

  claim if succeeds {
    result.entries.size == dossier.competitions.size and every at, entry in result.entries {
      is_entry_for(entry, dossier.competitions[at], dossier)
    }
  }

  if dossier.competitions.is_empty() { fail Problem.no_competitions }

  clubs = dossier.associations.values().flat_map(members => members)
  check_names(:associations, dossier.associations.keys())
  check_names(:clubs, clubs)
  check_names(:players, dossier.players.map(player => player.name))
  check_names(:competitions, dossier.competitions.map(competition => competition.name))

  known_clubs = Set.of(clubs)
  if not known_clubs.has(dossier.club) { fail Problem.unknown_club(dossier.club, "club") }
  var careers = Map<Text, Career>()
  for at, player in dossier.players {
    invariant are_careers_of(careers, dossier.players[..at])

    if player.born > dossier.as_of { fail Problem.not_born_yet(player.name, player.born) }
    careers[player.name] = career_of(player, known_clubs)
  }

  prove every name: Text {
    careers.has(name) == dossier.players.map(player => player.name).has(name)
  }

  var entries = List<Entry>()
  for competition in dossier.competitions { entries.push(entry_in(competition, dossier, careers)) }
  Squad { club: dossier.club, as_of: dossier.as_of, known_clubs, careers, entries }
}

// There's a competition, every name is declared, and only once, no season is too short, no
// exemption has an age without days, every player has been born, and no career contradicts itself.
spec fn Dossier.is_sound(self) -> Bool {
  clubs = @associations.values().flat_map(members => members)
  players = @players.map(player => player.name)
  not @competitions.is_empty()
    and are_distinct(@associations.keys())
    and are_distinct(clubs)
    and are_distinct(players)
    and are_distinct(@competitions.map(competition => competition.name))
    and clubs.has(@club)
    and (every player in @players {
      player.born <= @as_of
        and player.registrations.all(each => clubs.has(each.club))
        and player.loans.all(each => clubs.has(each.club))
        and player.academy.all(each => clubs.has(each.club))
        and career.is_consistent(player.born, player.registrations, player.loans, player.academy)
    })
    and every competition in @competitions {
      competition.training.associations.all(name => @associations.has(name))
        and @is_member(@club, competition.training.associations)
        and competition.list.all(name => players.has(name))
        and competition.training.has_no_short_season()
        and competition.exemptions.all(each => each.from_age == 0 or each.unbroken_days_at_club > 0)
    }
}

// Each name has visible characters, and those differ from any other's by more than case.
spec fn are_distinct(names: [Text]) -> Bool {
  opaque

  names.all(name => not key_of(name).is_empty()) and names.all_distinct(name => key_of(name))
}

spec fn are_careers_of(careers: Map<Text, Career>, players: [Player]) -> Bool {
  careers.keys() == players.map(player => player.name) and every player in players {
    careers.get(player.name) is some(found)
      and found.is_made_from(player.born, player.registrations, player.loans, player.academy)
  }
}

spec fn is_entry_for(entry: Entry, competition: Competition, dossier: Dossier) -> Bool {
  entry.competition == competition.name
    and entry.limits == competition.limits
    and entry.list == competition.list
    and entry.assessor.training == competition.training
    and entry.assessor.exemptions == competition.exemptions
    and entry.assessor.on == dossier.as_of.day_number()
    and entry.assessor.home.club == dossier.club
    and every club: Text {
      entry.assessor.home.local_clubs.has(club)
        == dossier.is_member(club, competition.training.associations)
    }
}

spec fn Dossier.is_member(self, club: Str, associations: [Text]) -> Bool {
  any name in associations {
    @associations.get(name) is some(members) and members.has(club)
  }
}

// Names that differ only in case, spacing or invisible characters are repeats, or one player could
// be listed twice.
fn check_names(section: Section, names: [Text]) {
  claim succeeds == are_distinct(names)

  if names.any(name => key_of(name).is_empty()) { fail Problem.blank_name(section) }
  var seen = Set<Text>()
  for at, name in names {
    invariant every key: Text {
      seen.has(key) == names[..at].any(each => key_of(each) == key)
    }

    if not seen.add(key_of(name)) { fail Problem.declared_twice(name) }
  }
}

// The filter comes first, so that nothing is left between a letter and its accent.
fn key_of(name: Str) -> Text {
  claim never panics
  claim terminates

  unicode.name_key(Text.from_chars(name.char_list().filter(c => is_visible(c))))
}

fn is_visible(c: Char) -> Bool {
  not (c.is_space() or unicode.category(c) is :control or unicode.is_default_ignorable(c))
}

fn career_of(player: Player, known_clubs: Set<Text>) -> Career {
  claim if succeeds {
    result.is_made_from(player.born, player.registrations, player.loans, player.academy)
  }

  claim succeeds
    == (player.registrations.all(each => known_clubs.has(each.club))
      and player.loans.all(each => known_clubs.has(each.club))
      and player.academy.all(each => known_clubs.has(each.club))
      and career.is_consistent(player.born, player.registrations, player.loans, player.academy))

  clubs = player.registrations.map(each => each.club)
    + player.loans.map(each => each.club)
    + player.academy.map(each => each.club)
  for club in clubs {
    if not known_clubs.has(club) { fail Problem.unknown_club(club, player.name) }
  }

  Career.new(player.born, player.registrations, player.loans, player.academy) catch flaw {
    fail Problem.bad_career(player.name, flaw)
  }
}

fn entry_in(competition: Competition, dossier: Dossier, careers: Map<Text, Career>) -> Entry {
  spec associations = competition.training.associations
  claim if succeeds { is_entry_for(result, competition, dossier) }
  claim succeeds
    == (associations.all(name => dossier.associations.has(name))
      and dossier.is_member(dossier.club, associations)
      and competition.list.all(name => careers.has(name))
      and competition.training.has_no_short_season()
      and competition.exemptions.all(each => each.from_age == 0 or each.unbroken_days_at_club > 0))
  claim if succeeds { competition.exemptions.all(each => each.waits_for_age()) }

  if competition.training.entire_seasons is some(rule) and rule.is_too_short() {
    fail Problem.short_season(competition.name, rule.from, rule.to)
  }

  for exemption in competition.exemptions {
    if exemption.has_age_without_days() {
      fail Problem.age_without_days(competition.name, exemption.from_age)
    }
  }

  var local_clubs = List<Text>()
  for name in competition.training.associations {
    local_clubs.extend(
      dossier.associations.get(name) else fail Problem.unknown_association(name, competition.name)
    )
  }

  if not local_clubs.has(dossier.club) {
    fail Problem.club_is_not_local(dossier.club, competition.name)
  }

  for name in competition.list {
    if not careers.has(name) { fail Problem.unknown_player(name, competition.name) }
  }

  assessor = Assessor {
    training: competition.training,
    exemptions: competition.exemptions,
    home: Home { club: dossier.club, local_clubs },
    on: dossier.as_of.day_number(),
  }

  Entry {
    competition: competition.name,
    assessor,
    limits: competition.limits,
    list: competition.list,
  }
}

// One review for each competition, in the dossier's order.
pub fn Squad.reviews(self) -> List<Review> {
  claim never panics
  claim terminates
  claim result.size == @entries.size
  claim every at, review in result { @entries[at].is_answered_by(review, @careers) }

  @entries.map(entry => entry.review(@careers))
}

pub data NoSuchPlayer { name: Text }

pub NoSuchPlayer is Shown {
  fn text(self) -> Text { "{@name} isn't one of the players" }
}

// Supposes that he joins on the dossier's date, as the club's own player, which ends any loan.
pub fn Squad.try_signing(self, name: Str) -> List<Impact> fails NoSuchPlayer {
  claim never panics
  claim terminates
  claim succeeds == @careers.has(name)
  claim if succeeds {
    result.size == @reviews().size and every at, review in @reviews() {
      @entries[at].is_impact_of(result[at], review.verdict, name, @careers[name])
    }
  }

  player = @careers.get(name) else fail NoSuchPlayer { name }
  reviews = @reviews()
  List.filled_by(reviews.size, at => @entries[at].impact(reviews[at].verdict, name, player))
}

// What would come of a plan. `reviews` are those of the dossier with its moves recorded.
pub data Appraisal {
  reviews: List<Review>,
  lending_costs: List<LendingCost>,  // By competition, then by move, and then by goal.
  departures: Departures,            // Who else must leave.
}

// Makes all of the plan's moves together, on the dossier's date.
pub fn Squad.try_plan(self, plan: Plan) -> Appraisal fails PlanProblem {
  claim never panics except ["deep recursion"]  // The search only goes ten players deep.
  claim terminates
  claim succeeds == @allows(plan)

  // A plan gets exactly the verdicts that a check gives once its moves are recorded.
  claim if succeeds and @after(plan) returns changed {
    changed.records(plan, self) and result.reviews == changed.reviews()
  }

  // Releasing the suggested players brings every list within its limits, and no fewer would.
  claim if succeeds and @after(plan) returns changed {
    departures.is_true_of(result.departures, changed.listings(result.reviews), @free_to_leave(plan))
  }

  // Nobody whom we keep, sign or borrow is suggested to leave.
  claim if succeeds and result.departures is :fewest(such_as, could_be_among) {
    every name in such_as + could_be_among {
      not plan.keep.has(name) and plan.moves.all(move => move.player() != name)
    }
  }

  changed = @after(plan)
  reviews = changed.reviews()
  Appraisal {
    reviews,
    lending_costs: @lending_costs(plan, changed),
    departures: departures.find(changed.listings(reviews), @free_to_leave(plan)),
  }
}

// Whether every list would pass.
pub fn Appraisal.is_clear(self) -> Bool { @reviews.all(review => review.verdict.is_passed()) }

spec fn Squad.allows(self, plan: Plan) -> Bool {
  plans.is_coherent(plan, @careers, @known_clubs, @entries.map(entry => entry.competition))
    and plan.moves.all(move => plans.is_possible(move, @careers[move.player()], @club, @as_of))
}

// Whether this is the squad `before`, with the plan's moves recorded and nothing else changed.
spec fn Squad.records(self, plan: Plan, before: Squad) -> Bool {
  @careers.keys() == before.careers.keys()
    and before.has_careers_after(@careers, plan.moves)
    and @entries.size == before.entries.size
    and every at, entry in before.entries {
      @entries[at] == Entry { ..entry, list: @entries[at].list }
        and plans.is_list_after(@entries[at].list, plan, entry.competition, entry.list)
    }
}

spec fn Squad.has_careers_after(self, careers: Map<Text, Career>, moves: [Move]) -> Bool {
  every name, after in careers {
    @careers.get(name) is some(before)
      and after.born == before.born
      and after.academy == before.academy
      and (after == before or moves.any(move => move.player() == name))
      and moves.all(
        move => move.player() != name or plans.is_recorded(move, before, after, @club, @as_of)
      )
  }
}

fn Squad.after(self, plan: Plan) -> Squad {
  claim succeeds == @allows(plan)
  claim if succeeds { result.records(plan, self) }

  plans.check_names(plan, @careers, @known_clubs, @entries.map(entry => entry.competition))
  var careers = @careers
  for at, move in plan.moves {
    invariant every name: Text { careers.has(name) == @careers.has(name) }
    invariant careers.keys() == @careers.keys()
    invariant @has_careers_after(careers, plan.moves[..at])
    invariant plan.moves[..at].all(
      each => plans.is_possible(each, @careers[each.player()], @club, @as_of)
    )

    careers[move.player()] = plans.career_after(move, @careers[move.player()], @club, @as_of)
  }

  entries = @entries.map(entry => Entry {
    ..entry,
    list: plans.list_after(plan, entry.competition, entry.list),
  })

  Squad { ..self, careers, entries }
}

fn Squad.lending_costs(self, plan: Plan, changed: Squad) -> List<LendingCost> {
  proved require plan.moves.all(
    move => @careers.has(move.player()) and changed.careers.has(move.player())
  )

  lent = plan.moves.filter(move => move is :lend(_))
  @entries.flat_map(entry => lent.flat_map(move => {
    name = move.player()
    prove changed.careers.has(name)  // This keeps the proof that a plan never panics quick.
    before = entry.assessor.assess(name, @careers[name])
    after = entry.assessor.assess(name, changed.careers[name])
    plans.lending_costs(entry.competition, name, before.forecast, after.forecast)
  }))
}

// Each competition's limits and list, with the standings that its review gives.
fn Squad.listings(self, reviews: [Review]) -> List<Listing> {
  proved require reviews.size == @entries.size
  proved require every at, entry in @entries { entry.is_answered_by(reviews[at], @careers) }

  // These are the lists that the verdicts are on.
  claim result.size == reviews.size and every at, listing in result {
    reviews[at].verdict == lists.judge(listing.limits, listing.list)
      and listing.limits == @entries[at].limits
      and listing.list == @entries[at].list.map(name => reviews[at].standings[name])
  }

  List.filled_by(reviews.size, at => Listing {
    limits: @entries[at].limits,
    list: @entries[at].list.map(name => reviews[at].standings[name]),
  })
}

// Those who may be suggested to leave, in the dossier's order.
fn Squad.free_to_leave(self, plan: Plan) -> List<Text> {
  claim result.all_distinct(name => name)
  claim every name: Text {
    result.has(name)
      == (@careers.has(name)
        and not plan.keep.has(name)
        and plan.moves.all(move => move.player() != name))
  }

  @careers.keys().filter(name => plans.may_leave(plan, name))
}
