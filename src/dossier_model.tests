// Compares the answers for a whole dossier with a model. Standings come from the day-by-day diary,
// and places from a search of every arrangement.
import sim
import time { Date }
import ./career { AcademySpell, Loan, LoanCredit, Registration }
import ./departures { Departures }
import ./lending { Goal, LendingCost }
import ./lists { Breach, Verdict }
import ./model {
  DrawnExemption, Birth, CarriedOn, Club, Fixtures, History, Rules, DrawnAcademySpell, Stretch,
}
import ./places { Place }
import ./plans { Borrow, Lend, Move, Plan, Release, Sign }
import ./samples { can_all_be_seated, date, limits_of }
import ./signings { Outcome }
import ../squad { Appraisal, Competition, Dossier, Impact, Player, Review, Squad }
import ./standing { Standing }
import ./training { Label, Window }

const names: List<Text> = ["Al", "Bo", "Cy", "Di", "Ed", "Flo"]

// A competition, with so many places of each kind. Its list has positions in `names`.
data Cup { name: Text, rules: Rules, club: Int, local: Int, open: Int, list: List<Int> }

// Generated values lean toward zero, which would leave nearly every list empty or absent. These
// are drawn evenly, and most players end up at our club.
fn drawn_history() -> History {
  var stretches = List.filled_by(Sim.below(4), _ => Stretch {
    parent: Club.all.get(Sim.below(4)),
    borrower: Club.all.get(Sim.below(6)),
    days: 1 + Sim.below(500),
    carries_on: sim.one_of(CarriedOn.all),
  })

  stretches.push(Stretch { parent: :ours, borrower: none, days: 1, carries_on: :nothing })
  model.without_clashes(History {
    birth: sim.one_of(Birth.all),
    stretches,
    has_no_end: Sim.below(10) > 0,
    academy: List.filled_by(Sim.below(4), _ => drawn_academy_spell()),
  })
}

fn drawn_academy_spell() -> DrawnAcademySpell {
  DrawnAcademySpell {
    club: sim.one_of(Club.all),
    start: sim.one_of([0, Sim.below(1000)]),
    days: 1 + Sim.below(500),
  }
}

fn drawn_rules() -> Rules {
  Rules {
    from_age: Sim.below(2),
    years: 1 + Sim.below(2),
    window: sim.one_of(Window.all),
    fixtures: sim.one_of(Fixtures.all),
    days: 300 + Sim.below(200),
    seasons: Sim.below(3),
    loans_count_for: sim.one_of(LoanCredit.all),
    academy_counts: Sim.below(2) == 0,
    exemptions: List.filled_by(Sim.below(2), _ => DrawnExemption {
      birth: sim.one_of(Birth.all),
      shift: Sim.below(2),
      unbroken_days: 1 + Sim.below(500),
      from_age: Sim.below(3),
    }),
    counts_foreign: Sim.below(4) == 0,
  }
}

fn drawn_cup(name: Str) -> Cup {
  var list = List<Int>()
  for _ in 0..Sim.below(9) {
    named = Sim.below(names.size)
    if not list.has(named) or Sim.below(5) == 0 { list.push(named) }
  }

  rules = drawn_rules()
  Cup { name, rules, club: Sim.below(3), local: Sim.below(3), open: Sim.below(3), list }
}

fn dossier_of(histories: [History], cups: [Cup], as_of: Date) -> Dossier {
  Dossier {
    club: "ours",
    as_of,
    associations: Map.of_pairs([("Home", ["local", "ours"]), ("Abroad", ["foreign"])]),
    players: List.filled_by(names.size, at => model.player_of(names[at], histories[at])),
    competitions: cups.map(cup => Competition {
      name: cup.name,
      limits: limits_of(cup.club, cup.local, cup.open),
      training: model.definition_of(cup.rules),
      exemptions: model.exemptions_of(cup.rules),
      list: cup.list.map(at => names[at]),
    }),
  }
}

// What the model makes of a list.
data Ruling {
  seated: List<Standing> = [],
  exempt: List<Standing> = [],
  left_out: List<Standing> = [],
  name_breaches: List<Breach> = [],
}

fn Ruling.is_passed(self) -> Bool { @left_out.is_empty() and @name_breaches.is_empty() }

fn names_of(players: [Standing]) -> List<Text> { players.map(each => each.player) }

fn labels_of(players: [Standing]) -> List<Label> { players.map(each => each.label) }

fn Cup.can_seat(self, players: [Standing]) -> Bool {
  can_all_be_seated(labels_of(players), @club, @local, @open)
}

fn Cup.ruling(self, standings: [Standing]) -> Ruling {
  var ruling = Ruling {}
  for at, position in @list {
    named = standings[position]
    repeats = @list[..at].count(earlier => earlier == position)
    if repeats == 1 { ruling.name_breaches.push(:named_twice(named.player)) }
    if repeats > 0 { continue }
    if named.presence is not :at_club {
      ruling.name_breaches.push(:not_at_club(named.player))
    } else if named.is_exempt {
      ruling.exempt.push(named)
    } else if @can_seat(ruling.seated + [named]) {
      ruling.seated.push(named)
    } else {
      ruling.left_out.push(named)
    }
  }

  ruling
}

fn Cup.breaches(self, ruling: Ruling) -> List<Breach> {
  labels = labels_of(ruling.seated + ruling.left_out)
  not_own = labels.count(label => label is not :club_trained)
  not_local = labels.count(label => label is :not_local)
  all_places = @club + @local + @open

  var breaches = copy ruling.name_breaches
  if labels.size > all_places { breaches.push(:too_many(:everyone, labels.size, all_places)) }
  if @club > 0 and not_own > @local + @open {
    breaches.push(:too_many(:not_club_trained, not_own, @local + @open))
  }

  if @local > 0 and not_local > @open { breaches.push(:too_many(:not_local, not_local, @open)) }
  breaches
}

// The reserved places that are left over when as many as possible are filled.
fn Cup.empty_reserved(self, players: [Standing]) -> Int {
  var holders = List<Label>()
  for label in labels_of(players) {
    if can_all_be_seated(holders + [label], @club, @local, 0) { holders.push(label) }
  }

  @club + @local - holders.size
}

fn expect_verdict(verdict: Verdict, cup: Cup, ruling: Ruling) {
  expect verdict.sheet.seats.map(seat => seat.player) == names_of(ruling.seated)
  expect verdict.sheet.seats.map(seat => seat.label) == labels_of(ruling.seated)
  expect verdict.sheet.empty_reserved() == cup.empty_reserved(ruling.seated + ruling.left_out)
  expect verdict.exempt == names_of(ruling.exempt)
  expect verdict.without_place == names_of(ruling.left_out)
  expect verdict.breaches == cup.breaches(ruling)
  expect verdict.is_passed() == ruling.is_passed()
}

// The narrowest kind of place of which one more is filled once he's added.
fn Cup.place_for(self, seated: [Standing], signing: Standing) -> Place {
  own = seated.count(each => each.label is :club_trained)
  if signing.label is :club_trained and own < @club { return :club }
  if @empty_reserved(seated + [signing]) < @empty_reserved(seated) { :local } else { :open }
}

fn Cup.outcome(self, ruling: Ruling, signing: Standing) -> Outcome {
  if names_of(ruling.seated + ruling.exempt).has(signing.player) { return :already_listed }
  if signing.is_exempt { return :exempt }
  if @can_seat(ruling.seated + [signing]) { return :fits(@place_for(ruling.seated, signing)) }
  leavers = ruling.seated.filter(leaver => {
    @can_seat(ruling.seated.filter(each => each != leaver) + [signing])
  })

  if leavers.is_empty() { :no_place } else { :forces_off(names_of(leavers)) }
}

// The parameter only makes this run many times.
test "a dossier's reviews and signings are the model's" (_run: Int) {
  histories = names.map(_ => drawn_history())
  cups = [drawn_cup("League"), drawn_cup("Cup")]
  as_of = model.after(date("2004-09-01"), Sim.below(900))
  club = Squad.new(dossier_of(histories, cups, as_of))
  reviews = club.reviews()
  impacts = names.map(name => club.try_signing(name))
  expect reviews.size == cups.size and impacts.all(each => each.size == cups.size)

  for at, cup in cups {
    standings =
      List.filled_by(names.size, i => model.modeled(names[i], histories[i], cup.rules, as_of))
    ruling = cup.ruling(standings)
    expect reviews[at].competition == cup.name
    expect reviews[at].standings.keys() == names and reviews[at].standings.values() == standings
    expect_verdict(reviews[at].verdict, cup, ruling)

    for position, name in names {
      signing = model.modeled_signing(name, histories[position], cup.rules, as_of)
      others = ruling.name_breaches.filter(breach => breach != :not_at_club(name))
      once_joined = Ruling { ..ruling, name_breaches: others }
      impact = impacts[position][at]
      outcome = cup.outcome(ruling, signing)
      expect impact.competition == cup.name and impact.signing == signing
      expect_verdict(impact.verdict, cup, once_joined)
      expect impact.outcome == outcome
      expect impact.is_clear()
        == (once_joined.is_passed() and outcome is not :forces_off(_) | :no_place)
    }
  }
}

test "academy time changes nothing but training, and only where it counts" (_run: Int) {
  as_of = model.after(date("2004-03-01"), Sim.below(900))
  histories = names.map(_ => drawn_history())
  cup = drawn_cup("Cup")
  cups = [false, true].map(academy_counts => Cup {
    ..cup,
    name: "Cup {academy_counts}",
    rules: Rules { ..cup.rules, academy_counts },
  })

  never_in_academy = histories.map(history => History { ..history, academy: [] })
  without = Squad.new(dossier_of(never_in_academy, cups, as_of)).reviews()
  reviews = Squad.new(dossier_of(histories, cups, as_of)).reviews()
  expect without[1] == Review { ..without[0], competition: "Cup true" }
  expect reviews[0] == without[0]
  for name, counted in reviews[1].standings {
    plain = without[1].standings[name]
    expect counted.presence == plain.presence and counted.is_exempt == plain.is_exempt
    expect counted.club_credit.days >= plain.club_credit.days
    expect counted.local_credit.days >= plain.local_credit.days
  }
}

// The dossier as the analysts would write it once he has joined, and is on every list.
fn with_signing_recorded(take dossier: Dossier, position: Int) -> Dossier {
  (club, today) = (copy dossier.club, dossier.as_of)
  yesterday = model.after(today, -1)
  edit player = dossier.players[position]
  player.registrations.retain(each => each.from < today)
  player.loans.retain(each => each.from < today)
  for edit each in player.registrations { each.to = min(each.to else today, yesterday) }
  for edit each in player.loans { each.to = min(each.to, yesterday) }
  player.registrations.push(Registration { club, from: today, to: none })

  for edit competition in dossier.competitions { competition.list.push_unique(names[position]) }
  dossier
}

test "what's said of a signing is what a check shows once he has joined" (_run: Int) {
  as_of = model.after(date("2004-03-01"), Sim.below(900))
  dossier = dossier_of(names.map(_ => drawn_history()), [drawn_cup("Cup")], as_of)
  for position, name in names {
    impact = Squad.new(dossier).try_signing(name)[0]
    review = Squad.new(with_signing_recorded(dossier, position)).reviews()[0]
    expect impact.signing == review.standings[name]
    expect impact.is_clear() == review.verdict.is_passed()
    expect impact.verdict.breaches.filter(breach => breach is not :too_many(_, _, _))
      == review.verdict.breaches.filter(breach => breach is not :too_many(_, _, _))
  }
}

fn drawn_move(player: Str, as_of: Date) -> Move {
  to = model.after(as_of, sim.one_of([-1, 0, 1, 30, 30, 200, 200, 600]))
  some_lists: List<Text> = ["League", "Cup"].filter(_ => Sim.below(2) == 0).map(name => "{name}")
  lists: List<Text>? = if Sim.below(2) == 0 { none } else { some_lists }
  match Sim.below(4) {
    0 => :sign(Sign { player, lists })
    1 => :borrow(Borrow { player, to, lists })
    2 => :lend(Lend { player, club: sim.one_of(Club.all).name, to })
    else => :release(Release { player })
  }
}

fn parent_on(player: Player, day: Date) -> Str? {
  (try player.registrations.first_where(each => each.from <= day <= (each.to else day))).club
}

fn parents_between(player: Player, first: Date, last: Date) -> List<Str?> {
  List.filled_by(time.days_between(first, last) + 1, days => {
    parent_on(player, model.after(first, days))
  })
}

fn is_allowed(move: Move, player: Player, today: Date) -> Bool {
  match move {
    :sign(_) => true
    :borrow(borrow) => borrow.to >= today
      and parents_between(player, today, borrow.to).all(club => club is not none and club != "ours")
    :lend(lend) => lend.to >= today
      and lend.club != "ours"
      and parents_between(player, today, lend.to).all(club => club == "ours")
    :release(_) => parent_on(player, today) == "ours"
      or player.loans.any(loan => loan.club == "ours" and loan.from <= today <= loan.to)
  }
}

// The dossier as the analysts would write it once this move is made.
fn with_move_recorded(take dossier: Dossier, move: Move) -> Dossier {
  today = dossier.as_of
  yesterday = model.after(today, -1)
  name: Text = move.player()
  edit player = dossier.players.first_where(each => each.name == name) else panic("he's a player")
  player.loans.retain(each => each.from < today)
  for edit each in player.loans { each.to = min(each.to, yesterday) }
  if move is :sign(_) or (move is :release(_) and parent_on(player, today) == "ours") {
    player.registrations.retain(each => each.from < today)
    for edit each in player.registrations { each.to = min(each.to else today, yesterday) }
  }

  var lists: List<Text>? = none
  match move {
    :sign(sign) => {
      player.registrations.push(Registration { club: "ours", from: today, to: none })
      lists = sign.lists
    }
    :borrow(borrow) => {
      player.loans.push(Loan { club: "ours", from: today, to: borrow.to })
      lists = borrow.lists
    }
    :lend(lend) => player.loans.push(Loan { club: lend.club, from: today, to: lend.to })
    :release(_) => player.registrations.retain(each => each.club != "ours" or each.from < today)
  }

  for edit competition in dossier.competitions {
    if move is :lend(_) | :release(_) {
      competition.list.retain(each => each != name)
    } else if not (lists is some(only) and not only.has(competition.name)) {
      competition.list.push_unique(name)
    }
  }

  dossier
}

fn dates_of(review: Review, player: Str, labels: [Label]) -> List<Date> {
  review.standings[player].forecast.filter(each => labels.has(each.label)).map(each => each.on)
}

// Each goal, with the label that he has to be due without the plan, and those that meet it after.
const goals: List<(Goal, Label, List<Label>)> = [
  (:locally_trained, :association_trained, [:association_trained, :club_trained]),
  (:club_trained, :club_trained, [:club_trained]),
]

fn lending_costs(plan: Plan, before: [Review], after: [Review]) -> List<LendingCost> {
  var costs = List<LendingCost>()
  for at, review in before {
    for move in plan.moves {
      :lend(lend) = move else continue
      for (goal, due, enough) in goals {
        [instead_of] = dates_of(review, lend.player, [due]) else continue
        dates = dates_of(after[at], lend.player, enough)
        if dates.all(day => day > instead_of) {
          costs.push(LendingCost {
            competition: review.competition,
            player: lend.player,
            goal,
            from: dates.min(),
            instead_of,
          })
        }
      }
    }
  }

  costs
}

// Records the release of every set of these players in turn. Counting in binary puts the sets in
// order of their last player, then of their next-to-last, and so on.
fn departures_from(dossier: Dossier, may_leave: [Text]) -> Departures {
  var sets = List<List<Text>>()
  for bits in 0..1 << may_leave.size {
    var leavers = List<Text>(), released = copy dossier
    for at, player in may_leave {
      if (bits >> at) % 2 == 0 { continue }
      leavers.push(player)
      released = with_move_recorded(released, :release(Release { player }))
    }

    reviews = Squad.new(released).reviews()
    if reviews.all(review => review.verdict.without_place.is_empty()) {
      if leavers.is_empty() { return :not_needed }
      sets.push(leavers)
    }
  }

  fewest = sets.map(set => set.size).min() else return :not_enough
  sets.retain(set => set.size == fewest)
  :fewest(sets[sets.size - 1], may_leave.filter(player => sets.any(set => set.has(player))))
}

test "a plan's appraisal is what checks show once its moves are recorded" (_run: Int) {
  as_of = model.after(date("2004-03-01"), Sim.below(900))
  cups = [drawn_cup("League"), drawn_cup("Cup")]
  dossier = dossier_of(names.map(_ => drawn_history()), cups, as_of)
  club = Squad.new(dossier)
  var plan = Plan { moves: [], keep: names.filter(_ => Sim.below(8) == 0) }, recorded = dossier
  for _ in 0..Sim.below(8) {
    player = sim.one_of(dossier.players)
    move = drawn_move(player.name, as_of)
    is_first = plan.moves.all(each => each.player() != player.name)
    is_kept = plan.keep.has(player.name) and move is :lend(_) | :release(_)
    if is_first and not is_kept and is_allowed(move, player, as_of) {
      plan.moves.push(move)
      recorded = with_move_recorded(recorded, move)
    } else {
      expect club.try_plan(Plan { ..plan, moves: plan.moves + [move] }) fails _
    }
  }

  appraisal = club.try_plan(plan)
  reviews = Squad.new(recorded).reviews()
  expect appraisal.reviews == reviews
  expect appraisal.reviews.all(review => review.standings.keys() == names)
  expect appraisal.lending_costs == lending_costs(plan, club.reviews(), reviews)
  expect appraisal.is_clear() == reviews.all(review => review.verdict.breaches.is_empty())

  spoken_for = plan.keep + plan.moves.map(move => "{move.player()}")
  expect appraisal.departures
    == departures_from(recorded, names.filter(name => not spoken_for.has(name)))
}

// The first and last dates of back-to-back spells that make up this one. Some end near `as_of`.
fn drawn_pieces(from: Date, to: Date, as_of: Date) -> List<(Date, Date)> {
  last = sim.one_of([
    to,
    model.after(as_of, Sim.below(3) - 1),
    model.after(from, Sim.below(time.days_between(from, to) + 1)),
  ])

  if not (from <= last < to) { return [(from, to)] }
  drawn_pieces(model.after(last, 1), to, as_of) + drawn_pieces(from, last, as_of)
}

fn in_pieces(take dossier: Dossier) -> Dossier {
  as_of = dossier.as_of
  for edit player in dossier.players {
    player.loans = player.loans.flat_map(loan => {
      drawn_pieces(loan.from, loan.to, as_of).map(((from, to)) => Loan { ..loan, from, to })
    })

    player.academy = player.academy.flat_map(spell => {
      drawn_pieces(spell.from, spell.to, as_of)
        .map(((from, to)) => AcademySpell { ..spell, from, to })
    })
  }

  dossier
}

// All that's said of a dossier. A plan that's refused has no appraisal.
data Answers { reviews: List<Review>, impacts: List<Impact>, appraisals: List<Appraisal?> }

fn answers_to(dossier: Dossier, plans: [Plan]) -> Answers? {
  club = Squad.new(dossier) catch _ { return none }
  Answers {
    reviews: club.reviews(),
    impacts: names.flat_map(name => club.try_signing(name)),
    appraisals: plans.map(plan => some(club.try_plan(plan)) catch _ { none }),
  }
}

test "entering a stay or a loan as several back-to-back spells changes no answer" (_run: Int) {
  as_of = model.after(date("2004-03-01"), Sim.below(900))
  cups = [drawn_cup("League"), drawn_cup("Cup")]
  var histories = names.map(_ => drawn_history())
  histories[0].academy.push(drawn_academy_spell())  // This one may clash.
  dossier = dossier_of(histories, cups, as_of)
  plans = names.map(name => Plan { moves: [drawn_move(name, as_of)] })
  expect answers_to(in_pieces(dossier), plans) == answers_to(dossier, plans)
}

// He's ours for good, and may be lent out at any time.
fn drawn_stayer() -> History {
  history = drawn_history()
  stretches = history.stretches.map(stretch => Stretch { ..stretch, parent: :ours })
  History { ..history, stretches, has_no_end: true }
}

test "a player who stays and serves his loans qualifies on the date given, and not before" (
  _run: Int,
) {
  as_of = model.after(date("2004-03-01"), Sim.below(500))
  dossier = dossier_of(names.map(_ => drawn_stayer()), [drawn_cup("Cup")], as_of)
  for name, standing in Squad.new(dossier).reviews()[0].standings {
    var label = standing.label
    for milestone in standing.forecast {
      expect label_on(model.after(milestone.on, -1), dossier, name) == label
      expect label_on(milestone.on, dossier, name) == milestone.label
      label = milestone.label
    }

    expect label_on(date("2020-01-01"), dossier, name) == label
  }
}

fn label_on(as_of: Date, dossier: Dossier, player: Str) -> Label {
  Squad.new(Dossier { ..dossier, as_of }).reviews()[0].standings[player].label
}

// How many kinds of reserved place he could fill on this date, by staying.
fn worth_on(day: Date, standing: Standing) -> Int {
  match standing.forecast.last_where(milestone => milestone.on <= day)?.label else standing.label {
    :club_trained => 2
    :association_trained => 1
    :not_local => 0
  }
}

test "a loan has a cost on exactly the dates when it leaves him with a worse label" (_run: Int) {
  // He may have trained anywhere before he joined us.
  as_of = model.after(date("2004-03-01"), Sim.below(500))
  var dossier = dossier_of(names.map(_ => drawn_history()), [drawn_cup("Cup")], as_of)
  for position in 0..names.size { dossier = with_signing_recorded(dossier, position) }

  club = Squad.new(dossier)
  to = model.after(as_of, Sim.below(400))
  borrower = sim.one_of(["local", "foreign"])
  moves = names.map(player => Move.lend(Lend { player, club: borrower, to }))
  appraisal = club.try_plan(Plan { moves })
  expect appraisal.lending_costs == lending_costs(Plan { moves }, club.reviews(), appraisal.reviews)
  for name, before in club.reviews()[0].standings {
    after = appraisal.reviews[0].standings[name]
    costs = appraisal.lending_costs.filter(cost => cost.player == name)
    for milestone in before.forecast + after.forecast {
      for day in [model.after(milestone.on, -1), milestone.on] {
        expect (worth_on(day, after) < worth_on(day, before))
          == costs.any(cost => cost.instead_of <= day and not (cost.from is some(on) and on <= day))
      }
    }
  }
}
