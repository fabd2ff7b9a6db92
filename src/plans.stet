// A transfer plan, and what its moves do to careers and lists.
import json { Json }
import time { Date }
import ./calendar { Day, Span, forever }
import ./career { Career }
import ./entries { Entry }
import ./spells { Spell }

// `keep` names the players who won't be let go.
pub data Plan { moves: List<Move>, keep: List<Text> = [] }

// Each takes effect on the dossier's date, and ends or cancels his loans from that day on.
pub type Move = sign(Sign) | borrow(Borrow) | lend(Lend) | release(Release)

// `lists` names the only competitions to add him to. A loan includes its `to` date.
pub data Sign { player: Text, lists: List<Text>? = none }
pub data Borrow { player: Text, to: Date, lists: List<Text>? = none }
pub data Lend { player: Text, club: Text, to: Date }
pub data Release { player: Text }

pub Plan is Json
pub Move is Json { tag = :member("move") }

// Reads a plan's file. Unlike a plain decode, this says whose move is wrong, and of what kind.
pub fn Plan.from_json(source: [u8]) -> Plan fails json.Error | PlanProblem {
  document = json.parse(source)
  for node in document.at("moves").items() {
    (player, kind) = (node.at("player").text(), node.at("move").text())
    _ = node.decode_strict<Move>() catch e {
      fail PlanProblem.unreadable_move(player, kind, "{e.path} {e.reason}")
    }
  }

  json.decode_strict<Plan>(source)
}

// Why a plan was refused.
pub type PlanProblem =
  | unreadable_move(player: Text, kind: Text, reason: Text)
  | unknown_player(player: Text)
  | unknown_club(player: Text, club: Text)
  | unknown_competition(player: Text, competition: Text)
  | moved_twice(player: Text)
  | must_be_kept(player: Text)
  | loan_ends_too_soon(player: Text, to: Date)
  | cannot_borrow(player: Text, to: Date)
  | cannot_lend(player: Text, to: Date)
  | lent_to_own_club(player: Text, club: Text)
  | cannot_release(player: Text)

pub PlanProblem is Shown {
  fn text(self) -> Text {
    match self {
      :unreadable_move(player, kind, reason) => "{player} ({kind}): {reason}"
      :unknown_player(player) => "{player} isn't one of the players"
      :unknown_club(player, club) => "{player}: {club} isn't in any of the associations"
      :unknown_competition(player, name) => "{player}: {name} isn't one of the competitions"
      :moved_twice(player) => "{player} has more than one move"
      :must_be_kept(player) => "{player} is in keep, so he can't be lent or released"
      :loan_ends_too_soon(player, to) => "{player}: the loan ends on {to}, which is before as_of"
      :cannot_borrow(player, to) =>
        "{player}: not registered with another club on every day from as_of through {to}"
      :cannot_lend(player, to) =>
        "{player}: not registered with the club on every day from as_of through {to}"
      :lent_to_own_club(player, club) => "{player}: {club} can't lend him to itself"
      :cannot_release(player) => "{player}: neither the club's own nor on loan to it on as_of"
    }
  }
}

pub fn Move.player(self) -> Str {
  match self {
    :sign(sign) => sign.player
    :borrow(borrow) => borrow.player
    :lend(lend) => lend.player
    :release(release) => release.player
  }
}

fn Move.is_outgoing(self) -> Bool { self is :lend(_) | :release(_) }

// The only competitions that he's to be added to, or none if he's to be added to all.
fn Move.only_lists(self) -> List<Text>? {
  match self {
    :sign(sign) => sign.lists
    :borrow(borrow) => borrow.lists
    :lend(_) | :release(_) => some([])
  }
}

// Fails with a PlanProblem if a name isn't declared, a player has a second move, or one who's kept
// is lent or released.
pub fn check_coherent(
  plan: Plan,
  careers: Map<Text, Career>,
  clubs: Set<Text>,
  competitions: [Text],
) {
  claim succeeds == is_coherent(plan, careers, clubs, competitions)

  for player in plan.keep {
    if not careers.has(player) { fail PlanProblem.unknown_player(player) }
  }

  for at, move in plan.moves {
    player = move.player()
    if not careers.has(player) { fail PlanProblem.unknown_player(player) }
    if move is :lend(lend) and not clubs.has(lend.club) {
      fail PlanProblem.unknown_club(player, lend.club)
    }

    for name in move.only_lists() else [] {
      if not competitions.has(name) { fail PlanProblem.unknown_competition(player, name) }
    }

    if plan.moves[..at].any(each => each.player() == player) {
      fail PlanProblem.moved_twice(player)
    }

    if move.is_outgoing() and plan.keep.has(player) { fail PlanProblem.must_be_kept(player) }
  }
}

// Every name is declared, nobody has two moves, and nobody who's kept is lent or released.
pub spec fn is_coherent(
  plan: Plan,
  careers: Map<Text, Career>,
  clubs: Set<Text>,
  competitions: [Text],
) -> Bool {
  plan.keep.all(player => careers.has(player))
    and plan.moves.all(move => move.is_declared(careers, clubs, competitions))
    and plan.moves.all_distinct(move => move.player())
    and plan.moves.all(
      move => not (move is :lend(_) | :release(_) and plan.keep.has(move.player()))
    )
}

spec fn Move.is_declared(
  self,
  careers: Map<Text, Career>,
  clubs: Set<Text>,
  competitions: [Text],
) -> Bool {
  careers.has(@player()) and match self {
    :sign(sign) => not (sign.lists is some(names) and names.any(name => not competitions.has(name)))
    :borrow(borrow) =>
      not (borrow.lists is some(names) and names.any(name => not competitions.has(name)))
    :lend(lend) => clubs.has(lend.club)
    :release(_) => true
  }
}

// Everyone's career once the moves are made. Fails with a PlanProblem if one can't be made.
pub fn careers_after(
  plan: Plan,
  before: Map<Text, Career>,
  club: Str,
  as_of: Date,
) -> Map<Text, Career> {
  proved require plan.moves.all(move => before.has(move.player()))
  proved require plan.moves.all_distinct(move => move.player())
  claim succeeds == are_possible(plan.moves, before, club, as_of)
  claim if succeeds { are_recorded(plan.moves, before, result, club, as_of) }

  var careers = before
  for at, move in plan.moves {
    invariant every name: Text { careers.has(name) == before.has(name) }
    invariant are_recorded(plan.moves[..at], before, careers, club, as_of)

    careers[move.player()] = career_after(move, before[move.player()], club, as_of)
  }

  careers
}

pub spec fn are_possible(
  moves: [Move],
  careers: Map<Text, Career>,
  club: Str,
  as_of: Date,
) -> Bool {
  moves.all(
    move => careers.get(move.player()) is some(player) and is_possible(move, player, club, as_of)
  )
}

// Whether each of these moves is recorded, and nothing else has changed.
pub spec fn are_recorded(
  moves: [Move],
  before: Map<Text, Career>,
  after: Map<Text, Career>,
  club: Str,
  as_of: Date,
) -> Bool {
  after.keys() == before.keys() and every name, now in after {
    before.get(name) is some(was)
      and now.born == was.born
      and now.academy == was.academy
      and (now == was or moves.any(move => move.player() == name))
      and moves.all(move => move.player() != name or is_recorded(move, was, now, club, as_of))
  }
}

// His career once `club` has made this move. Fails with a PlanProblem if it can't be made.
fn career_after(move: Move, before: Career, club: Str, as_of: Date) -> Career {
  claim succeeds == is_possible(move, before, club, as_of)
  claim if succeeds {
    result.born == before.born
      and result.academy == before.academy
      and is_recorded(move, before, result, club, as_of)
  }

  today = as_of.day_number()
  match move {
    :sign(_) => before.joining(club, today)
    :borrow(borrow) => {
      span = loan_span(borrow.player, as_of, borrow.to)
      before.with_loan(Spell { club, span })
        else fail PlanProblem.cannot_borrow(borrow.player, borrow.to)
    }
    :lend(lend) => {
      span = loan_span(lend.player, as_of, lend.to)
      if not before.is_registered_throughout(club, span) {
        fail PlanProblem.cannot_lend(lend.player, lend.to)
      }

      before.with_loan(Spell { club: lend.club, span })
        else fail PlanProblem.lent_to_own_club(lend.player, club)
    }
    :release(release) => {
      if not before.belongs_to(club, today) { fail PlanProblem.cannot_release(release.player) }
      before.leaving(club, today)
    }
  }
}

spec fn is_possible(move: Move, player: Career, club: Str, as_of: Date) -> Bool {
  opaque

  today = as_of.day_number()
  match move {
    :sign(_) => true
    :borrow(borrow) => as_of <= borrow.to and every day in today..borrow.to.day_number() + 1 {
      player.registered_with(day) is some(parent) and parent != club
    }
    :lend(lend) => as_of <= lend.to
      and lend.club != club
      and every day in today..lend.to.day_number() + 1 { player.registered_with(day) == club }
    :release(_) => player.registered_with(today) == club or player.playing_for(today) == club
  }
}

// The days before `as_of` are as they were, and each later one is as the move says.
spec fn is_recorded(move: Move, before: Career, after: Career, club: Str, as_of: Date) -> Bool {
  opaque

  every day: Day {
    parent = after.registered_with(day)
    playing = after.playing_for(day)
    has_same_parent = parent == before.registered_with(day)
    if day < as_of.day_number() {
      has_same_parent and playing == before.playing_for(day)
    } else {
      day == forever or match move {
        :sign(_) => parent == club and playing == club
        :borrow(borrow) => has_same_parent
          and if day <= borrow.to.day_number() { playing == club } else { playing == parent }
        :lend(lend) => has_same_parent
          and if day <= lend.to.day_number() { playing == lend.club } else { playing == parent }
        :release(_) => parent != club and playing != club
      }
    }
  }
}

fn loan_span(player: Str, as_of: Date, to: Date) -> Span {
  if to < as_of { fail PlanProblem.loan_ends_too_soon(player, to) }
  Span.of_dates(as_of, to)
}

// The club's entries once the moves are made. Only their lists change.
pub fn entries_after(plan: Plan, before: [Entry]) -> List<Entry> {
  claim are_entries_after(result, plan, before)
  claim every at, entry in result {
    entry.list.all(
      name => before[at].list.has(name) or plan.moves.any(move => move.player() == name)
    )
  }

  before.map(entry => Entry { ..entry, list: list_after(plan, entry.competition, entry.list) })
}

pub spec fn are_entries_after(after: [Entry], plan: Plan, before: [Entry]) -> Bool {
  after.size == before.size and every at, entry in before {
    after[at] == Entry { ..entry, list: after[at].list }
      and is_list_after(after[at].list, plan, entry.competition, entry.list)
  }
}

// A competition's list once the moves are made.
fn list_after(plan: Plan, competition: Str, list: [Text]) -> List<Text> {
  claim every name in result {
    list.has(name) or plan.moves.any(move => move.player() == name)
  }

  claim is_list_after(result, plan, competition, list)

  staying =
    list.filter(name => not plan.moves.any(move => move.is_outgoing() and move.player() == name))
  added = plan.moves.filter(move => move.joins(competition) and not list.has(move.player()))
  staying + added.map(move => copy move.player())
}

// Those who stay keep their order, and those who are added follow in the plan's.
spec fn is_list_after(after: [Text], plan: Plan, competition: Str, before: [Text]) -> Bool {
  opaque

  staying = before.filter(
    name => not plan.moves.any(move => move is :lend(_) | :release(_) and move.player() == name)
  )
  added = plan.moves.filter(move => move.is_for(competition) and not before.has(move.player()))
  after == staying + added.map(move => move.player())
}

spec fn Move.is_for(self, competition: Str) -> Bool {
  match self {
    :sign(sign) => not (sign.lists is some(names) and not names.has(competition))
    :borrow(borrow) => not (borrow.lists is some(names) and not names.has(competition))
    :lend(_) | :release(_) => false
  }
}

fn Move.joins(self, competition: Str) -> Bool {
  claim result == @is_for(competition)

  names = @only_lists() else return true
  names.has(competition)
}

// Those who may be suggested to leave as well, in the dossier's order.
pub fn free_to_leave(plan: Plan, careers: Map<Text, Career>) -> List<Text> {
  claim result.all_distinct(name => name)
  claim every name: Text {
    result.has(name)
      == (careers.has(name)
        and not plan.keep.has(name)
        and plan.moves.all(move => move.player() != name))
  }

  careers.keys().filter(name => {
    not plan.keep.has(name) and plan.moves.all(move => move.player() != name)
  })
}
