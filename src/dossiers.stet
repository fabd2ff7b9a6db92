// What the analysts supply, and the checks that it has to pass.
import json { Json }
import time { Date }
import ./calendar { MonthDay }
import ./career { AcademySpell, Career, Flaw, Loan, Registration }
import ./entries { Entry }
import ./names { are_distinct, key_of }
import ./places { Limits }
import ./standing { Assessor, Exemption }
import ./training { Definition, Home }

pub data Dossier {
  club: Text,
  as_of: Date,
  associations: Map<Text, List<Text>>,  // The clubs in each one.
  players: List<Player>,                // The squad, and anyone whom the club might sign.
  competitions: List<Competition>,
}

pub data Player {
  name: Text,
  born: Date,
  registrations: List<Registration>,
  loans: List<Loan> = [],
  academy: List<AcademySpell> = [],
}

pub data Competition {
  name: Text,
  limits: Limits,
  training: Definition,
  exemptions: List<Exemption> = [],
  list: List<Text>,
}

pub Dossier is Json

// The kinds of name that a dossier declares.
pub type Section = players | clubs | associations | competitions

// Why a dossier was refused. Every name has to be declared, or a misspelled club would silently
// cost a player his training.
pub type Problem =
  | no_competitions
  | blank_name(among: Section)
  | declared_twice(name: Text)
  | unknown_club(club: Text, named_by: Text)
  | unknown_association(association: Text, competition: Text)
  | unknown_player(player: Text, competition: Text)
  | club_is_not_local(club: Text, competition: Text)
  | short_season(competition: Text, from: MonthDay, to: MonthDay)
  | age_without_days(competition: Text, from_age: Int)
  | not_born_yet(player: Text, born: Date)
  | bad_career(player: Text, flaw: Flaw)

pub Problem is Shown {
  fn text(self) -> Text {
    match self {
      :no_competitions => "the dossier has no competitions"
      :blank_name(section) => "one of the {section.name} has a blank name"
      :declared_twice(name) => "{name} is declared twice"
      :unknown_club(club, named_by) => "{named_by}: {club} isn't in any of the associations"
      :unknown_association(name, competition) =>
        "{competition}: {name} isn't one of the associations"
      :unknown_player(name, competition) => "{competition}: {name} isn't one of the players"
      :club_is_not_local(club, competition) =>
        "{competition}: its associations must include that of {club}"
      :short_season(competition, from, to) =>
        "{competition}: entire_seasons from {from} to {to} are shorter than the minimum of "
          + "{training.min_season_days} days"
      :age_without_days(competition, age) =>
        "{competition}: an exemption with from_age {age} needs unbroken_days_at_club above 0"
      :not_born_yet(player, born) => "{player}: born on {born}, which is after as_of"
      :bad_career(player, flaw) => "{player}: {flaw}"
    }
  }
}

// Whether the dossier should be accepted.
pub spec fn is_sound(dossier: Dossier) -> Bool {
  dossier.has_sound_declarations()
    and dossier.players.all(player => dossier.is_sound_player(player))
    and dossier.competitions.all(competition => dossier.is_sound_competition(competition))
}

// There's a competition, no name is blank or declared twice, and the club itself is declared.
spec fn Dossier.has_sound_declarations(self) -> Bool {
  not @competitions.is_empty()
    and are_distinct(@associations.keys())
    and are_distinct(@declared_clubs())
    and are_distinct(@players.map(player => player.name))
    and are_distinct(@competitions.map(competition => competition.name))
    and @declared_clubs().has(@club)
}

// He has been born, his clubs are declared, and his career doesn't contradict itself.
spec fn Dossier.is_sound_player(self, player: Player) -> Bool {
  clubs = @declared_clubs()
  player.born <= @as_of
    and player.registrations.all(each => clubs.has(each.club))
    and player.loans.all(each => clubs.has(each.club))
    and player.academy.all(each => clubs.has(each.club))
    and career.is_consistent(player.born, player.registrations, player.loans, player.academy)
}

// Its associations and players are declared, the club is local, no season is too short, and no
// exemption has an age without days.
spec fn Dossier.is_sound_competition(self, competition: Competition) -> Bool {
  competition.training.associations.all(name => @associations.has(name))
    and @is_member(@club, competition.training.associations)
    and competition.list.all(name => @players.map(player => player.name).has(name))
    and competition.training.has_no_short_season()
    and competition.exemptions.all(each => each.from_age == 0 or each.unbroken_days_at_club > 0)
}

spec fn Dossier.declared_clubs(self) -> [Text] {
  @associations.values().flat_map(members => members)
}

spec fn Dossier.is_member(self, club: Str, associations: [Text]) -> Bool {
  any name in associations {
    @associations.get(name) is some(members) and members.has(club)
  }
}

// Returns the clubs that are declared. Like the checks below, it fails with a Problem.
pub fn check_declarations(dossier: Dossier) -> Set<Text> {
  claim succeeds == dossier.has_sound_declarations()
  claim if succeeds { are_clubs_of(result, dossier) }

  if dossier.competitions.is_empty() { fail Problem.no_competitions }

  clubs = dossier.associations.values().flat_map(members => members)
  check_distinct(:associations, dossier.associations.keys())
  check_distinct(:clubs, clubs)
  check_distinct(:players, dossier.players.map(player => player.name))
  check_distinct(:competitions, dossier.competitions.map(competition => competition.name))

  known_clubs = Set.of(clubs)
  if not known_clubs.has(dossier.club) { fail Problem.unknown_club(dossier.club, "club") }
  known_clubs
}

pub spec fn are_clubs_of(clubs: Set<Text>, dossier: Dossier) -> Bool {
  every club: Text { clubs.has(club) == dossier.declared_clubs().has(club) }
}

fn check_distinct(section: Section, declared: [Text]) {
  claim succeeds == are_distinct(declared)

  if declared.any(name => key_of(name).is_empty()) { fail Problem.blank_name(section) }
  var seen = Set<Text>()
  for at, name in declared {
    invariant every key: Text {
      seen.has(key) == declared[..at].any(each => key_of(each) == key)
    }

    if not seen.add(key_of(name)) { fail Problem.declared_twice(name) }
  }
}

// Each player's career, by his name and in the dossier's order.
pub fn careers_of(dossier: Dossier, known_clubs: Set<Text>) -> Map<Text, Career> {
  proved require dossier.has_sound_declarations() and are_clubs_of(known_clubs, dossier)
  claim succeeds == dossier.players.all(player => dossier.is_sound_player(player))
  claim if succeeds { are_careers_of(result, dossier.players) }

  var careers = Map<Text, Career>()
  for at, player in dossier.players {
    invariant are_careers_of(careers, dossier.players[..at])

    careers[player.name] = career_of(player, dossier, known_clubs)
  }

  careers
}

pub spec fn are_careers_of(careers: Map<Text, Career>, players: [Player]) -> Bool {
  careers.keys() == players.map(player => player.name) and every player in players {
    careers.get(player.name) is some(found)
      and found.is_made_from(player.born, player.registrations, player.loans, player.academy)
  }
}

fn career_of(player: Player, dossier: Dossier, known_clubs: Set<Text>) -> Career {
  proved require are_clubs_of(known_clubs, dossier)
  claim succeeds == dossier.is_sound_player(player)
  claim if succeeds {
    result.is_made_from(player.born, player.registrations, player.loans, player.academy)
  }

  if player.born > dossier.as_of { fail Problem.not_born_yet(player.name, player.born) }
  clubs = player.registrations.map(each => each.club)
    + player.loans.map(each => each.club)
    + player.academy.map(each => each.club)
  for club in clubs {
    if not known_clubs.has(club) { fail Problem.unknown_club(club, player.name) }
  }

  Career.new(player.born, player.registrations, player.loans, player.academy) catch flaw {
    fail Problem.bad_career(player.name, flaw)
  }
}

// The club's entry in each competition, in the dossier's order.
pub fn entries_of(dossier: Dossier, careers: Map<Text, Career>) -> List<Entry> {
  proved require are_careers_of(careers, dossier.players)
  claim succeeds == dossier.competitions.all(each => dossier.is_sound_competition(each))
  claim if succeeds { are_entries_of(result, dossier) }
  claim if succeeds {
    every entry in result { entry.assessor.exemptions.all(each => each.waits_for_age()) }
  }

  var made = List<Entry>()
  for competition in dossier.competitions { made.push(entry_in(competition, dossier, careers)) }
  made
}

pub spec fn are_entries_of(made: [Entry], dossier: Dossier) -> Bool {
  made.size == dossier.competitions.size
    and every at, entry in made { is_entry_for(entry, dossier.competitions[at], dossier) }
}

spec fn is_entry_for(entry: Entry, competition: Competition, dossier: Dossier) -> Bool {
  entry.competition == competition.name
    and entry.limits == competition.limits
    and entry.list == competition.list
    and entry.assessor.training == competition.training
    and entry.assessor.exemptions == competition.exemptions
    and entry.assessor.on == dossier.as_of.day_number()
    and entry.assessor.home.club == dossier.club
    and every club: Text {
      entry.assessor.home.local_clubs.has(club)
        == dossier.is_member(club, competition.training.associations)
    }
}

fn entry_in(competition: Competition, dossier: Dossier, careers: Map<Text, Career>) -> Entry {
  proved require careers.keys() == dossier.players.map(player => player.name)
  claim succeeds == dossier.is_sound_competition(competition)
  claim if succeeds { is_entry_for(result, competition, dossier) }
  claim if succeeds { competition.exemptions.all(each => each.waits_for_age()) }

  if competition.training.entire_seasons is some(rule) and rule.is_too_short() {
    fail Problem.short_season(competition.name, rule.from, rule.to)
  }

  for exemption in competition.exemptions {
    if exemption.has_age_without_days() {
      fail Problem.age_without_days(competition.name, exemption.from_age)
    }
  }

  var local_clubs = List<Text>()
  for name in competition.training.associations {
    local_clubs.extend(
      dossier.associations.get(name) else fail Problem.unknown_association(name, competition.name)
    )
  }

  if not local_clubs.has(dossier.club) {
    fail Problem.club_is_not_local(dossier.club, competition.name)
  }

  for name in competition.list {
    if not careers.has(name) { fail Problem.unknown_player(name, competition.name) }
  }

  assessor = Assessor {
    training: competition.training,
    exemptions: competition.exemptions,
    home: Home { club: dossier.club, local_clubs },
    on: dossier.as_of.day_number(),
  }

  Entry {
    competition: competition.name,
    assessor,
    limits: competition.limits,
    list: competition.list,
  }
}
