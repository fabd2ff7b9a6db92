import sim
import ./src/samples { date, loaned, month_day, registered, schooled, three_years }

// Al had his training in Wales, which only the League counts as local. Bo is 19.
fn sample() -> Dossier {
  league = Competition {
    name: "League",
    limits: Limits { places: 1, reserved: 1 },
    training: Definition { ..three_years(), associations: ["England", "Wales"] },
    exemptions: [Exemption { born_from: date("2005-01-01") }],
    list: ["Al", "Bo"],
  }

  cup = Competition {
    name: "Cup",
    limits: Limits { places: 2, reserved: 1 },
    training: three_years(),
    list: ["Al", "Bo"],
  }

  al = [registered("Valley", "2014-07-01", "2022-06-30"), registered("Town", "2022-07-01")]
  Dossier {
    club: "Town",
    as_of: date("2026-09-01"),
    associations: Map.of_pairs([("England", ["Town", "City"]), ("Wales", ["Valley"])]),
    players: [
      Player { name: "Al", born: date("2000-01-01"), registrations: al },
      Player {
        name: "Bo",
        born: date("2007-01-01"),
        registrations: [registered("Town", "2024-07-01")],
      },
    ],
    competitions: [league, cup],
  }
}

fn changed(change: fn(edit Dossier)) -> Squad {
  var dossier = sample()
  change(edit dossier)
  Squad.new(dossier)
}

test "one squad passes in one competition and fails in another" {
  [league, cup] = Squad.new(sample()).reviews() else panic("there are two competitions")
  expect league.standings.get("Al")?.label == :association_trained
  expect league.verdict.is_passed() and league.verdict.exempt == ["Bo"]
  expect cup.standings.get("Al")?.label == :not_local
  expect cup.verdict.breaches == [:too_many(:not_local, 2, 1)]
}

test "a name that isn't declared is refused" {
  expect changed(d => d.club = "Twon") fails Problem.unknown_club("Twon", "club")
  expect changed(d => d.players[0].registrations[0].club = "valley") fails Problem.unknown_club(
    "valley",
    "Al",
  )
  expect changed(
    d => d.players[1].loans.push(loaned("Porto", "2025-01-01", "2025-06-30"))
  ) fails Problem.unknown_club("Porto", "Bo")
  expect changed(
    d => d.players[1].academy.push(schooled("Porto", "2020-01-01", "2020-06-30"))
  ) fails Problem.unknown_club("Porto", "Bo")
  expect changed(d => d.competitions[1].list.push("Cy")) fails Problem.unknown_player("Cy", "Cup")
  expect changed(
    d => d.competitions[1].training.associations.push("Spain")
  ) fails Problem.unknown_association("Spain", "Cup")
}

test "a name that's declared twice is refused" {
  expect changed(d => d.players[1].name = "al ") fails Problem.declared_twice("al ")
  expect changed(d => d.associations["Spain"] = ["City"]) fails Problem.declared_twice("City")
  expect changed(d => d.associations["wales"] = []) fails Problem.declared_twice("wales")
  expect changed(d => d.competitions[0].name = "Cup") fails Problem.declared_twice("Cup")
}

// Unicode's White_Space, Cc and Default_Ignorable_Code_Point, as the first and last of each range.
const unseen: List<(Int, Int)> = [
  (0x00, 0x20),
  (0x7f, 0xa0),
  (0xad, 0xad),
  (0x34f, 0x34f),
  (0x61c, 0x61c),
  (0x115f, 0x1160),
  (0x1680, 0x1680),
  (0x17b4, 0x17b5),
  (0x180b, 0x180f),
  (0x2000, 0x200f),
  (0x2028, 0x202f),
  (0x205f, 0x206f),
  (0x3000, 0x3000),
  (0x3164, 0x3164),
  (0xfe00, 0xfe0f),
  (0xfeff, 0xfeff),
  (0xffa0, 0xffa0),
  (0xfff0, 0xfff8),
  (0x1bca0, 0x1bca3),
  (0x1d173, 0x1d17a),
  (0xe0000, 0xe0fff),
]

test "every character is visible but for spaces, controls and those that are ignorable" {
  for code in 0..=0x10_ffff {
    c = Char.of(u32(code)) else continue
    expect is_visible(c) == not unseen.any(((first, last)) => first <= code <= last)
  }
}

// Each row has the ways to type one character. The last is a Cyrillic letter that looks like e.
const spellings: List<List<Text>> = [
  ["e", "E"],
  ["é", "É", "e\u{301}", "E\u{301}"],
  ["-"],
  ["\u{435}", "\u{415}"],
]

fn drawn_padding() -> Text {
  Text.from_chars(List.filled_by(Sim.below(3), _ => {
    (first, last) = sim.one_of(unseen)
    Char.of(u32(first + Sim.below(last - first + 1))) else panic("it's not a surrogate")
  }))
}

// One way to type these rows of `spellings`. Padding may even come between a letter and its accent.
fn drawn_name(rows: [Int]) -> Text {
  var name = drawn_padding()
  for c in rows.map(row => sim.one_of(spellings[row])).join("").chars {
    name.add("{c}{drawn_padding()}")
  }

  name
}

// What's said of the sample once these names are declared too.
fn answer_with(section: Section, names: [Text]) -> Text {
  var dossier = sample()
  for name in names {
    match section {
      :players => dossier.players.push(Player { ..dossier.players[0], name })
      :clubs => dossier.associations.get_or_insert("Spain", []).push(name)
      :associations => dossier.associations[name] = []
      :competitions => dossier.competitions.push(Competition { ..dossier.competitions[0], name })
    }
  }

  _ = Squad.new(dossier) catch problem { return "{problem}" }
  "accepted"
}

// The parameter only makes this run many times.
test "only a name's visible characters tell it apart, and it needs one" (_run: Int) {
  rows = List.filled_by(Sim.below(4), _ => Sim.below(spellings.size))
  other_rows = rows.map(row => if Sim.below(3) == 0 { Sim.below(spellings.size) } else { row })

  // A Map can't hold the very same text twice.
  first = drawn_name(rows)
  var second = drawn_name(other_rows)
  if second == first { second.add(" ") }

  for section in Section.all {
    expected = if rows.is_empty() {
      "one of the {section.name} has a blank name"
    } else if rows == other_rows {
      "{second} is declared twice"
    } else {
      "accepted"
    }

    expect answer_with(section, [first, second]) == expected
  }
}

test "a name has to be used exactly as it's declared" {
  name = each("al", "A l", "Al\u{200b}")
  expect changed(d => d.competitions[1].list = [name]) fails Problem.unknown_player(name, "Cup")
}

test "a competition has to count the club itself as local" {
  expect changed(d => d.competitions[1].training.associations = [
    "Wales",
  ]) fails Problem.club_is_not_local("Town", "Cup")
}

test "a season that's too short is refused with the competition's name" {
  july = month_day("07-01")
  one_day = EntireSeasons { count: 3, from: july, to: july }
  expect changed(
    d => d.competitions[1].training.entire_seasons = one_day
  ) fails Problem.short_season("Cup", july, july)
}

test "an exemption with an age and no days is refused with the competition's name" {
  half_written = Exemption { born_from: date("2005-01-01"), from_age: 1 }
  expect changed(
    d => d.competitions[0].exemptions.push(half_written)
  ) fails Problem.age_without_days("League", 1)
}

test "a dossier with empty lists and no players is accepted" {
  club = changed(d => {
    d.players.clear()
    for edit competition in d.competitions { competition.list.clear() }
  })

  expect club.reviews().map(review => review.verdict.is_passed()) == [true, true]
}

test "a flawed career is refused with the player's name" {
  expect changed(d => d.players[0].registrations[0].to = none) fails Problem.bad_career(
    "Al",
    :registered_twice("Valley", "Town", date("2022-07-01")),
  )
}

// The dates on which Bo would earn a label, if he were signed on 2026-09-01.
fn dates_once_signed(parent: Str, borrower: Str, loans_count_for: LoanCredit) -> List<Date> {
  club = changed(d => {
    d.players[1] = Player {
      name: "Bo",
      born: date("2009-01-01"),
      registrations: [registered(parent, "2026-08-01")],
      loans: [loaned(borrower, "2026-08-01", "2027-05-31")],
    }

    d.competitions[1].training.loans_count_for = loans_count_for
  })

  club.try_signing("Bo")[1].signing.forecast.map(milestone => milestone.on)
}

test "a borrowed player who's signed starts his training at once" {
  expect dates_once_signed("Valley", "Town", :parent) == [date("2029-08-31")]
}

test "a lent player who's brought back starts his training at once" {
  expect dates_once_signed("Town", "Valley", :borrower) == [date("2029-08-31")]
}

test "a dossier reads back from its JSON" {
  expect json.decode_strict<Dossier>(json.encode(sample())) == sample()
}

test "a field that's left out has the default that README.md gives" {
  competition = json.decode_strict<Dossier>(
    `{"club": "Town", "as_of": "2026-09-01", "associations": {}, "players": [], `
      + `"competitions": [{"name": "Cup", "limits": {"places": 2}, "list": [], `
      + `"training": {"associations": ["England"], "to_age": 21, "window": "birthdays", `
      + `"days": 1095, "loans_count_for": "borrower"}, `
      + `"exemptions": [{"born_from": "2005-01-01"}]}]}`
  ).competitions[0]
  expect competition.limits == Limits { places: 2, reserved: 0, reserved_for_club_trained: 0 }
  expect competition.training
    == Definition { ..three_years(), from_age: 0, season_starts: MonthDay { month: 7, day: 1 } }
  expect not competition.training.academy_counts
  expect competition.exemptions
    == [Exemption { born_from: date("2005-01-01"), unbroken_days_at_club: 0, from_age: 0 }]
}

test "the widest dates, ages and limits can be reviewed" (
  dates: [Date; 3],
  as_of: Date,
  training: Definition,
  limits: Limits,
  exemptions: List<Exemption>,
) {
  [born, from, to] = dates.sorted() else panic("there are three dates")
  rules = Definition { ..training, associations: ["England"] }
  cup = Competition { name: "Cup", limits, training: rules, exemptions, list: ["Bo"] }
  var dossier = Dossier { ..sample(), as_of, competitions: [cup] }
  dossier.players[0] = Player {
    name: "Al",
    born,
    registrations: [Registration { club: "Town", from, to }],
  }

  // A drawn slip is refused, and then mended so that the rest is still reviewed.
  for at in 0..dossier.players.size {
    player = dossier.players[at]
    if player.born > as_of {
      expect Squad.new(dossier) fails Problem.not_born_yet(player.name, player.born)
      dossier.players[at].born = as_of
    }
  }

  if rules.entire_seasons is some(rule) and rule.is_too_short() {
    expect Squad.new(dossier) fails Problem.short_season("Cup", rule.from, rule.to)
    dossier.competitions[0].training.entire_seasons = EntireSeasons {
      count: rule.count,
      from: month_day("12-31"),
      to: month_day("12-30"),
    }
  }

  for at, exemption in exemptions {
    if exemption.from_age > 0 and exemption.unbroken_days_at_club == 0 {
      expect Squad.new(dossier) fails Problem.age_without_days("Cup", exemption.from_age)
      dossier.competitions[0].exemptions[at].unbroken_days_at_club = 1
    }
  }

  al = Squad.new(dossier).try_signing("Al")[0].signing
  expect al.club_credit.days <= max(time.days_between(from, as_of), 0)
  expect al.forecast.all(milestone => milestone.on > as_of)
}
