import ./samples { changed, date, loaned, month_day, sample_dossier, in_academy, three_years }
import ./training { EntireSeasons }

test "a name that isn't declared is refused" {
  expect changed(d => d.club = "Twon") fails Problem.unknown_club("Twon", "club")
  expect changed(d => d.players[0].registrations[0].club = "valley") fails Problem.unknown_club(
    "valley",
    "Al",
  )
  expect changed(
    d => d.players[1].loans.push(loaned("Porto", "2025-01-01", "2025-06-30"))
  ) fails Problem.unknown_club("Porto", "Bo")
  expect changed(
    d => d.players[1].academy.push(in_academy("Porto", "2020-01-01", "2020-06-30"))
  ) fails Problem.unknown_club("Porto", "Bo")
  expect changed(d => d.competitions[1].list.push("Cy")) fails Problem.unknown_player("Cy", "Cup")
  expect changed(
    d => d.competitions[1].training.associations.push("Spain")
  ) fails Problem.unknown_association("Spain", "Cup")
}

test "a name that's declared twice is refused" {
  expect changed(d => d.players[1].name = "al ") fails Problem.declared_twice("al ")
  expect changed(d => d.associations["Spain"] = ["City"]) fails Problem.declared_twice("City")
  expect changed(d => d.associations["wales"] = []) fails Problem.declared_twice("wales")
  expect changed(d => d.competitions[0].name = "Cup") fails Problem.declared_twice("Cup")
}

test "a name has to be used exactly as it's declared" {
  name = each("al", "A l", "Al\u{200b}")
  expect changed(d => d.competitions[1].list = [name]) fails Problem.unknown_player(name, "Cup")
}

test "a competition has to count the club itself as local" {
  expect changed(d => d.competitions[1].training.associations = [
    "Wales",
  ]) fails Problem.club_is_not_local("Town", "Cup")
}

test "a season that's too short is refused with the competition's name" {
  july = month_day("07-01")
  one_day = EntireSeasons { count: 3, from: july, to: july }
  expect changed(
    d => d.competitions[1].training.entire_seasons = one_day
  ) fails Problem.short_season("Cup", july, july)
}

test "an exemption with an age and no days is refused with the competition's name" {
  half_written = Exemption { born_from: date("2005-01-01"), from_age: 1 }
  expect changed(
    d => d.competitions[0].exemptions.push(half_written)
  ) fails Problem.age_without_days("League", 1)
}

test "a dossier with empty lists and no players is accepted" {
  club = changed(d => {
    d.players.clear()
    for edit competition in d.competitions { competition.list.clear() }
  })

  expect club.reviews().map(review => review.verdict.is_passed()) == [true, true]
}

test "a flawed career is refused with the player's name" {
  expect changed(d => d.players[0].registrations[0].to = none) fails Problem.bad_career(
    "Al",
    :registered_twice("Valley", "Town", date("2022-07-01")),
  )
}

test "a dossier reads back from its JSON" {
  expect json.decode_strict<Dossier>(json.encode(sample_dossier())) == sample_dossier()
}

test "a field that's left out has the default that README.md gives" {
  competition = json.decode_strict<Dossier>(
    `{"club": "Town", "as_of": "2026-09-01", "associations": {}, "players": [], `
      + `"competitions": [{"name": "Cup", "limits": {"places": 2}, "list": [], `
      + `"training": {"associations": ["England"], "to_age": 21, "window": "birthdays", `
      + `"days": 1095, "loans_count_for": "borrower"}, `
      + `"exemptions": [{"born_from": "2005-01-01"}]}]}`
  ).competitions[0]
  expect competition.limits == Limits { places: 2, reserved: 0, reserved_for_club_trained: 0 }
  expect competition.training
    == Definition { ..three_years(), from_age: 0, season_starts: MonthDay { month: 7, day: 1 } }
  expect not competition.training.academy_counts
  expect competition.exemptions
    == [Exemption { born_from: date("2005-01-01"), unbroken_days_at_club: 0, from_age: 0 }]
}
