import ./career { Loan, Registration }
import ./samples { date, day, loaned, registered, three_years, town }

fn standing_of(
  born: Str,
  registrations: [Registration],
  loans: [Loan] = [],
  exemptions: [Exemption] = [],
) -> Standing {
  assessor = Assessor { training: three_years(), exemptions, home: town(), on: day("2026-09-01") }
  assessor.assess("Sam", Career.new(date(born), registrations, loans))
}

fn under_21() -> Exemption { Exemption { born_from: date("2005-01-01") } }

fn list_b() -> Exemption {
  Exemption { ..under_21(), unbroken_days_at_club: 730, from_age: 15 }
}

test "a standing has the label, the days behind it and the forecast" {
  spells = [registered("City", "2021-09-01", "2025-08-31"), registered("Town", "2025-09-01")]
  expect standing_of("2008-01-01", spells) == Standing {
    player: "Sam",
    presence: :at_club,
    label: :association_trained,
    is_exempt: false,
    club_credit: Credit { days: 365, seasons: 0 },
    local_credit: Credit { days: 1339, seasons: 0 },
    forecast: [Milestone { label: :club_trained, on: date("2028-08-31") }],
  }
}

test "an age exemption begins with its date of birth" {
  expect standing_of("2005-01-01", [], exemptions: [under_21()]).is_exempt
  expect not standing_of("2004-12-31", [], exemptions: [under_21()]).is_exempt
}

test "an exemption may ask for an unbroken stay since an age" {
  two_years = [registered("Town", "2024-09-01")]
  away = [loaned("City", "2025-09-01", "2025-09-30")]
  expect standing_of("2006-01-01", two_years, [], [list_b()]).is_exempt
  expect not standing_of("2006-01-01", [registered("Town", "2024-09-02")], [], [list_b()]).is_exempt
  expect not standing_of("2009-09-02", two_years, [], [list_b()]).is_exempt
  expect not standing_of("2006-01-01", [registered("Town", "2024-01-01")], away, [
    list_b(),
  ]).is_exempt
  expect standing_of("2006-01-01", [registered("Town", "2023-01-01")], away, [list_b()]).is_exempt
}

test "any one exemption is enough" {
  expect standing_of("2006-01-01", [], exemptions: [list_b(), under_21()]).is_exempt
}

test "a player is at the club that he's playing for" {
  ours = [registered("Town", "2024-01-01")]
  theirs = [registered("City", "2024-01-01")]
  expect standing_of("2000-01-01", ours, [loaned("City", "2026-09-01", "2026-09-01")]).presence
    == :out_on_loan
  expect standing_of("2000-01-01", theirs, [loaned("Town", "2026-09-01", "2026-09-01")]).presence
    == :at_club
  expect standing_of("2000-01-01", theirs).presence == :elsewhere
}
