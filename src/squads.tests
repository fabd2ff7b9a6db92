import ./career { LoanCredit, Registration }
import ./dossiers { Competition, Player }
import ./places { Limits }
import ./samples { changed, date, loaned, month_day, registered, sample_dossier }
import ./standing { Exemption }
import ./training { Definition, EntireSeasons }

test "one squad passes in one competition and fails in another" {
  [league, cup] = Squad.new(sample_dossier()).reviews() else panic("there are two competitions")
  expect league.standings.get("Al")?.label == :association_trained
  expect league.verdict.is_passed() and league.verdict.exempt == ["Bo"]
  expect cup.standings.get("Al")?.label == :not_local
  expect cup.verdict.breaches == [:too_many(:not_local, 2, 1)]
}

// The dates on which Bo would earn a label, if he were signed on 2026-09-01.
fn dates_once_signed(parent: Str, borrower: Str, loans_count_for: LoanCredit) -> List<Date> {
  club = changed(d => {
    d.players[1] = Player {
      name: "Bo",
      born: date("2009-01-01"),
      registrations: [registered(parent, "2026-08-01")],
      loans: [loaned(borrower, "2026-08-01", "2027-05-31")],
    }

    d.competitions[1].training.loans_count_for = loans_count_for
  })

  club.try_signing("Bo")[1].signing.forecast.map(milestone => milestone.on)
}

test "a borrowed player who's signed starts his training at once" {
  expect dates_once_signed("Valley", "Town", :parent) == [date("2029-08-31")]
}

test "a lent player who's brought back starts his training at once" {
  expect dates_once_signed("Town", "Valley", :borrower) == [date("2029-08-31")]
}

test "the widest dates, ages and limits can be reviewed" (
  dates: [Date; 3],
  as_of: Date,
  training: Definition,
  limits: Limits,
  exemptions: List<Exemption>,
) {
  [born, from, to] = dates.sorted() else panic("there are three dates")
  rules = Definition { ..training, associations: ["England"] }
  cup = Competition { name: "Cup", limits, training: rules, exemptions, list: ["Bo"] }
  var dossier = Dossier { ..sample_dossier(), as_of, competitions: [cup] }
  dossier.players[0] = Player {
    name: "Al",
    born,
    registrations: [Registration { club: "Town", from, to }],
  }

  // A drawn slip is refused, and then mended so that the rest is still reviewed.
  for at in 0..dossier.players.size {
    player = dossier.players[at]
    if player.born > as_of {
      expect Squad.new(dossier) fails Problem.not_born_yet(player.name, player.born)
      dossier.players[at].born = as_of
    }
  }

  if rules.entire_seasons is some(rule) and rule.is_too_short() {
    expect Squad.new(dossier) fails Problem.short_season("Cup", rule.from, rule.to)
    dossier.competitions[0].training.entire_seasons = EntireSeasons {
      count: rule.count,
      from: month_day("12-31"),
      to: month_day("12-30"),
    }
  }

  for at, exemption in exemptions {
    if exemption.from_age > 0 and exemption.unbroken_days_at_club == 0 {
      expect Squad.new(dossier) fails Problem.age_without_days("Cup", exemption.from_age)
      dossier.competitions[0].exemptions[at].unbroken_days_at_club = 1
    }
  }

  al = Squad.new(dossier).try_signing("Al")[0].signing
  expect al.club_credit.days <= max(time.days_between(from, as_of), 0)
  expect al.forecast.all(milestone => milestone.on > as_of)
}
