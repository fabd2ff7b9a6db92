// Puts reviews, signings and plans into words.
import printf
import unicode
import ./departures { Departures }
import ./entries { Impact, Review }
import ./lending { LendingCost }
import ./lists { Breach, Verdict }
import ./places { Place }
import ./signings { Outcome }
import ./squads { Appraisal }
import ./standing { Standing }
import ./training { Credit, Milestone }

pub fn of_reviews(reviews: [Review]) -> Text { reviews.map(review => of_review(review)).join("\n") }

fn of_review(review: Review) -> Text {
  verdict = review.verdict
  players = review.standings.values().filter(each => each.presence is not :elsewhere)
  details = verdict.breaches.map(breach => "Breach: {describe_breach(breach)}.")
    + place_lines(verdict)
    + players.flat_map(each => each.forecast.map(milestone => forecast_line(each, milestone)))
    + [""]
    + player_table(players, verdict)
  section(
    "{review.competition}: {if verdict.is_passed() { "passes" } else { "in breach" }}",
    details,
  )
}

pub fn of_impact(impact: Impact) -> Text {
  signing = impact.signing
  var details: List<Text> = ["He is {signing.label.title}."]
  if impact.outcome is :forces_off(one_of) {
    details.push("One of these must go: {one_of.join(", ")}.")
  }

  for milestone in signing.forecast { details.push(forecast_line(signing, milestone)) }
  for breach in impact.verdict.breaches {
    details.push("Already in breach: {describe_breach(breach)}.")
  }

  if not impact.verdict.without_place.is_empty() {
    details.push("Already without a place: {impact.verdict.without_place.join(", ")}.")
  }

  section("{impact.competition}: {signing.player} {describe_outcome(impact.outcome)}", details)
}

fn describe_outcome(outcome: Outcome) -> Text {
  match outcome {
    :already_listed => "is already on the list"
    :exempt => "is exempt, and needs no place"
    :fits(place) => "fits, in a place that's {describe_place(place)}"
    :forces_off(_) => "would force someone off"
    :no_place => "can't be listed, since there's no place that he may fill"
  }
}

pub fn of_appraisal(appraisal: Appraisal) -> Text {
  heading = if appraisal.is_clear() { "Plan: clear" } else { "Plan: in breach" }
  details =
    appraisal.lending_costs.map(cost => cost_line(cost)) + departure_lines(appraisal.departures)
  of_reviews(appraisal.reviews) + "\n" + section(heading, details)
}

fn cost_line(cost: LendingCost) -> Text {
  goal = cost.goal.title
  from = cost.from else return "{cost.competition}: {cost.player} no longer becomes {goal}."
  "{cost.competition}: {cost.player} is {goal} from {from} instead of {cost.instead_of}."
}

fn departure_lines(answer: Departures) -> List<Text> {
  match answer {
    :not_needed => []
    :fewest(such_as, could_be_among) => [
      "Fewest to leave: {such_as.size}, such as {such_as.join(", ")}.",
      "Could be among them: {could_be_among.join(", ")}.",
    ]
    :too_many => ["More than {departures.max_leavers} would have to leave."]
    :not_enough => ["No departures would be enough."]
  }
}

// Names come from a file, so they mustn't be able to add lines or control the terminal.
fn section(heading: Str, details: [Text]) -> Text {
  var text = printf.replace_control_chars(heading) + "\n"
  for line in details {
    if not line.is_empty() { text.add("  {printf.replace_control_chars(line)}") }
    text.add("\n")
  }

  text
}

fn describe_breach(breach: Breach) -> Text {
  match breach {
    :named_twice(player) => "{player} is named more than once"
    :not_at_club(player) => "{player} isn't playing for the club"
    :too_many(quota, named, allowed) =>
      "too many {quota.title} ({named}, and the limit is {allowed})"
  }
}

fn place_lines(verdict: Verdict) -> List<Text> {
  sheet = verdict.sheet
  var lines = List<Text>()
  if not verdict.without_place.is_empty() {
    lines.push("Left without a place: {verdict.without_place.join(", ")}.")
  }

  lines.push(
    "Places: {sheet.seats.size} of {sheet.limits.places} filled, and {sheet.free(:open)} free for anyone."
  )
  if sheet.empty_reserved() > 0 {
    kinds = [Place.club, Place.local].filter(place => sheet.free(place) > 0)
    parts = kinds.map(place => "{sheet.free(place)} {describe_place(place)}")
    lines.push("Must stay empty: {sheet.empty_reserved()} ({parts.join(", ")}).")
  }

  lines
}

table describe_place(place: Place) -> Str {
  :club  => "reserved for club-trained"
  :local => "reserved for locally trained"
  :open  => "open"
}

fn forecast_line(standing: Standing, milestone: Milestone) -> Text {
  "By staying, {standing.player} is {milestone.label.title} from {milestone.on}."
}

fn player_table(players: [Standing], verdict: Verdict) -> List<Text> {
  var rows: List<List<Text>> = [["Player", "Label", "At the club", "At local clubs", "Place"]]
  for each in players {
    rows.push([
      each.player,
      each.label.title,
      describe_credit(each.club_credit),
      describe_credit(each.local_credit),
      describe_position(each, verdict),
    ])
  }

  unicode.format_table(rows, []).lines().map(line => "{line}")
}

fn describe_credit(credit: Credit) -> Text {
  days = credit.days.with_noun("day", "days")
  if credit.seasons == 0 { days } else { "{days}, {credit.seasons.with_noun("season", "seasons")}" }
}

fn describe_position(standing: Standing, verdict: Verdict) -> Text {
  if verdict.sheet.seats.first_where(seat => seat.player == standing.player) is some(seat) {
    return describe_place(seat.place)
  }

  if verdict.without_place.has(standing.player) { return "NO PLACE" }
  if verdict.exempt.has(standing.player) { return "exempt" }
  if standing.presence is :out_on_loan { return "out on loan" }
  if standing.is_exempt { "not listed, exempt" } else { "not listed" }
}
