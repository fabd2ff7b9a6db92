// Compares the reviews and signings of a whole dossier with a slow model. Standings come from the
// day-by-day diary in model.tests, and places from a search of every arrangement.
import ./drawn { Cup, Sketch, drawn_sketch, names }
import ./lists { Breach, Verdict }
import ./model
import ./places { Place }
import ./samples { can_all_be_seated }
import ./signings { Outcome }
import ./squads { Squad }
import ./standing { Standing }
import ./training { Label }

// What the model makes of a list.
data Ruling {
  seated: List<Standing> = [],
  exempt: List<Standing> = [],
  left_out: List<Standing> = [],
  name_breaches: List<Breach> = [],
}

fn Ruling.is_passed(self) -> Bool { @left_out.is_empty() and @name_breaches.is_empty() }

fn names_of(players: [Standing]) -> List<Text> { players.map(each => each.player) }

fn labels_of(players: [Standing]) -> List<Label> { players.map(each => each.label) }

fn Cup.can_seat(self, players: [Standing]) -> Bool {
  can_all_be_seated(labels_of(players), @club, @local, @open)
}

fn Cup.ruling(self, standings: [Standing]) -> Ruling {
  var ruling = Ruling {}
  for at, position in @list {
    named = standings[position]
    repeats = @list[..at].count(earlier => earlier == position)
    if repeats == 1 { ruling.name_breaches.push(:named_twice(named.player)) }
    if repeats > 0 { continue }
    if named.presence is not :at_club {
      ruling.name_breaches.push(:not_at_club(named.player))
    } else if named.is_exempt {
      ruling.exempt.push(named)
    } else if @can_seat(ruling.seated + [named]) {
      ruling.seated.push(named)
    } else {
      ruling.left_out.push(named)
    }
  }

  ruling
}

fn Cup.breaches(self, ruling: Ruling) -> List<Breach> {
  labels = labels_of(ruling.seated + ruling.left_out)
  not_own = labels.count(label => label is not :club_trained)
  not_local = labels.count(label => label is :not_local)
  all_places = @club + @local + @open

  var breaches = copy ruling.name_breaches
  if labels.size > all_places { breaches.push(:too_many(:everyone, labels.size, all_places)) }
  if @club > 0 and not_own > @local + @open {
    breaches.push(:too_many(:not_club_trained, not_own, @local + @open))
  }

  if @local > 0 and not_local > @open { breaches.push(:too_many(:not_local, not_local, @open)) }
  breaches
}

// The reserved places that are left over when as many as possible are filled.
fn Cup.empty_reserved(self, players: [Standing]) -> Int {
  var holders = List<Label>()
  for label in labels_of(players) {
    if can_all_be_seated(holders + [label], @club, @local, 0) { holders.push(label) }
  }

  @club + @local - holders.size
}

fn expect_verdict(verdict: Verdict, cup: Cup, ruling: Ruling) {
  expect verdict.sheet.seats.map(seat => seat.player) == names_of(ruling.seated)
  expect verdict.sheet.seats.map(seat => seat.label) == labels_of(ruling.seated)
  expect verdict.sheet.empty_reserved() == cup.empty_reserved(ruling.seated + ruling.left_out)
  expect verdict.exempt == names_of(ruling.exempt)
  expect verdict.without_place == names_of(ruling.left_out)
  expect verdict.breaches == cup.breaches(ruling)
  expect verdict.is_passed() == ruling.is_passed()
}

// The narrowest kind of place of which one more is filled once he's added.
fn Cup.place_for(self, seated: [Standing], signing: Standing) -> Place {
  own = seated.count(each => each.label is :club_trained)
  if signing.label is :club_trained and own < @club { return :club }
  if @empty_reserved(seated + [signing]) < @empty_reserved(seated) { :local } else { :open }
}

fn Cup.outcome(self, ruling: Ruling, signing: Standing) -> Outcome {
  if names_of(ruling.seated + ruling.exempt).has(signing.player) { return :already_listed }
  if signing.is_exempt { return :exempt }
  if @can_seat(ruling.seated + [signing]) { return :fits(@place_for(ruling.seated, signing)) }
  leavers = ruling.seated.filter(leaver => {
    @can_seat(ruling.seated.filter(each => each != leaver) + [signing])
  })

  if leavers.is_empty() { :no_place } else { :forces_off(names_of(leavers)) }
}

test "a dossier's reviews and signings are the model's" (_run: Int) {
  sketch = drawn_sketch()
  Sketch { histories, cups, as_of } = sketch
  club = Squad.new(sketch.dossier())
  reviews = club.reviews()
  impacts = names.map(name => club.try_signing(name))
  expect reviews.size == cups.size and impacts.all(each => each.size == cups.size)

  for at, cup in cups {
    standings =
      List.filled_by(names.size, i => model.modeled(names[i], histories[i], cup.rules, as_of))
    ruling = cup.ruling(standings)
    expect reviews[at].competition == cup.name
    expect reviews[at].standings.keys() == names and reviews[at].standings.values() == standings
    expect_verdict(reviews[at].verdict, cup, ruling)

    for position, name in names {
      signing = model.modeled_signing(name, histories[position], cup.rules, as_of)
      others = ruling.name_breaches.filter(breach => breach != :not_at_club(name))
      once_joined = Ruling { ..ruling, name_breaches: others }
      impact = impacts[position][at]
      outcome = cup.outcome(ruling, signing)
      expect impact.competition == cup.name and impact.signing == signing
      expect_verdict(impact.verdict, cup, once_joined)
      expect impact.outcome == outcome
      expect impact.is_clear()
        == (once_joined.is_passed() and outcome is not :forces_off(_) | :no_place)
    }
  }
}
