// The club's entry in one competition, and what comes of reviewing it or adding a signing to it.
import ./career { Career }
import ./departures { Listing }
import ./lists { Verdict }
import ./places { Limits }
import ./signings { Outcome }
import ./standing { Assessor, Standing }
import ./training { Label }

pub data Entry { competition: Text, assessor: Assessor, limits: Limits, list: List<Text> }

// `standings` has every player in the dossier, whether or not he's on the list.
pub data Review { competition: Text, standings: Map<Text, Standing>, verdict: Verdict }

pub fn Entry.review(self, careers: Map<Text, Career>) -> Review {
  // A place is given on the strength of the player's own career.
  claim every seat in result.verdict.sheet.seats { @is_label_of(careers, seat.player, seat.label) }
  claim @is_answered_by(result, careers)

  var standings = Map<Text, Standing>()
  for name, player in careers {
    invariant every _, each in standings { @is_label_of(careers, each.player, each.label) }
    invariant every key, each in standings { @is_standing_of(careers, key, each) }
    invariant every key: Text {
      standings.has(key) == (careers.has(key) and not _rest.has(key))
    }

    standings[name] = @assessor.assess(name, player)
  }

  list = @list.map(name => standings.get(name) else panic("every listed name has been checked"))
  Review { competition: @competition, standings, verdict: lists.judge(@limits, list) }
}

spec fn Entry.is_label_of(self, careers: Map<Text, Career>, name: Str, label: Label) -> Bool {
  careers.get(name) is some(player) and @assessor.has_earned(player, label)
}

// Each player has his own standing, and the verdict is on this competition's own list and limits.
pub spec fn Entry.is_answered_by(self, review: Review, careers: Map<Text, Career>) -> Bool {
  review.competition == @competition
    and (every name: Text { review.standings.has(name) == careers.has(name) })
    and (every name, given in review.standings { @is_standing_of(careers, name, given) })
    and @is_judged_in(review)
}

spec fn Entry.is_judged_in(self, review: Review) -> Bool {
  @list.all(name => review.standings.has(name))
    and review.verdict == lists.judge(@limits, @list.map(name => review.standings[name]))
}

spec fn Entry.is_standing_of(self, careers: Map<Text, Career>, name: Str, given: Standing) -> Bool {
  given.player == name and careers.get(name) is some(player) and @assessor.is_true_of(given, player)
}

// Each competition's limits and list, with the standings that its review gives.
pub fn listings(entries: [Entry], reviews: [Review]) -> List<Listing> {
  proved require reviews.size == entries.size
  proved require every at, entry in entries { entry.is_judged_in(reviews[at]) }

  // These are the lists that the verdicts are on.
  claim result.size == reviews.size and every at, listing in result {
    reviews[at].verdict == lists.judge(listing.limits, listing.list)
      and listing.limits == entries[at].limits
      and listing.list == entries[at].list.map(name => reviews[at].standings[name])
  }

  List.filled_by(reviews.size, at => Listing {
    limits: entries[at].limits,
    list: entries[at].list.map(name => reviews[at].standings[name]),
  })
}

// What adding one of the dossier's players to a competition's list would do. `verdict` is on the
// list as it stands, but for his own absence, and `signing` is his standing once he has joined.
pub data Impact { competition: Text, verdict: Verdict, signing: Standing, outcome: Outcome }

pub fn Entry.impact(self, verdict: Verdict, name: Str, player: Career) -> Impact {
  claim @is_impact_of(result, verdict, name, player)

  signing = @assessor.assess(name, player.joining(@assessor.home.club, @assessor.on))
  outcome = signings.outcome(verdict, signing)
  Impact { competition: @competition, verdict: verdict.excusing(name), signing, outcome }
}

pub spec fn Entry.is_impact_of(
  self,
  impact: Impact,
  verdict: Verdict,
  name: Str,
  player: Career,
) -> Bool {
  impact.competition == @competition
    and impact.verdict == verdict.excusing(name)
    and impact.signing.player == name
    and impact.signing.presence is :at_club  // The proofs in signings.stet ask for this.
    and @assessor.is_true_of(impact.signing, player.joining(@assessor.home.club, @assessor.on))
    and impact.outcome == signings.outcome(verdict, impact.signing)
}

// Whether the list would pass with him on it.
pub fn Impact.is_clear(self) -> Bool {
  claim result == (@verdict.breaches.size == 0 and @outcome is not :forces_off(_) | :no_place)

  @verdict.is_passed() and @outcome.has_room()
}
