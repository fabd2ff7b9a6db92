// How one competition sees one player on one day.
import time { Date }
import ./calendar { Age, Day, Span }
import ./career { Career }
import ./places { Count }
import ./training { Credit, Definition, Home, Label, Milestone }

// Lets a player who was born on or after a date play without a place. It may also ask that he has
// played for the club for some days in a row, at any time since turning `from_age`.
pub data Exemption { born_from: Date, unbroken_days_at_club: Count = 0, from_age: Age = 0 }

// The age only says when a stay may begin, so with no days it would keep nobody out.
pub fn Exemption.has_age_without_days(self) -> Bool {
  claim result or @waits_for_age()

  @from_age > 0 and @unbroken_days_at_club == 0
}

internal fn Exemption.covers(self, player: Career, club: Str, on: Day) -> Bool {
  claim result == @is_met_by(player, club, on)

  since = Span { start: calendar.birthday(player.born, @from_age), end: on }
  player.born >= @born_from and player.longest_run(since, club) >= @unbroken_days_at_club
}

spec fn Exemption.is_met_by(self, player: Career, club: Str, on: Day) -> Bool {
  if player.born < @born_from { return false }
  since = Span { start: calendar.birthday(player.born, @from_age), end: on }
  @unbroken_days_at_club == 0 or player.has_run(since, club, @unbroken_days_at_club)
}

// Whether it lets nobody in between his birth and the day that he turns `from_age`.
pub spec fn Exemption.waits_for_age(self) -> Bool {
  opaque

  every player: Career {
    every club: Text {
      every on in player.born.day_number()..calendar.birthday(player.born, @from_age) {
        not @is_met_by(player, club, on)
      }
    }
  }
}

// A player who's on loan to the club is `at_club`.
pub type Presence = at_club | out_on_loan | elsewhere

fn presence(player: Career, club: Str, on: Day) -> Presence {
  if player.playing_for(on) == club { return :at_club }
  if player.registered_with(on) == club { :out_on_loan } else { :elsewhere }
}

pub data Standing {
  player: Text,
  presence: Presence,
  label: Label,
  is_exempt: Bool,
  club_credit: Credit,
  local_credit: Credit,  // This includes his time at the club.
  forecast: List<Milestone>,
}

// One competition's rules about players, as they apply to one club on one day.
pub data Assessor {
  training: Definition,
  exemptions: List<Exemption>,
  home: Home,
  on: time.DayNumber,
}

pub fn Assessor.assess(self, name: Str, player: Career) -> Standing {
  claim result.player == name
  claim @has_earned(player, result.label)
  claim @is_true_of(result, player)

  // Academy time alone never puts him in the table, or lets him be listed.
  claim result.presence is :elsewhere
    or player.registrations.any(spell => spell.club == @home.club and spell.span.has(@on))
    or player.loans.any(spell => spell.club == @home.club and spell.span.has(@on))

  Standing {
    player: name,
    presence: presence(player, @home.club, @on),
    label: @training.label(player, @home, @on),
    is_exempt: @exemptions.any(exemption => exemption.covers(player, @home.club, @on)),
    club_credit: @training.credit(player, [@home.club], @on),
    local_credit: @training.credit(player, @home.local_clubs, @on),
    forecast: @training.forecast(player, @home, @on),
  }
}

// Whether all that a standing says, apart from the name, follows from this career.
pub spec fn Assessor.is_true_of(self, standing: Standing, player: Career) -> Bool {
  opaque

  is_playing = player.playing_for(@on) == @home.club
  is_registered = player.registered_with(@on) == @home.club
  @has_earned(player, standing.label)
    and (standing.presence is :at_club) == is_playing
    and (standing.presence is :out_on_loan) == (is_registered and not is_playing)
    and standing.is_exempt == @exemptions.any(each => each.is_met_by(player, @home.club, @on))
    and standing.club_credit == @training.credit(player, [@home.club], @on)
    and standing.local_credit == @training.credit(player, @home.local_clubs, @on)
    and @training.foretells(standing.forecast, player.staying_at(@home.club, @on), @home, @on)
}

pub spec fn Assessor.has_earned(self, player: Career, label: Label) -> Bool {
  at_club = @training.is_trained_at(player, [@home.club], @on)
  at_local_clubs = @training.is_trained_at(player, @home.local_clubs, @on)
  match label {
    :club_trained => at_club
    :association_trained => at_local_clubs and not at_club
    :not_local => not at_local_clubs and not at_club
  }
}
