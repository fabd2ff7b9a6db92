# Notes

## Open questions
The spec is a short brief. These are the choices that an owner is likeliest to want changed.

- **Should an exempt player be able to fill a reserved place?** Here he takes no place, even if he's
  locally trained. That never makes a list fail, but a place that he could have held is reported as
  one that must stay empty.
- **Are "36 months" of training 1,095 days?** Rule books don't say how broken months add up, so a
  competition states its requirement in days, and may give a number of entire seasons as well.
- **Whose is the day of a transfer?** Both dates of a spell are included. Two registrations that
  share a day are refused, and the library doesn't guess.
- **Is one calendar for each competition enough?** Entire seasons are measured between the same two
  dates in every year and at every club, though real fixtures move.

## Rules that must always hold
1. No day of a player's career is credited to two clubs in the same competition.
2. A player is only credited with days that he has served, inside the competition's age window.
3. A player fills at most one place on a list.
4. A reserved place is never filled by a player who lacks the required training history.
5. A list is passed if it keeps every limit, and only then. Nobody is left without a place when
   moving others around would make room.
6. When we're told that a signing fits, he does. When we're told who could make way, dropping any
   one of them is enough.
7. A young player who stays does qualify on the date that we were given, and not before.
