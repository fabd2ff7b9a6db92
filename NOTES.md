# Notes

## Open questions
The spec is a short brief. These are the choices that an owner is likeliest to want changed.

- **Should an exempt player be able to fill a reserved place?** Here he takes no place, even if he's
  locally trained. That never makes a list fail, but a place that he could have held is reported as
  one that must stay empty.
- **Are "36 months" of training 1,095 days?** Rule books don't say how broken months add up, so a
  competition states its requirement in days, and may give a number of entire seasons as well.
- **Whose is the day of a transfer?** Both dates of a spell are included. Two registrations that
  share a day are refused, and the library doesn't guess.
- **Is one calendar for each competition enough?** Entire seasons are measured between the same two
  dates in every year and at every club, though real fixtures move.
- **On a list that's already over its limits, should `signing` count everyone who has to go?** Here
  it says "One of these must go", and names those who are already without a place on another line.
  They have to go too.
- **Should `signing` be able to try a loan, or a later date?** Here it's always a permanent move on
  the date of the check. `check` judges any other move, once it's recorded.
- **Should input that looks like a slip be refused?** Here these are taken as written:
  - `entire_seasons` from `07-01` to `07-01`, which is one day long. Three of them can make a player
    locally trained in two years.
  - `entire_seasons` that run across `season_starts`, as they do if `from` and `to` are swapped.
  - A player who's born after the date of the check, and so may be exempt.
  - Two names that differ only in inner spaces or invisible characters, which are two players.
  - A dossier with no competitions, for which both commands print nothing and exit with 0.

## Rules that must always hold
1. No day of a player's career is credited to two clubs in the same competition.
2. A player is only credited with days that he has served, inside the competition's age window.
3. A player fills at most one place on a list.
4. A reserved place is never filled by a player who lacks the required training history.
5. A list is passed if it keeps every limit, and only then. Nobody is left without a place when
   moving others around would make room.
6. When we're told that a signing fits, he does. When we're told who could make way, dropping any
   one of them is enough, along with any names that were already wrong or without a place.
7. A young player who stays does qualify on the date that we were given, and not before.

## Other rules that a user would notice
- Someone born on 29 February has his birthday on 1 March in a common year.
- A loan needs an end date, and a registration with another club on each of its days. Loans can't
  overlap, and no spell can start before birth.
- Names have to be spelled exactly as they're declared. Two declared names that differ only in case
  or outer spaces are refused, and so is a field that isn't known.
- A player on loan to the club may be listed. Listing one who's out on loan or at another club on
  the date of the check is a breach, even if he's young enough to be exempt.
- Places are given in the list's order, so the players named last are the first to miss out.
- A list that's too short isn't a breach. Its unfilled reserved places just stay empty.
- "Staying" supposes that the player is at the club from the date of the check on, whatever his
  contract says. A loan that's under way, to or from the club, runs its course first. Later loans
  and transfers are ignored, even a transfer that's due during that loan. Forecasts are of labels,
  and not of exemptions.
- Any loan to another club breaks an exemption's unbroken stay, whoever gets the training credit. A
  stay that was long enough still counts after it has ended.
- A signing is supposed to join on the date of the check, as the club's own player. That ends any
  loan, so a borrowed player is bought and a lent one is brought back, and his forecast starts from
  there. He may already be named on a list, which is a breach for `check` but not for his `signing`.
- If a list is already over its limits, a signing is measured against the players who have places,
  and the breach is reported too.
- The table in `check` has the club's own players and those on loan to it, and nobody else.
