# Notes

## Rules that must always hold
1. No day of a player's career is credited to two clubs in the same competition.
2. A player is only credited with days that he has served, inside the competition's age window.
3. A player fills at most one place on a list.
4. A reserved place is never filled by a player who lacks the required training history.
5. A list is passed if it keeps every limit, and only then. Nobody is left without a place when
   moving others around would make room.
6. When we're told that a signing fits, he does. When we're told who could make way, dropping any
   one of them is enough, along with any names that were already wrong or without a place.
7. A young player who stays, and serves the loans that we've booked, qualifies on the date that we
   were given, and not before.
8. Nobody is credited with an entire season that's shorter than 180 days.
9. No two accepted players have names that differ only in case, spacing or invisible characters.
10. A plan gets exactly the verdicts that `check` gives once its moves are recorded.
11. Releasing the suggested players brings every list within its limits, and no fewer of those who
    may leave would. Our own players and those on loan to us may leave, but nobody whom we keep,
    sign or borrow in the plan.
12. Academy time only counts in a competition that says so, never from `as_of` on, and never lets a
    player be listed by itself. That setting changes nothing for a dossier with no academy spells.
13. Entering one academy stay or one loan as several back-to-back spells never changes whether a
    dossier is accepted, or any report.
14. No exemption covers a player who's younger than its `from_age`.

## Other rules that a user would notice
### Dossiers
- A field that isn't known is refused.
- No spell can start before birth. Two registrations can't share a day, even the day of a transfer,
  and nor can two loans. Of several such clashes, the refusal names the first in the file's order.
- A loan needs an end date, and a registration with another club on each of its days.

### Training and exemptions
- Someone born on 29 February has his birthday on 1 March in a common year.
- Training is stated in days, and never in months. Each competition has one calendar, so its entire
  seasons run between the same two dates in every year and at every club.
- An entire season only counts if all of it is in the age window, even if it runs across
  `season_starts`. An empty window is accepted, and makes nobody local.
- Any loan to another club breaks an exemption's unbroken stay, whoever gets the training credit. A
  stay that was long enough still counts after it has ended.
- Forecasts, and what lending costs, are about labels, and not about exemptions.

### Lists and signings
- A player on loan to the club may be listed. Listing one who's out on loan or at another club on
  the date of the check is a breach, even if he's young enough to be exempt.
- An exempt player takes no place, even if he's locally trained. "Must stay empty" counts only those
  who hold one. A list that's too short isn't a breach.
- The table in `check` has the club's own players and those on loan to it, and nobody else.
- A signing may already be named on a list, which is a breach for `check` but not for his `signing`.
- If a list is already over its limits, a signing is measured against the players who have places,
  and the breach is reported too. Those already without a place are named on a separate line.

### Plans
- A plan may sign a player who's already ours, or borrow one who's already on loan to us. A loan may
  end on `as_of` itself, and may run across a renewal. Lending a player to our own club is refused.
- A release also cancels any later registration with us.
- A move's `lists` never takes a player off a list that already names him, and an empty one adds him
  to none. A name may be repeated in `lists` or in `keep`, and `keep` may name any of the players.
- What lending costs is given even for a player who's on no list, or already on loan. A loan that
  brings his date forward gets no line, as when it replaces a longer one that was booked.
