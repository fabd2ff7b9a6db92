# Notes

## Rules that must always hold
1. No day of a player's career is credited to two clubs in the same competition.
2. A player is only credited with days that he has served, inside the competition's age window.
3. A player fills at most one place on a list.
4. A reserved place is never filled by a player who lacks the required training history.
5. A list is passed if it keeps every limit, and only then. Nobody is left without a place when
   moving others around would make room.
6. When we're told that a signing fits, he does. When we're told who could make way, dropping any
   one of them is enough, along with any names that were already wrong or without a place.
7. A young player who stays, and serves the loans that we've booked, qualifies on the date that we
   were given, and not before.
8. Nobody is credited with an entire season that's shorter than 180 days.
9. No two accepted players have names that differ only in case, spacing or invisible characters.
10. A plan gets exactly the verdicts that `check` gives once its moves are recorded.
11. Releasing the suggested players brings every list within its limits, and no fewer of those who
    may leave would.
12. Nobody whom we keep, sign or borrow is suggested to leave.
13. A dossier with no academy spells gets the same answers whether or not academies count.
14. Academy time only counts in a competition that says so, and never from `as_of` on.
15. Academy time alone never lets a player be listed.
16. Entering one academy stay or one loan as several back-to-back spells never changes whether a
    dossier is accepted, or any report.
17. No exemption covers a player who's younger than its `from_age`.

## Other rules that a user would notice
- Someone born on 29 February has his birthday on 1 March in a common year.
- Training is stated in days, and never in months. Each competition has one calendar, so its entire
  seasons run between the same two dates in every year and at every club.
- Two registrations that share a day are refused, even if it's the day of a transfer.
- A loan needs an end date, and a registration with another club on each of its days. Loans can't
  overlap, and no spell can start before birth.
- An academy spell may overlap any registration or loan, and may start after `as_of`. A day that he
  spends at one club under several spells counts once.
- A field that isn't known is refused.
- Case follows Unicode's default rules, even in Turkish names (rule 9). So "Yıldız" and "YILDIZ" are
  two players, and so are "İlkay" and "ilkay".
- A player on loan to the club may be listed. Listing one who's out on loan or at another club on
  the date of the check is a breach, even if he's young enough to be exempt.
- Places are given in the list's order, so the players named last are the first to miss out.
- An exempt player takes no place, even if he's locally trained. "Must stay empty" counts only those
  who hold one.
- A list that's too short isn't a breach. Its unfilled reserved places just stay empty.
- "Staying" supposes that the player is at the club from the date of the check on, whatever his
  contract says. A loan that's under way, to or from the club, runs its course first, along with any
  back-to-back loans to the same club. Transfers are ignored, even one that's due during that loan.
  Any other loan counts for just the days on which the dossier has him registered with us, so one
  that runs past his transfer is cut short there. Forecasts are of labels, and not of exemptions.
- Any loan to another club breaks an exemption's unbroken stay, whoever gets the training credit. A
  stay that was long enough still counts after it has ended.
- A signing is a permanent move on `as_of`, and never a loan or a later move. It ends any loan, and
  cancels any that's booked. So a borrowed player is bought and a lent one is brought back, and his
  forecast starts from there. He may already be named on a list, which is a breach for `check` but
  not for his `signing`.
- If a list is already over its limits, a signing is measured against the players who have places,
  and the breach is reported too. Those already without a place are named on a separate line, and
  have to go as well.
- The table in `check` has the club's own players and those on loan to it, and nobody else.
- A plan may sign a player who's already ours, or borrow one who's already on loan to us. A loan may
  end on `as_of` itself, and may run across a renewal. Lending a player to our own club is refused.
- A release also cancels any later registration with us.
- A move's `lists` never takes a player off a list that already names him, and an empty one adds him
  to none. A name may be repeated in `lists` or in `keep`, and `keep` may name any of the players.
- What lending costs is given even for a player who's on no list, or already on loan. A loan that
  brings his date forward gets no line, as when it replaces a longer one that was booked.
- A player on loan to us may be suggested to leave, like one of our own.
