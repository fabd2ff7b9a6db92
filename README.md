# Squad Registration Check

A library, and a small command, that works out which footballers count as locally trained and tests
one squad against the rules of several competitions. It reports breaches, places that must stay
empty, young players who will qualify by staying, whether a signing would force someone off, and
what would come of a whole transfer plan.

## The command
Build it with `stet build`, and then:

    tmp/main check examples/northbridge.json
    tmp/main signing examples/northbridge.json "Nuno Faria"
    tmp/main plan examples/northbridge.json examples/summer.json

`check` begins each competition like this, and goes on to a table of the players, with their labels,
credited time and places. [test/check.out](test/check.out) has all of it.

    European Cup: in breach
      Breach: too many players who aren't locally trained (5, and the limit is 4).
      Left without a place: Théo Marchal.
      Places: 6 of 8 filled, and 0 free for anyone.
      Must stay empty: 2 (1 reserved for club-trained, 1 reserved for locally trained).
      By staying, Kai Mensah is club-trained from 2027-05-26.

"By staying" allows for the loans that are booked for our own players, and ignores any transfer.

`signing` tries one more of the file's players on each list:

    European Cup: Nuno Faria would force someone off
      He is not locally trained.
      One of these must go: Josh Okafor, Owen Pryce, Rui Matos, Luc Perrin.
      Already in breach: too many players who aren't locally trained (5, and the limit is 4).
      Already without a place: Théo Marchal.

`plan` prints what `check` would once all of a plan's moves are made, and then its own verdict, what
its loans cost in training, and who else must leave. No file is changed.

    Plan: in breach
      European Cup: Kai Mensah is club-trained from 2027-12-01 instead of 2027-05-26.
      Fewest to leave: 1, such as Théo Marchal.
      Could be among them: Owen Pryce, Luc Perrin, Théo Marchal.

The exit code is 0 if every list passes (and, for `signing`, has room for him), 1 if not, 2 if the
input is refused and 3 if the output is lost.

## The dossier
The input is one JSON file. [examples/northbridge.json](examples/northbridge.json) is a small one,
with made-up competitions. No real competition's rules are built in. A field with `?` is optional.

| Field | Meaning |
|-|-|
| `club`, `as_of` | Whose squad it is, and the date of the check. Only earlier days are credited. |
| `associations` | The clubs in each association. Every club in the file has to be here. |
| `players` | `name`, `born`, `registrations`, `loans`? and `academy`?, for the squad and any possible signings. There may be none. A birth after `as_of` is refused. A spell has `club`, `from` and `to`, and includes both dates. A registration may leave out `to`. |
| `competitions` | `name`, `limits`, `training`, `exemptions`? and `list`, which is the proposed names and may be empty. A dossier with no competitions is refused. |

A name has to be used exactly as it's declared. Two players, clubs, associations or competitions are
refused as declared twice if their names differ only in case, white space, control characters or
invisible characters (Unicode's default ignorable ones). A name with nothing else in it is refused
as blank. Accents tell names apart, though it doesn't matter whether an accented letter is typed as
one character or two. **No other duplicate is detected**, so "Théo Marchal", "Theo Marchal" and
"T. Marchal" are three players, and a look-alike letter from another alphabet makes a fourth. Case
follows Unicode's default rules, so the Turkish `ı` and `İ` both differ from `i` and `I`.

| In `limits` | Meaning |
|-|-|
| `places` | The size of a full list, such as 25. |
| `reserved`? | How many of those are for locally trained players, such as 8. |
| `reserved_for_club_trained`? | How many of the reserved places are for club-trained players alone, such as 4. |

A player is *club-trained* if he has enough training at the club itself. Failing that, he's
*association-trained* if he has enough at all local clubs together. Both are *locally trained*.

| In `training` | Meaning |
|-|-|
| `associations` | The associations whose clubs are local. The club's own has to be one. |
| `from_age`?, `to_age` | The age window. It starts at birth by default. |
| `window` | `birthdays` runs from the first birthday to the day before the second. `seasons` takes in the whole season of each. |
| `season_starts`? | When one season gives way to the next. The default is `07-01`. |
| `days` | How many days in the window are enough. They needn't be in a row. |
| `entire_seasons`? | Another way to qualify: `count` seasons in the window with every day credited, `from` one date `to` another, such as `08-15` and `05-25`. A season shorter than 180 days is refused, counting both dates and never 29 February. It may run across `season_starts`. |
| `loans_count_for` | Whether a day on loan goes to the `parent` or the `borrower`. |
| `academy_counts`? | Whether a day in a club's academy is a day of training at that club. The default is `false`. |

A player's `academy` has his spells in clubs' academies, in any order. Like any spell, one is refused
if its club is unknown, or if it ends before it starts or starts before his birth, even if no
competition counts it. Its days from `as_of` on are ignored, even in a forecast. Being in the club's
academy doesn't make him its player. It doesn't put him in the table, let him be listed, lent or
released, or add to an exemption's unbroken stay.

No day goes to two clubs, so **an academy only gets the days on which he's registered with no club**.
A registration or a loan keeps its day, even at a club that isn't local. And **a player can't be in
two clubs' academies on the same day**. Such a dossier is refused, with his name, both clubs and a
day that they share, even if no competition would count that day. One club's spells may overlap.

A player who meets any one of the `exemptions` needs no place.

| In an exemption | Meaning |
|-|-|
| `born_from` | He was born on or after this date. |
| `unbroken_days_at_club`?, `from_age`? | He has also played for the club for this many days in a row, since turning that age. A `from_age` above 0 is refused if the days are missing or 0. |

## The plan
A plan is a JSON file like [examples/summer.json](examples/summer.json). It has `moves`, which may be
empty, and `keep`?, which names players who won't be let go. Each move has a `player` and a `move`.
It takes effect on `as_of`, and ends or cancels his loans from that day on.

| `move` | Other fields | Meaning |
|-|-|-|
| `sign` | `lists`? | He becomes the club's own, as in `signing`. |
| `borrow` | `to`, `lists`? | He's on loan to the club through `to`. He must be registered with another club on each of those days. |
| `lend` | `club`, `to` | He's on loan to that other club through `to`. He must be registered with ours on each of those days. |
| `release` | | He leaves for good. He must be the club's own, or on loan to it, on `as_of`. |

Anyone lent or released comes off every list. Anyone signed or borrowed goes on the end of each list
that doesn't name him, in the plan's order, or just of those in his `lists`. A plan is refused for
an unknown name, two moves for one player, lending or releasing someone in `keep`, a loan that ends
before `as_of`, a move that fails its condition, or a field that's missing or doesn't belong.

A loan's cost is measured against the forecast that `check` gives without the plan. In each
competition, a lent player gets up to two lines, in this order, each with the later date or saying
that he no longer gets there:
- If he was due to be association-trained, one for the first date on which he'd have either label,
  such as `Cup: Gus is locally trained from 2027-10-31 instead of 2027-07-01.`
- If he was due to be club-trained, one for that, such as `Cup: Al no longer becomes club-trained.`

If a list is over a limit, `plan` finds the smallest sets of players whose release would bring every
list within its limits at once, using nobody who's in `keep` or has a move. Of equal sets, it shows
the one whose last player comes latest in `players`, then whose next-to-last does, and so on. "Could
be among them" has everyone who's in any of those sets. It says so instead if no departures would be
enough, or if more than 10 would have to leave. Repeated or absent names stay breaches, and don't
affect this.

## The library
Add this folder to your project with `stet add DIR club/squad`. [squad.stet](squad.stet) has all the
names that you can import. Build a `Dossier`, or read one from JSON, and `Squad.new` checks it.
`reviews()`, `try_signing(name)` and `try_plan(plan)` return plain data. Build a `Plan`, or read one
with `Plan.from_json`. Each `LendingCost` has a `goal`, either `locally_trained` or `club_trained`.
None of it reads a file or the clock.

```stet
import json
import club/squad { Dossier, Squad }

// The competitions in which signing this player would cost another his place.
fn costly_competitions(dossier_json: Str, player: Str) -> List<Text> {
  club = Squad.new(json.decode_strict<Dossier>(dossier_json))
  impacts = club.try_signing(player)
  impacts.filter(impact => impact.outcome is :forces_off(_)).map(impact => impact.competition)
}
```

## What's proved, and what's only tested
`Squad.new`, `reviews` and `try_signing` are proved to end, and never to panic, given enough memory.
So is `try_plan`, given enough stack for a search that's ten players deep. The rules below are
proved too, and what's only tested follows them. The proofs trust the claims of the standard
library's sort. The numbers point to the rules in [NOTES.md](NOTES.md).

- **Dossiers (8, 9).** `Squad.new` accepts a dossier exactly when it has a competition, every name
  in it is declared once and isn't blank, each competition counts the club itself as local and has
  no entire season shorter than 180 days in any year, no exemption has a `from_age` without days,
  nobody is born after `as_of`, and no career contradicts itself, as by a day in two clubs'
  academies. Each competition is judged on its own list and rules, on `as_of`, and each player on
  his own records.
- **Days (1).** No day is credited to two clubs in the same competition. A day goes to the club
  whose registration covers it, or to the borrower where the competition says so. If the player is
  registered nowhere and the competition counts academies, it goes to the academy that he was in.
- **Academies (13, 14, 15).** Where academies don't count, a player's academy spells make no
  difference to his days or his seasons. Where they do, no club loses a day that a registration or a
  loan gave it, and a club only gains days that he spent in its academy. No academy gets a day from
  `as_of` on, even in a forecast, and no signing or move changes his academy spells. Only a
  registration or a loan makes him the club's player, or adds to an unbroken stay.
- **Training (2).** The age window has exactly the dates that `window` describes, and none before
  the player's birth. His credited days, and his entire seasons, are exactly those that he has served
  in that window before `as_of`.
- **Labels (4, 17).** A player has a label exactly when he has enough days or enough entire seasons
  for it. He's exempt exactly when he's young enough for an exemption, and has had the unbroken stay
  that it asks. No exemption covers him before he reaches its `from_age`.
- **Places (3, 4).** A player fills at most one place on a list, and a reserved place is only filled
  by a player whose own career earns the label for it. The places that must stay empty are the
  reserved ones that those who hold a place can't fill.
- **Lists (5).** A list passes exactly when its players are all at the club, are each named once and
  keep within the limits. Whether or not it passes, each player who needs a place gets one, in the
  list's order, unless no arrangement has room for him beside those who hold places. The rest are
  named as left without one. The breaches are exactly the repeated names, the absent players and the
  broken limits, except that a limit on a kind of player is only cited if some places are reserved
  against that kind. No breach is given twice.
- **Signings (6).** A signing is assessed on his own past, and as the club's own player from `as_of`
  on. A new player is said to have room exactly when the list would pass with him on it, and he's
  offered the most restricted free place that he may fill. If he has no room, dropping any one of
  those who are named to make way is enough, and dropping any other one isn't. On a list that's
  already in breach, this supposes that its repeats, its absent players and those who have no place
  are struck off first.
- **Forecasts (7).** A forecast has exactly the dates on which a player's label would change if he
  stayed, soonest first, up to the end of the year 9999. "Staying" leaves his past as it was. A loan
  to or from the club that's under way goes on for as long as he's lent to that borrower without a
  break. On any day when the dossier has him registered with the club and lent out, he's on that
  loan. On every other day from `as_of` on he's at the club, so later transfers are ignored.
- **Plans (10).** `try_plan` accepts a plan exactly when its names are declared, nobody has two
  moves, nobody in `keep` is lent or released, no loan ends before `as_of`, and each move meets its
  condition. It judges the squad with just these changes: each moved player's days from `as_of` on
  are as his move says, and the lists lose and gain names as described under "The plan".
- **Who must leave (11, 12).** A plan says who must leave exactly when a list is over a limit.
  Taking the suggested players off every list brings all within their limits, and no fewer of those
  who may leave would. Nobody who's in `keep` or has a move is suggested, or named in "Could be among
  them". "No departures would be enough" is said exactly when it wouldn't be enough for everyone to
  leave who may, and "More than 10" exactly when that would be enough but no ten would.
- **Exit codes.** The answer of `check` or `plan` is clear exactly when no list has a breach. That
  of `signing` is clear exactly when each list has room for the player, and no breach but his own
  absence. A command exits with 0 for a clear answer and 1 for any other. If writing the answer or
  the help fails, it exits with 3.

The proofs start at a `Dossier` and a `Plan`, and end at the data that the library returns and the
exit code. These are only tested, by example unless a model covers them:
- Reading the arguments, the files and their JSON, with the defaults of optional fields, and `run`,
  which passes them to the command and hands back its answer.
- Which spellings count as the same name, or as blank (9). The test of what's ignored tries every
  character, and whole names are drawn.
- That a plan gets the same answers as a dossier that's edited to match it (10).
- That a dossier with no academy spells gets the same whole report whether or not academies count
  (13). It's proved that each day goes to the same club.
- That entering an academy stay or a loan as back-to-back spells changes no answer (16).
- Which reason a refused dossier or plan is given.
- What a plan's loans cost in training.
- Which of several smallest sets of leavers is shown, that "Could be among them" has exactly those
  who are in one, and the order of the names in both.
- The printed report, and the help's text.
- The order of the players in the table, and of the breaches.

The ranges of the numbers in a dossier, such as that no more places are reserved than there are, are
checked at run time. A file that breaks one is refused, but a library user's code that builds such a
value panics.

Each player's results are compared with a model that goes one day at a time, on randomly drawn
careers and rules. The reviews and signings of whole drawn dossiers are compared with that model and
a search of every arrangement of places. Each signing is also compared with a check of the dossier
in which his transfer is recorded. So is each drawn plan, and its departures with a check of every
set of releases. Drawn dossiers are also compared with and without their academy spells, and with
their stays and loans in pieces. Forecasts are compared with checks on the dates that they give.

Speed is only tested. The largest test has 5,000 players on four lists, and each command takes about
a second on it. Another has an attendance register, with 1,173 academy spells for each of 100 boys,
which takes less. Ten drawn boys with thousands of spells of every kind take up to two seconds.

How long it takes to find who must leave is only measured. With sixty players on four lists and ten
to leave, it usually takes a few hundredths of a second, and took a quarter of a second on the worst
squads that a search for slow ones found. With 5,000 players who are as evenly matched, it has taken
up to 12 seconds. More lists can take much longer.
