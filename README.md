# Squad Registration Check

Many football competitions reserve places on a squad list for locally trained players, and each has
its own idea of who counts. This library, with its small command, works that out from the players'
youth careers, and tests one club's lists against the rules of several competitions. It also tells
the club's analysts whether a signing would force someone off, and what would come of a whole
transfer plan. No real competition's rules are built in, so you supply them.

## A first check
You describe the club, its players and the competitions in a file called a *dossier*. This is all of
[examples/town.json](examples/town.json). The Cup allows three players, and reserves two of those
places for players who had 1,095 days at English clubs between the ages of 15 and 21.

```json
{
  "club": "Town",
  "as_of": "2026-09-01",
  "associations": {"England": ["Town"], "Portugal": ["Porto"]},
  "players": [
    {"name": "Al", "born": "2000-01-01",
     "registrations": [{"club": "Town", "from": "2014-07-01"}]},
    {"name": "Bo", "born": "2007-01-01",
     "registrations": [{"club": "Town", "from": "2024-07-01"}]},
    {"name": "Cy", "born": "2000-01-01",
     "registrations": [{"club": "Porto", "from": "2014-07-01", "to": "2022-06-30"},
                       {"club": "Town", "from": "2022-07-01"}]}
  ],
  "competitions": [
    {"name": "Cup",
     "limits": {"places": 3, "reserved": 2},
     "training": {"associations": ["England"], "from_age": 15, "to_age": 21,
                  "window": "birthdays", "days": 1095, "loans_count_for": "borrower"},
     "list": ["Al", "Bo", "Cy"]}
  ]
}
```

Build the command with `stet build`, and then check the dossier:

    tmp/main check examples/town.json

It prints this:

```text
Cup: in breach
  Breach: too many players who aren't locally trained (2, and the limit is 1).
  Left without a place: Cy.
  Places: 2 of 3 filled, and 0 free for anyone.
  Must stay empty: 1 (1 reserved for locally trained).
  By staying, Bo is club-trained from 2027-07-01.

  Player  Label                At the club  At local clubs  Place
  Al      club-trained         2,192 days   2,192 days      reserved for locally trained
  Bo      not locally trained  792 days     792 days        open
  Cy      not locally trained  0 days       0 days          NO PLACE
```

Only Al has had the training, so Bo and Cy both need the one open place, and Bo is named first. The
other reserved place has to stay empty, though Bo could fill it next July.

## Trying a signing or a plan
These use [examples/northbridge.json](examples/northbridge.json), which is a larger dossier with two
competitions. Neither command changes a file.

    tmp/main signing examples/northbridge.json "Nuno Faria"
    tmp/main plan examples/northbridge.json examples/summer.json

`signing` tries one more of the dossier's players on each list, and says whether he fits or who
would have to make way. [test/signing.out](test/signing.out) has what it prints.

`plan` makes several moves together. It prints what `check` would once they're made, and then its
own verdict, what its loans cost in training, and who else must leave. [test/plan.out](test/plan.out)
has what it prints.

The exit code is 0 if every list passes (and, for `signing`, has room for him), 1 if not, 2 if the
input is refused and 3 if the output is lost.

## Reading a report
A list is in breach if it repeats a name, names someone who isn't playing for the club, or is over a
limit. Each breach is given once, and a limit on a kind of player is only cited if some places are
reserved against that kind. Places are given in the list's order, so the players named last are the
first to miss out. Each player, or signing, gets the most restricted free place that he may fill.

"By staying" is a forecast of the dates on which a player's label would change, soonest first, up to
the end of the year 9999. It supposes that he's at the club from `as_of` on, whatever his contract
says, and so it ignores transfers. It does allow for two kinds of loan:
- A loan that's under way, to or from the club, runs its course first, along with any back-to-back
  loans to the same club. That's so even if a transfer is due during it.
- Any other loan counts for just the days on which the dossier has him registered with the club, so
  one that runs past his transfer is cut short there.

A signing is a permanent move on `as_of`, and never a loan or a later move. It ends any loan, and
cancels any that's booked. So a borrowed player is bought and a lent one is brought back, and his
forecast starts from there.

## The dossier
A dossier is one JSON file. In these tables, a field with `?` is optional.

| Field | Meaning |
|-|-|
| `club`, `as_of` | Whose squad it is, and the date of the check. Only earlier days are credited. |
| `associations` | The clubs in each association. Every club in the file has to be here. |
| `players` | `name`, `born`, `registrations`, `loans`? and `academy`?, for the squad and any possible signings. There may be none. A birth after `as_of` is refused. A spell has `club`, `from` and `to`, and includes both dates. A registration may leave out `to`. |
| `competitions` | `name`, `limits`, `training`, `exemptions`? and `list`, which is the proposed names and may be empty. A dossier with no competitions is refused. |

### Names
A name has to be used exactly as it's declared. Two players, clubs, associations or competitions are
refused as declared twice if their names differ only in case, white space, control characters or
invisible characters (Unicode's default ignorable ones). A name with nothing else in it is refused
as blank. Accents tell names apart, though it doesn't matter whether an accented letter is typed as
one character or two. **No other duplicate is detected**, so "Théo Marchal", "Theo Marchal" and
"T. Marchal" are three players, and a look-alike letter from another alphabet makes a fourth. Case
follows Unicode's default rules, even in Turkish names, where `ı` and `İ` both differ from `i` and
`I`. So "Yıldız" and "YILDIZ" are two players.

### Limits and training
| In `limits` | Meaning |
|-|-|
| `places` | The size of a full list, such as 25. |
| `reserved`? | How many of those are for locally trained players, such as 8. |
| `reserved_for_club_trained`? | How many of the reserved places are for club-trained players alone, such as 4. |

A player is *club-trained* if he has enough training at the club itself. Failing that, he's
*association-trained* if he has enough at all local clubs together. Both are *locally trained*.

| In `training` | Meaning |
|-|-|
| `associations` | The associations whose clubs are local. The club's own has to be one. |
| `from_age`?, `to_age` | The age window. It starts at birth by default. |
| `window` | `birthdays` runs from the first birthday to the day before the second. `seasons` takes in the whole season of each. |
| `season_starts`? | When one season gives way to the next. The default is `07-01`. |
| `days` | How many days in the window are enough. They needn't be in a row. |
| `entire_seasons`? | Another way to qualify: `count` seasons in the window with every day credited, `from` one date `to` another, such as `08-15` and `05-25`. A season shorter than 180 days is refused, counting both dates and never 29 February. It may run across `season_starts`. |
| `loans_count_for` | Whether a day on loan goes to the `parent` or the `borrower`. |
| `academy_counts`? | Whether a day in a club's academy is a day of training at that club. The default is `false`. |

### Academies
A player's `academy` has his spells in clubs' academies, in any order. Like any spell, one is refused
if its club is unknown, or if it ends before it starts or starts before his birth, even if no
competition counts it. Its days from `as_of` on are ignored, even in a forecast. Being in the club's
academy doesn't make him its player. It doesn't put him in the table, let him be listed, lent or
released, or add to an exemption's unbroken stay.

No day goes to two clubs, so **an academy only gets the days on which he's registered with no club**.
A registration or a loan keeps its day, even at a club that isn't local. And **a player can't be in
two clubs' academies on the same day**. Such a dossier is refused, with his name, both clubs and a
day that they share, even if no competition would count that day. One club's spells may overlap,
and a day that he spends there under several spells counts once.

### Exemptions
A player who meets any one of the `exemptions` needs no place.

| In an exemption | Meaning |
|-|-|
| `born_from` | He was born on or after this date. |
| `unbroken_days_at_club`?, `from_age`? | He has also played for the club for this many days in a row, since turning that age. A `from_age` above 0 is refused if the days are missing or 0. |

## The plan
A plan is a JSON file like [examples/summer.json](examples/summer.json). It has `moves`, which may be
empty, and `keep`?, which names players who won't be let go. Each move has a `player` and a `move`.
It takes effect on `as_of`, and ends or cancels his loans from that day on.

| `move` | Other fields | Meaning |
|-|-|-|
| `sign` | `lists`? | He becomes the club's own, as in `signing`. |
| `borrow` | `to`, `lists`? | He's on loan to the club through `to`. He must be registered with another club on each of those days. |
| `lend` | `club`, `to` | He's on loan to that other club through `to`. He must be registered with ours on each of those days. |
| `release` | | He leaves for good. He must be the club's own, or on loan to it, on `as_of`. |

Anyone lent or released comes off every list. Anyone signed or borrowed goes on the end of each list
that doesn't name him, in the plan's order, or just of those in his `lists`. A plan is refused for
an unknown name, two moves for one player, lending or releasing someone in `keep`, a loan that ends
before `as_of`, a move that fails its condition, or a field that's missing or doesn't belong.

A loan's cost is measured against the forecast that `check` gives without the plan. In each
competition, a lent player gets up to two lines, in this order, each with the later date or saying
that he no longer gets there:
- If he was due to be association-trained, one for the first date on which he'd have either label,
  such as `Cup: Gus is locally trained from 2027-10-31 instead of 2027-07-01.`
- If he was due to be club-trained, one for that, such as `Cup: Al no longer becomes club-trained.`

If a list is over a limit, `plan` finds the smallest sets of players whose release would bring every
list within its limits at once, using nobody who's in `keep` or has a move. Of equal sets, it shows
the one whose last player comes latest in `players`, then whose next-to-last does, and so on. "Could
be among them" has everyone who's in any of those sets. It says so instead if no departures would be
enough, or if more than 10 would have to leave. Repeated or absent names stay breaches, and don't
affect this.

## The library
Add this folder to your project with `stet add DIR club/squad`. [squad.stet](squad.stet) has all the
names that you can import. Build a `Dossier`, or read one from JSON, and `Squad.new` checks it.
`reviews()`, `try_signing(name)` and `try_plan(plan)` return plain data. Build a `Plan`, or read one
with `Plan.from_json`. Each `LendingCost` has a `goal`, either `locally_trained` or `club_trained`.
None of it reads a file or the clock.

```stet
import json
import club/squad { Dossier, Squad }

// The competitions in which signing this player would cost another his place.
fn costly_competitions(dossier_json: Str, player: Str) -> List<Text> {
  club = Squad.new(json.decode_strict<Dossier>(dossier_json))
  impacts = club.try_signing(player)
  impacts.filter(impact => impact.outcome is :forces_off(_)).map(impact => impact.competition)
}
```

## What's proved, and what's only tested
The compiler proves the middle column for every input. The last column is only tested. The numbers
are those of the rules in [NOTES.md](NOTES.md).

| Subject | Proved | Only tested |
|-|-|-|
| Dossiers (8, 9) | A dossier is accepted exactly when it meets the conditions on its names, dates, spells and competitions. | Which spellings are the same name, or blank. Which reason a refusal gives. |
| Days (1) | No day goes to two clubs in one competition, and each goes to the club that its rule names. | |
| Training (2) | A player is credited with exactly the days and entire seasons that he served in the age window, before `as_of`. | |
| Academies (12) | Academy time only counts where the competition says so, and never from `as_of` on. It takes no day from any club, and doesn't make him the club's player. | That a whole report is the same either way, if there are no academy spells. |
| Spells in pieces (13) | | That back-to-back spells get the same answers as a single one. |
| Labels and exemptions (14) | A player has a label, or is exempt, exactly when he meets its conditions. No exemption covers him before its `from_age`. | |
| Places (3, 4) | A player fills at most one place, and a reserved one only if his own career earns it. The count of places that must stay empty is exact. | |
| Lists (5) | A list passes exactly when it has no breach, and its breaches are exactly those described above. Nobody is left out while some arrangement has room for him. | The order of the breaches. |
| Signings (6) | A new player is said to have room exactly when the list would pass with him. Otherwise, dropping any one who's named is enough, and dropping anyone else isn't. Both suppose that wrong names, and those without a place, are struck off first. | |
| Forecasts (7) | A forecast has exactly the dates on which his label would change by staying. | |
| Plans (10) | A plan is accepted exactly when it meets the conditions above, and the squad is judged with just its moves made. | That a dossier that's edited to match gets the same answers. What loans cost. Which reason a refusal gives. |
| Who must leave (11) | The suggested players are enough, and no fewer would be. Nobody who's kept or has a move is named. "No departures would be enough" and "More than 10" are said exactly when they're true. | Which of several smallest sets is shown, that "Could be among them" has exactly those who are in one, and the order of the names. |
| The command | An answer has exit code 0 if every list passes (and has room for any signing), and 1 if not. The code is 3 if the answer or the help can't be written. | Reading the arguments and the JSON, with its defaults, and passing them to the library. The printed report, the order of its table, and the help. |
| Crashes and hangs | `Squad.new`, `reviews`, `try_signing` and `try_plan` end, and never panic, given enough memory, and enough stack for a search ten players deep. | Speed. |

The proofs start at a `Dossier` and a `Plan`, and end at the data that the library returns and the
exit code. They trust what the standard library claims of its own code, such as its sort. The ranges
of a dossier's numbers, such as that no more places are reserved than there are, are checked at run
time. A file that breaks one is refused, but a library user's code that builds such a value panics.

The tests use written examples and randomly drawn dossiers. They compare the answers with a slow
model that goes one day at a time, and with the answers for edited copies of the same dossier.

## Speed
Each command takes a second or so on 5,000 players and four lists, or on an attendance register with
over a thousand academy spells for each of 100 boys. The one search that can be slow is for who must
leave. With sixty players on four lists it has taken a quarter of a second at most, but with 5,000
evenly matched players it has taken 12 seconds, and more lists can take much longer.

## Working on the code
Start at [src/squads.stet](src/squads.stet), which has the library's calls. Each module begins by
saying what it's for, and src/lemmas holds only steps of proofs. The top of
[src/main.tests](src/main.tests) says where a new test of the command belongs. To check a change,
run `stet prove --thorough`, and then `stet test --thorough --scripts`.
