# Squad Registration Check

A library, and a small command, that works out which footballers count as locally trained and tests
one squad against the rules of several competitions. It reports breaches, places that must stay
empty, young players who will qualify by staying, and whether a signing would force someone off.

## The command
Build it with `stet build`, and then:

    tmp/main check examples/northbridge.json
    tmp/main signing examples/northbridge.json "Nuno Faria"

`check` begins each competition like this, and goes on to a table of the players, with their labels,
credited time and places. [test/check.out](test/check.out) has all of it.

    European Cup: in breach
      Breach: too many players who aren't locally trained (5, and the limit is 4).
      Left without a place: Théo Marchal.
      Places: 6 of 8 filled, and 0 free for anyone.
      Must stay empty: 2 (1 reserved for club-trained, 1 reserved for locally trained).
      By staying, Kai Mensah is club-trained from 2027-05-26.

`signing` tries one more of the file's players on each list:

    European Cup: Nuno Faria would force someone off
      He is not locally trained.
      One of these must go: Josh Okafor, Owen Pryce, Rui Matos, Luc Perrin.

The exit code is 0 if every list passes (and, for `signing`, has room for him), 1 if not, 2 if the
input is refused and 3 if the output is lost.

## The dossier
The input is one JSON file. [examples/northbridge.json](examples/northbridge.json) is a small one,
with made-up competitions. No real competition's rules are built in. A field with `?` is optional.

| Field | Meaning |
|-|-|
| `club`, `as_of` | Whose squad it is, and the date of the check. Only earlier days are credited. |
| `associations` | The clubs in each association. Every club in the file has to be here. |
| `players` | `name`, `born`, `registrations` and `loans`?, for the squad and any possible signings. A spell has `club`, `from` and `to`, and includes both dates. A registration may leave out `to`. |
| `competitions` | `name`, `limits`, `training`, `exemptions`? and `list`, which is the proposed names. |

| In `limits` | Meaning |
|-|-|
| `places` | The size of a full list, such as 25. |
| `reserved`? | How many of those are for locally trained players, such as 8. |
| `reserved_for_club_trained`? | How many of the reserved places are for club-trained players alone, such as 4. |

A player is *club-trained* if he has enough training at the club itself. Failing that, he's
*association-trained* if he has enough at all local clubs together. Both are *locally trained*.

| In `training` | Meaning |
|-|-|
| `associations` | The associations whose clubs are local. The club's own has to be one. |
| `from_age`?, `to_age` | The age window. It starts at birth by default. |
| `window` | `birthdays` runs from the first birthday to the day before the second. `seasons` takes in the whole season of each. |
| `season_starts`? | When one season gives way to the next. The default is `07-01`. |
| `days` | How many days in the window are enough. They needn't be in a row. |
| `entire_seasons`? | Another way to qualify: `count` seasons in the window with every day credited, `from` one date `to` another, such as `08-15` and `05-25`. |
| `loans_count_for` | Whether a day on loan goes to the `parent` or the `borrower`. |

A player who meets any one of the `exemptions` needs no place.

| In an exemption | Meaning |
|-|-|
| `born_from` | He was born on or after this date. |
| `unbroken_days_at_club`?, `from_age`? | He has also played for the club for this many days in a row, since turning that age. |

## The library
Start at [src/squad.stet](src/squad.stet). Build a `Dossier`, or read one from JSON, and
`Squad.new` checks it. `reviews()` and `try_signing(name)` return plain data. None of it reads a
file or the clock.

```stet
import json
import ./squad { Dossier, Squad }

// The competitions in which signing this player would cost another his place.
fn costly_competitions(dossier_json: Str, player: Str) -> List<Text> {
  club = Squad.new(json.decode_strict<Dossier>(dossier_json))
  impacts = club.try_signing(player)
  impacts.filter(impact => impact.outcome is :forces_off(_)).map(impact => impact.competition)
}
```

## What's proved, and what's only tested
These are proved for every input on which the call returns:
- No day is credited to two clubs in the same competition. A day goes to the club whose registration
  covers it, or to the borrower where the competition says so.
- A player's credited days are exactly those that are in the age window and before the date of the
  check. He has a label only with enough days or entire seasons. Turning dates into spells and age
  windows, counting entire seasons and finding the local clubs are only tested.
- A player fills at most one place on a list, and a reserved place is only filled by a player whose
  own career earns the label for it.
- A list passes exactly when its players are all at the club, are each named once and keep within
  the limits. Then everyone on it who isn't exempt has a place. Looking up the listed names, finding
  who is at the club or exempt, and which breaches a failed list is given are only tested.
- The number of places that must stay empty is the shortfall in trained players who hold a place.
- A signing who needs a place is said to fit exactly when he and those who hold places keep within
  the limits. Naming the players who could make way is only tested, by judging each new list.
- The search for a qualifying date finds the first one, if there is one. The career that "staying"
  supposes, and making a forecast from those dates, are only tested.

Labels, credit, exemptions and forecasts are compared with a model that goes one day at a time, and
the handing out of places with a search of every arrangement. Refusing bad input, the printed report
and the exit codes are tested by example. The largest test has 5,000 players on four lists, and each
command takes about a second on it.
