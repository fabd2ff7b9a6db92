# Reviews
These say what was found at the time. The slow case, and cases 2, 3, 4, 7 and 10, have since been
fixed. The owner has settled that the others stay as they are.

## 2027-01-08, after academy time was added
No wrong answer was found. There's one bug, which is of speed, and five cases for the owner.

### What was tried
- 3,000 drawn dossiers through `check`, `signing` and `plan` in the built program, against a
  separate day-by-day model and a trial of every set of leavers. They had loans, overlapping academy
  spells, 29 February, and spells that end at `as_of` or at a season's edge. All agreed.
- About 100 odd dossiers and plans: cut short, doubled, in other encodings, and with repeated, null
  or unknown fields, extreme numbers and dates, and control characters in names. Also a link, a
  folder and a closed output. None panicked, and each was answered or refused in one line.
- Sixty players on 4 to 20 lists, with up to ten to leave. None took over a tenth of a second.
- A separate project that adds the library and builds a dossier with academy spells.

### Bug: many academy spells take minutes, even where academies don't count
The input is an academy's attendance register, with a spell for each day attended: 100 boys who came
three days a week for nine years, which is 1,173 spells each, and four competitions. That's a heavy
dossier (7 MB), but no limit rules it out, and it's the only way to enter just the days attended.

```python
import json
from datetime import date, timedelta
days = [date(2017, 9, 1) + timedelta(n) for n in range(9 * 365)]
days = [str(d) for d in days if d.weekday() in (1, 3, 5) and d.month not in (6, 7)]
boy = {"born": "2008-09-01", "registrations": [{"club": "Town", "from": "2026-09-01"}],
       "academy": [{"club": "Town", "from": d, "to": d} for d in days]}
training = {"associations": ["England"], "to_age": 21, "window": "seasons", "days": 1095,
            "entire_seasons": {"count": 3, "from": "08-15", "to": "05-25"},
            "loans_count_for": "parent"}
print(json.dumps({"club": "Town", "as_of": "2026-09-01", "associations": {"England": ["Town"]},
  "players": [{"name": f"P{n}", **boy} for n in range(100)],
  "competitions": [{"name": f"Cup {n}", "limits": {"places": 25}, "training": training, "list": []}
                   for n in range(4)]}))
```

`check` should take a few seconds at most. No competition here counts academies, so the spells earn
nothing, and without them it prints the same report in 0.02 seconds. It took **161 seconds**. With
`academy_counts` true in all four it took 42, and with only each boy's last 390 spells it took 17.
Doubling each boy's spells makes it four times as slow.

### For the owner to decide
Each of these follows README.md or NOTES.md, but could mislead an analyst, and the report gives no
hint of it. In all of them `as_of` is 2026-09-01, we're Town, Porto isn't local, and it takes 1,095
days between the 15th and 21st birthdays.

1. **A registration elsewhere wipes out time in our academy.** This is the open question in
   NOTES.md. Al, born 2005-01-01, is in our academy from 2021-07-01 to 2024-06-30, and then
   registered with us. Where academies count, he's club-trained on 1,645 days. Add a registration
   with Porto for those three years, and he has 549 days and loses his reserved place. The ticket
   speaks of a boy who isn't registered *there*, so this may be just the boy that it means.
2. **The same academy days give two verdicts, by how they're typed.** Instead of that registration,
   put Al in Porto's academy too, from 2021-08-01 to 2024-06-30. He keeps his 1,645 days, and the
   list passes. Now enter his time with us as two spells, one to 2022-06-30 and one from 2022-07-01.
   He has 914 days, and the list is in breach. Should spells that touch count as one? It's best
   settled along with the first.
3. **A forecast ignores a loan that's already in the dossier, even an extension.** Al, born
   2007-01-01 and ours since 2024-07-01, is lent to Porto from 2026-07-01 to 2027-06-30, and loans
   count for the borrower. He rightly has no forecast. Enter it as a loan to 2026-12-31 and another
   from 2027-01-01, and the report says "By staying, Al is club-trained from 2028-01-01", which he
   won't be. Likewise, with only a loan that starts the day after `as_of`, it says 2027-07-01.
   Should the line mention a loan that it ignores?
4. **A plan doesn't warn of a loan that costs a player his only local label.** Al, born 2006-06-01,
   was at a local club from 2024-01-01 and is ours from 2026-07-01. By staying, he's
   association-trained from 2026-12-31. Lend him to Porto to 2027-06-30, where loans count for the
   borrower, and he never will be. It ends with "Plan: clear" and no cost, since the ticket only
   asked about club-trained forecasts.
5. **An empty age window is accepted.** With `birthdays`, and both `from_age` and `to_age` 21,
   everyone has 0 days and nobody is local. Should it be refused, like a season that's too short?

The gap in finding duplicate names is as README.md says, and the owner has settled it: "N'Golo" and
"N’Golo", with a curly apostrophe, fill two reserved places.

## 2027-01-08, a second look at the same code
No new bug was found. The bug and the five cases above are still open, and there are five more cases
for the owner.

### What was tried
This review looked where the first one didn't.
- **Who must leave, at full size.** On 60 squads of sixty players, on four to eight lists, "such as"
  and "Could be among them" matched what releasing players one at a time gives.
- **Slow plans.** A search for slow squads of sixty reached 0.08 seconds on four lists and 0.5 on
  eight. Drawn squads on up to 20 lists took at most 0.5. Adding 100,000 possible signings, who are
  on no list, took `plan` to 7 seconds at worst, and `check` and `signing` to 0.4.
- **The reason for a refusal.** Of 4,000 drawn careers, 2,681 were refused, and each message was true
  of the career, with the right clubs and date.
- **The same career, typed differently.** In 1,000 drawn dossiers, splitting registrations into
  renewals and shuffling them changed no answer of any command, even with a split at `as_of`.
- **Duplicate names.** Each character of Unicode 14 was tried against its other cases and its
  decomposed form, with only a sample of the Korean syllables. All 5,698 pairs were refused as
  declared twice, except the Turkish `ı` and `I`, which the owner has settled.
- **Input that's nearly right.** Dates and numbers in other notations, keys repeated by an escape,
  moves with another move's fields, swapped files and a pipe. Also names that look like an option or
  a line of the report, and accented or Korean names in refusals.
- **The library, from another project.** A dossier and a plan survive being written as JSON and read
  back. Signings, plans and a refused plan leave the `Squad` as it was.

### For the owner to decide
Each follows README.md or NOTES.md, but could mislead an analyst. The dates, clubs and rules are
those of the first five, except where a case says otherwise. Loans count for the borrower, and City
is local.

6. **A plan doesn't warn that a loan puts off an exemption.** The exemption asks for 730 unbroken
   days, and here loans count for the parent. Al, born 2008-01-01 and ours since 2024-09-02, would be
   exempt from 2026-09-02, which is tomorrow. Lend him to City to 2026-09-30, and he isn't exempt
   until 2028-09-30. The report ends with "Plan: clear" and no cost. Should it say so?
7. **A plan can call a gain a cost.** This follows from case 3. Al, born 2007-01-01 and ours since
   2024-07-01, has a loan to Porto booked from 2026-09-02 to 2027-06-30, after which he can never be
   club-trained. A plan that lends him to City to 2026-12-31 cancels that loan, and so saves the
   label. It says "Al is club-trained from 2027-10-31 instead of 2027-07-01", as if it cost four
   months. Should the cost be measured against the loans that are booked?
8. **"By staying" is said of players who are due to leave.** Al, born 2009-01-01, is Porto's, and on
   loan to us from 2026-07-01 to 2026-09-30. The report says "By staying, Al is club-trained from
   2029-06-30", and nothing in it shows that he's borrowed, or that we'd have to buy him. One of our
   own gets such a line too, even if the dossier has his transfer to Porto next month. Should the
   line say when his time with us ends?
9. **A season that runs across `season_starts` is lost at the window's edge.** The window is
   `seasons`, and three entire seasons from `06-15` to `05-25` are enough. Al, born 2004-01-01, was
   ours from 2018-06-01 to 2021-05-31, and at Porto until he came back on 2026-07-01. He served all
   of the season in which he turned 15, and the next two, but has "2 seasons" and isn't local. That's
   because `season_starts` is `07-01` by default, so his window opens 16 days into the first. With
   `06-01` he's club-trained. Such a season is allowed on purpose, but should it count in this case?
10. **An exemption's `from_age` does nothing without `unbroken_days_at_club`.** With just `born_from`
    2005-01-01 and `from_age` 16, `signing` calls a boy of 12 exempt. An analyst could take the field
    for a minimum age, or have forgotten the days. Should it be refused on its own?
