# dood

Reads a film's shooting schedule and prints its Day Out of Days: each performer's start, work, hold,
travel and finish days. Given a second schedule, it lists who must be told about the change. Either
way, it reports every clash with a date on which someone is unavailable.

Build it with `stet build`, which writes tmp/main, and try:

    tmp/main examples/rules.txt examples/schedule.txt
    tmp/main examples/rules.txt examples/schedule.txt examples/revised.txt

The first prints a chart like this for each week, and then totals and clashes:

    Mar 2027  Mon 01  Tue 02  Wed 03  Thu 04  Fri 05  Sat 06  Sun 07
    Day       1       2       3       4       move    off     off
    Pages     3 2/8   1 3/8   1 5/8   3 1/8
    1 Mara    SW      W       W       W       T       /       /
    2 Tomas   SW      WD
    4 Porter  SW      H       H       WF
    Move to Lisbon on 2027-03-05.

S is start, W work, F finish, H hold, T travel, D drop (released), P pickup, / an unpaid day off
during a hold, and ! a clash. The second begins `Must be told: 1 Mara, 2 Tomas, 3 Ines`, and gives
each one's changed dates and totals, and the clashes before and after.

It exits with 0 if there's no clash, 1 if there is one (in the revised schedule, if that's given),
2 for bad input, whose file and line it names, and 3 if output was lost.

## The files
Both are UTF-8 text, with `|` between fields. Blank lines and lines that start with `#` are ignored.

| In the rules | Means |
|-|-|
| `base \| London` | Where the company starts. Required. |
| `minimum gap \| 4 \| calendar days` | The fewest free days for a release, in `calendar days` or `shoot days`. Required. |
| `days off \| paid` | Days off during a hold are paid holds. The default is `unpaid`. |
| `cast \| 3 \| Ines \| Lisbon` | A cast number, a name and a home. The home is the base if it's left out. |
| `keep \| 1` | This performer is never released. |
| `unavailable \| 2 \| 2027-03-10..2027-03-12 \| wedding` | One date or a range, and a reason if you like. |

| In the schedule | Means |
|-|-|
| `day \| 2027-03-01 \| a note` | A shoot day, whose scenes follow it. |
| `off \| 2027-03-06 \| a note` | A day off. |
| `move \| 2027-03-05 \| Lisbon` | A day spent moving the company. |
| `scene \| 1 \| 2 3/8 \| 1, 2 \| INT. KITCHEN` | A scene's number, pages, cast numbers and description. |
| `scene \| 7 \| 1 3/8 of 3 \| 1` | One part of a three-page scene, with that part's cast. The parts have to add up. |

Each calendar day has one line. Only the first needs its date, so adding a day shifts the rest. A
later date, if it's given, has to be the right one. Notes, descriptions and a scene's cast are
optional.

## Holds and travel
- Between two work days, a performer is released if the gap meets the minimum, and held otherwise.
- Someone who works away from home travels the day before they start or are picked up, and the day
  after they finish or are dropped. Those days don't count toward the gap.
- Someone on hold whose next scene is in another place travels on the company's last move before it.
- Work, hold and travel days are paid, and each of them can clash.

## What's proved, and what's tested
These are proved of the days that are worked out, once the files have been read:
- A performer works on exactly the days that have their scenes.
- Every other day is held, released, traveled or left blank as "Holds and travel" says.
- Nobody loses pay for a shoot or move day between scenes unless they're released for at least the
  minimum number of days, and nobody works in two places without a travel day between.
- The clashes found for a performer are exactly their work, hold and travel days on unavailable dates.
- Every date on which a performer gains, loses or swaps a work, hold or travel day is found as a
  change. Noticing other scenes, pages or places on a work day is only tested.

On every run, a schedule is checked for split scenes whose parts don't add up, and that check is
proved to refuse just those. Pages are counted as whole eighths, so nothing is rounded.

Reading the files, the chart's letters, the totals and all that's printed are only tested: by
examples, against a separate plain model on generated schedules, on damaged input, and on a schedule
of 100,000 scenes.
