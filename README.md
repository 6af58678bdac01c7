# dood

`dood` is a command that works out a film's Day Out of Days. That's the chart that shows, for each
performer and each date of the shoot, whether they work, travel, wait on paid hold or are free.
Assistant directors use it to book the cast, and production managers use it to budget for them.

You give it two text files: the production's rules, which list the cast, and the shooting schedule.
It prints the chart, and reports every clash with a date on which someone is unavailable. It can
also list who must be told when the schedule is reshuffled, and price the cast.

## Making a chart
The file examples/rules.txt lists four performers. It says that someone is released between scenes,
and so not paid, only for a gap of at least four days, and that Mara is never released. The prices
at the end matter only to `--cost`.

    base        | London
    minimum gap | 4 | calendar days
    days off    | unpaid

    cast | 1 | Mara
    cast | 2 | Tomas
    cast | 3 | Ines | Lisbon
    cast | 4 | Porter

    keep        | 1
    unavailable | 2 | 2027-03-10..2027-03-12 | wedding

    rate       | 1 | 1000 | 4000
    rate       | 2 | 450  | 1800
    rate       | 3 | 600
    rate       | 4 | 200
    hold pay   | 50
    travel pay | 75
    per diem   | Lisbon | 65.50
    fare       | London | Lisbon | 220

The file examples/schedule.txt has a line for each day, followed by that day's scenes. A scene has a
number, a length in pages and eighths, the cast numbers of those who are in it and a description.

    day   | 2027-03-01
    scene | 1  | 2 3/8      | 1, 2 | INT. KITCHEN - DAY
    scene | 2  | 7/8        | 1, 4 | INT. LOBBY - DAY
    day
    scene | 7  | 1 3/8 of 3 | 1, 2 | INT. COURT - DAY
    day
    scene | 7  | 1 5/8 of 3 | 1    | INT. COURT - DAY
    day
    scene | 9  | 3 1/8      | 1, 4 | EXT. STATION - NIGHT
    move  |    | Lisbon
    off
    off
    day   | 2027-03-08
    scene | 12 | 4          | 1, 3 | EXT. HARBOR - DAY
    day
    scene | 14 | 2 4/8      | 2, 3 | INT. CAFE - DAY

From the top of the project, build the program and run it on those files:

    stet build
    tmp/main examples/rules.txt examples/schedule.txt

It prints a chart for each week, each performer's totals, and then the clashes:

    Mar 2027  Mon 01  Tue 02  Wed 03  Thu 04  Fri 05  Sat 06  Sun 07
    Day       1       2       3       4       move    off     off
    Pages     3 2/8   1 3/8   1 5/8   3 1/8
    1 Mara    SW      W       W       W       T       /       /
    2 Tomas   SW      WD
    4 Porter  SW      H       H       WF
    Move to Lisbon on 2027-03-05.

    Mar 2027  Mon 08  Tue 09  Wed 10
    Day       5       6       off
    Pages     4       2 4/8
    1 Mara    WF      T
    2 Tomas   T       PWF     T!
    3 Ines    SW      WF

    S start, W work, F finish, H hold, T travel, D drop (released), P pickup
    / unpaid day off, ! clash with an unavailable date

    Cast      Start       Finish      Work  Hold  Travel  Paid   Pages
    1 Mara    2027-03-01  2027-03-08     5     0       2     7  13 3/8
    2 Tomas   2027-03-01  2027-03-09     3     0       2     5   6 2/8
    3 Ines    2027-03-08  2027-03-09     2     0       0     2   6 4/8
    4 Porter  2027-03-01  2027-03-04     2     2       0     4       4

    Shoot days: 6. Scenes: 6. Pages: 15 7/8.

    Clashes: 1
      2 Tomas: travel on Wed 2027-03-10, but unavailable (wedding)

Tomas starts work on Monday (`SW`), is dropped after Tuesday's work (`WD`), and is picked up again
for one last day in Lisbon (`PWF`). Porter's gap is too short for a release, so he's held on pay.

This run exits with 1, because Tomas would travel home on a day when he's at a wedding. The report
is still complete.

## Comparing two schedules
The file examples/revised.txt swaps the two days in Lisbon. Give it as a third file:

    tmp/main examples/rules.txt examples/schedule.txt examples/revised.txt

The program then lists who must be told, and what changes for each of them. This run exits with 0,
because the swap cures the clash.

    Must be told: 1 Mara, 2 Tomas, 3 Ines

    1 Mara
      Mon 2027-03-08  work in Lisbon on sc. 12 (4) -> hold
      Tue 2027-03-09  travel -> work in Lisbon on sc. 12 (4)
      Wed 2027-03-10  free -> travel
      Days: work 5, hold 0 -> 1, travel 2, paid 7 -> 8

    2 Tomas
      Sun 2027-03-07  released -> travel
      Mon 2027-03-08  travel -> work in Lisbon on sc. 14 (2 4/8)
      Tue 2027-03-09  work in Lisbon on sc. 14 (2 4/8) -> travel
      Wed 2027-03-10  travel -> free
      Days: work 3, hold 0, travel 2, paid 5

    3 Ines
      Mon 2027-03-08  work in Lisbon on sc. 12 (4) -> work in Lisbon on sc. 14 (2 4/8)
      Tue 2027-03-09  work in Lisbon on sc. 14 (2 4/8) -> work in Lisbon on sc. 12 (4)
      Days: work 2, hold 0, travel 0, paid 2

    Clashes before: 1
      2 Tomas: travel on Wed 2027-03-10, but unavailable (wedding)

    Clashes now: none.

## Pricing the cast
Add `--cost` to get a table of prices in place of the chart:

    tmp/main --cost examples/rules.txt examples/schedule.txt

This run exits with 1, for the same clash as the first.

    Cast      Paid     Fees  Nights  Per diem  Trips   Fares     Total
    1 Mara       7  5750.00       4    262.00      2  440.00   6452.00
    2 Tomas      5  2025.00       2    131.00      2  440.00   2596.00
    3 Ines       2  1200.00       0      0.00      0    0.00   1200.00
    4 Porter     4   600.00       0      0.00      0    0.00    600.00
    Total       18  9575.00       6    393.00      4  880.00  10848.00

    Clashes: 1
      2 Tomas: travel on Wed 2027-03-10, but unavailable (wedding)

With a second schedule, `--cost` gives each performer's total before and now, and the change in
their fees, per diem, fares and total.

## Exit codes
| Code | Means |
|-|-|
| 0 | The report was printed, and there's no clash. |
| 1 | The report was printed, and there's a clash. With two schedules, only the revised one counts. |
| 2 | The input is bad. A message names the file, and the line if the mistake is on one. |
| 3 | Some of the output was lost. |
| 141 | A pipe closed early, as with `\| head`, so the program ended quietly. |

## The files
Both are UTF-8 text, with `|` between fields. Blank lines and lines that start with `#` are ignored.
A comment needs a line of its own.

| In the rules | Means |
|-|-|
| `base \| London` | The company starts here. This line is required. |
| `minimum gap \| 4 \| calendar days` | A release takes at least this many free days, in `calendar days` or `shoot days`. This line is required. |
| `days off \| paid` | Days off during a hold are paid holds. The default is `unpaid`. |
| `cast \| 3 \| Ines \| Lisbon` | A cast number, a name and a home. The home is the base if it's left out. |
| `keep \| 1` | This performer is never released. |
| `own gap \| 2 \| 10 \| calendar days` | A cast number, and the fewest free days for which their contract allows a release, in `calendar days` or `shoot days`. The minimum gap still applies. |
| `unavailable \| 2 \| 2027-03-10..2027-03-12 \| wedding` | One date or a range, and a reason if you like. |
| `rate \| 2 \| 450 \| 1800` | A cast number, a day rate and, if you like, a weekly rate. |
| `hold pay \| 50` | A hold day's whole percentage of the day rate, from 0 to 100. The default is 100. |
| `travel pay \| 75` | The same for a travel day. |
| `per diem \| Lisbon \| 65.50` | What a night in this place costs, for someone who lives elsewhere. |
| `fare \| London \| Lisbon \| 220` | One trip between two places, in either direction. |

| In the schedule | Means |
|-|-|
| `day \| 2027-03-01 \| a note` | A shoot day, whose scenes follow it. |
| `off \| 2027-03-06 \| a note` | A day off. |
| `move \| 2027-03-05 \| Lisbon` | A day spent moving the company. |
| `scene \| 1 \| 2 3/8 \| 1, 2 \| INT. KITCHEN` | A scene's number, pages, cast numbers and description. |
| `scene \| 7 \| 1 3/8 of 3 \| 1` | One part of a three-page scene, with that part's cast. The parts have to add up. |

Each calendar day has one line. Only the first needs its date, so adding a day shifts the rest. A
later date, if it's given, has to be the right one. Notes, descriptions and a scene's cast are
optional.

## Slips that nothing warns of
Write each place and each scene number the same way throughout, since nothing warns of a second
spelling. `Lisboa` and `Lisbon` are two places, so a home in one brings paid travel days, and can
bring clashes, for work in the other. `7` and `07` are two scenes, as are `7A` and `7 A`, so the
pages of both are counted.

Nothing warns of these either:
- A schedule that's trimmed to the days still to shoot starts at the base. If the company is
  elsewhere by then, it needs a `move` first, dated the day before.
- An unavailable date outside the schedule, as in the wrong year, is never mentioned. Travel on the
  day before or after the schedule can still clash.
- A lost scene, a cast that's typed as a description (`scene | 1 | 1 | | 1, 2`) or a file that's cut
  short can pass unnoticed.

## Holds and travel
- The days between two work days are a gap. A performer is released if it meets the minimum, and held
  otherwise. Someone who's kept is always held, even if they have an own gap.
- Someone with an own gap is released if the gap meets both that and the minimum, each counted in its
  own unit, and is held otherwise. So an own gap can turn a release into a hold, but never a hold
  into a release.
- Someone who works away from home travels the day before they start or are picked up, and the day
  after they finish or are dropped. Those days don't count toward the gap.
- Someone on hold whose next scene is in another place travels on the company's last move before it.
- Work, hold and travel days are paid, and each of them can clash.
- An unpaid day off during a hold clashes only if it's spent away from home. The chart shows `/!`,
  and the day stays unpaid. Someone on hold stays where they last worked until their travel day, and
  after it is where they next work, wherever the company is. A released day never clashes.

## What `--cost` charges
Days are booked as above, whatever they cost.
- **Fees.** Singly, a work day costs the day rate, and a hold or travel day its percentage, rounded
  for each day to the nearest cent, half up. The weekly rate covers the paid days in any seven dates
  in a row, even across a release. The fees are the cheapest mix of weeks and single days.
- **Fares.** Everyone starts at home, and each travel day is one trip. The one after a drop or a
  finish goes home, and any other goes straight to where they next work.
- **Per diem.** Each night away from home costs that place's per diem, whether or not the day is
  paid. A travel day's night is spent where the trip ends, and so is each night until the next trip.

If either schedule needs a rate, a per diem or a fare that isn't given, `--cost` names one that's
missing, prints nothing else and exits with 2. Someone with no scenes needs no rate. An own gap can
change which prices its performer needs, since someone on hold doesn't go home between two places.

## What's proved, and what's tested
These are proved for every schedule and cast. They're about what the program works out. Reading the
files before that, and printing the right letters, names and numbers after it, are only tested.

**Work and holds**
- Everyone in the cast is booked, and works on exactly the days that have their scenes.
- Your holds, releases, travel days and unpaid days off are exactly as "Holds and travel" says.
- Every shoot or move day between your scenes is a hold or travel day, unless you're released for at
  least the minimum number of days.
- You're never released for less than your own gap, or for less than the minimum. Each release is an
  unbroken run of free days that's long enough for both.
- Adding, changing or removing your own gap changes nobody else's days, the prices that they need or
  any figure in their price.

**Travel**
- Nobody has to be in two places, at work or at home, without a travel day between.
- Working out a performer's days can't crash, even if they travel before the schedule starts or after
  it ends.
- No place has `#` in its name, so a comment is never part of one.

**Pages**
- The pages of a day, of a performer and of the schedule are the exact sums of their scenes' eighths.
- A split scene counts once, in the number of scenes and in the schedule's pages.
- Every schedule is checked before it's used. The checks on its pages refuse exactly these: a scene
  that's repeated without parts, parts that don't add up, and a total that's too large to count.

**Clashes**
- An unavailable date clashes exactly when it's a work, hold or travel day, or an unpaid day off away
  from home. A line is printed for each clash.
- An unpaid day counts as away from home exactly when no travel day comes between it and a day on
  which you work away from home.
- Once a report is made, an exit code of 0 or 1 means that it was printed in full. It's 1 if there's
  a clash (in the revised schedule, if that's given), and 0 if there isn't.

**Who must be told**
- The program finds exactly the performers who have a changed date, and exactly those dates.
- A date has changed if it becomes or stops being a work, hold or travel day. A work day has also
  changed if its place, your scenes or their pages differ, whether in your part or the whole scene.
  Nothing else counts: not a drop and pickup that changes no paid day, nor where a travel day goes.
- A date that gains or loses one of your scenes is always found.
- If the calendar and your own scenes stay as they were, you have no changed date, whatever happens
  to other scenes or to the order within a day.

**Prices**
- The fees pay for each work, hold and travel day once: singly, rounded as above, or in one of some
  weeks that don't overlap. No other weeks, on any dates, would cost less.
- If you work, your fees are at least your day rate.
- Each travel day is counted and charged as one trip, and each night away as one night, at the fare
  or per diem for its places. The trip after a drop or a finish goes home, any other goes to the
  next work, and none goes from a place to itself.
- A work day's night is spent where the work is. The night of a day that's blank on the chart, as
  in a release, is spent at home.
- Working out the prices fails exactly when a rate, a per diem or a fare is needed and isn't given.
  Someone with no scenes needs none, and costs nothing.
- The cast's fees, per diem and fares are the exact sums of each performer's, and the total is the
  same across as down.
- If you needn't be told of a reshuffle, every figure in your price stays the same, even if the two
  schedules cover different dates.

**Only tested**
- Reading the files: which file is which, and how their text becomes dates, lengths, places, scene
  numbers, casts, rules and prices. That includes which spellings are the same place or scene,
  that an `own gap` line goes to its performer alone, and that a line that looks blank is ignored.
- That sound files get a report, with no crash or refusal, and that bad input exits with 2. That
  includes refusing a date in a reason or as a note, the refusals for a `#` in a place and for a low
  weekly rate, and naming a missing price.
- What the reports print: the chart, each performer's totals (`Paid` too), the names after
  `Must be told`, each notice's dates and each clash's wording.
- The `--cost` tables: which figure goes in which cell, how it's written, the differences between
  two schedules and the `Total` row's counts.
- That no other clashes are printed, and that the exit code is 3 only if output was lost.

The tests use examples, damaged input and a schedule of 100,000 scenes. They also compare the
reports and prices with a separate plain model, on generated schedules for two performers. Those
have several scenes a day and split scenes, and are reshuffled by moving, recasting, resizing,
cutting and reordering them.

## The fine print on what's refused
An amount is digits, with no decimals or exactly two, from 0 to 9999999.99. A price that's given
twice is refused, and so is a fare from a place to itself. A `rate` line is refused if its weekly
rate is less than its day rate, so leave the weekly rate out if there's none. An equal one is
accepted, even if both are 0.

A gap's number of days is a whole number, of at least 1. A performer's second `own gap` is refused,
even if it's the same.

An `unavailable` line is refused if its reason has anything like `2027-03-12` in it, even a date
that isn't real. In looking for one, the invisible marks that come with pasted text don't count, and
U+2010 and U+2011 (the non-breaking hyphen) are hyphens. Dates written in other ways in a reason,
such as `back 13 March` or `12/03/2027`, or with en dashes or full-width digits, are only words, and
don't count as unavailable.

A `day` or `off` line is refused if its note is nothing but a date like `2027-03-07`, real or not,
with the same allowance for marks and hyphens. A note with anything more in it, such as
`was 2027-03-04` or `2027-03-06..2027-03-07`, is only a note, and its line is still one day.

A line is refused if a place on it has `#` in it, whether that's the base, a home, a move, a per
diem or a fare. Names such as `Cop #2`, descriptions, notes and reasons may have `#`, and what
follows it is part of them.

A line with nothing but spaces and invisible marks is blank, and isn't refused. It still counts in
line numbers. NOTES.md has the rest of the small rules.

## Finding your way in the code
`rules_file` and `schedule_file` read the two files, `booking` works out each performer's days, and
`reports` puts together what's printed. The files in src/ are named by subject:

| File | Holds |
|-|-|
| booking.stet | The code, with the claims that it's proved to meet. |
| booking_spec.stet | The terms that those claims use. They're kept apart from the code that they check. |
| booking_harms.stet | The promises about what must never happen, with their proofs. |
| booking_steps.stet | The steps that those proofs rely on, which promise a user nothing. |
| booking.tests | The subject's tests, including those that run the whole program. |

The tests share the helpers in main.tests, samples.tests and pasted.tests. The plain model is in
model.tests, and model_checks.tests compares the program with it. To check a change, run
`stet prove --thorough` and then `stet test --thorough --scripts`.
