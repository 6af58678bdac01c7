# Reviews

## 2027-01-09, of f6f80a6
Two small bugs, both with a date that has been pasted from elsewhere. I found none in the booking,
the notices, the prices or the reading of `own gap`.

### What I tried
- 4,000 random productions, against a separate model written from README.md. They had four
  performers, three places, own gaps in both units, `keep`, absences and weekly rates, and some
  crossed a new year or a leap day. The chart's letters, totals, clashes, who's told and of which
  dates, both `--cost` tables and the exit codes all agreed.
- Malformed and repeated `own gap` lines, odd ranges of dates, the calendar's ends, the longest
  scene, an empty cast, and names with control characters or in other scripts.
- Files that were empty, doubled, swapped, one inside the other, cut at every byte, in UTF-16 or
  Latin-1, linked or piped. Also the program's own output as input, and a full or closed output.
- 300 performers in each of 3,650 scenes, with 100,000 absences, and two schedules 7,000 years apart.
  Nothing took over 4 seconds.

### Bugs, worst first
Both use these rules, with the line that's shown added. `<200E>` stands for that one character, the
invisible left-to-right mark, which can come along when a date is copied from another program.

    base | London
    minimum gap | 4 | calendar days
    cast | 1 | Mara
    cast | 2 | Tomas

**1. A second date is still taken for a reason if it has an invisible mark or a non-breaking hyphen.**

    unavailable | 2 | 2027-03-10 | <200E>2027-<200E>03-<200E>12

The schedule is:

    day | 2027-03-10
    day
    scene | 1 | 1 | 1, 2

- Right answer: exit 2, naming the line. On screen it's `unavailable | 2 | 2027-03-10 | 2027-03-12`.
  README.md refuses a reason with "anything like `2027-03-12` in it", and rule 7 in NOTES.md says
  that such a date either counts or gets the line refused.
- What it did: printed `Clashes: none.` and exited with 0, with Tomas working on the 11th. It did the
  same with a zero-width space (U+200B) in the date, and with non-breaking hyphens (U+2011).

**2. A note that's only a date is accepted if an invisible mark is next to it.**

    unavailable | 2 | 2027-03-08

The schedule is:

    day | 2027-03-05
    off | 2027-03-06 | <200E>2027-03-07
    day
    scene | 1 | 1 | 2

- Right answer: exit 2, naming line 2, as it does without the mark. README.md refuses a note that's
  "nothing but a date", and NOTES.md counts what can't be seen as blank.
- What it did: took one day off, put Tomas's scene on Sunday the 7th and not Monday the 8th, printed
  `Clashes: none.` and exited with 0. It did the same with U+200B after the date.

### For the owner to decide
I ran each of these. None breaks SPEC.md, README.md or NOTES.md, but each could hurt a user.

1. **An own gap below the minimum is accepted, and does nothing.** This is NOTES.md's open question.
   Take a minimum of 4 calendar days, `own gap | 2 | 2 | calendar days` and a rate of 500. With three
   free days between two scenes, Tomas is held and costs 2500.00, and the hold can clash. By the
   ticket's words he's released and costs 1000.00. SPEC.md forbids that, and nothing warns of it.
2. **One performer's own gap can stop `--cost` for everyone.** If it turns a release between Rome and
   Oslo into a hold, the run is refused until there's a fare between those two. The fare is named.
3. **A comment at the end of a line becomes part of the last field.** With a base of London,
   `cast | 3 | Ines | London # local` gives Ines two paid travel days for a day's work there. The
   chart and the totals never show her home.
4. **A slip of one field can pass.** `scene | 1 | 1 | | 1, 2` is a scene with nobody in it.
   `move | 2027-03-03 | 2027-03-04` is a one-day move to a place named `2027-03-04`.
5. **A file that's cut short is often accepted,** since nothing marks its end. The example schedule
   was accepted at 242 of its 438 cuts, and 220 of those lost its clash and exited with 0.

The owner has already settled these, and they still work as README.md and NOTES.md say:
- A second date in a reason that's written as `2027-3-12` or `12/03/2027`, or with en dashes, is only
  words, so a clash on it is missed.
- `off | 2027-03-06 | 2027-03-06..2027-03-07` is one day, so the undated days after it come early.
- `Lisboa` for `Lisbon` brings paid travel, and scenes `7` and `07` are both counted.
- Nobody is told of a drop and pickup that changes no paid day. A notice leaves out a travel day that
  now goes to Oslo and not Rome, and lists only the work there.

## 2027-01-09, a second review, of 88fc29c
One very small bug: a line that looks blank can be refused. I found no wrong report for files that
were written as README.md says. The code hasn't changed since the review above, so its two bugs and
its questions still stand. I looked where it didn't.

### What I tried
- The whole text of the chart, the totals, the notices and the clashes, and the exit code, against a
  separate model on 6,000 random productions. All agreed, byte for byte. They had split scenes and
  parts of no length, and revisions that moved, recast, recut or dropped scenes, or changed a place
  or the start date. Their rules were shuffled, with mixed case and line endings, wide letters, and
  notes and names that look like keywords. The years ran from 1582 to 9999, in three time zones.
- Every character of Unicode 14 against its capital, small and decomposed forms, both in a place and
  in a scene number. All 16,651 pairs counted as the same name.
- The command line: misplaced, repeated and misspelled options, too many or too few files, an empty
  argument, `-`, a folder, a file name that isn't UTF-8, and one pipe given as both schedules.
- A slow writer, a slow reader on a non-blocking pipe, a closed or full standard error, and an output
  file that hit its size limit partway, which exits with 3.
- 5,000 performers in each of 100 scenes, one scene in 100,000 parts, 30,000 places with their fares,
  and a letter with 200,000 accents. Nothing took over 4 seconds.

### Bugs
**1. A blank line is refused if it holds an invisible mark.** The rules are:

    base | London
    minimum gap | 4 | calendar days
    cast | 1 | Mara
    cast | 2 | Tomas

The schedule is below. `<200B>` stands for one zero-width space, as can come with pasted text.

    day | 2027-03-10
    scene | 1 | 1 | 1, 2
    <200B>
    day

- Right answer: the chart, and exit 0. README.md says that blank lines are ignored, and NOTES.md that
  a field with nothing visible in it is blank. A line with only a no-break space is ignored.
- What it did: exited with 2, and said of line 3, which looks empty, `expected a line that starts
  with day, off, move or scene`. Such a line in the rules is refused too. No answer is wrong, and
  deleting the line cures it.

For whoever fixes the first review's bug 1: a reason of `２０２７-０３-１２`, in full-width digits, is
also taken for words.

### For the owner to decide
I ran each of these, and the first four with the files in examples/. None breaks SPEC.md, README.md
or NOTES.md, but each could hurt a user. The worst are first.

1. **A schedule that's trimmed to the days still to shoot goes back to the base.** Delete everything
   before `day | 2027-03-08` in schedule.txt. That takes the move with it, so the Lisbon days are
   booked in London. Ines gets two travel days, Tomas loses his, and his clash is gone:
   `Clashes: none.` and exit 0. A comparison does show the new place, but a chart never names the
   base, and nothing warns that two schedules start on different dates.
2. **An unavailable date in the wrong year is never mentioned.** With the wedding typed as
   `2026-03-10..2026-03-12`, an easy slip in January, it prints `Clashes: none.` and exits with 0.
   No report lists the absences that fall outside the schedule.
3. **A weekly rate of 0 makes a performer free.** With `rate | 1 | 1000 | 0`, as a spreadsheet might
   give for no weekly rate, Mara's seven paid days cost 0.00 and not 5750.00.
4. **A scene that's lost in a reshuffle looks like a saving.** Compare revised.txt with a copy that
   lacks scene 12. `--cost` gives a change of -3617.50, and doesn't say that a scene is gone. Neither
   kind of comparison prints the count of scenes or the schedule's pages.
5. **A missing space changes a length.** `23/8` for `2 3/8` is read as 2 7/8. NOTES.md allows `11/8`
   on purpose, but that's also `1 1/8` without its space.
6. **A control character in a home makes it another place.** `cast | 3 | Ines | London`, followed by
   the Ctrl-Z that ends some old DOS files, gives Ines two paid travel days for work in London. The
   chart doesn't show her home, so no stand-in is seen.
7. **Some pasted or joined text is refused with a message that doesn't help.** `1 3/8` with a no-break
   space "isn't a length such as 2, 3/8 or 2 3/8". Join two rules files, of which the second starts
   with a byte-order mark, and a line that starts with `cast` is refused for its keyword.
