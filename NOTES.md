# Notes

## Open questions about the spec
None.

## Rules that must always hold
1. I'm down to work on every day that has one of my scenes, and on no other.
2. I'm released between scenes only when the gap meets the production's minimum. Otherwise I'm paid
   for every day of it on which the company isn't off.
3. I'm never expected in another place without a day to travel there.
4. Page lengths add up in exact eighths, and a scene shot in parts is counted once, by its parts.
5. On a date when I'm unavailable, a clash is reported if I'm working, held on pay, traveling or kept
   away from home, and otherwise none is.
6. If a reshuffle changes any of my days, I'm on the list of who must be told. If it doesn't, I'm not.
7. A date that looks like the usual form on an `unavailable` line either counts as unavailable or gets
   the line refused.
8. No paid day, night away or trip is left out of the price or charged twice, and the figures add up
   to the cent. A price that's needed and isn't given is never taken as zero.
9. No other choice of weeks would give a performer lower fees.
10. If I needn't be told of a reshuffle, my price doesn't change.
11. I'm never released for a gap that's shorter than my own gap, and my own gap never releases me for
    less than the production's minimum.
12. My own gap changes nobody else's days or price.
13. A comment never becomes part of a place.
14. If I work, my fees are at least my day rate.
15. Adding a line that looks blank never changes a report.

## Other rules that a user would notice
- A gap that meets the minimum, and their own gap if they have one, always releases someone who isn't
  kept. Each is counted in its own unit. There's no cap on releases.
- An own gap that's shorter than the minimum is accepted. Either is refused if its number of days is
  too large to count, which takes at least 19 digits.
- Start and Finish in the totals are the first and last work days, and not the travel around them.
- The chart shows the day before or after the schedule, as a day off, only if someone travels on it.
- A week's chart leaves out anyone with nothing that week. The totals list the whole cast.
- A shoot day with no scenes is still a shoot day. A move day is neither a shoot day nor a day off,
  so it's a paid hold for anyone held who doesn't travel.
- A travel day is paid even when it falls on a day off.
- A clash on a day off names the performer's place, spelled as for the work day that it's taken from.
  With no travel day in the hold, that's the day they last worked.
- A move takes a whole day, so one within a shoot day isn't a `move`. A move to where the company
  already is gets refused.
- Places, keywords (including the `of` in a length) and scene numbers ignore case. Places and scene
  numbers also ignore invisible marks, the kind and number of spaces between words, and whether an
  accented letter was typed as one character or two. The accent counts, but the dot on an i doesn't,
  so that İzmir, İZMİR and Izmir are one place. Scene numbers are printed in capitals.
- An invisible mark is a character that Unicode calls default ignorable. A control character isn't one.
- A field with nothing visible in it is blank.
- A date that's meant to count, and isn't in a reason or a note, is refused if it has an invisible
  mark or any hyphen but `-`.
- A line ends at LF, CR or both. Any other kind of break in the middle of a line, such as a word
  processor's soft break, is refused, even in a comment. In a line that looks blank, it's a space.
- A byte-order mark may start the first line that isn't blank. Any other invisible mark before a
  keyword or a comment's `#` gets the line refused.
- Any other control character in a name, a place or a reason is printed as a stand-in.
- A scene may be 0 pages long, and may have any number of parts. `11/8` is a length, but `1/2` and
  `1 11/8` aren't.
- A cast number that isn't in the rules, or a scene that's repeated without parts, is refused. Only
  the first mistake found in the files is reported.
- Both schedules are read with the same rules, and compared by date. The order of scenes within a
  day, their descriptions and who else is in them aren't changes. Nor is cutting the same pages of a
  scene into other parts on the same day.
- Someone in one part of a split scene is told if the whole scene's length changes, even though their
  own part is as it was.
- Nobody is told of a drop and pickup that changes no paid day, as when `SW / / WF` becomes
  `SWD . . PWF`, or of the reverse.
- A notice lists a work day that's now elsewhere, but leaves out a travel day that keeps its date.
- A notice calls an unpaid day off `free`, even if it's away from home and clashes.
- A hold or travel day that costs nothing, as with `hold pay | 0`, still counts in `Paid`.
- A week may start before the schedule or end after it. Its rate is never prorated, and it covers
  fees alone: nights and trips in it are charged as usual.
- Only the places where a performer spends a night away need a per diem, and only the trips that are
  made need a fare. A fare is never made up from two others. A price that isn't used is accepted.
- A price given twice is refused even if the amounts agree. An amount may have leading zeros, but no
  sign, separator or currency, and a percentage has no `%`.
- A note that's only a date is refused even if it's the line's own date, or the date is left blank.
