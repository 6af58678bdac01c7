# Notes

## Rules that must always hold
1. I'm down to work on every day that has one of my scenes, and on no other.
2. I'm released between scenes only when the gap meets the production's minimum, and my own gap if I
   have one. Otherwise I'm paid for every day of it on which the company isn't off.
3. My own gap changes nobody else's days or price.
4. I'm never expected in another place without a day to travel there.
5. Page lengths add up in exact eighths, and a scene shot in parts is counted once, by its parts.
6. On a date when I'm unavailable, a clash is reported if I'm working, held on pay, traveling or kept
   away from home, and otherwise none is.
7. A date that looks like the usual form on an `unavailable` line either counts as unavailable or gets
   the line refused.
8. If a reshuffle changes any of my days, I'm on the list of who must be told. If it doesn't, I'm not,
   and my price doesn't change.
9. No paid day, night away or trip is left out of the price or charged twice, and the figures add up
   to the cent. A price that's needed and isn't given is never taken as zero.
10. No other choice of weeks would give me lower fees, but if I work, they're at least my day rate.
11. A comment never becomes part of a place.
12. Adding a line that looks blank never changes a report.

## Other rules that a user would notice

### Reading the files
- Only the first mistake that's found is reported, and it needn't be the one on the earliest line.
- A line ends at LF, CR or both. Any other kind of break in the middle of a line, such as a word
  processor's soft break, is refused, even in a comment. In a line that looks blank, it's a space.
- An invisible mark is a character that Unicode calls default ignorable, which a control character
  isn't. Marks are ignored in places and scene numbers, and a field with only marks and spaces is
  blank. A mark gets the line refused if it's in a date that's meant to count, or before a keyword or
  a comment's `#`, except that a byte-order mark may start the first line that isn't blank.
- Keywords (including the `of` in a length), places and scene numbers ignore case. Places and scene
  numbers also ignore the kind and number of spaces between words, and whether an accented letter was
  typed as one character or two. The accent counts, but the dot on an i doesn't, so that İzmir, İZMİR
  and Izmir are one place.
- A date that's meant to count is refused if it has any hyphen but `-`.
- A note that's only a date is refused even if it's the line's own date, or the date is left blank.
- A cast number that isn't in the rules is refused.
- An own gap that's shorter than the minimum is accepted. Either is refused if its number of days is
  too large to count, which takes at least 19 digits.
- A scene may be 0 pages long, and may have any number of parts. `11/8` is a length, but `1/2` and
  `1 11/8` aren't.
- A move takes a whole day, so one within a shoot day isn't a `move`. A move to where the company
  already is gets refused.
- A price given twice is refused even if the amounts agree. An amount may have leading zeros, and a
  percentage has no `%`.

### The chart and the clashes
- A shoot day with no scenes is still a shoot day. A move day is neither a shoot day nor a day off,
  so it's a paid hold for anyone held who doesn't travel. A travel day is paid even on a day off.
- The chart shows the day before or after the schedule, as a day off, only if someone travels on it.
- A week's chart leaves out anyone with nothing that week. The totals list the whole cast.
- Start and Finish in the totals are the first and last work days, and not the travel around them.
- A clash on a day off names the performer's place, spelled as for the work day that it's taken from.
  With no travel day in the hold, that's the day they last worked.
- Scene numbers are printed in capitals. A control character in a name, a place or a reason is
  printed as a stand-in.

### Who must be told
- Both schedules are read with the same rules, and compared by date. A scene's description, and who
  else is in it, aren't changes. Nor is cutting the same pages of a scene into other parts on the
  same day.
- A notice calls an unpaid day off `free`, even if it's away from home and clashes.

### Prices
- A hold or travel day that costs nothing, as with `hold pay | 0`, still counts in `Paid`.
- A week may start before the schedule or end after it. Its rate is never prorated, and it covers
  fees alone: nights and trips in it are charged as usual.
- Only the places where a performer spends a night away need a per diem, and only the trips that are
  made need a fare. A fare is never made up from two others. A price that isn't used is accepted.
