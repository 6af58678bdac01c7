# Notes

## Open questions about the spec
SPEC.md is a brief, so these were decided without the owner. The first three affect pay.

- **What is a gap?** Taken to be the days between two work days, less any day spent traveling home
  or back. The rules file says whether calendar days or shoot days are counted. A gap that meets
  the minimum always releases, unless the rules keep that performer. There's no cap on releases.
- **Who travels?** Taken to be anyone who next works in a different place from where they are, and
  anyone who starts, finishes or is released away from home. A move takes a whole day.
- **Is a day off during a hold paid?** Only if the rules file says so.
- **Is a hold on an unavailable date a clash?** Yes, since a held performer can be called in. So is
  travel.
- **What must a performer be told?** Any date on which their work, hold or travel differs, including
  where they work, in which scenes and for how many pages. Someone in one part of a split scene is
  also told if the whole scene's length changes, even though their own part is as it was.
- **Must they be told of a release that changes no paid day?** Taken to be no. If the days off
  between someone's scenes become enough shoot days, `SW / / WF` becomes `SWD . . PWF`, and they
  aren't told of the drop and pickup. Nor are they told of the reverse.
- **Is a travel day to another place a change?** Taken to be no. The notice lists the work day that's
  now elsewhere, but not a travel day that keeps its date.
- **Should a likely slip be refused?** These are read as written, with no warning:
  - A home of `Lisboa` isn't `Lisbon`, so it brings paid travel days.
  - Scenes `7` and `07`, or `7A` and `7 A`, are two scenes.
- **What are the file formats?** None was given. README.md has the ones chosen.

## Rules that must always hold
1. I'm down to work on every day that has one of my scenes, and on no other.
2. I'm released between scenes only when the gap meets the production's minimum. Otherwise I'm paid
   for every day of it on which the company isn't off.
3. I'm never expected in another place without a day to travel there.
4. Page lengths add up in exact eighths, and a scene shot in parts is counted once, by its parts.
5. On a date when I'm unavailable, a clash is reported if I'm working, held on pay, traveling or kept
   away from home, and otherwise none is.
6. If a reshuffle changes any of my days, I'm on the list of who must be told. If it doesn't, I'm not.
7. A date that I type in the usual form on an `unavailable` line either counts as unavailable or gets
   the line refused.

## Other rules that a user would notice
- Start and Finish in the totals are the first and last work days, and not the travel around them.
- The chart shows the day before or after the schedule, as a day off, only if someone travels on it.
- A week's chart leaves out anyone with nothing that week. The totals list the whole cast.
- A shoot day with no scenes is still a shoot day. A move day is neither a shoot day nor a day off,
  so it's a paid hold for anyone held who doesn't travel.
- A travel day is paid even when it falls on a day off.
- A clash on a day off names the performer's place, spelled as for the work day that it's taken from.
  With no travel day in the hold, that's the day they last worked.
- A notice calls an unpaid day off `free`, even if it's away from home and clashes.
- A move within a shoot day isn't a `move`. A move to where the company already is gets refused.
- Places, keywords (including the `of` in a length) and scene numbers ignore case. Places and scene
  numbers also ignore invisible marks, the kind and number of spaces between words, and whether an
  accented letter was typed as one character or two. The accent counts, but the dot on an i doesn't,
  so that İzmir, İZMİR and Izmir are one place. Scene numbers are printed in capitals.
- A field with nothing visible in it is blank.
- A line ends at LF, CR or both. Any other kind of break in the middle of a line, such as a word
  processor's soft break, is refused, even in a comment.
- Any other control character in a name, a place or a reason is printed as a stand-in.
- A scene may be 0 pages long, and may have any number of parts. `11/8` is a length, but `1/2` and
  `1 11/8` aren't.
- A cast number that isn't in the rules, or a scene that's repeated without parts, is refused. Only
  the first mistake found in the files is reported.
- Both schedules are read with the same rules, and compared by date. The order of scenes within a
  day, their descriptions and who else is in them aren't changes. Nor is cutting the same pages of a
  scene into other parts on the same day.
