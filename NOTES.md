# Notes

## Open questions about the spec
SPEC.md is a brief, so these were decided without the owner. The first three affect pay.

- **What is a gap?** Taken to be the days between two work days, less any day spent traveling home
  or back. The rules file says whether calendar days or shoot days are counted. A gap that meets
  the minimum always releases, unless the rules keep that performer. There's no cap on releases.
- **Who travels?** Taken to be anyone who next works in a different place from where they are, and
  anyone who starts, finishes or is released away from home. A move takes a whole day.
- **Is a day off during a hold paid?** Only if the rules file says so.
- **Is a hold on an unavailable date a clash?** Yes, since a held performer can be called in. So is
  travel.
- **What must a performer be told?** Any date on which their work, hold or travel differs, including
  where they work, in which scenes and for how many pages.
- **What are the file formats?** None was given. README.md has the ones chosen.

## Rules that must always hold
1. I'm down to work on every day that has one of my scenes, and on no other.
2. I'm released between scenes only when the gap meets the production's minimum. Otherwise I'm paid
   for every day of it on which the company isn't off.
3. I'm never expected in another place without a day to travel there.
4. Page lengths add up in exact eighths, and a scene shot in parts is counted once, by its parts.
5. Every clash with a date on which I'm unavailable is reported.
6. If a reshuffle changes any of my days, I'm on the list of who must be told. If it doesn't, I'm not.
