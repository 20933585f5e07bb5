# Reviews

## 2027-01-08, at 57a0969: no bug found

### What I tried, on the built server
- 1,617 random forecasts, with odd maps, clock changes and hazards whose words have full stops. Their
  18,699 drafts and 22,520 briefs matched a separate model in Python: who has a draft, each warning's
  sentence, the parts, the figures and the phrases' thresholds. The model had IANA's 2025b rules, and the
  program has 2026f. An earlier run differed in Winnipeg (EST for the model's CDT), which I put down to that,
  so this one left out Morocco, Moldova and some of Canada's zones.
- Odd forms of `at`, starts, zones, numbers, paths and rulebooks, the pages of long lists, and a period
  that ends between two requests. README.md's example runs as written.
- Strangers and each lower role on the staff's routes, and staff who are removed or demoted in mid-request.
- Repeats, racing issues, edits and overlapping forecasts, and ten kills while writing. Nothing was lost.
  With its journal or a table cut short, the server refuses to start.
- Data from the builds before clock times and before briefs. It reads as it did, and gets briefs.
- The largest maps, grids and rulebooks. No request took 4 seconds, and briefs stayed quick during an issue.

### For the owner to decide
None of these is a bug, since README.md or NOTES.md allows each, but each could hurt a user. The worst is
first. Unless it says otherwise, there's one district of 10 by 10 cells and the built-in rulebook.

1. **A hazard in no district is told to nobody.** With the corner cell `null` on the map and a wind of 150
   there, the text is "Dry. Light winds. High 18." Staff aren't told either.
2. **Much can change with no draft.** "Dry. Light winds." stays in force after rain of 9.9 and wind of 61.9
   are put in 19 cells, or after the wind goes from 19.9 to 34.8 everywhere. A warned 20 mm an hour in one
   cell can become 500 in four, and the text still says "Mainly dry" after its warning.
3. **An issued forecast can't be corrected for its dates or map.** Deleting it gets 409, and so does another
   for the same hours. A district that a new map adds has no forecast until those hours are over.
4. **A week-long warning reads as if it had no length.** With gales for all 168 hours from
   2099-03-01T06:00:00Z in `Europe/London`, the brief on the Wednesday is "Warning: gales from 06:00 Sunday
   to 06:00 Sunday GMT. Wednesday: …". A brief has no times for its warnings but those words.
5. **A brief doesn't look ahead, and does look back.** With a wind of 100 everywhere from 18:00 to 19:00, the
   brief at 17:59 is "Tuesday: Dry. Light winds. High 18." At 05:59 the next morning it still has the
   warnings. With no zone, 18 hours into a day's forecast, it still tells of rain that ended 6 hours ago.
6. **A brief is led by its part's warnings,** where the ticket gives just the part's name and text. That's
   NOTES.md's open question. Without them, a gale in one cell would read "Light winds".
7. **An old bulletin keeps its vague warning.** One from before clock times says "gales in the north-west
   later" of a gale from hour 8 of 24. It gets no draft, and its brief says the same.
8. **A rulebook's slips are accepted without a word.** With only "heavy rain", "strong winds" and "hot" for
   phrases, a calm day with no zone is issued as an empty text. A hazard that's listed twice is warned of twice.
