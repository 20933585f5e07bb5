# Reviews

## 2027-01-08, at 57a0969: no bug found

### What I tried, on the built server
- 1,617 random forecasts, with odd maps, clock changes and hazards whose words have full stops. Their
  18,699 drafts and 22,520 briefs matched a separate model in Python: who has a draft, each warning's
  sentence, the parts, the figures and the phrases' thresholds. The model had IANA's 2025b rules, and the
  program has 2026f. An earlier run differed in Winnipeg (EST for the model's CDT), which I put down to that,
  so this one left out Morocco, Moldova and some of Canada's zones.
- Odd forms of `at`, starts, zones, numbers, paths and rulebooks, the pages of long lists, and a period
  that ends between two requests. README.md's example runs as written.
- Strangers and each lower role on the staff's routes, and staff who are removed or demoted in mid-request.
- Repeats, racing issues, edits and overlapping forecasts, and ten kills while writing. Nothing was lost.
  With its journal or a table cut short, the server refuses to start.
- Data from the builds before clock times and before briefs. It reads as it did, and gets briefs.
- The largest maps, grids and rulebooks. No request took 4 seconds, and briefs stayed quick during an issue.

### For the owner to decide
None of these is a bug, since README.md or NOTES.md allows each, but each could hurt a user. The worst is
first. Unless it says otherwise, there's one district of 10 by 10 cells and the built-in rulebook.

1. **A hazard in no district is told to nobody.** With the corner cell `null` on the map and a wind of 150
   there, the text is "Dry. Light winds. High 18." Staff aren't told either.
2. **Much can change with no draft.** "Dry. Light winds." stays in force after rain of 9.9 and wind of 61.9
   are put in 19 cells, or after the wind goes from 19.9 to 34.8 everywhere. A warned 20 mm an hour in one
   cell can become 500 in four, and the text still says "Mainly dry" after its warning.
3. **An issued forecast can't be corrected for its dates or map.** Deleting it gets 409, and so does another
   for the same hours. A district that a new map adds has no forecast until those hours are over.
4. **A week-long warning reads as if it had no length.** With gales for all 168 hours from
   2099-03-01T06:00:00Z in `Europe/London`, the brief on the Wednesday is "Warning: gales from 06:00 Sunday
   to 06:00 Sunday GMT. Wednesday: …". A brief has no times for its warnings but those words.
5. **A brief doesn't look ahead, and does look back.** With a wind of 100 everywhere from 18:00 to 19:00, the
   brief at 17:59 is "Tuesday: Dry. Light winds. High 18." At 05:59 the next morning it still has the
   warnings. With no zone, 18 hours into a day's forecast, it still tells of rain that ended 6 hours ago.
6. **A brief is led by its part's warnings,** where the ticket gives just the part's name and text. That's
   NOTES.md's open question. Without them, a gale in one cell would read "Light winds".
7. **An old bulletin keeps its vague warning.** One from before clock times says "gales in the north-west
   later" of a gale from hour 8 of 24. It gets no draft, and its brief says the same.
8. **A rulebook's slips are accepted without a word.** With only "heavy rain", "strong winds" and "hot" for
   phrases, a calm day with no zone is issued as an empty text. A hazard that's listed twice is warned of twice.

## 2027-01-08, at 409d41b: one bug

The last review checked that phrases meet their thresholds. This one looked at what the words leave out.
Unless it says otherwise, each case has one district of 10 by 10 cells, the built-in rulebook, and 12 hours
from 2099-01-01T06:00:00Z in `Europe/London`, with rain 0, wind 10 and temperature 18. Rows, columns and
hours count from 0, and a range has both of its ends, as in an edit.

### Bug: adding strong wind to a district amends its forecast to "Light winds"
- **Input.** Set the wind to 60 in rows 0 to 3, hours 1 to 5, and issue the draft: "Thursday: Dry. Strong
  winds in the north for a time, easing later. High 18." Then also set it to 60 in rows 6 to 9, hours 6 to 10.
- **Right answer.** The draft still tells of strong winds, now in both halves, as in "Strong winds in the
  north for a time, easing later; strong winds in the south for a time, easing later." The north hasn't
  changed, and either edit alone gets its own clause. 80% of the district has five hours just short of a gale.
- **What it did.** The draft is "Thursday: Dry. Light winds. High 18.", and its reason is the wind's
  `threshold_crossed`. Once it's issued, that's the public's brief.
- **Also seen.** A band of wind of 55 crosses from north to south, for three hours in every cell, reaching row
  `r` in hour `2 + floor(2r / 3)`. It reads "Light winds". In 24 hours with no zone, 36 °C in rows 0 to 3,
  hours 4 to 11, and in rows 6 to 9, hours 12 to 19, reads "Mild". In both, the weather of either half alone
  is told, as "strong winds" or "hot".
- **Why it counts.** "Light winds" does meet its threshold, so no claim is broken, and NOTES.md lets halves
  that would read the same go undivided. But here what both would read is replaced by its opposite. No owner
  would want more wind to withdraw the public's only word of it.

### What else I tried, on the built server
- Over 30 drawn patterns, such as fronts, coasts, repeated spells and odd districts, and 770 bands of wind.
- Odd names and passwords, a change of password, and logging out, with a kill afterwards. A restart doesn't
  bring back a removed `ADMIN_NAME`, or promote someone who has that name.
- Misspelt, doubled and overflowing fields in edits, which are refused. An `add` with one `Idempotency-Key`,
  sent eight times at once and again after a kill, is made once.
- Data reached through a link, which works. A second server on the same data refuses to start, and with one
  bit flipped in a data file, the server either refuses to start or reads as before.
- One district of 77 by 77 cells for 168 hours, with 140 warnings, a batch of 100 edits and eight previews
  at once. No request took 2 seconds. A history of 205 long bulletins pages with none left out.

### For the owner to decide
Neither README.md nor NOTES.md rules these out, but each could hurt a user. The worst is first.

1. **"Easing later" can be said of the day's worst wind,** since an area's hours get at most three spans. With
   45 everywhere in hours 3 to 6, and 60 in hours 10 and 11, it's "Strong winds for a time, easing later."
   With 100 for the 60, those words follow a warning of storm-force winds from 16:00 to 18:00.
2. **Weather that fits no half or quarter is lost or played down.** A wind of 60 all day in rows 3 to 6, or
   in the two columns at each side, is "Light winds". Rain of 19 all day in rows 3 to 6 is "Showers". Rain of
   5 all day in the north-west and south-east is "Heavy rain in the north-west; showers elsewhere".
3. **There's no word for the middle.** A gale in the central cell of 3 by 3 is "in the south-east".
4. **An approval doesn't name its forecast.** One week's preview, sent by mistake to the next week's `issue`,
   is accepted if the words match. That forecast then can't be withdrawn.
5. **Rain can't be turned down over a box that has a dry cell.** `{"add": -1}` gets 400 `out_of_range` for
   the whole batch, and the reply doesn't say which edit or cell.
