# Notes

## Open questions
- **Is a draft wanted when a threshold is crossed but the words come out the same?** It gets one,
  since SPEC.md says that drift triggers an amendment. The senior sees both texts, and may leave it.
- **Is a draft wanted when the words would change but no threshold is crossed?** It gets none, since
  SPEC.md says "only". So an issued phrase is only sure to be true of the issued grid. With the
  built-in thresholds, "Dry" stays if 19% of a district gets 19.9 mm an hour all day.
- **Should a warning be withdrawn when a new rulebook drops its hazard, or raises its level?** It
  gets no draft for that. It's judged by the entry that it was issued with, and stays until that
  weather is gone or the district is amended for another reason.
- **Is a draft wanted when a hazard grows, worsens or shrinks inside its warning?** Only if that
  crosses a threshold. So "gales in places" stays if the other cells go from just under a gale to just
  over, and an all-day warning for one cell stays if just an hour of it is left.
- **Should replacing a grid be refused if it was edited since it was read?** It overwrites those
  edits without a word, even a colleague's hazard. Refusing would need clients to send a version.
- **Should an issued forecast be withdrawn or superseded?** It can't be. One with the wrong dates or
  map keeps its hours, and a new 24-hour run that starts 12 hours into it is refused as an overlap.
- **Who removes an admin?** Nobody can remove or demote one, so an admin who leaves keeps access.
- **Should a table of phrases have to cover all weather?** It needn't, so a text can even be empty.
- **What are the bureau's real phrases, hazards and thresholds?** SPEC.md gives none. The built-in
  ones are placeholders, which an admin should replace.
- **Who is told of a hazard in a cell that's in no district?** Nobody, since all text is a district's.
- **Does wind need a direction?** It's a speed alone.
- **Should hours that have passed still count?** They do: wording and comparison cover a forecast's
  whole period, whatever the time is.

## Rules that must always hold
1. Every phrase that we publish meets its thresholds on the grid that was issued.
2. A hazardous value is mentioned, even if it's in one cell for one hour.
3. Small edits add up: a district is compared with the grid behind its own last issued text, so
   gradual drift gets a draft.
4. An issued district gets a new draft only if it has crossed an amendment threshold. A hazard that
   the public hasn't been warned of always crosses one.
5. The public reads only text that a senior forecaster approved, word for word.
6. What has been issued is never changed or lost, and no draft is issued twice.
7. The public is never given a warning whose place or hours differ from those in the approved text.

## Other rules
- Forecasts' periods can't overlap, so a new model run for the same hours is put in as an edit, and
  is compared with what was issued like any other.
- An edit after a preview only stops the issue if it changes an approved text, or withdraws its draft.
- Undoing edits withdraws their draft. A senior can't reword or dismiss one.
- A new rulebook applies at once to all drafts, but rewording a phrase doesn't amend anything. Any
  change to a hazard's entry gives a draft to the districts that have that hazard as it now reads.
- A forecast keeps the map that it was created on.
- A district is divided at the mean position of its cells. A cell on the line is in the south or east.
- It's only cut in two if the two sides would read differently, in their phrases or their times. A
  quarter isn't singled out if a quarter beside it would get the same phrases in the same hours.
- A period of over 24 hours is only divided at every second hour, or third, and so on. Warnings keep
  their exact hours.
- A phrase is "for most of the period" if it's for over two thirds of it. A shorter span is "at first"
  if it starts the period, "later" if it ends it, and otherwise "for a time".
- If no phrase in the table is true of a part, nothing is said of that part.
- Each hazard has one warning, from its first hour to its last, in the smallest quarter or half that
  has all of it, or else the whole district. If that's the whole district but it never covers half,
  it's "in places". It's "at times" just if some hour between its first and last is free of it.
- A warning always gives the start of its first hour and the end of its last, in UTC, with midnight as
  00:00 of the new day. Seconds are dropped. It has no date, so a whole week's reads "from 00:00
  Thursday to 00:00 Thursday UTC".
- A forecast whose period has ended can still be edited and issued, but the public doesn't see it.
- Removing someone leaves their id on their bulletins.
