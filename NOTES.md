# Notes

## Open questions
- **Is a draft wanted when a threshold is crossed but the words come out the same?** It gets one,
  since SPEC.md says that drift triggers an amendment. The senior sees both texts, and may leave it.
- **Is a draft wanted when the words would change but no threshold is crossed?** It gets none, since
  SPEC.md says "only". So an issued phrase is true of the issued grid, and only near the edited one.
- **Should a warning be withdrawn when a new rulebook drops its hazard, or raises its level?** It
  gets no draft for that. It's judged by the entry that it was issued with, and stays until that
  weather is gone or the district is amended for another reason.
- **Is a draft wanted when a hazard grows inside its warning?** Only if that crosses a threshold. So
  "gales in places" stays if the other cells go from just under a gale to just over.
- **What are the bureau's real phrases, hazards and thresholds?** SPEC.md gives none. The built-in
  ones are placeholders, which an admin should replace.
- **Who is told of a hazard in a cell that's in no district?** Nobody, since all text is a district's.
- **Does wind need a direction?** It's a speed alone.
- **Should hours that have passed still count?** They do: wording and comparison cover a forecast's
  whole period, whatever the time is.

## Rules that must always hold
1. Every phrase that we publish meets its thresholds on the grid that was issued.
2. A hazardous value is mentioned, even if it's in one cell for one hour.
3. Small edits add up: a district is compared with the grid behind its own last issued text, so
   gradual drift gets a draft.
4. An issued district gets a new draft only if it has crossed an amendment threshold. A hazard that
   the public hasn't been warned of always crosses one.
5. The public reads only text that a senior forecaster approved, word for word.
6. What has been issued is never changed or lost, and no draft is issued twice.

## Other rules
- Forecasts' periods can't overlap, so a new model run for the same hours is put in as an edit, and
  is compared with what was issued like any other.
- Replacing a whole grid overwrites any edits that were made since it was read.
- An edit after a preview only stops the issue if it changes an approved text, or withdraws its
  draft. Otherwise that text is issued on the edited grid, with that grid's exact warning hours.
- Undoing edits withdraws their draft. A senior can't reword or dismiss one.
- A new rulebook applies at once to all drafts, but rewording a phrase doesn't amend anything. Any
  change to a hazard's entry gives a draft to the districts that have that hazard as it now reads.
- A forecast keeps the map that it was created on.
- A district is divided at the mean position of its cells. A cell on the line is in the south or east.
- It's only cut in two if the two sides would read differently, in their phrases or their times. A
  quarter isn't singled out if a quarter beside it would get the same phrases in the same hours.
- A period of over 24 hours is only divided at every second hour, or third, and so on. Warnings keep
  their exact hours.
- "For most of the period" is over two thirds of it. A shorter span is "at first" if it starts the
  period, "later" if it ends it, and otherwise "for a time".
- If no phrase in the table is true of a part, nothing is said of that part.
- Each hazard has one warning, from its first hour to its last, in the smallest quarter or half that
  has all of it, or else the whole district. If that's the whole district but it never covers half,
  it's "in places". If it's most of the period but has gaps, it's "at times".
- A forecast whose period has ended can still be edited and issued, but the public doesn't see it.
- An admin can't remove or demote another admin. Removing someone leaves their id on their bulletins.
