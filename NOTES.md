# Notes

## Open questions
- **Is a draft wanted when a threshold is crossed but the words come out the same?** It gets one,
  since SPEC.md says that drift triggers an amendment. The senior sees both texts, and may leave it.
- **Is a draft wanted when the words would change but no threshold is crossed?** It gets none, since
  SPEC.md says "only". So an issued phrase is true of the issued grid, and only near the edited one.
- **What are the bureau's real phrases, hazards and thresholds?** SPEC.md gives none. The built-in
  ones are placeholders, which an admin should replace.
- **Who is told of a hazard in a cell that's in no district?** Nobody, since all text is a district's.
- **Does wind need a direction?** It's a speed alone.
- **Should hours that have passed still count?** They do: wording and comparison cover a forecast's
  whole period, whatever the time is.

## Rules that must always hold
1. Every phrase that we publish meets its thresholds on the grid that was issued.
2. A hazardous value is mentioned, even if it's in one cell for one hour.
3. Small edits add up: a district is compared with the grid behind its own last issued text, so
   gradual drift gets a draft.
4. An issued district gets a new draft only if it has crossed an amendment threshold. A hazard that
   the public hasn't been warned of always crosses one.
5. The public reads only text that a senior forecaster approved, word for word.
6. What has been issued is never changed or lost, and no draft is issued twice.
