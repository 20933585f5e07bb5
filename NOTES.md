# Notes

## Rules that must always hold
1. Every phrase that we publish meets its thresholds on the grid that was issued. With a time zone,
   each phrase and figure is true of its own day or night on that grid.
2. A hazardous value is mentioned, even if it's in one cell for one hour. A brief is read by itself, so
   it mentions each one that was issued for its own hours.
3. Small edits add up: a district is compared with the grid behind its own last issued text, so
   gradual drift gets a draft.
4. An issued district has a draft just if it has crossed an amendment threshold, its warnings differ in
   any way from those that it would be given now, or a figure is out by `figure_moves_by` or more. That
   it would now be worded differently isn't enough.
5. The public reads only what a senior forecaster approved, word for word, and is never given a warning
   whose place or hours differ from those words. That goes for a brief too, which comes from the bulletin
   that's in force, whatever has been edited or drafted since.
6. What has been issued is never changed or lost, and no draft is issued twice.
7. There's always an admin, even if two try to remove or demote each other at once.
8. Every hour of a forecast with a time zone is in exactly one part.
9. A brief is for the moment that was asked about: `at` is at or after its `from`, and before its `until`.
10. With any table, what's said of an area never ends with a change to quiet weather, such as "easing"
    or "clearing", if that area's last hour, taken alone, would get a phrase that isn't quiet.
11. With the built-in table, a day or night never has just "Light winds" if at least half the cells of
    its north, south, east or west have 40 km/h or more in each of three hours running.

## Other rules

### Forecasts and grids
- A forecast keeps the map that it was created on, so it has no text for a district that a new map adds.
- A forecast whose period has ended can still be edited and issued, but the public doesn't see it.
- A replacement or a batch of edits adds one to the `version` even if it changes no value. Issuing doesn't.
- A grid with more than 256 rows or columns, or 168 hours, gets 400 `bad_request` before anything else is
  looked at. Then a stale `version` gets its 409, even if the shape is wrong too. A `PUT` with no
  `version`, or `null`, replaces whatever is there.
- A zone's name is case-sensitive, and an old one such as `US/Eastern` is accepted and shown as sent.
  A start outside 2000 to 2999 gets 400 `start_out_of_range`. Both are checked before the map and overlaps.
- A forecast keeps its zone's name, and not its rules, so a build with newer rules words drafts by those.

### Dividing a district
- A district is divided at the mean position of its cells. A cell on the line is in the south or east.
- It's only cut in two if the two sides would read differently, in their phrases or their times, or if
  either side's weather would otherwise go untold. "Showers" tell of rain, but not of heavy rain. A
  quarter isn't singled out if a quarter beside it would get the same phrases in the same hours.
- Weather that two halves or quarters would each be told of by themselves, at different times, is told
  of in at least one, unless other weather needs the district's one cut.
- With no zone, a period of over 24 hours is only divided at every second hour, or third, and so on.
  Warnings keep their exact hours, and so do the spells that rules 10 and 11 call for.
- Rule 11 is applied to any table, element and period: if a half would get the element's first phrase in
  each of three hours running, and that isn't quiet, the element's sentence isn't all quiet.

### Words
- A phrase is "for most of the period" if it's for over two thirds of it. A shorter span is "at first"
  if it starts the period, "later" if it ends it, and otherwise "for a time". With a zone, the period
  is the phrase's own day or night.
- A day or night with nothing to say is just its name and a colon.
- With no zone, each hazard has one warning.
- A warning for the whole district is "in places" if its hazard never covers half. Any warning is
  "at times" just if some hour between its first and last is free of the hazard.
- A warning gives the start of its first hour and the end of its last, with midnight as 00:00 of the new
  day. Seconds are dropped, as they are from a part's name.
- A zone with no letters for its abbreviation gives its offset, as in "to 05:00 Friday +04".
- Where a zone skipped a date, as Samoa did in 2011, the night across it is one part.
- A few past clock changes kept their abbreviation, as Moscow's did in 2014, so a warning in the
  repeated hour is ambiguous. Those periods have ended, so the public never sees one.

### Drafts
- An edit after a preview only stops the issue if it changes an approved text, or withdraws its draft.
- Undoing edits withdraws their draft. A senior can't reword or dismiss one.
- A crossed threshold gets a draft even if the words come out the same. The senior may leave it.
- A new rulebook applies at once to all drafts. Rewording a phrase doesn't amend anything, and nor
  does reordering the hazards, or listing the same entry more or fewer times.
- Warnings differ if their hazard's entry, place, hours, "in places" or "at times" do. A hazard that
  only gets stronger, or fills more of the same place, is left to the thresholds and higher hazards.
- Figures are compared as they're published, in whole degrees. So 18.4 to 20.5 is a move of 3.
- Each issued warning gives its own reason, so two nights' frost can give two. None is `warning_changed`
  if its entry has `hazard_not_warned` or `hazard_gone`. `figure_changed` comes after the other reasons,
  in the order of the parts.
- A part's `is_changed` looks only at its own text, so a change of warnings alone marks no part.

### Reading what was issued
- A brief's warnings are in the bulletin's order and words, so one that runs on into another part keeps
  all of its hours.
- A brief's `at` gets 400 if it's empty, and is read before the district is looked up.
- A district that a new map has dropped gets briefs, or `no_forecast`, while it has any text in force.
  After that it gets `not_found`.
- Removing someone leaves their id on their bulletins.
