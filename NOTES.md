# Notes

## Open questions
- Should a second spell get its own clause if it ends before the last hour? Rule 14 looks only at that
  hour, so 45 km/h in hours 2 to 4 of a day, and 100 in hour 10 alone, is still "Strong winds for a time,
  easing later", after the storm's warning.

## Rules that must always hold
1. Every phrase that we publish meets its thresholds on the grid that was issued. With a time zone,
   each phrase and figure is true of its own day or night on that grid.
2. A hazardous value is mentioned, even if it's in one cell for one hour. A brief is read by itself, so
   it mentions each one that was issued for its own hours.
3. Small edits add up: a district is compared with the grid behind its own last issued text, so
   gradual drift gets a draft.
4. An issued district gets a new draft only if it has crossed an amendment threshold. Any difference
   between its issued warnings and those that it would be given now counts as crossing one, and so
   does a figure that has moved by `figure_moves_by`. That it would now be worded differently doesn't.
5. The public reads only text that a senior forecaster approved, word for word.
6. What has been issued is never changed or lost, and no draft is issued twice.
7. The public is never given a warning whose place or hours differ from those in the approved text.
8. A district with no draft has in force exactly the warnings that it would be given now.
9. There's always an admin, even if two try to remove or demote each other at once.
10. Every hour of a forecast with a time zone is in exactly one part.
11. A district with no draft has no figure that's out by `figure_moves_by` or more, however small the
    edits were.
12. A brief is for the moment that was asked about: `at` is at or after its `from`, and before its `until`.
13. A brief comes from the bulletin that's in force. Edits and drafts don't change it until they're issued.
14. With any table, what's said of an area never ends with a change to quiet weather, such as "easing"
    or "clearing", if that area's last hour, taken alone, would get a phrase that isn't quiet.
15. With the built-in table, a day or night never has just "Light winds" if at least half the cells of
    its north, south, east or west have 40 km/h or more in each of three hours running.

## Other rules
- Forecasts' periods can't overlap, so a new model run for the same hours is put in as an edit, and
  is compared with what was issued like any other.
- An edit after a preview only stops the issue if it changes an approved text, or withdraws its draft.
- Undoing edits withdraws their draft. A senior can't reword or dismiss one.
- A crossed threshold gets a draft even if the words come out the same. The senior may leave it.
- A phrase that would change gets no draft until a threshold is crossed, so it's only sure to be true
  of the issued grid. The built-in thresholds end with rain moving by 10 in 5% of a district.
- Warnings differ if their hazard's entry, place, hours, "in places" or "at times" do. A hazard that
  only gets stronger, or fills more of the same place, is left to the thresholds and higher hazards.
- Each issued warning that differs or would be dropped gives the reason `warning_changed`, unless its
  entry has `hazard_not_warned` or `hazard_gone`. It stays in force until the draft is issued.
- A new rulebook applies at once to all drafts. Rewording a phrase doesn't amend anything, and nor
  does reordering the hazards, or listing the same entry more or fewer times.
- A bulletin from before warnings had clock times or dates keeps its text. It's compared by the warnings
  that were saved with it, so it gets no draft just for how they were worded.
- A grid's `version` starts at 1, also for a forecast from before there were versions. Each accepted
  replacement or batch of edits adds one, even if it changes no value. Issuing doesn't.
- A `PUT` of a grid with another `version` gets 409 `stale_grid`, even if its shape is wrong too. With
  none, or `null`, it replaces whatever is there.
- A grid with more than 256 rows or columns fits no map, so it gets 400 `bad_request` as it's read, as
  one of over 168 hours does. That's before its version or anything else is looked at.
- An admin may remove or demote another admin, with effect at once. Removing oneself, or setting one's
  own role, gets 403.
- An issued forecast can't be withdrawn or superseded, even if it has the wrong dates or map.
- The built-in phrases, hazards and thresholds are placeholders, for an admin to replace. They have
  "some strong winds" for 40 km/h or more in 25% of an area. An admin's table gains no phrases.
- A hazard in a cell that's in no district is told to nobody.
- Wind is a speed, with no direction.
- Wording and comparison cover a forecast's whole period, including hours that have passed.
- A forecast keeps the map that it was created on.
- A district is divided at the mean position of its cells. A cell on the line is in the south or east.
- It's only cut in two if the two sides would read differently, in their phrases or their times, or if
  either side's weather would otherwise go untold. "Showers" tell of rain, but not of heavy rain. A
  quarter isn't singled out if a quarter beside it would get the same phrases in the same hours.
- Weather that two halves or quarters would each be told of by themselves, at different times, is told
  of in at least one, unless other weather needs the district's one cut.
- With no zone, a period of over 24 hours is only divided at every second hour, or third, and so on.
  Warnings keep their exact hours, and so do the spells that rules 14 and 15 call for.
- Rule 15 is applied to any table, element and period: if a half would get the element's first phrase in
  each of three hours running, and that isn't quiet, the element's sentence isn't all quiet.
- A phrase is "for most of the period" if it's for over two thirds of it. A shorter span is "at first"
  if it starts the period, "later" if it ends it, and otherwise "for a time". With a zone, the period
  is the phrase's own day or night.
- If no phrase in the table is true of an area and span, nothing is said of it. A text can even be
  empty. A day or night with nothing to say is just its name and a colon.
- Each hazard has one warning, or with a zone, one for each run of consecutive parts that have it. A
  warning is from its first hour to its last, in the smallest quarter or half that has all of it, or
  else the whole district. If that's the whole district but it never covers half, it's "in places".
  It's "at times" just if some hour between its first and last is free of it.
- A warning always gives the start of its first hour and the end of its last, in the forecast's zone or
  else UTC, with midnight as 00:00 of the new day. Seconds are dropped, as they are from a part's name.
  Both ends have a date if the end's is seven or more days after the start's, on that clock.
- A forecast whose period has ended can still be edited and issued, but the public doesn't see it.
- Removing someone leaves their id on their bulletins.
- A zone's name is case-sensitive, and an old one such as `US/Eastern` is accepted and shown as sent.
  A start outside 2000 to 2999 gets 400 `start_out_of_range`. Both are checked before the map and overlaps.
- A zone with no letters for its abbreviation gives its offset, as in "to 05:00 Friday +04".
- Where a zone skipped a date, as Samoa did in 2011, the night across it is one part.
- A few past clock changes kept their abbreviation, as Moscow's did in 2014, so a warning in the
  repeated hour is ambiguous. Those periods have ended, so the public never sees one.
- A forecast keeps its zone's name, and not its rules. A build with newer rules words drafts by those,
  and issued text keeps its own parts and times until it's amended.
- Figures are compared as they're published, in whole degrees. So 18.4 to 20.5 is a move of 3.
- A part that's cut short has no figure, so only the thresholds and hazards watch its temperature.
- Each issued warning whose hazard has gone gives its own `hazard_gone`, so two nights' frost can give
  two. `figure_changed` comes after the other reasons, in the order of the parts.
- A draft's `is_changed` looks only at a part's own text. A change of warnings alone marks no part.
- A part's brief has each warning that covers any of its hours, even one that's over by `at`. They're in
  the bulletin's order and words, so a warning that runs on into another part keeps all of its hours.
- A brief's `at` gets 400 if it's empty, and is read before the district is looked up.
- A district that a new map has dropped gets briefs, or `no_forecast`, while it has any text in force.
  After that it gets `not_found`.
