# Forecast Words From Grids

An HTTP service that turns forecasters' hourly grids of rain, wind and temperature into wording for
each district, and decides when an edit deserves a published amendment.

## Running it

    stet build
    ADMIN_NAME=chief ADMIN_PASSWORD='a long password' tmp/main

It listens on `HOST`:`PORT` (127.0.0.1:8080), and keeps its data in `DATA` (data/). In another shell:

```sh
url=127.0.0.1:8080
token=$(curl -s $url/login -d 'name=chief&password=a+long+password' | sed 's/.*"token":"\([^"]*\)".*/\1/')
call() { curl -s -X "$1" "$url$2" -H "Authorization: Bearer $token" ${3:+--json} ${3:+"$3"}; }

# One district of four cells, and two hours of weather. Rows run from north to south.
call PUT /map '{"districts": [{"id": "vale", "name": "The Vale"}], "rows": [["vale", "vale"], ["vale", "vale"]]}'
id=$(call POST /forecasts '{"starts": "2099-01-01T06:00:00Z", "hours": [
  {"rain": [[1, 1], [0, 0]], "wind": [[9, 9], [9, 9]], "temperature": [[20, 20], [20, 20]]},
  {"rain": [[0, 0], [0, 0]], "wind": [[9, 9], [9, 9]], "temperature": [[20, 20], [20, 20]]}]}' | cut -d'"' -f4)

# To issue drafts, send their preview back.
preview=$(call GET /forecasts/$id/drafts)
call POST /forecasts/$id/issue "$preview"
curl -s $url/districts/vale      # Rain in the north, clearing later. Light winds. Mild.

warmer='{"edits": [{"element": "temperature", "change": {"add": 1.5}}]}'
call POST /forecasts/$id/edits "$warmer"
call GET /forecasts/$id/drafts   # none yet
call POST /forecasts/$id/edits "$warmer"
call GET /forecasts/$id/drafts   # Rain in the north, clearing later. Light winds. Warm.
```

## Routes

The roles are `forecaster`, `senior` and `admin`, and each may do all that the ones before it may.

| Route | Who | What |
|-|-|-|
| `GET /districts` | anyone | The districts |
| `GET /districts/:district` | anyone | Its issued text, warnings and parts, for each period that hasn't ended |
| `GET /districts/:district/brief` | anyone | One day or night of that by itself, for the time `?at=` or else for now |
| `POST /login` | anyone | `{name, password}`, for a bearer token |
| `POST /logout`, `POST /password` | forecaster | The second takes `{old_password, new_password}` |
| `GET /map`, `GET /rulebook` | forecaster | In the form that `PUT` takes |
| `POST /forecasts` | forecaster | A period's start and hourly grids, as above, and an optional `time_zone` |
| `GET /forecasts` | forecaster | Latest first, in pages (`?limit=`, and `?from=` the last page's `next`) |
| `GET`, `PUT /forecasts/:id/grid` | forecaster | The whole grid, as `{version, hours}`. 409 `stale_grid` if a `PUT` has a `version` that isn't the present one |
| `POST /forecasts/:id/edits` | forecaster | `{edits}`, which are made in order, all or none |
| `GET /forecasts/:id/drafts` | forecaster | Each unissued district's text, and each amendment with its `reasons` |
| `GET /forecasts/:id/bulletins/:district` | forecaster | All that was issued, latest first, in pages |
| `GET /forecasts/:id/bulletins/:district/:number/grid` | forecaster | The values that it was issued on |
| `POST /forecasts/:id/issue` | senior | `{drafts: [{district, number, text}]}`, all or none. 409 `stale_draft` if one no longer matches |
| `DELETE /forecasts/:id` | senior | Only if none of it has been issued |
| `PUT /map`, `PUT /rulebook` | admin | A map's cell is a district's id, or `null` |
| `GET`, `POST /staff` | admin | `{name, password, role}` |
| `PUT /staff/:id/role`, `DELETE /staff/:id` | admin | The first takes `{role}`. Either works at once, even on another admin, and gets 403 on oneself |

Rain is in mm an hour (0 to 1000), wind in km/h (0 to 600) and temperature in °C (-100 to 100), with
at most one decimal place. An edit's `change` is `{"set": n}` or `{"add": n}`. It may have `columns`,
`rows` and `hours`, each like `{"first": 0, "last": 3}`, and otherwise covers them all. A map has up
to 256 cells a side and 500 districts, and a forecast up to 168 hours and a million cell-hours.

## Days and nights

Give a forecast a `time_zone`, such as `Europe/London`, and it's worded in parts, in local time:

> Warning: frost from 04:00 Friday to 05:00 Friday GMT. Thursday (from 12:00): Dry. Light winds. Mild.
> Thursday night: Dry. Light winds. Low -2 to 0. Friday: Rain, clearing later. Light winds. High 9.

An unknown zone gets 400 `unknown_time_zone`, and the forecast must start in the years 2000 to 2999.
With no zone, the whole period is worded as one, and warnings are in UTC.

- **Parts.** A day has the hours that start from 06:00 until 18:00, and a night is named for its
  evening. Each gets the phrases of a forecast of only its hours. If the forecast's start or end cuts
  one short, its name says when.
- **Figures.** In a part that isn't cut short, the temperature is given as the least and the greatest of
  the cells' highs, or at night their lows. They're in whole degrees, with halves away from zero.
- **Warnings.** A hazard gets one for each run of consecutive parts that have it. They're ordered by
  their start, and then as in the rulebook.
- **Replies.** Drafts, bulletins and the public's forecasts have `parts`, a list of
  `{name, from, until, text}` that's empty with no zone. In a draft each also has `is_changed`, which
  is false if the last bulletin had the same text for it. Every `from` and `until` is in UTC.

## Briefs

A brief is one short text, for a phone's home screen or a sign. `GET /districts/:district/brief` gives
`{district_name, number, issued_at, from, until, text}`, from the district's last bulletin for the period
that has `at`. That's written as a forecast's `starts` is, with `%2B` for a plus sign, or it gets 400.
A period or a part has its start, and not its end.

- With a zone, it's the part that has `at`, as in "Friday: Rain, clearing later. Light winds. High 18."
  Any of the bulletin's warnings for that part's hours come first, since nothing else is shown.
- With no zone, it's the whole period and the whole text.
- It's 404 `no_forecast` if no period has `at`, or if that one is unissued for the district or has
  ended. A part that has passed is given until then. An unknown district gets 404 `not_found`.

## The rulebook

[src/standard_rulebook.json](src/standard_rulebook.json) applies until an admin sets another.

- **Phrases.** For each element, a district is left whole or cut in two by the compass, and each
  area's hours are cut into at most three spans, where that explains enough to be worth a clause.
  Each span gets the first phrase whose `when` holds for `coverage` percent of its cell-hours, and
  at least one. A phrase that `is_quiet` goes unsaid beside other weather, unless it ends it, and
  `change_text` is how a phrase is put after weather that isn't quiet.
- **Weather that's always told.** If it's back by the last hour, it isn't called easing, even if that takes
  a fourth span. If it comes to each half in turn, it's told of, even if the halves then read the same.
  Three hours of strong wind in half of any half never leave just "Light winds".
- **Hazards.** One cell for one hour is enough for a warning, which leads the text and gives its
  hours: "Warning: gales in the north-west at times from 00:00 Thursday to 16:00 Thursday UTC."
  One that ends seven or more dates after it starts is "from 06:00 Sunday 1 March to 06:00 Sunday 8 March".
- **Thresholds.** A cell has changed if it's `moves_by` or more from its issued value, or on the other
  side of a level in `crosses`. A district gets a draft if `coverage` percent of its cells have
  changed in any one hour (`threshold_crossed`), if a hazard is outside its issued warnings
  (`hazard_not_warned`), if a warning's hazard is gone (`hazard_gone`), or if a warning would now be
  dropped or differ in any other way (`warning_changed`).
- **`figure_moves_by`** is 1 to 50 degrees, and 3 if it's left out. A district also gets a draft if
  either end of a figure would now be that far from the issued one (`figure_changed`, with its `part`).

## Limits that a bureau must know of

- The built-in phrases, hazards and thresholds are placeholders. An admin should set the bureau's own.
- A rulebook's slips are accepted without a word. A table of phrases with gaps can leave things unsaid,
  and can even give an empty text. A hazard that's listed twice is warned of twice.
- Weather that fits no half or quarter is played down. Rain of 19 all day in the middle four rows of ten
  is "Showers", and a wind of 60 in the middle two is "Light winds".
- There's no word for the middle, so a gale in the central cell of 3 by 3 is "in the south-east".
- Weather that comes to each half in turn can still go unsaid with an odd table, such as one in which
  "hot" is quiet but "warm" isn't.
- For each element, a district has only one cut. So of two corners that have weather in turn, the text
  may name just one, and give the other a weaker phrase.
- A second spell that ends before the last hour may get no clause. With 45 km/h in hours 2 to 4 of a day,
  and 100 in hour 10 alone, it's "Strong winds for a time, easing later", after the storm's warning.
- A phrase is only sure to be true of the grid that was issued, since edits get no draft until they cross
  a threshold. With the built-in ones, "Light winds" stays if the wind goes from 19.9 to 34.8 everywhere.
- A bulletin from before warnings had clock times or dates keeps its vaguer words, in its briefs too, and
  gets no draft just for that.
- A cell that's in no district is never warned of.
- Wind has no direction.
- A brief doesn't look ahead, so at 17:59 it doesn't tell of a storm at 18:00. It does look back: it keeps
  the weather and warnings of all its hours, even those that are over by `at`.
- Hours that have passed still count, both in the wording and toward an amendment.
- An issued forecast can't be withdrawn, and no other forecast can overlap its hours. So a new model run
  for the same hours has to be put in as an edit, or as a replacement of the grid.
- An approval doesn't name its forecast. A preview that's sent to another forecast's `issue` by mistake is
  accepted if its districts, numbers and words match.
- Rain can't be turned down over a box that has a dry cell. `{"add": -1}` gets 400 `out_of_range` for the
  whole batch, and the reply doesn't say which edit or cell.
- The zones' rules are built into the program (IANA's 2026f). If a country changes its clocks, local
  times there are wrong until the program is built with newer rules.
- With a zone, 500 districts and the wordiest rulebook, a preview is over 100 MB, and the server needs
  about 700 MB of memory to issue it.

## What's proved, and what's only tested

The proofs hold for every grid, map and rulebook. They assume that the store's library is right, and
say nothing of a request that panics, which gets 500 and saves nothing. What they say of a bulletin's
words is true when it's issued. It keeps those words, even if they're from before warnings had clock
times, or the rulebook or the zone's rules have changed since.

**Proved of every route,** including any that's added later:

- A bulletin takes its district's next number, and was due. The grid that's saved with it has the
  district's own cells as they were stored at that moment, and the rulebook in force was used.
- With a zone, each hour is in exactly one of its parts, which has all that the forecast has of one day
  or one night on the local clock. With no zone, it has no parts.
- Each phrase chosen for it is the first in the table that meets its thresholds in its area and hours,
  which are within its own part. Putting those phrases into the text is only tested.
- Just one phrase is chosen for each element in each cell-hour, unless a figure gives its temperature. If
  the table has no true phrase for some area and hours, the cell-hours there may get none.
- A part has a figure just if it isn't cut short. That's exactly the range of its cells' rounded highs,
  or lows at night. It's in the part's text, and that's in the bulletin's.
- Each hazardous value in the district's cells is inside a warning's area and hours, and the text has
  that warning's sentence, with its place, its hours on the clock, and dates just if they're seven or more
  days apart. No warning is of a hazard that isn't there, starts before it, ends after it, or names a larger
  area where a quarter or half would do. With a zone, each is of one whole run of consecutive parts that
  have its hazard.
- No bulletin, issued grid, map or rulebook is ever changed or removed, and no forecast's zone changes.
- A grid never changes without its version. That starts at 1, and only ever goes up by one.

**Proved of the functions that today's routes call:**

- A preview looks at every district of the forecast's map, on the present grid and rulebook. A district
  has a draft just if it has never been issued, or if since its own last bulletin it has crossed a
  threshold, its warnings have changed, or a figure has moved too far. It's only tested that a figure's
  smaller move, or a warning that would read the same, doesn't count.
- A district with no draft has in force just the warnings that it would be given now, and no figure
  that's out by `figure_moves_by` or more. Once a draft is issued, there's no other until something changes.
- An issue that succeeds saves each approved text word for word, and no other bulletin. That text has
  the place and hours of each warning that's saved with it. Two times read differently if they're 1 to
  167 hours apart at the same offset from UTC. That dates tell a whole week's ends apart is only tested.
- The public gets a district's last bulletin for each period that hasn't ended, and no other. It has that
  bulletin's text, its warnings' areas and times, and its parts' names, times and texts.
- A brief has `at` between its `from` and `until`, and comes from the last bulletin of a period that has
  `at` and hasn't ended. If there's such a bulletin, and periods don't overlap, it never gets 404.
- With no zone, a brief has its period's times and whole text. With one, it has a part's times, name and
  text, and names each hazard that the issued grid has in those hours. If no warning covers those hours,
  it has nothing else. This relies on the checks that are made on every call, below.
- An upload that's accepted is stored as it was sent. Edits that are accepted are made in order, and
  each changes just its own element, box and hours. Each replacement or batch adds one to the version.
  A replacement that names any version but the present one is refused, and changes nothing.

**Checked on every change:** only a senior or an admin issues, only an admin sets the map or rulebook,
and an admin is left.

**Checked on every call** for a brief with a zone: one of the bulletin's parts has `at`, and its text starts
with its warnings, in order. If either check fails, the caller gets 500 and no brief. That a text always
starts that way is only tested.

**Only tested:**

- That the text has each phrase that should be said, with its own place and time, and nothing besides its
  phrases, figures, warnings and parts' names. A separate reader ([src/reader.tests](src/reader.tests)) parses
  the English of drawn grids and rulebooks, and of every way to cut a short period. It also checks the areas'
  and weekdays' names and the dates, which the proof about warnings takes from the code. Another test checks that no
  two warnings of a hazard read the same if their places or hours differ.
- That the local clock is the right one for the zone, which the proofs take from the code. It's compared
  with the library's own local times in drawn zones and weeks, as are the parts' names. From 2027 on, no
  zone changes its clocks without changing its abbreviation, which is what tells a repeated hour apart.
- The order of parts and warnings, that a part reads as a forecast of only its hours, the times that
  replies give for its phrases, `is_changed`, and which zones and starts are refused.
- That a brief has the whole sentence of each of its part's warnings, in order, and no other's. Also
  which 404 a brief gets, and which forms of `at` are read.
- That routes pass on what was sent and reply with what those functions return, that valid edits,
  grids and fresh previews are accepted, that a refused request changes nothing, and which reasons a
  draft lists.
  Drawn runs of edits, new rulebooks, issues and briefs are compared with a plain model
  ([src/model.tests](src/model.tests)), on a map of two small districts, with a zone and without.
- That divisions are useful. The proofs allow any division whose phrases are true. Tests check that
  weather in stripes is never placed along them, and that halves with different spells of rain are told
  apart unless they'd read the same.
- That weather in each half in turn is told of, that an area's words don't end by easing or clearing if
  its last hour isn't quiet, and that three hours of strong wind in half of a half never leave just
  "Light winds". These are tried on drawn grids, and the first two on drawn tables too.
- That the standard table has no gaps, that periods don't overlap and end when they should, the order
  of the public's list, the staff's history, who may call each route, whom an admin may remove or
  demote, and what happens in crashes, races and at the largest size, where a grid of the wrong shape has
  to get 400.
