# Forecast Words From Grids

This is an HTTP service for a weather bureau. Forecasters edit hourly grids of rain, wind and
temperature, but the public reads sentences, such as "Showers in the north, clearing later." The service
writes those sentences for each district, from the bureau's own table of phrases. A senior forecaster
reads them and issues them. When the grids are edited afterwards, the service offers an amendment for
just the districts whose weather has changed enough to deserve one.

These words are used throughout:

- The **map** is a rectangle of cells, and says which **district** each cell is in.
- A **forecast** is one period of time, with a **grid** that has the rain, wind and temperature of each
  cell in each hour. Those three are the **elements**, and one cell in one hour is a **cell-hour**.
- The **rulebook** has the bureau's phrases, the hazards that it warns of, and the thresholds at which
  it amends a forecast.
- A **draft** is the text that the service proposes for one district. Only staff see it, in a **preview**.
- A **bulletin** is a draft that a senior forecaster has issued. It's kept for good, and the public reads
  the district's last one.
- A **part** is one day or one night of a forecast that has a time zone.

## Running it

    stet build
    ADMIN_NAME=chief ADMIN_PASSWORD='a long password' tmp/main

It listens on `HOST`:`PORT` (127.0.0.1:8080), and keeps its data in `DATA` (data/). In another shell,
this enters a day's forecast for London's time zone, issues it, and then edits it until it needs amending.
The replies are JSON, and the comments give the `text` in them.

```sh
url=127.0.0.1:8080
token=$(curl -s $url/login -d 'name=chief&password=a+long+password' | sed 's/.*"token":"\([^"]*\)".*/\1/')
call() { curl -s -X "$1" "$url$2" -H "Authorization: Bearer $token" ${3:+--json} ${3:+"$3"}; }

# The map has one district of four cells. Rows run from north to south.
call PUT /map '{"districts": [{"id": "vale", "name": "The Vale"}], "rows": [["vale", "vale"], ["vale", "vale"]]}'

# The forecast is twelve dry, mild hours from 06:00 on a Thursday.
hour='{"rain": [[0, 0], [0, 0]], "wind": [[9, 9], [9, 9]], "temperature": [[20, 20], [20, 20]]}'
hours=$(for _ in $(seq 12); do echo "$hour"; done | paste -sd, -)
forecast='{"starts": "2099-01-01T06:00:00Z", "time_zone": "Europe/London", "hours": ['"$hours"']}'
id=$(call POST /forecasts "$forecast" | cut -d'"' -f4)

# A forecaster draws a wet morning in the north.
call POST /forecasts/$id/edits '{"edits": [{"element": "rain", "change": {"set": 1},
  "rows": {"first": 0, "last": 0}, "hours": {"first": 0, "last": 5}}]}'

# To issue drafts, send their preview back.
preview=$(call GET /forecasts/$id/drafts)
call POST /forecasts/$id/issue "$preview"
curl -s $url/districts/vale      # Thursday: Rain in the north, clearing later. Light winds. High 20.

# One small edit gets no draft, but two add up.
warmer='{"edits": [{"element": "temperature", "change": {"add": 1.5}}]}'
call POST /forecasts/$id/edits "$warmer"
call GET /forecasts/$id/drafts   # There are no drafts yet.
call POST /forecasts/$id/edits "$warmer"
call GET /forecasts/$id/drafts   # Thursday: Rain in the north, clearing later. Light winds. High 23.
```

## Routes

The roles are `forecaster`, `senior` and `admin`, and each may do all that the ones before it may.

| Route | Who | What |
|-|-|-|
| `GET /districts` | anyone | The districts |
| `GET /districts/:district` | anyone | Its issued text, warnings and parts, for each period that hasn't ended |
| `GET /districts/:district/brief` | anyone | One day or night of that by itself, for the time `?at=` or else for now |
| `GET /healthz` | anyone | 200, if the server is up |
| `POST /login` | anyone | `{name, password}`, for a bearer token |
| `POST /logout`, `POST /password` | forecaster | The second takes `{old_password, new_password}` |
| `GET /map`, `GET /rulebook` | forecaster | In the form that `PUT` takes |
| `POST /forecasts` | forecaster | A period's start and hourly grids, as above, and an optional `time_zone` |
| `GET /forecasts` | forecaster | Latest first, in pages (`?limit=`, and `?from=` the last page's `next`) |
| `GET`, `PUT /forecasts/:id/grid` | forecaster | The whole grid, as `{version, hours}`. 409 `stale_grid` if a `PUT` has a `version` that isn't the present one |
| `POST /forecasts/:id/edits` | forecaster | `{edits}`, which are made in order, all or none |
| `GET /forecasts/:id/drafts` | forecaster | Each unissued district's text, and each amendment with its `reasons` |
| `GET /forecasts/:id/bulletins/:district` | forecaster | All that was issued, latest first, in pages |
| `GET /forecasts/:id/bulletins/:district/:number/grid` | forecaster | The values that it was issued on |
| `POST /forecasts/:id/issue` | senior | `{drafts: [{district, number, text}]}`, all or none. 409 `stale_draft` if one no longer matches |
| `DELETE /forecasts/:id` | senior | Only if none of it has been issued |
| `PUT /map`, `PUT /rulebook` | admin | A map's cell is a district's id, or `null` |
| `GET`, `POST /staff` | admin | `{name, password, role}` |
| `PUT /staff/:id/role`, `DELETE /staff/:id` | admin | The first takes `{role}`. Either works at once, even on another admin, and gets 403 on oneself |

Rain is in mm an hour (0 to 1000), wind in km/h (0 to 600) and temperature in °C (-100 to 100), with
at most one decimal place. An edit's `change` is `{"set": n}` or `{"add": n}`. It may have `columns`,
`rows` and `hours`, each like `{"first": 0, "last": 3}`, and otherwise covers them all.

A map has up to 256 cells a side and 500 districts, and a forecast up to 168 hours and a million
cell-hours. A batch has up to 100 edits. A page's `limit` is 1 to 200, and 50 if it's left out.

## Days and nights

Give a forecast a `time_zone`, such as `Europe/London`, and it's worded in parts, in local time:

> Warning: frost from 04:00 Friday to 05:00 Friday GMT. Thursday (from 12:00): Dry. Light winds. Mild.
> Thursday night: Dry. Light winds. Low -2 to 0. Friday: Rain, clearing later. Light winds. High 9.

An unknown zone gets 400 `unknown_time_zone`, and the forecast must start in the years 2000 to 2999.
With no zone, the whole period is worded as one, and warnings are in UTC.

- **Parts.** A day has the hours that start from 06:00 until 18:00, and a night is named for its
  evening. Each gets the phrases of a forecast of only its hours. If the forecast's start or end cuts
  one short, its name says when.
- **Figures.** In a part that isn't cut short, the temperature is given as the least and the greatest of
  the cells' highs, or at night their lows. They're in whole degrees, with halves away from zero.
- **Warnings.** A hazard gets one for each run of consecutive parts that have it. They're ordered by
  their start, and then as in the rulebook.
- **Replies.** Drafts, bulletins and the public's forecasts have `parts`, a list of
  `{name, from, until, text}` that's empty with no zone. In a draft each also has `is_changed`, which
  is false if the last bulletin had the same text for it. Every `from` and `until` is in UTC.

## Briefs

A brief is one short text, for a phone's home screen or a sign. `GET /districts/:district/brief` gives
`{district_name, number, issued_at, from, until, text}`, from the district's last bulletin for the period
that has `at`. That's written as a forecast's `starts` is, with `%2B` for a plus sign, or it gets 400.
A period or a part has its start, and not its end.

- With a zone, it's the part that has `at`, as in "Friday: Rain, clearing later. Light winds. High 18."
  Any of the bulletin's warnings for that part's hours come first, since nothing else is shown.
- With no zone, it's the whole period and the whole text.
- It's 404 `no_forecast` if no period has `at`, or if that one is unissued for the district or has
  ended. A part that has passed is given until then. An unknown district gets 404 `not_found`.

## The rulebook

[src/standard_rulebook.json](src/standard_rulebook.json) applies until an admin sets another.

- **Phrases.** For each element, a district is left whole or cut in two by the compass, and each
  area's hours are cut into at most three spans, where that explains enough to be worth a clause.
  Each span gets the first phrase whose `when` holds for `coverage` percent of its cell-hours, and
  at least one. A phrase that `is_quiet` goes unsaid beside other weather, unless it ends it, and
  `change_text` is how a phrase is put after weather that isn't quiet.
- **Weather that's always told.** A spell is weather that isn't quiet. If one is back by the last hour, it
  isn't called easing, even if that takes a fourth span. If one comes to each half in turn, it's told of,
  even if the halves then read the same. Three hours of strong wind in half of any half never leave just
  "Light winds".
- **Hazards.** One cell for one hour is enough for a warning, which leads the text. It gives its hours,
  and the smallest quarter or half that has all of the hazard, if there is one:
  "Warning: gales in the north-west at times from 00:00 Thursday to 16:00 Thursday UTC."
  One that ends seven or more dates after it starts is "from 06:00 Sunday 1 March to 06:00 Sunday 8 March".
- **Thresholds.** A cell has changed if it's `moves_by` or more from its issued value, or on the other
  side of a level in `crosses`. A district gets a draft if `coverage` percent of its cells have
  changed in any one hour (`threshold_crossed`), if a hazard is outside its issued warnings
  (`hazard_not_warned`), if a warning's hazard is gone (`hazard_gone`), or if a warning would now be
  dropped or differ in any other way (`warning_changed`).
- **`figure_moves_by`** is 1 to 50 degrees, and 3 if it's left out. A district also gets a draft if
  either end of a figure would now be that far from the issued one (`figure_changed`, with its `part`).

## Limits that a bureau must know of

### The rulebook and the map

- The built-in phrases, hazards and thresholds are placeholders. An admin should set the bureau's own.
- A rulebook's slips are accepted without a word. A table of phrases with gaps can leave things unsaid,
  and can even give an empty text. A hazard that's listed twice is warned of twice.
- A cell that's in no district is never warned of.

### What the words leave out

- For each element, a district has only one cut. So of two corners that have weather in turn, the text
  may name just one, and give the other a weaker phrase.
- A second spell that ends before the last hour may get no clause. With 45 km/h in hours 2 to 4 of a day,
  and 100 in hour 10 alone, it's "Strong winds for a time, easing later", after the storm's warning.
- Weather that comes to each half in turn can still go unsaid with an odd table, such as one in which
  "hot" is quiet but "warm" isn't.
- Weather that fits no half or quarter is played down. Rain of 19 all day in the middle four rows of ten
  is "Showers", and a wind of 60 in the middle two is "Light winds".
- There's no word for the middle, so a gale in the central cell of 3 by 3 is "in the south-east".
- Wind has no direction.

### Time

- Hours that have passed still count, both in the wording and toward an amendment.
- A brief doesn't look ahead, so at 17:59 it doesn't tell of a storm at 18:00. It does look back: it keeps
  the weather and warnings of all its hours, even those that are over by `at`.
- The zones' rules are built into the program (IANA's 2026f). If a country changes its clocks, local
  times there are wrong until the program is built with newer rules.

### Editing and issuing

- Rain can't be turned down over a box that has a dry cell. `{"add": -1}` gets 400 `out_of_range` for the
  whole batch, and the reply doesn't say which edit or cell.
- A phrase is only sure to be true of the grid that was issued, since edits get no draft until they cross
  a threshold. With the built-in ones, "Light winds" stays if the wind goes from 19.9 to 34.8 everywhere.
- An issued forecast can't be withdrawn, and no other forecast can overlap its hours. So a new model run
  for the same hours has to be put in as an edit, or as a replacement of the grid.
- An approval doesn't name its forecast. A preview that's sent to another forecast's `issue` by mistake is
  accepted if its districts, numbers and words match.
- A bulletin from before warnings had clock times or dates keeps its vaguer words, in its briefs too, and
  gets no draft just for that.
- With a zone, 500 districts and the wordiest rulebook, a preview is over 100 MB, and the server needs
  about 700 MB of memory to issue it.

## What's proved, and what's only tested

What's proved holds for every grid, map and rulebook, and `stet prove` checks it. What's tested has only
been tried on examples, many of them drawn at random, by `stet test --scripts`.

### The three promises of SPEC.md

1. **Every phrase meets its thresholds on the grid that was issued.** It's proved that each phrase chosen
   for a bulletin is the first in the table that meets its thresholds, in its own area and hours. Putting
   those phrases into English, each with its place and time, is only tested.
2. **A hazardous value is mentioned, even in one cell.** This is proved as far as the words, for every cell
   of a district. Each hazardous value is inside a warning's area and hours, and the bulletin's text has
   that warning's sentence. That the areas have the right names, and the clock the right zone, is only tested.
3. **Small edits add up to an amendment.** It's proved that a preview compares each district with the grid
   behind its own last bulletin, and has a draft whenever a threshold has been crossed since. That the
   route sends that draft on, with the right reasons, is only tested.

The proofs assume that the store's library is right. They say nothing of a request that panics, which gets
500 and saves nothing. What they say of a bulletin's words is true when it's issued, and it keeps those
words even if the rulebook or the zone's rules change.

The rest of this section goes by subject. "Of every route" includes any that's added later. The other
proofs are of the functions that today's routes call.

### Phrases and figures

These are proved of every route:

- Just one phrase is chosen for each element in each cell-hour, unless a figure gives its temperature. If
  the table has no true phrase for some area and hours, the cell-hours there may get none.
- With a zone, each hour is in exactly one part, which has all that the forecast has of one day or one
  night on the local clock. A phrase's hours are within its own part. With no zone, there are no parts.
- A part has a figure just if it isn't cut short. The figure is exactly the range of the cells' rounded
  highs, or lows at night. It's in the part's text, and that's in the bulletin's.

These are only tested:

- The text has each phrase that should be said, and nothing besides its phrases, figures, warnings and
  parts' names. A separate reader ([src/reader.tests](src/reader.tests)) parses the English to check that.
- Divisions are useful, since the proofs allow any whose phrases are true. Stripes of weather are never
  placed along their length, and halves with different rain are told apart unless they'd read the same.
- The "weather that's always told", above, is told. Its three rules are tried on drawn grids, and the first
  two on drawn tables too.
- The built-in table has no gaps.
- Parts are in order, have the right names, and read as a forecast of only their own hours would.
- The local clock is the right one for the zone. It's compared with the library's own local times.

### Warnings

These are proved of every route:

- A warning's sentence has its place and its hours on the clock, with dates just if they're seven or more
  days apart.
- No warning is of a hazard that isn't there, starts before it, ends after it, or names a larger area where
  a quarter or half would do.
- With a zone, each warning is of one whole run of consecutive parts that have its hazard.

It's also proved that two times read differently if they're 1 to 167 hours apart at the same offset from UTC.

These are only tested:

- Warnings are in order, and their dates are right and tell a whole week's ends apart.
- No two warnings of a hazard read the same if their places or hours differ.
- From 2027 on, no zone changes its clocks without changing its abbreviation, which is what tells a
  repeated hour apart.

### Drafts and issuing

These are proved of every route:

- A bulletin takes its district's next number, was due, and was worded by the rulebook in force. It's saved
  with the district's own cells, as they were stored at that moment.
- No bulletin, issued grid, map or rulebook is ever changed or removed, and no forecast's zone changes.

These are proved of today's routes:

- A preview looks at every district of the forecast's map, on the present grid and rulebook.
- A district has a draft just if it has never been issued, or if since its own last bulletin it has crossed
  a threshold, its warnings have changed, or a figure has moved too far.
- A district with no draft has in force just the warnings that it would be given now, and no figure that's
  out by `figure_moves_by` or more. Once a draft is issued, there's no other until something changes.
- An issue that succeeds saves each approved text word for word, and no other bulletin.

These are only tested:

- A figure's smaller move, or a warning that would read the same, gets no draft.
- A draft has the right reasons and `is_changed`, and a fresh preview is accepted. Drawn runs of edits, new
  rulebooks, issues and briefs are compared with a plain model ([src/model.tests](src/model.tests)), on a map
  of two small districts, with a zone and without.

### What the public reads

These are proved of today's routes:

- The public gets a district's last bulletin for each period that hasn't ended, and no other. It gets that
  bulletin's text, its warnings' areas and times, and its parts' names, times and texts.
- A brief has `at` between its `from` and `until`, and comes from the last bulletin of a period that has
  `at` and hasn't ended. If there's such a bulletin, and periods don't overlap, it never gets 404.
- With no zone, a brief has its period's times and whole text.
- With a zone, a brief has a part's times, name and text, and names each hazard that the issued grid has
  in those hours. If no warning covers those hours, it has nothing else.

That last proof relies on two things that are checked on every call: one of the bulletin's parts has `at`,
and its text starts with its warnings, in order. If either check fails, the caller gets 500 and no brief.

These are only tested:

- A text always starts that way, and a brief has the whole sentence of each of its part's warnings, in
  order, and no other's.
- A brief gets the right 404, and reads the right forms of `at`.
- Periods don't overlap, end when they should, and are listed in order.

### Grids

It's proved of every route that a grid never changes without its version. That starts at 1, and only ever
goes up by one.

These are proved of today's routes:

- An upload that's accepted is stored as it was sent.
- Edits that are accepted are made in order, and each changes just its own element, box and hours.
- Each replacement or batch adds one to the version. A replacement that names any version but the present
  one is refused, and changes nothing.

It's only tested that valid edits and grids are accepted, and which zones and starts are refused.

### Staff and the server

Every change to the data is checked as it's made: only a senior or an admin issues, only an admin sets the
map or rulebook, and an admin is left.

These are only tested:

- Each route refuses those who lack its role, and an admin may remove or demote only someone else.
- Routes pass on what was sent, and reply with what the proved functions return. That includes the staff's
  history, and the times that replies give for phrases.
- A refused request changes nothing, and nothing is lost in a crash or a race.
- The largest forecast works, and a huge grid of the wrong shape gets 400.
