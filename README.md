# Forecast Words From Grids

An HTTP service that turns forecasters' hourly grids of rain, wind and temperature into wording for
each district, and decides when an edit deserves a published amendment.

## Running it

    stet build
    ADMIN_NAME=chief ADMIN_PASSWORD='a long password' tmp/main

It listens on `HOST`:`PORT` (127.0.0.1:8080), and keeps its data in `DATA` (data/). In another shell:

```sh
url=127.0.0.1:8080
token=$(curl -s $url/login -d 'name=chief&password=a+long+password' | sed 's/.*"token":"\([^"]*\)".*/\1/')
call() { curl -s -X "$1" "$url$2" -H "Authorization: Bearer $token" ${3:+--json} ${3:+"$3"}; }

# One district of four cells, and two hours of weather. Rows run from north to south.
call PUT /map '{"districts": [{"id": "vale", "name": "The Vale"}], "rows": [["vale", "vale"], ["vale", "vale"]]}'
id=$(call POST /forecasts '{"starts": "2099-01-01T06:00:00Z", "hours": [
  {"rain": [[1, 1], [0, 0]], "wind": [[9, 9], [9, 9]], "temperature": [[20, 20], [20, 20]]},
  {"rain": [[0, 0], [0, 0]], "wind": [[9, 9], [9, 9]], "temperature": [[20, 20], [20, 20]]}]}' | cut -d'"' -f4)

# To issue drafts, send their preview back.
preview=$(call GET /forecasts/$id/drafts)
call POST /forecasts/$id/issue "$preview"
curl -s $url/districts/vale      # Rain in the north, clearing later. Light winds. Mild.

warmer='{"edits": [{"element": "temperature", "change": {"add": 1.5}}]}'
call POST /forecasts/$id/edits "$warmer"
call GET /forecasts/$id/drafts   # none yet
call POST /forecasts/$id/edits "$warmer"
call GET /forecasts/$id/drafts   # Rain in the north, clearing later. Light winds. Warm.
```

## Routes

The roles are `forecaster`, `senior` and `admin`, and each may do all that the ones before it may.

| Route | Who | What |
|-|-|-|
| `GET /districts` | anyone | The districts |
| `GET /districts/:district` | anyone | Its issued text and warnings, for each period that hasn't ended |
| `POST /login` | anyone | `{name, password}`, for a bearer token |
| `POST /logout`, `POST /password` | forecaster | The second takes `{old_password, new_password}` |
| `GET /map`, `GET /rulebook` | forecaster | In the form that `PUT` takes |
| `POST /forecasts` | forecaster | A period's start and hourly grids, as above |
| `GET /forecasts` | forecaster | Latest first, in pages (`?limit=`, and `?from=` the last page's `next`) |
| `GET`, `PUT /forecasts/:id/grid` | forecaster | The whole grid, as `{version, hours}`. 409 `stale_grid` if a `PUT` has a `version` that isn't the present one |
| `POST /forecasts/:id/edits` | forecaster | `{edits}`, which are made in order, all or none |
| `GET /forecasts/:id/drafts` | forecaster | Each unissued district's text, and each amendment with its `reasons` |
| `GET /forecasts/:id/bulletins/:district` | forecaster | All that was issued, latest first, in pages |
| `GET /forecasts/:id/bulletins/:district/:number/grid` | forecaster | The values that it was issued on |
| `POST /forecasts/:id/issue` | senior | `{drafts: [{district, number, text}]}`, all or none. 409 `stale_draft` if one no longer matches |
| `DELETE /forecasts/:id` | senior | Only if none of it has been issued |
| `PUT /map`, `PUT /rulebook` | admin | A map's cell is a district's id, or `null` |
| `GET`, `POST /staff` | admin | `{name, password, role}` |
| `PUT /staff/:id/role`, `DELETE /staff/:id` | admin | The first takes `{role}`. Either works on another admin, and gets 403 on oneself |

Rain is in mm an hour (0 to 1000), wind in km/h (0 to 600) and temperature in °C (-100 to 100), with
at most one decimal place. An edit's `change` is `{"set": n}` or `{"add": n}`. It may have `columns`,
`rows` and `hours`, each like `{"first": 0, "last": 3}`, and otherwise covers them all. A map has up
to 256 cells a side and 500 districts, and a forecast up to 168 hours and a million cell-hours.

## The rulebook

[src/standard_rulebook.json](src/standard_rulebook.json) applies until an admin sets another.

- **Phrases.** For each element, a district is left whole or cut in two by the compass, and each
  area's hours are cut into at most three spans, where that explains enough to be worth a clause.
  Each part gets the first phrase whose `when` holds for `coverage` percent of its cell-hours, and
  at least one. A phrase that `is_quiet` goes unsaid beside other weather, unless it ends it, and
  `change_text` is how a phrase is put after weather that isn't quiet.
- **Hazards.** One cell for one hour is enough for a warning, which leads the text and gives its
  hours: "Warning: gales in the north-west at times from 00:00 Thursday to 16:00 Thursday UTC."
- **Thresholds.** A cell has changed if it's `moves_by` or more from its issued value, or on the other
  side of a level in `crosses`. A district gets a draft if `coverage` percent of its cells have
  changed in any one hour (`threshold_crossed`), if a hazard is outside its issued warnings
  (`hazard_not_warned`), if a warning's hazard is gone (`hazard_gone`), or if a warning would now be
  dropped or differ in any other way (`warning_changed`).

## Limits that a bureau must know of

- The built-in phrases, hazards and thresholds are placeholders. An admin should set the bureau's own.
- A table of phrases with gaps can leave things unsaid, and can even give an empty text.
- A cell that's in no district is never warned of.
- Wind has no direction.
- Hours that have passed still count, both in the wording and toward an amendment.
- An issued forecast can't be withdrawn, and no other forecast can overlap its hours.

## What's proved, and what's only tested

The proofs hold for every grid, map and rulebook. They take the store's library at its word, and say
nothing of a request that panics, which saves nothing.

**Proved of every route,** including any that's added later:

- A bulletin takes its district's next number, and was due. The grid that's saved with it has the
  district's own cells as they were stored at that moment, and the rulebook in force was used.
- Each phrase chosen for it is the first in the table that meets its thresholds in its area and hours.
  If the table has a true phrase for every area and span, each cell-hour gets just one for each
  element. If it has gaps, the proof allows silence about any cell-hour that a gap could cover.
- Each hazardous value in the district's cells is inside a warning's area and hours, and the text has
  that warning's sentence, with its place, and its hours on the clock. No warning is of a hazard that
  isn't there, starts before it, ends after it, or names a larger area where a quarter or half would do.
- No bulletin, issued grid, map or rulebook is ever changed or removed.
- A grid never changes without its version. That starts at 1, and only ever goes up by one.

**Proved of the functions that today's routes call:**

- A preview looks at every district of the forecast's map, on the present grid and rulebook. One has
  a draft exactly when it has never been issued, or has crossed a threshold since its own last
  bulletin, or its warnings would now differ. So one with no draft has in force just the warnings that
  it would be given now, though a bulletin from before clock times keeps its older words. Fresh wording
  never needs amending.
- An issue that succeeds saves each approved text word for word, and no other bulletin. That text has
  the place and hours of each warning that's saved with it, and no two hours of a week read the same.
- The public is given the last bulletin of each period that hasn't ended, with its warnings' areas and
  times, and nothing else.
- An upload that's accepted is stored as it was sent. Edits that are accepted are made in order, and
  each changes just its own element, box and hours. Each replacement or batch adds one to the version.
  A replacement that names any version but the present one is refused, and changes nothing.

**Checked on every change:** only a senior or an admin issues, only an admin sets the map or rulebook,
and an admin is left.

**Only tested:**

- That the text gives each phrase its own place and time, and says nothing besides its phrases and
  warnings. A separate reader ([src/reader.tests](src/reader.tests)) parses the English of drawn grids
  and rulebooks, and of every way to cut a short period. It also checks the areas' and weekdays' names,
  which the proof about warnings takes from the code. Another test checks that no two warnings of a
  hazard read the same if their places or hours differ.
- That routes pass on what was sent and reply with what those functions return, that valid edits,
  grids and fresh previews are accepted, that a refused request changes nothing, and which reasons a
  draft lists.
  Drawn runs of edits, new rulebooks and issues are compared with a plain model
  ([src/model.tests](src/model.tests)), on a map of two small districts.
- That divisions are useful. The proofs allow any division whose phrases are true. Tests check that
  weather in stripes is never placed along them, and that halves with different spells of rain are told
  apart unless they'd read the same.
- That the standard table has no gaps, that periods don't overlap and end when they should, the order
  of the public's list, the staff's history, who may call each route, whom an admin may remove or
  demote, and what happens in crashes, races and at the largest size.
