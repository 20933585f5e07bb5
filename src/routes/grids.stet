// The routes by which forecasters create forecasts and edit their grids.
import error
import json { Json }
import server/http { Created, Reply, Request, Response }
import server/verbs { Verbs }
import ../access { Forecaster, Senior }
import ../editing
import ../grid { Edit, Layers, Shape }
import ../state { database, Forecast }
import ./views { Paging }

pub fn add_routes(edit router: http.Router<Text>) {
  router.read("GET /forecasts", list)

  // A grid is read before its shape is checked. The most that `Hours` can hold is 168 hours of
  // three layers of 256 by 256 values, which is just over the usual limit of 256 MiB.
  router.with(http.Options { ..views.whole_grid, memory: 384 << 20 }, group => {
    group.write("POST /forecasts", create)
    group.write("PUT /forecasts/:id/grid", replace_grid)
  })

  router.with(views.whole_grid, group => {
    group.read("GET /forecasts/:id/grid", show_grid)
    group.write("POST /forecasts/:id/edits", apply_edits)
    group.write("DELETE /forecasts/:id", discard)
  })
}

data ForecastView { id: Text, starts: Moment, ends: Moment, time_zone: Text?, shape: Shape }
ForecastView is Json { writes_null = true }

fn ForecastView.of(id: Str, forecast: Forecast) -> ForecastView {
  ForecastView {
    id,
    starts: forecast.starts,
    ends: forecast.ends(),
    time_zone: forecast.time_zone,
    shape: forecast.shape,
  }
}

data ForecastPage is Json { forecasts: List<ForecastView>, next: Text? }

fn list(_: Forecaster, request: Request, paging: Paging) -> ForecastPage {
  database.read(request, state => {
    latest_first = state.forecasts.all_by(it => it.ends).reversed()
    page = latest_first.page(paging.from, paging.limit, (id, row) => ForecastView.of(id, row))
    ForecastPage { forecasts: page.items, next: page.next }
  })
}

type Hours = List<Layers> where 1 <= it.size <= grid.max_hours, "must have 1 to 168 hours"
data NewForecast is Json { starts: Moment, time_zone: Text? = none, hours: Hours }

fn create(caller: Forecaster, request: Request, new: NewForecast) -> Response {
  database.write(request, caller, (state, tx) => {
    id = tx.new_id()
    forecast = editing.create(edit state, id, new.starts, new.time_zone, new.hours)
    Created(ForecastView.of(id, forecast)).respond()
  })
}

fn discard(senior: Senior, request: Request, id: Str) -> Response {
  database.write(request, senior.caller, (state, _) => {
    editing.discard(edit state, id)
    http.empty(204)
  })
}

data WholeGrid is Json { version: Int? = none, hours: Hours }

fn show_grid(_: Forecaster, request: Request, id: Str) -> WholeGrid {
  database.read(request, state => {
    version = error.found(state.forecasts.get(id)).grid_version
    WholeGrid { version, hours: editing.frames(state, id).map(frame => frame.to_layers()) }
  })
}

fn replace_grid(caller: Forecaster, request: Request, id: Str, new: WholeGrid) -> Response {
  database.write(request, caller, (state, _) => {
    editing.replace_grid(edit state, id, new.version, new.hours)
    http.empty(204)
  })
}

type Batch = List<Edit> where it.size <= 100, "must have at most 100 edits"
data Edits is Json { edits: Batch }

fn apply_edits(caller: Forecaster, request: Request, id: Str, sent: Edits) -> Response {
  database.write(request, caller, (state, _) => {
    editing.apply_edits(edit state, id, sent.edits)
    http.empty(204)
  })
}
