// Creating a stored forecast, and changing its grid. A call that fails may have made some of its
// change, which the store then discards.
import error
import time
import tzdata
import ./grid { Edit, Frame, GridError, Layers, Shape }
import ./state { Forecast, State }

pub fn create(
  edit state: State,
  id: Str,
  starts: Moment,
  time_zone: Text?,
  hours: [Layers],
) -> Forecast {
  claim if succeeds {
    state.forecasts.row(id) == some(result)
      and (result.starts, result.map_version) == (starts, (old state).maps.size())
      and result.time_zone == time_zone
      and holds_grid(state, id, hours)
  }

  if time_zone is some(name) { check_zone(name, starts) }
  map_version = state.map_version()
  map = state.maps.get(map_version) else fail error.conflict("set the map first", "no_map")
  shape = Shape { width: map.width(), height: map.height(), hours: u16(hours.size) }
  if Int(shape.width) * shape.height * shape.hours > grid.max_cell_hours {
    fail error.new(413, "a forecast has at most 1,000,000 cells times hours", "too_large")
  }

  // A second forecast for the same hour could contradict what was issued, with no amendment.
  forecast = Forecast { starts, shape, map_version, time_zone }
  next = state.forecasts.all_by(it => it.ends).after(starts).limit(1).values()
  if next.any(other => other.starts < forecast.ends()) {
    fail error.conflict("another forecast covers some of those hours", "overlap")
  }

  state.forecasts.insert(id, forecast)
  put_frames(edit state, id, shape, hours)
  forecast
}

fn check_zone(name: Str, starts: Moment) {
  if tzdata.load(name) is none {
    fail error.bad_request("there's no time zone with that name", "unknown_time_zone")
  }

  if not (2000 <= time.date(starts).year <= 2999) {
    fail error.bad_request(
      "with a time zone, the start must be in 2000 to 2999",
      "start_out_of_range",
    )
  }
}

// The forecast has just these hours, with each value in the cell that it was sent for.
spec fn holds_grid(state: State, id: Str, hours: [Layers]) -> Bool {
  state.forecasts.row(id) is some(forecast)
    and forecast.shape.hours == hours.size
    and every hour, layers in hours {
      state.frames.row((id, hour)) is some(frame) and frame.matches(layers)
    }
}

// `version` is the one that the caller read. With none, whatever is there is replaced.
pub fn replace_grid(edit state: State, id: Str, version: Int?, hours: [Layers]) {
  claim if succeeds {
    holds_grid(state, id, hours) and has_next_version(old state, state, id)
  }

  // A grid that has changed since it was read is left alone.
  claim if version is not none and version != (old state).forecasts.row(id)?.grid_version {
    fails and identical(state, old state)
  }

  forecast = error.found(state.forecasts.get(id))
  if version is some(seen) and seen != forecast.grid_version {
    fail error.conflict("the grid has changed since that version, so read it again", "stale_grid")
  }

  put_frames(edit state, id, forecast.shape, hours)
  advance_version(edit state, id)
}

spec fn has_next_version(before: State, after: State, id: Str) -> Bool {
  before.forecasts.row(id) is some(was)
    and after.forecasts.row(id) is some(now)
    and now.grid_version == was.grid_version + 1
    and now == Forecast { ..was, grid_version: now.grid_version }
    and after.forecasts.differs_only_at(before.forecasts, id)
}

fn advance_version(edit state: State, id: Str) {
  _ = state.forecasts.update(id, forecast => { forecast.grid_version += 1 })
}

fn put_frames(edit state: State, id: Str, shape: Shape, hours: [Layers]) {
  claim if succeeds {
    hours.size == shape.hours and every hour, layers in hours {
      state.frames.row((id, hour)) is some(frame) and frame.matches(layers)
    }
  }

  claim every key: (Text, Int) {
    key.0 == id or state.frames.row(key) == (old state).frames.row(key)
  }

  if hours.size != shape.hours { fail refusal(:wrong_shape) }
  for hour, layers in hours {
    frame = layers.to_frame(shape) catch e { fail refusal(e) }
    state.frames.put((id, hour), frame)
  }
}

pub fn apply_edits(edit state: State, id: Str, edits: [Edit]) {
  // Each of the forecast's hours gets the edits, and nothing else is changed but its version.
  claim if succeeds {
    state.forecasts.row(id) is some(forecast) and every hour in 0..Int(forecast.shape.hours) {
      is_hour_edited(old state, state, id, edits, hour)
    }
  }

  claim every key: (Text, Int) {
    key.0 == id or state.frames.row(key) == (old state).frames.row(key)
  }

  claim if succeeds { has_next_version(old state, state, id) }
  claim if fails { identical(state.forecasts, (old state).forecasts) }
  claim identical(state, State { ..old state, frames: state.frames, forecasts: state.forecasts })

  shape = error.found(state.forecasts.get(id)).shape
  for wanted in edits {
    wanted.check_inside(shape) catch e { fail refusal(e) }
  }

  for hour in 0..Int(shape.hours) {
    invariant every at in 0..hour { is_hour_edited(old state, state, id, edits, at) }
    invariant every key: (Text, Int) {
      (key.0 == id and key.1 < hour) or state.frames.row(key) == (old state).frames.row(key)
    }

    if not edits.any(wanted => wanted.touches(hour)) { continue }
    var frame = state.frames.get((id, hour)) else panic("a forecast has a frame for every hour")
    frame.apply_all(edits, hour) catch e { fail refusal(e) }
    state.frames.put((id, hour), frame)
  }

  advance_version(edit state, id)
}

spec fn is_hour_edited(before: State, after: State, id: Str, edits: [Edit], hour: Int) -> Bool {
  if before.frames.row((id, hour)) is some(earlier) {
    after.frames.row((id, hour)) is some(frame) and frame.is_edit_of(earlier, edits, hour)
  }
}

pub fn discard(edit state: State, id: Str) {
  shape = error.found(state.forecasts.get(id)).shape
  if state.bulletins.count_under(id) > 0 {
    fail error.conflict("a forecast that has been issued is kept", "issued")
  }

  state.forecasts.remove(id)
  for hour in 0..Int(shape.hours) { state.frames.remove((id, hour)) }
}

pub fn frames(state: State, id: Str) -> List<Frame> {
  claim succeeds == (state.forecasts.row(id) is not none)
  claim if succeeds {
    state.forecasts.row(id) is some(forecast)
      and result.size == forecast.shape.hours
      and every hour, frame in result { state.frames.row((id, hour)) == some(frame) }
  }

  shape = error.found(state.forecasts.get(id)).shape
  List.filled_by(shape.hours, hour => {
    state.frames.get((id, hour)) else panic("a forecast has a frame for every hour")
  })
}

fn refusal(problem: GridError) -> error.Error {
  match problem {
    :wrong_shape => error.bad_request(
      "the grid has to have the forecast's hours, rows and columns",
      "wrong_shape",
    )
    :outside_grid => error.bad_request("an edit reaches outside the grid", "outside_grid")
    :out_of_range => error.bad_request("an edit takes a value out of its range", "out_of_range")
  }
}
