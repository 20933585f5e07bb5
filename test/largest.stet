// Takes the largest forecast through the built server: a week of hours, a million cell-hours and
// 500 districts. It's issued, the server is killed, and then one cell-hour has to amend one
// district. Then a week with a time zone, whose nights each have 20 long warnings, is issued whole.
// Each week then has to give a brief. Huge grids of the wrong shape have to be refused, and
// the widest valid one accepted.
import exec
import json
import settings
import web

const side = 77
const hours = 168
const districts = 500

// Starts the server, and waits until it says that it's ready.
fn start() -> exec.Child {
  program = settings.program("PROGRAM") else panic("PROGRAM isn't set")
  options = exec.Start {
    output: :pipe,
    error: :inherit,
    env: [
      exec.Variable { name: "ADMIN_NAME", value: "chief" },
      exec.Variable { name: "ADMIN_PASSWORD", value: "a long password" },
    ],
    overrides: exec.any_environment(),
  }

  :started(server) = exec.start(program, options) else panic("the server didn't start")
  if Exec.stream(server, :output)?.next() is none { panic("the server didn't start") }
  server
}

data Label { id: Text, name: Text }
data NewMap is json.Json { districts: List<Label>, rows: List<List<Text>> }
data Layers { rain: List<List<Int>>, wind: List<List<Int>>, temperature: List<List<Int>> }
data NewForecast is json.Json { starts: Text, time_zone: Text? = none, hours: List<Layers> }

fn map() -> NewMap {
  NewMap {
    districts: List.filled_by(districts, i => Label { id: "d{i}", name: "District {i}" }),
    rows: List.filled_by(side, y => List.filled_by(side, x => "d{(y * side + x) % districts}")),
  }
}

// The values vary in space and time, and none is hazardous.
fn layers(hour: Int) -> Layers {
  values = List.filled_by(side, y => List.filled_by(side, x => (x + y + hour) / 20))
  Layers { rain: values, wind: values, temperature: values }
}

// The week starts at noon, and has a gale in every cell at midnight.
fn stormy_layers(hour: Int) -> Layers {
  if hour % 24 != 12 { return layers(hour) }
  Layers { ..layers(hour), wind: List.filled(side, List.filled(side, 90)) }
}

data Condition { element: Text, at_least: Int }
data Phrase { text: Text, when: Condition, coverage: Int }
data Hazard { text: Text, when: Condition }
data Threshold { element: Text, moves_by: Int, coverage: Int }

data Rulebook is json.Json {
  phrases: List<Phrase>,
  hazards: List<Hazard>,
  thresholds: List<Threshold>,
}

// All of its words are as long as they may be.
fn wordy_rulebook() -> Rulebook {
  elements: List<Text> = ["rain", "wind", "temperature"]
  Rulebook {
    phrases: elements.flat_map(element => List.filled_by(20, i => Phrase {
      text: "{element} {i}".pad_end(100, 'x'),
      when: Condition { element, at_least: 19 - i },
      coverage: 50,
    })),
    hazards: List.filled_by(20, i => Hazard {
      text: "gales {i}".pad_end(100, 'x'),
      when: Condition { element: "wind", at_least: 62 + i },
    }),
    thresholds: elements.map(element => Threshold { element, moves_by: 3, coverage: 20 }),
  }
}

data Session is json.Json { token: Text }
data Created is json.Json { id: Text }
data Draft { district: Text, number: Int, text: Text }
data Preview is json.Json { drafts: List<Draft> }
data Brief is json.Json { text: Text }

const gust = `{"edits":[{"element":"wind","change":{"set":70},"columns":{"first":0,"last":0},"rows":{"first":0,"last":0},"hours":{"first":167,"last":167}}]}`

fn issue_wordy_week(api: web.Client) {
  _ = api.request("/rulebook", web.Request {
    method: "PUT",
    body: :json(json.encode(wordy_rulebook())),
  })

  week = NewForecast {
    starts: "2098-02-01T12:00:00Z",
    time_zone: "Europe/London",
    hours: List.filled_by(hours, stormy_layers),
  }

  id = api.post_json<Created>("/forecasts", json.encode(week)).id
  seen = api.request("/forecasts/{id}/drafts", web.Request { max_body: 256 << 20 }).body
  drafts = json.decode<Preview>(seen).drafts
  if drafts.size != districts or drafts.any(draft => draft.text.count("Warning: ") != 7 * 20) {
    panic("a district doesn't have each night's warnings")
  }

  _ = api.post("/forecasts/{id}/issue", :bytes("application/json", seen))
  if not api.get_json<Preview>("/forecasts/{id}/drafts").drafts.is_empty() {
    panic("a draft is left after the issue")
  }

  night = api.get_json<Brief>("/districts/d499/brief?at=2098-02-08T00:00:00Z").text
  if night.count("Warning: ") != 20 or not night.contains(" GMT. Friday night: ") {
    panic("the last night's brief doesn't have just its own warnings")
  }
}

fn list_of(count: Int, item: Str) -> Text { "[{"{item},".repeat(count - 1)}{item}]" }

fn saved_so_far(api: web.Client, id: Str) -> List<u8> {
  api.get("/forecasts").body
    + api.request("/forecasts/{id}/grid", web.Request { max_body: 32 << 20 }).body
}

// Sends the JSON of these hours as a new forecast, and as the grid of an old one.
fn expect_refused(api: web.Client, id: Str, sent: Str) {
  forecast: Text = "\{\"starts\":\"2200-01-01T00:00:00Z\",\"hours\":{sent}}"
  grid: Text = "\{\"hours\":{sent}}"
  outcomes = [
    api.send("/forecasts", web.Request { method: "POST", body: :json(forecast) }),
    api.send("/forecasts/{id}/grid", web.Request { method: "PUT", body: :json(grid) }),
  ]

  for outcome in outcomes {
    :response(response) = outcome else panic("a huge bad grid got no response")
    if response.status != 400 { panic("a huge bad grid got {response.status}") }
  }
}

fn hour_of(rows: Int, columns: Int, value: Str) -> Text {
  layer = list_of(rows, list_of(columns, value))
  "\{\"rain\":{layer},\"wind\":{layer},\"temperature\":{layer}}"
}

fn send_huge_bad_grids(api: web.Client, id: Str) {
  before = saved_so_far(api, id)

  // Each shape fills the largest body. A list that's just over a power of two wastes the most room.
  for (rows, columns) in [
    (256, 129),
    (129, 129),
    (256, 256),
    (17_000, 1),
    (1_000, 33),
    (1, 5_000_000),
  ] {
    hour = hour_of(rows, columns, "0")
    expect_refused(api, id, list_of(((32 << 20) - 100) / (hour.size + 1), hour))
  }

  expect_refused(api, id, "[\{\"rain\":{list_of(10_600_000, "[]")}}]")
  expect_refused(api, id, "[\{\"rain\":{list_of(7_900_000, "[0]")}}]")
  if saved_so_far(api, id) != before { panic("a huge bad grid changed something") }
}

// The map is as large as one can be, and has as many hours as it may.
fn send_widest_grid(api: web.Client) {
  widest = NewMap {
    districts: [Label { id: "all", name: "All" }],
    rows: List.filled(256, List.filled(256, "all")),
  }

  _ = api.request("/map", web.Request { method: "PUT", body: :json(json.encode(widest)) })
  sent = list_of(15, hour_of(256, 256, "100.0"))
  forecast: Text = "\{\"starts\":\"2200-01-01T00:00:00Z\",\"hours\":{sent}}"
  id = api.post_json<Created>("/forecasts", forecast).id
  grid: Text = "\{\"hours\":{sent}}"
  _ = api.request("/forecasts/{id}/grid", web.Request { method: "PUT", body: :json(grid) })
}

fn main() {
  url = settings.url("URL") else panic("URL isn't set")
  var api = web.Client { site: web.site(url), timeout: 60s }, server = start()
  session = api.post_json<Session>("/login", `{"name":"chief","password":"a long password"}`)
  api.auth = web.bearer_from_secret(copy session.token, url)
  _ = api.request("/map", web.Request { method: "PUT", body: :json(json.encode(map())) })

  forecast = NewForecast { starts: "2098-01-01T00:00:00Z", hours: List.filled_by(hours, layers) }
  id = api.post_json<Created>("/forecasts", json.encode(forecast)).id
  first = api.get_json<Preview>("/forecasts/{id}/drafts")
  if first.drafts.size != districts { panic("a district has no first draft") }
  _ = api.request("/forecasts/{id}/issue", web.Request {
    method: "POST",
    body: :json(json.encode(first)),
  })

  _ = exec.stop(server, :kill, 0s)
  server = start()
  _ = api.request("/forecasts/{id}/edits", web.Request { method: "POST", body: :json(gust) })
  amended = api.get_json<Preview>("/forecasts/{id}/drafts")
  [draft] = amended.drafts else panic("just one district should have a draft")
  if not (draft.district == "d0"
      and draft.number == 2
      and draft.text.starts_with("Warning: gales")) {
    panic("the amendment doesn't warn of the gust")
  }

  if api.get_json<Brief>("/districts/d0/brief?at=2098-01-07T23:00:00Z").text
      != first.drafts[0].text {
    panic("the brief isn't the issued text")
  }

  send_huge_bad_grids(api, id)
  issue_wordy_week(api)
  send_widest_grid(api)
  if exec.stop(server, :term, 30s) is not :exited(0) { panic("the server didn't stop cleanly") }
}
