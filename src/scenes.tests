// Helpers for the tests that run the real server on a simulated network, disk and clock.
import json
import server/scenarios { Reply, TestClient, anonymous, as_user }
import ./grid { Change, Edit, Layers, Span }
import ./main
import ./rulebook { Rulebook }
import ./sketches { only, span }
import ./weather { Element, Value }

pub fn with_server(scene: fn()) {
  scenarios.run(main.main, settings: ["ADMIN_NAME=chief", "ADMIN_PASSWORD=chief password"], scene)
}

pub fn log_in(name: Str) -> TestClient {
  as_user(name)
    .with_login(anonymous().post("/login", "name={name}&password={name}+password", :form))
}

pub fn add_staff(admin: TestClient, name: Str, role: Str) -> Reply {
  person = json.object().put("name", name).put("password", "{name} password").put("role", role)
  admin.post("/staff", person.finish())
}

pub fn hire(name: Str, role: Str) -> TestClient {
  expect add_staff(log_in("chief"), name, role).status() == 201
  log_in(name)
}

// Two districts of 2 by 2 cells, with a column of sea to their east.
pub const two_districts = """
  \{"districts":[\{"id":"hills","name":"The Hills"},\{"id":"coast","name":"The Coast"}],
  "rows":[["hills","hills","coast","coast",null],["hills","hills","coast","coast",null]]}
  """

// Dry, mild hours with light winds, on that map.
pub fn fine_hours(count: Int) -> List<Layers> {
  List.filled(count, Layers {
    rain: [[0, 0, 0, 0, 0], [0, 0, 0, 0, 0]],
    wind: [[10, 10, 10, 10, 10], [10, 10, 10, 10, 10]],
    temperature: [[20, 20, 20, 20, 20], [20, 20, 20, 20, 20]],
  })
}

data NewForecast is json.Json { starts: Text, time_zone: Text?, hours: List<Layers> }

pub fn post_forecast(
  client: TestClient,
  starts: Str,
  hours: Int,
  time_zone: Text? = none,
) -> Reply {
  client.post("/forecasts", json.encode(NewForecast {
    starts,
    time_zone,
    hours: fine_hours(hours),
  }))
}

// `today` is the path of a fine forecast of six hours from noon. A scene begins at 09:00.
pub data Office { chief: TestClient, senior: TestClient, forecaster: TestClient, today: Text }

pub fn with_office(scene: fn(Office)) { with_office_in(none, 6, scene) }

pub fn with_office_in(time_zone: Text?, hours: Int, scene: fn(Office)) {
  today = NewForecast { starts: "2027-03-01T12:00:00Z", time_zone, hours: fine_hours(hours) }
  with_server(() => scene(open_office(two_districts, today)))
}

// Here the map is one district of 10 by 10 cells, and `today` is a fine Thursday, from midnight.
pub fn with_vale(scene: fn(Office)) { with_vale_in(none, "2099-01-01T00:00:00Z", 24, scene) }

pub fn with_vale_in(time_zone: Text?, starts: Str, hours: Int, scene: fn(Office)) {
  today = NewForecast { starts, time_zone, hours: fine_vale_hours(hours) }
  with_server(() => scene(open_office(vale_map(), today)))
}

pub fn vale_map(side: Int = 10) -> Text {
  rows = json.encode(List.filled(side, List.filled(side, "vale")))
  "\{\"districts\":[\{\"id\":\"vale\",\"name\":\"The Vale\"}],\"rows\":{rows}}"
}

pub fn in_london(starts: Str, hours: Int, scene: fn(Office)) {
  with_vale_in("Europe/London", starts, hours, scene)
}

// The vale's forecast is one whole day in London.
pub fn on_thursday(scene: fn(Office)) { in_london("2099-01-01T06:00:00Z", 12, scene) }

// Thursday has a warm corner, and Friday a wet morning.
pub fn with_two_days(scene: fn(Office)) {
  in_london("2099-01-01T06:00:00Z", 48, office => {
    office.set(:rain, 1, hours: span(24, 29))
    office.set_corner_temperature(26.5, 8)
    scene(office)
  })
}

fn fine_vale_hours(count: Int) -> List<Layers> {
  List.filled(count, Layers {
    rain: List.filled(10, List.filled(10, 0)),
    wind: List.filled(10, List.filled(10, 10)),
    temperature: List.filled(10, List.filled(10, 18)),
  })
}

// Adds a fine forecast to the vale, and returns the office with that as its `today`.
pub fn Office.add_vale_period(self, starts: Str, hours: Int, time_zone: Text? = none) -> Office {
  period = NewForecast { starts, time_zone, hours: fine_vale_hours(hours) }
  id = @forecaster.post("/forecasts", json.encode(period)).text_at("id")
  Office { ..self, today: "/forecasts/{id}" }
}

fn open_office(map: Str, today: NewForecast) -> Office {
  (chief, senior, forecaster) = (log_in("chief"), hire("sue", "senior"), hire("fay", "forecaster"))
  expect chief.put("/map", map).status() == 204
  id = forecaster.post("/forecasts", json.encode(today)).text_at("id")
  Office { chief, senior, forecaster, today: "/forecasts/{id}" }
}

pub fn Office.send_edits(self, edits: [Edit]) -> Reply {
  @forecaster.post("{@today}/edits", json.object().put("edits", edits).finish())
}

pub const hills = span(0, 1)
pub const coast = span(2, 3)

pub fn Office.make_edits(self, edits: [Edit]) { expect @send_edits(edits).status() == 204 }

pub fn Office.change(self, columns: Span, element: Element, change: Change) {
  @make_edits([Edit { element, change, columns }])
}

// A span that's left out stands for all of them, as in an edit.
pub fn Office.set(
  self,
  element: Element,
  value: Value,
  rows: Span? = none,
  columns: Span? = none,
  hours: Span? = none,
) {
  @make_edits([Edit { element, change: :set(value), rows, columns, hours }])
}

// The corner is row 0, column 0.
pub fn Office.set_corner_wind(self, wind: Value, hours: Span? = none) {
  @set(:wind, wind, rows: only(0), columns: only(0), hours: hours)
}

pub fn Office.set_corner_temperature(self, temperature: Value, hour: u16) {
  @set(:temperature, temperature, rows: only(0), columns: only(0), hours: only(hour))
}

// Sets the rulebook as the admin, and checks that it reads back unchanged.
pub fn Office.set_rulebook(self, book: Rulebook) {
  sent = json.encode(book)
  expect @chief.put("/rulebook", sent).status() == 204
  expect @chief.get("/rulebook").body == sent
}

pub fn Office.preview(self) -> Reply { @senior.get("{@today}/drafts") }

// Returns the text of the first draft.
pub fn Office.draft_text(self) -> Text { @preview().text_at("drafts.0.text") }

pub fn Office.issue(self, preview: Reply) -> Reply { @senior.post("{@today}/issue", preview.body) }

pub fn Office.issue_all(self) { expect @issue(@preview()).status() == 204 }

// Returns the districts that have a draft.
pub fn Office.drafted(self) -> List<Text> {
  reply = @preview()
  List.filled_by(reply.int_at("drafts.size"), i => reply.text_at("drafts.{i}.district"))
}

// Returns the text of each draft, with the kinds of its reasons.
pub fn Office.drafts(self) -> List<(Text, List<Text>)> {
  reply = @preview()
  List.filled_by(reply.int_at("drafts.size"), i => {
    count = reply.int_at("drafts.{i}.reasons.size")
    kinds = List.filled_by(count, at => reply.text_at("drafts.{i}.reasons.{at}.kind"))
    (reply.text_at("drafts.{i}.text"), kinds)
  })
}

// Returns the `is_changed` of each part of a preview's first draft.
pub fn part_marks(preview: Reply) -> List<Bool> {
  List.filled_by(
    preview.int_at("drafts.0.parts.size"),
    i => json.decode<Bool>(preview.json_at("drafts.0.parts.{i}.is_changed")),
  )
}

// Returns the district's text in the first period that the public is shown.
pub fn public_text(district: Str) -> Text {
  anonymous().get("/districts/{district}").text_at("forecasts.0.text")
}

pub fn status_and_error(reply: Reply) -> Text { "{reply.status()} {reply.text_at("error")}" }
