import json
import tasks
import server/scenarios { anonymous, kill, start }
import ../grid { Edit, Span }
import ../rulebook { Rulebook }
import ../scenes {
  Office, coast, hills, in_london, on_thursday, public_text, status_and_error, two_districts,
  with_office, with_two_days, with_vale, with_vale_in,
}
import ../sketches { only, span }
import ../weather { Element, Value }

fn drafted(office: Office) -> List<Text> {
  reply = office.preview()
  List.filled_by(reply.int_at("drafts.size"), i => reply.text_at("drafts.{i}.district"))
}

test "every district has a draft until a senior issues it" with scenarios {
  with_office(office => {
    first = office.preview()
    expect drafted(office) == ["hills", "coast"]
    expect first.text_at("drafts.0.text") == "Dry. Light winds. Mild."
    expect office.forecaster.post("{office.today}/issue", first.body).status() == 403

    just_hills = "\{\"drafts\":[{first.json_at("drafts.0")}]}"
    expect office.senior.post("{office.today}/issue", just_hills).status() == 204
    expect drafted(office) == ["coast"]
    expect office.senior.delete(office.today).text_at("error") == "issued"
  })
}

test "small edits add up, through a restart and a neighbor's amendment" with scenarios {
  with_office(office => {
    office.issue_all()
    for _ in 0..5 {
      office.change(hills, :temperature, :add(0.5))
      expect drafted(office) == []
    }

    office.change(coast, :rain, :set(1))
    expect drafted(office) == ["coast"]
    office.issue_all()
    kill()
    start([])

    office.change(hills, :temperature, :add(0.5))
    expect drafted(office) == ["hills"]
    amended = office.preview()
    expect amended.text_at("drafts.0.text") == "Dry. Light winds. Warm."
    expect amended.text_at("drafts.0.replaces") == "Dry. Light winds. Mild."
    expect amended.text_at("drafts.0.reasons.0.kind") == "threshold_crossed"

    // Drift is now measured from the amendment.
    office.issue_all()
    office.change(hills, :temperature, :add(2.9))
    expect drafted(office) == []
  })
}

test "a hazard in one cell gets a draft, which undoing the edit withdraws" with scenarios {
  with_office(office => {
    office.issue_all()
    office.set(:wind, 70, rows: only(0), columns: only(3), hours: only(3))
    warned = office.preview()
    expect drafted(office) == ["coast"]
    expect warned.text_at("drafts.0.text")
      .starts_with("Warning: gales in the north-east from 15:00 Monday to 16:00 Monday UTC.")

    office.change(coast, :wind, :set(10))
    expect drafted(office) == []
    expect office.issue(warned).text_at("error") == "stale_draft"
  })
}

test "if an edit changes a previewed text, none of the preview is issued" with scenarios {
  with_office(office => {
    seen = office.preview()
    office.change(coast, :rain, :set(1))
    expect office.issue(seen).text_at("error") == "stale_draft"
    expect drafted(office) == ["hills", "coast"]
  })
}

test "a senior can't issue words of their own" with scenarios {
  with_office(office => {
    reworded = office.preview().body.replace("Dry.", "Sunny.")
    expect office.senior.post("{office.today}/issue", reworded).status() == 409
  })
}

test "a new rulebook applies at once, but a new map only to new forecasts" with scenarios {
  with_office(office => {
    office.change(hills, :wind, :set(55))
    office.issue_all()
    expect office.chief.put("/map", two_districts.replace("hills", "moors")).status() == 204
    expect drafted(office) == []

    stricter = office.chief.get("/rulebook").body.replace("62.0", "50")
    expect office.chief.put("/rulebook", stricter).status() == 204
    expect drafted(office) == ["hills"]
  })
}

test "a warning gets a draft when the rulebook stops counting its weather as a hazard"
    with scenarios {
  with_office(office => {
    office.change(hills, :wind, :set(65))
    office.issue_all()
    laxer = office.chief.get("/rulebook").body.replace("62.0", "80")
    expect office.chief.put("/rulebook", laxer).status() == 204
    expect office.drafts() == [("Dry. Strong winds. Mild.", ["warning_changed"])]
    expect office.preview().json_at("drafts.0.reasons.0")
      == `{"kind":"warning_changed","text":"gales","when":{"element":"wind","at_least":62.0}}`

    office.change(hills, :wind, :set(61.9))
    expect office.drafts() == [("Dry. Strong winds. Mild.", ["hazard_gone"])]
  })
}

const all_day_gales = "Warning: gales in the north-west from 00:00 Thursday to 00:00 Friday UTC. Dry. Light winds. Mild."

test "a warning gets a draft when its hours shrink, but not when its hazard only strengthens"
    with scenarios {
  with_vale(office => {
    office.set_corner_wind(65)
    expect office.drafts() == [(all_day_gales, [])]
    office.issue_all()
    office.set_corner_wind(70)
    expect office.drafts() == []

    office.set_corner_wind(10)
    office.set_corner_wind(65, only(5))
    shorter = "Warning: gales in the north-west from 05:00 Thursday to 06:00 Thursday UTC. Dry. Light winds. Mild."
    expect office.drafts() == [(shorter, ["warning_changed"])]
    office.set_corner_wind(65)
    expect office.drafts() == []
  })
}

test "dropping a hazard from the rulebook gets a draft, but reordering them doesn't"
    with scenarios {
  with_vale(office => {
    office.set_corner_wind(65)
    office.issue_all()
    book = rulebook.standard()
    office.set_rulebook(Rulebook { ..book, hazards: book.hazards.reversed() })
    expect office.drafts() == []

    no_gales = Rulebook { ..book, hazards: book.hazards.filter(hazard => hazard.text != "gales") }
    office.set_rulebook(no_gales)
    expect office.drafts() == [("Dry. Light winds. Mild.", ["warning_changed"])]
    expect public_text("vale") == all_day_gales

    office.issue_all()
    kill()
    start([])
    expect anonymous().get("/districts/vale").int_at("forecasts.0.warnings.size") == 0
    expect office.senior.get("{office.today}/bulletins/vale").text_at("bulletins.0.reasons.0.kind")
      == "warning_changed"
  })
}

test "a warning gets a draft when its hazard is only left in places" with scenarios {
  with_vale(office => {
    office.set(:wind, 65)
    office.issue_all()

    office.set(:wind, 55)
    for corner in [only(0), only(9)] { office.set(:wind, 65, rows: corner, columns: corner) }
    patchy =
      "Warning: gales in places from 00:00 Thursday to 00:00 Friday UTC. Dry. Strong winds. Mild."
    expect office.drafts() == [(patchy, ["warning_changed"])]
  })
}

fn rain_along_the_top(office: Office, cells: u16, rain: Value) {
  office.set(:rain, 0)
  office.set(:rain, rain, rows: only(0), columns: Span.whole(cells))
}

test "heavy rain in a twentieth of a district gets a draft, unless an admin's rulebook is laxer"
    with scenarios {
  with_vale(office => {
    expect office.drafts() == [("Dry. Light winds. Mild.", [])]
    office.issue_all()
    rain_along_the_top(office, 4, 10)
    expect office.drafts() == []
    rain_along_the_top(office, 5, 9.9)
    expect office.drafts() == []
    rain_along_the_top(office, 5, 10)
    expect office.drafts()
      == [("Isolated showers in the north-west. Light winds. Mild.", ["threshold_crossed"])]

    book = rulebook.standard()
    office.set_rulebook(Rulebook { ..book, thresholds: copy book.thresholds[..3] })
    expect office.drafts() == []
  })
}

test "a warning gives its hours, and says if the hazard has gaps" with scenarios {
  with_vale(office => {
    for hour in [0, 15] { office.set_corner_wind(65, only(u16(hour))) }
    expect office.draft_text()
      == "Warning: gales in the north-west at times from 00:00 Thursday to 16:00 Thursday UTC. Dry. Light winds. Mild."
  })
}

test "a hazard that moves after the preview stops the issue" with scenarios {
  with_vale(office => {
    office.set_corner_wind(65, only(2))
    seen = office.preview()
    office.set_corner_wind(10, only(2))
    office.set_corner_wind(65, only(21))

    expect status_and_error(office.issue(seen)) == "409 stale_draft"
    expect anonymous().get("/districts/vale").int_at("forecasts.size") == 0
    expect seen.text_at("drafts.0.text")
      .starts_with("Warning: gales in the north-west from 02:00 Thursday to 03:00 Thursday UTC.")
  })
}

test "when two seniors issue the same drafts at once, one succeeds" with scenarios {
  with_office(office => {
    seen = office.preview()
    statuses = simulate(only: [], () => tasks.map([office.senior, office.chief], senior => {
      senior.post("{office.today}/issue", seen.body).status()
    }))

    expect statuses.sorted() == [204, 409]
  })
}

test "a hazard that's drawn while a senior issues is never lost" with scenarios {
  with_office(office => {
    seen = office.preview()
    (status, _) = simulate(only: [], () => {
      tasks.all(() => office.issue(seen).status(), () => office.change(hills, :wind, :set(70)))
    })

    // The hazard is in an amendment if the issue came first, and otherwise in the first draft.
    next = office.preview()
    expect (status, next.int_at("drafts.0.number")) is (204, 2) | (409, 1)
    expect next.text_at("drafts.0.text")
      .starts_with("Warning: gales from 12:00 Monday to 18:00 Monday UTC.")
  })
}

test "a batch that names a district twice issues nothing" with scenarios {
  with_office(office => {
    first = office.preview().json_at("drafts.0")
    for again in [first, first.replace(`"number":1`, `"number":2`)] {
      twice = "\{\"drafts\":[{first},{again}]}"
      expect office.senior.post("{office.today}/issue", twice).text_at("error") == "stale_draft"
    }

    expect drafted(office) == ["hills", "coast"]
  })
}

fn changed_parts(draft: scenarios.Reply) -> List<Bool> {
  List.filled_by(
    draft.int_at("drafts.0.parts.size"),
    i => json.decode<Bool>(draft.json_at("drafts.0.parts.{i}.is_changed")),
  )
}

test "with a time zone, each day and night is worded by itself, with its high or low"
    with scenarios {
  with_two_days(office => {
    draft = office.preview()
    expect draft.text_at("drafts.0.text")
      == "Thursday: Dry. Light winds. High 18 to 27. Thursday night: Dry. Light winds. Low 18. Friday: Rain, clearing later. Light winds. High 18. Friday night: Dry. Light winds. Low 18."
    expect ["name", "from", "until", "text"].map(field => draft.text_at("drafts.0.parts.2.{field}"))
      == [
        "Friday",
        "2099-01-02T06:00:00.000Z",
        "2099-01-02T18:00:00.000Z",
        "Rain, clearing later. Light winds. High 18.",
      ]
    expect ["text", "from", "until"].map(field => draft.text_at("drafts.0.statements.4.{field}"))
      == ["rain", "2099-01-02T06:00:00.000Z", "2099-01-02T12:00:00.000Z"]
    expect changed_parts(draft) == [true, true, true, true]
  })
}

test "a part that's cut short keeps the temperature's phrases" with scenarios {
  (time_zone, starts, hours, text) = each(
    (
      "Europe/London",
      "2099-01-01T00:00:00Z",
      24,
      "Wednesday night (from 00:00): Dry. Light winds. Mild. Thursday: Dry. Light winds. High 18. Thursday night (until 00:00): Dry. Light winds. Mild.",
    ),
    (
      "Australia/Adelaide",
      "2099-01-01T00:00:00Z",
      24,
      "Thursday (from 10:30): Dry. Light winds. Mild. Thursday night: Dry. Light winds. Low 18. Friday (until 10:30): Dry. Light winds. Mild.",
    ),
    (
      "Europe/London",
      "2099-01-01T09:00:00Z",
      6,
      "Thursday (09:00 to 15:00): Dry. Light winds. Mild.",
    ),
  )
  with_vale_in(time_zone, starts, hours, office => { expect office.drafts() == [(text, [])] })
}

test "a part's times are in UTC, whatever its zone" with scenarios {
  with_vale_in("Australia/Adelaide", "2099-01-01T00:00:00Z", 24, office => {
    expect ["name", "from", "until"].map(
      field => office.preview().text_at("drafts.0.parts.1.{field}")
    ) == ["Thursday night", "2099-01-01T08:00:00.000Z", "2099-01-01T20:00:00.000Z"]
  })
}

test "a week's parts are published as they were previewed, and outlast a restart" with scenarios {
  in_london("2099-01-01T12:00:00Z", 168, office => {
    seen = office.preview()
    expect seen.int_at("drafts.0.parts.size") == 15
    expect [0, 14].map(i => seen.text_at("drafts.0.parts.{i}.name"))
      == ["Thursday (from 12:00)", "Thursday (until 12:00)"]
    expect office.issue(seen).status() == 204
    kill()
    start([])

    (public, history) =
      (anonymous().get("/districts/vale"), office.senior.get("{office.today}/bulletins/vale"))
    for field in ["text", "parts"] {
      previewed = seen.json_at("drafts.0.{field}").replace(`,"is_changed":true`, "")
      expect public.json_at("forecasts.0.{field}") == previewed
      expect history.json_at("bulletins.0.{field}") == previewed
    }

    expect office.senior.get("/forecasts").text_at("forecasts.0.time_zone") == "Europe/London"
    expect office.drafts() == []
  })
}

test "with no time zone, there are no parts, and no figure to amend" with scenarios {
  with_vale_in(none, "2099-01-01T06:00:00Z", 24, office => {
    expect office.drafts() == [("Dry. Light winds. Mild.", [])]
    expect office.preview().json_at("drafts.0.parts") == "[]"
    office.issue_all()
    expect anonymous().get("/districts/vale").json_at("forecasts.0.parts") == "[]"
    expect office.senior.get("{office.today}/bulletins/vale").json_at("bulletins.0.parts") == "[]"
    office.set_corner_temperature(25, 8)
    expect office.drafts() == []
  })
}

// Frost on Thursday night and Saturday night, and a gale across 18:00 on Friday.
fn with_two_frosts(scene: fn(Office)) {
  in_london("2099-01-01T06:00:00Z", 72, office => {
    office.set(:temperature, -0.4, hours: only(22))
    office.set_corner_temperature(-2.5, 70)
    office.set_corner_wind(65, span(35, 36))
    scene(office)
  })
}

const first_two_warnings = "Warning: frost from 04:00 Friday to 05:00 Friday GMT. Warning: gales in the north-west from 17:00 Friday to 19:00 Friday GMT."

test "frost on two nights gets two warnings, and a gale across 18:00 gets one" with scenarios {
  with_two_frosts(office => {
    draft = office.preview()
    expect draft.text_at("drafts.0.text").starts_with(
      "{first_two_warnings} Warning: frost in the north-west from 04:00 Sunday to 05:00 Sunday GMT. Thursday: Dry."
    )
    expect [1, 5].map(i => draft.text_at("drafts.0.parts.{i}.text"))
      == ["Dry. Light winds. Low 0.", "Dry. Light winds. Low -3 to 18."]
  })
}

// Returns each of the draft's reasons, with the hazard or the part that it names.
fn named_reasons(draft: scenarios.Reply) -> List<Text> {
  List.filled_by(draft.int_at("drafts.0.reasons.size"), i => {
    kind = draft.text_at("drafts.0.reasons.{i}.kind")
    "{kind} {draft.text_at("drafts.0.reasons.{i}.{if kind == "figure_changed" { "part" } else { "text" }}")}"
  })
}

test "frost on another night, or on one fewer, gets a draft" with scenarios {
  with_two_frosts(office => {
    office.issue_all()
    expect office.drafts() == []

    office.set_corner_temperature(-1, 46)
    between = office.preview()
    expect between.int_at("drafts.0.warnings.size") == 4
    expect named_reasons(between) == ["hazard_not_warned frost", "figure_changed Friday night"]

    for hour in [46, 70] { office.set_corner_temperature(18, u16(hour)) }
    fewer = office.preview()
    expect fewer.text_at("drafts.0.text").starts_with("{first_two_warnings} Thursday:")
    expect named_reasons(fewer) == ["hazard_gone frost", "figure_changed Saturday night"]
  })
}

test "small edits add up until a figure is out by the rulebook's distance" with scenarios {
  in_london("2099-01-01T06:00:00Z", 24, office => {
    office.issue_all()
    nudges: List<Value> = [19, 20, 20.4]
    for temperature in nudges {
      office.set_corner_temperature(temperature, 8)
      expect office.drafts() == []
    }

    office.set_corner_temperature(20.5, 8)
    draft = office.preview()
    expect draft.text_at("drafts.0.parts.0.text") == "Dry. Light winds. High 18 to 21."
    expect draft.json_at("drafts.0.reasons") == `[{"kind":"figure_changed","part":"Thursday"}]`
    expect changed_parts(draft) == [true, false]
    expect anonymous().get("/districts/vale").text_at("forecasts.0.parts.0.text")
      == "Dry. Light winds. High 18."

    book = office.chief.get("/rulebook").body
    for (distance, status) in [(4, 204), (0, 400)] {
      own = book.replace(`"figure_moves_by":3`, "\"figure_moves_by\":{distance}")
      expect office.chief.put("/rulebook", own).status() == status
      expect office.drafts() == []
    }
  })
}

test "a part is changed if it differs from its own text in the last bulletin, whatever the reason for the draft"
    with scenarios {
  in_london("2099-01-01T06:00:00Z", 48, office => {
    office.issue_all()
    office.set_corner_temperature(25, 8)
    office.issue_all()

    // Friday comes to read as Thursday does, and Thursday night moves too little to be a reason.
    office.set_corner_temperature(25, 32)
    office.set_corner_temperature(17, 20)
    expect named_reasons(office.preview()) == ["figure_changed Friday"]
    expect changed_parts(office.preview()) == [false, true, true, false]
    office.issue_all()

    office.set_corner_wind(65, only(3))
    expect changed_parts(office.preview()) == [false, false, false, false]
  })
}

test "a warning gets a draft when a part in the middle of its run loses the hazard" with scenarios {
  in_london("2099-01-01T06:00:00Z", 36, office => {
    for hour in [0, 18, 30] { office.set_corner_wind(65, only(u16(hour))) }
    expect office.draft_text().starts_with(
      "Warning: gales in the north-west at times from 06:00 Thursday to 13:00 Friday GMT. Thursday:"
    )
    office.issue_all()

    office.set_corner_wind(10, only(18))
    expect office.drafts().map(it => it.1) == [["warning_changed"]]
    expect office.preview().int_at("drafts.0.warnings.size") == 2
    office.issue_all()

    office.set_corner_wind(65, only(18))
    expect office.drafts().map(it => it.1) == [["hazard_not_warned"]]
  })
}

test "a hazard that moves to the repeated hour after the preview stops the issue" with scenarios {
  in_london("2099-10-24T05:00:00Z", 25, office => {
    office.set_corner_wind(65, only(19))
    seen = office.preview()
    expect seen.text_at("drafts.0.text")
      == "Warning: gales in the north-west from 01:00 Sunday BST to 01:00 Sunday GMT. Saturday: Dry. Light winds. High 18. Saturday night: Dry. Light winds. Low 18."
    expect ["from", "until"].map(field => seen.text_at("drafts.0.parts.1.{field}"))
      == ["2099-10-24T17:00:00.000Z", "2099-10-25T06:00:00.000Z"]
    expect seen.text_at("drafts.0.warnings.0.from") == "2099-10-25T00:00:00.000Z"

    office.set_corner_wind(10, only(19))
    office.set_corner_wind(65, only(20))
    expect office.draft_text().starts_with(
      "Warning: gales in the north-west from 01:00 Sunday to 02:00 Sunday GMT. Saturday:"
    )
    expect status_and_error(office.issue(seen)) == "409 stale_draft"
  })
}

// The admin's table has no "some strong winds".
type PhraseTable = built_in | admins

fn Office.use_table(self, phrases: PhraseTable) {
  if phrases is :admins { @set_rulebook(sketches.without_some_strong_winds()) }
}

const strong_in_each_half = "Thursday: Dry. Strong winds in the north for a time, easing later; strong winds in the south for a time, easing later. High 18."

test "strong wind that's added to the other half is still told of" with scenarios {
  (phrases, text): (PhraseTable, Str) =
    each((:built_in, "Thursday: Dry. Some strong winds. High 18."), (:admins, strong_in_each_half))
  on_thursday(office => {
    office.use_table(phrases)
    office.set(:wind, 60, rows: span(0, 3), hours: span(1, 5))
    expect office.draft_text()
      == "Thursday: Dry. Strong winds in the north for a time, easing later. High 18."
    office.issue_all()

    office.set(:wind, 60, rows: span(6, 9), hours: span(6, 10))
    expect office.drafts() == [(text, ["threshold_crossed"])]
    office.issue_all()
    expect anonymous().get("/districts/vale/brief?at=2099-01-01T12:00:00Z").text_at("text") == text
  })
}

test "strong wind at each edge in turn is told of" with scenarios {
  on_thursday(office => {
    office.use_table(each(PhraseTable.all))
    office.set(:wind, 60, rows: span(0, 2), hours: span(2, 4))
    office.set(:wind, 60, rows: span(7, 9), hours: span(7, 9))
    expect office.draft_text() == strong_in_each_half
  })
}

test "a band of strong wind that crosses the district is told of" with scenarios {
  on_thursday(office => {
    office.use_table(each(PhraseTable.all))
    for row in 0..10 {
      arrives = u16(2 + 2 * row / 3)
      office.set(:wind, 55, rows: only(u16(row)), hours: span(arrives, arrives + 2))
    }

    expect office.draft_text().lower_ascii().contains("strong winds")
  })
}

test "heat in each half in turn is told of" with scenarios {
  with_vale_in(none, "2099-01-01T06:00:00Z", 24, office => {
    office.use_table(each(PhraseTable.all))
    office.set(:temperature, 36, rows: span(0, 3), hours: span(4, 11))
    office.set(:temperature, 36, rows: span(6, 9), hours: span(12, 19))
    expect office.draft_text()
      == "Dry. Light winds. Mild in the north at first, hot for a time, mild later; mild in the south at first, hot for a time, mild later."
  })
}

// Returns the hours of that Thursday that are under a phrase that tells of strong winds.
fn hours_of_strong_winds(office: Office) -> List<Int> {
  draft = office.preview()
  var hours = List<Int>()
  for i in 0..draft.int_at("drafts.0.statements.size") {
    said = "drafts.0.statements.{i}"
    if not draft.text_at("{said}.text").contains("strong winds") { continue }
    (from, until) = (draft.text_at("{said}.from"), draft.text_at("{said}.until"))
    for hour in 0..12 {
      if from <= "2099-01-01T{(6 + hour).zero_pad(2)}:00:00.000Z" < until { hours.push(hour) }
    }
  }

  hours
}

test "a storm at the end of a windy day isn't called easing" with scenarios {
  (phrases, ending, told): (PhraseTable, Str, List<Int>) = each(
    (:built_in, "some strong winds later", [3, 4, 5, 6, 7, 8, 9, 10, 11]),
    (:admins, "easing for a time, strong winds later", [3, 4, 5, 6, 10, 11]),
  )
  on_thursday(office => {
    office.use_table(phrases)
    office.set(:wind, 45, hours: span(3, 6))
    expect office.draft_text() == "Thursday: Dry. Strong winds for a time, easing later. High 18."

    office.set(:wind, 100, hours: span(10, 11))
    hours = "from 16:00 Thursday to 18:00 Thursday GMT"
    expect office.draft_text()
      == "Warning: gales {hours}. Warning: storm-force winds {hours}. Thursday: Dry. Strong winds for a time, {ending}. High 18."
    expect hours_of_strong_winds(office) == told
  })
}

test "a last hour of strong wind that gets no warning isn't called easing" with scenarios {
  on_thursday(office => {
    office.use_table(each(PhraseTable.all))
    office.set(:wind, 45, hours: span(2, 4))
    office.set(:wind, 60, hours: only(11))
    expect office.draft_text()
      == "Thursday: Dry. Strong winds for a time, easing for a time, strong winds later. High 18."
    expect hours_of_strong_winds(office) == [2, 3, 4, 11]
  })
}

test "strong wind on a quarter of a district is told of, wherever it lies" with scenarios {
  strong = Edit { element: :wind, change: :set(60) }
  (edits, wind): (List<Edit>, Str) = each(
    ([Edit { ..strong, rows: span(3, 6) }], "Some strong winds"),
    (
      [Edit { ..strong, columns: span(0, 1) }, Edit { ..strong, columns: span(8, 9) }],
      "Some strong winds",
    ),
    ([Edit { ..strong, rows: span(4, 5) }], "Light winds"),
  )
  on_thursday(office => {
    office.make_edits(edits)
    expect office.draft_text() == "Thursday: Dry. {wind}. High 18."
  })
}

test "an admin's table gains no phrase, and a phrase that's added amends nothing" with scenarios {
  on_thursday(office => {
    office.set(:wind, 60, rows: span(3, 6))
    office.set_rulebook(sketches.without_some_strong_winds())
    expect office.draft_text() == "Thursday: Dry. Light winds. High 18."
    office.issue_all()

    office.set_rulebook(rulebook.standard())
    expect office.drafts() == []
    expect public_text("vale") == "Thursday: Dry. Light winds. High 18."
  })
}
