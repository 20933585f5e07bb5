// Which edits and rulebooks give an issued district a draft, on the real server.
import server/scenarios { Reply, anonymous, kill, start }
import ./grid { Span }
import ./phrase_tables
import ./rulebook { Rulebook }
import ./scenes {
  Office, coast, hills, in_london, on_thursday, part_marks, public_text, two_districts, with_office,
  with_vale,
}
import ./sketches { only, span }
import ./weather { Value }

const all_day_gales = "Warning: gales in the north-west from 00:00 Thursday to 00:00 Friday UTC. Dry. Light winds. Mild."

const first_two_warnings = "Warning: frost from 04:00 Friday to 05:00 Friday GMT. Warning: gales in the north-west from 17:00 Friday to 19:00 Friday GMT."

// Frost on Thursday night and Saturday night, and a gale across 18:00 on Friday.
fn with_two_frosts(scene: fn(Office)) {
  in_london("2099-01-01T06:00:00Z", 72, office => {
    office.set(:temperature, -0.4, hours: only(22))
    office.set_corner_temperature(-2.5, 70)
    office.set_corner_wind(65, span(35, 36))
    scene(office)
  })
}

fn rain_along_the_top(office: Office, cells: u16, rain: Value) {
  office.set(:rain, 0)
  office.set(:rain, rain, rows: only(0), columns: Span.whole(cells))
}

// Returns each of the draft's reasons, with the hazard or the part that it names.
fn named_reasons(draft: Reply) -> List<Text> {
  List.filled_by(draft.int_at("drafts.0.reasons.size"), i => {
    kind = draft.text_at("drafts.0.reasons.{i}.kind")
    "{kind} {draft.text_at("drafts.0.reasons.{i}.{if kind == "figure_changed" { "part" } else { "text" }}")}"
  })
}

// Thresholds

test "small edits add up, through a restart and a neighbor's amendment" with scenarios {
  with_office(office => {
    office.issue_all()
    for _ in 0..5 {
      office.change(hills, :temperature, :add(0.5))
      expect office.drafted() == []
    }

    office.change(coast, :rain, :set(1))
    expect office.drafted() == ["coast"]
    office.issue_all()
    kill()
    start([])

    office.change(hills, :temperature, :add(0.5))
    expect office.drafted() == ["hills"]
    amended = office.preview()
    expect amended.text_at("drafts.0.text") == "Dry. Light winds. Warm."
    expect amended.text_at("drafts.0.replaces") == "Dry. Light winds. Mild."
    expect amended.text_at("drafts.0.reasons.0.kind") == "threshold_crossed"

    // Drift is now measured from the amendment.
    office.issue_all()
    office.change(hills, :temperature, :add(2.9))
    expect office.drafted() == []
  })
}

test "heavy rain in a twentieth of a district gets a draft, unless an admin's rulebook is laxer"
    with scenarios {
  with_vale(office => {
    expect office.drafts() == [("Dry. Light winds. Mild.", [])]
    office.issue_all()
    rain_along_the_top(office, 4, 10)
    expect office.drafts() == []
    rain_along_the_top(office, 5, 9.9)
    expect office.drafts() == []
    rain_along_the_top(office, 5, 10)
    expect office.drafts()
      == [("Isolated showers in the north-west. Light winds. Mild.", ["threshold_crossed"])]

    book = rulebook.standard()
    office.set_rulebook(Rulebook { ..book, thresholds: copy book.thresholds[..3] })
    expect office.drafts() == []
  })
}

// Warnings

test "a hazard in one cell gets a draft, which undoing the edit withdraws" with scenarios {
  with_office(office => {
    office.issue_all()
    office.set(:wind, 70, rows: only(0), columns: only(3), hours: only(3))
    warned = office.preview()
    expect office.drafted() == ["coast"]
    expect warned.text_at("drafts.0.text")
      .starts_with("Warning: gales in the north-east from 15:00 Monday to 16:00 Monday UTC.")

    office.change(coast, :wind, :set(10))
    expect office.drafted() == []
    expect office.issue(warned).text_at("error") == "stale_draft"
  })
}

test "a warning gets a draft when its hours shrink, but not when its hazard only strengthens"
    with scenarios {
  with_vale(office => {
    office.set_corner_wind(65)
    expect office.drafts() == [(all_day_gales, [])]
    office.issue_all()
    office.set_corner_wind(70)
    expect office.drafts() == []

    office.set_corner_wind(10)
    office.set_corner_wind(65, only(5))
    shorter = "Warning: gales in the north-west from 05:00 Thursday to 06:00 Thursday UTC. Dry. Light winds. Mild."
    expect office.drafts() == [(shorter, ["warning_changed"])]
    office.set_corner_wind(65)
    expect office.drafts() == []
  })
}

test "a warning gets a draft when its hazard is only left in places" with scenarios {
  with_vale(office => {
    office.set(:wind, 65)
    office.issue_all()

    office.set(:wind, 55)
    for corner in [only(0), only(9)] { office.set(:wind, 65, rows: corner, columns: corner) }
    patchy =
      "Warning: gales in places from 00:00 Thursday to 00:00 Friday UTC. Dry. Strong winds. Mild."
    expect office.drafts() == [(patchy, ["warning_changed"])]
  })
}

test "a warning gets a draft when a part in the middle of its run loses the hazard" with scenarios {
  in_london("2099-01-01T06:00:00Z", 36, office => {
    for hour in [0, 18, 30] { office.set_corner_wind(65, only(u16(hour))) }
    expect office.draft_text().starts_with(
      "Warning: gales in the north-west at times from 06:00 Thursday to 13:00 Friday GMT. Thursday:"
    )
    office.issue_all()

    office.set_corner_wind(10, only(18))
    expect office.drafts().map(it => it.1) == [["warning_changed"]]
    expect office.preview().int_at("drafts.0.warnings.size") == 2
    office.issue_all()

    office.set_corner_wind(65, only(18))
    expect office.drafts().map(it => it.1) == [["hazard_not_warned"]]
  })
}

test "frost on two nights gets two warnings, and a gale across 18:00 gets one" with scenarios {
  with_two_frosts(office => {
    draft = office.preview()
    expect draft.text_at("drafts.0.text").starts_with(
      "{first_two_warnings} Warning: frost in the north-west from 04:00 Sunday to 05:00 Sunday GMT. Thursday: Dry."
    )
    expect [1, 5].map(i => draft.text_at("drafts.0.parts.{i}.text"))
      == ["Dry. Light winds. Low 0.", "Dry. Light winds. Low -3 to 18."]
  })
}

test "frost on another night, or on one fewer, gets a draft" with scenarios {
  with_two_frosts(office => {
    office.issue_all()
    expect office.drafts() == []

    office.set_corner_temperature(-1, 46)
    between = office.preview()
    expect between.int_at("drafts.0.warnings.size") == 4
    expect named_reasons(between) == ["hazard_not_warned frost", "figure_changed Friday night"]

    for hour in [46, 70] { office.set_corner_temperature(18, u16(hour)) }
    fewer = office.preview()
    expect fewer.text_at("drafts.0.text").starts_with("{first_two_warnings} Thursday:")
    expect named_reasons(fewer) == ["hazard_gone frost", "figure_changed Saturday night"]
  })
}

// Figures and parts

test "small edits add up until a figure is out by the rulebook's distance" with scenarios {
  in_london("2099-01-01T06:00:00Z", 24, office => {
    office.issue_all()
    nudges: List<Value> = [19, 20, 20.4]
    for temperature in nudges {
      office.set_corner_temperature(temperature, 8)
      expect office.drafts() == []
    }

    office.set_corner_temperature(20.5, 8)
    draft = office.preview()
    expect draft.text_at("drafts.0.parts.0.text") == "Dry. Light winds. High 18 to 21."
    expect draft.json_at("drafts.0.reasons") == `[{"kind":"figure_changed","part":"Thursday"}]`
    expect part_marks(draft) == [true, false]
    expect anonymous().get("/districts/vale").text_at("forecasts.0.parts.0.text")
      == "Dry. Light winds. High 18."

    book = office.chief.get("/rulebook").body
    for (distance, status) in [(4, 204), (0, 400)] {
      own = book.replace(`"figure_moves_by":3`, "\"figure_moves_by\":{distance}")
      expect office.chief.put("/rulebook", own).status() == status
      expect office.drafts() == []
    }
  })
}

test "a part is changed if it differs from its own text in the last bulletin, whatever the reason for the draft"
    with scenarios {
  in_london("2099-01-01T06:00:00Z", 48, office => {
    office.issue_all()
    office.set_corner_temperature(25, 8)
    office.issue_all()

    // Friday comes to read as Thursday does, and Thursday night moves too little to be a reason.
    office.set_corner_temperature(25, 32)
    office.set_corner_temperature(17, 20)
    expect named_reasons(office.preview()) == ["figure_changed Friday"]
    expect part_marks(office.preview()) == [false, true, true, false]
    office.issue_all()

    office.set_corner_wind(65, only(3))
    expect part_marks(office.preview()) == [false, false, false, false]
  })
}

// New rulebooks

test "a new rulebook applies at once, but a new map only to new forecasts" with scenarios {
  with_office(office => {
    office.change(hills, :wind, :set(55))
    office.issue_all()
    expect office.chief.put("/map", two_districts.replace("hills", "moors")).status() == 204
    expect office.drafted() == []

    stricter = office.chief.get("/rulebook").body.replace("62.0", "50")
    expect office.chief.put("/rulebook", stricter).status() == 204
    expect office.drafted() == ["hills"]
  })
}

test "a warning gets a draft when the rulebook stops counting its weather as a hazard"
    with scenarios {
  with_office(office => {
    office.change(hills, :wind, :set(65))
    office.issue_all()
    laxer = office.chief.get("/rulebook").body.replace("62.0", "80")
    expect office.chief.put("/rulebook", laxer).status() == 204
    expect office.drafts() == [("Dry. Strong winds. Mild.", ["warning_changed"])]
    expect office.preview().json_at("drafts.0.reasons.0")
      == `{"kind":"warning_changed","text":"gales","when":{"element":"wind","at_least":62.0}}`

    office.change(hills, :wind, :set(61.9))
    expect office.drafts() == [("Dry. Strong winds. Mild.", ["hazard_gone"])]
  })
}

test "dropping a hazard from the rulebook gets a draft, but reordering them doesn't"
    with scenarios {
  with_vale(office => {
    office.set_corner_wind(65)
    office.issue_all()
    book = rulebook.standard()
    office.set_rulebook(Rulebook { ..book, hazards: book.hazards.reversed() })
    expect office.drafts() == []

    no_gales = Rulebook { ..book, hazards: book.hazards.filter(hazard => hazard.text != "gales") }
    office.set_rulebook(no_gales)
    expect office.drafts() == [("Dry. Light winds. Mild.", ["warning_changed"])]
    expect public_text("vale") == all_day_gales

    office.issue_all()
    kill()
    start([])
    expect anonymous().get("/districts/vale").int_at("forecasts.0.warnings.size") == 0
    expect office.senior.get("{office.today}/bulletins/vale").text_at("bulletins.0.reasons.0.kind")
      == "warning_changed"
  })
}

test "an admin's table gains no phrase, and a phrase that's added amends nothing" with scenarios {
  on_thursday(office => {
    office.set(:wind, 60, rows: span(3, 6))
    office.set_rulebook(phrase_tables.without_some_strong_winds())
    expect office.draft_text() == "Thursday: Dry. Light winds. High 18."
    office.issue_all()

    office.set_rulebook(rulebook.standard())
    expect office.drafts() == []
    expect public_text("vale") == "Thursday: Dry. Light winds. High 18."
  })
}
