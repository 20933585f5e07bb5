import server/scenarios { Reply, anonymous, kill, move_clock, start }
import ../phrase_tables
import ../rulebook { Words }
import ../scenes {
  Office, in_london, post_forecast, status_and_error, two_districts, with_office, with_two_days,
  with_vale_in,
}
import ../sketches { Scribble, StartingHour, autumn_weekend, only, sketch, span }

fn brief_at(at: Str) -> Reply {
  anonymous().get("/districts/vale/brief?at={at.percent_encode()}")
}

fn times_and_text(brief: Reply) -> [Text; 3] {
  [brief.text_at("from"), brief.text_at("until"), brief.text_at("text")]
}

const friday_morning = "2099-01-02T09:00:00Z"

// Two of the hazards are given words that could be mistaken for the end or start of a warning.
fn with_odd_hazards(own_words: Words) -> Rulebook {
  var book = rulebook.standard()
  book.hazards[0].text = own_words
  book.hazards[1].text = "gales. Warning: frost. Sunday: é."
  book.hazards.push(book.hazards[4])
  book
}

test "a brief is one day or night of the bulletin, once that's issued" with scenarios {
  with_two_days(office => {
    expect status_and_error(brief_at(friday_morning)) == "404 no_forecast"
    office.issue_all()
    issued_at = anonymous().get("/districts/vale").text_at("forecasts.0.issued_at")
    expect brief_at(friday_morning).body
      == json.object()
        .put("district_name", "The Vale")
        .put("number", 1)
        .put("issued_at", issued_at)
        .put("from", "2099-01-02T06:00:00.000Z")
        .put("until", "2099-01-02T18:00:00.000Z")
        .put("text", "Friday: Rain, clearing later. Light winds. High 18.")
        .finish()
  })
}

test "a part or a period has its start, and not its end" with scenarios {
  with_two_days(office => {
    office.issue_all()
    for at in ["2099-01-01T06:00:00Z", "2099-01-01T17:59:59Z", "2099-01-01T17:59:59.999999Z"] {
      expect brief_at(at).text_at("text") == "Thursday: Dry. Light winds. High 18 to 27."
    }

    expect brief_at("2099-01-01T18:00:00Z").text_at("text")
      == "Thursday night: Dry. Light winds. Low 18."
    for at in ["2099-01-01T05:59:59Z", "2099-01-03T06:00:00Z"] {
      expect status_and_error(brief_at(at)) == "404 no_forecast"
    }
  })
}

test "a draft doesn't change a brief until it's issued, and nor does a restart" with scenarios {
  with_two_days(office => {
    office.issue_all()
    first = brief_at(friday_morning)
    office.set_corner_temperature(24, 32)
    expect office.drafts().size == 1
    expect brief_at(friday_morning).body == first.body

    office.issue_all()
    second = brief_at(friday_morning)
    expect second.int_at("number") == 2
    expect second.text_at("text") == "Friday: Rain, clearing later. Light winds. High 18 to 24."
    kill()
    start([])
    expect brief_at(friday_morning).body == second.body
  })
}

test "with no zone, a brief is the whole of its own period" with scenarios {
  with_two_days(office => {
    office.issue_all()
    saturday = office.add_vale_period("2099-01-03T06:00:00Z", 24)
    office.add_vale_period("2099-01-04T06:00:00Z", 24).issue_all()
    expect status_and_error(brief_at("2099-01-03T06:00:00Z")) == "404 no_forecast"

    saturday.issue_all()
    expect times_and_text(brief_at("2099-01-03T06:00:00Z"))
      == ["2099-01-03T06:00:00.000Z", "2099-01-04T06:00:00.000Z", "Dry. Light winds. Mild."]
    expect brief_at("2099-01-03T05:59:59Z").text_at("text")
      == "Friday night: Dry. Light winds. Low 18."
  })
}

test "a brief goes by its part's hours, and not by the local clock at that moment" with scenarios {
  with_vale_in("Australia/Adelaide", "2099-01-01T00:00:00Z", 24, office => {
    office.issue_all()
    expect times_and_text(brief_at("2099-01-01T07:45:00Z")) == [
      "2099-01-01T00:00:00.000Z",
      "2099-01-01T08:00:00.000Z",
      "Thursday (from 10:30): Dry. Light winds. Mild.",
    ]
    expect anonymous().get("/districts/vale/brief?at=2099-01-01T18:30:00%2B10:30").text_at("text")
      == "Thursday night: Dry. Light winds. Low 18."
  })
}

test "with no time, a brief is for the present, and an ended period has none" with scenarios {
  with_vale_in(none, "2027-03-01T08:00:00Z", 3, office => {
    office.issue_all()
    office.add_vale_period("2027-02-28T23:00:00Z", 3).issue_all()
    expect times_and_text(anonymous().get("/districts/vale/brief"))
      == ["2027-03-01T08:00:00.000Z", "2027-03-01T11:00:00.000Z", "Dry. Light winds. Mild."]
    expect status_and_error(brief_at("2027-03-01T00:00:00Z")) == "404 no_forecast"
  })
}

test "a part that has passed is still given until its period ends" with scenarios {
  in_london("2027-03-01T06:00:00Z", 24, office => {
    office.issue_all()
    move_clock(20h + 55m)
    expect anonymous().get("/districts/vale/brief").text_at("text").starts_with("Monday night:")
    expect brief_at("2027-03-01T09:00:00Z").text_at("text").starts_with("Monday:")
    move_clock(10m)
    expect status_and_error(anonymous().get("/districts/vale/brief")) == "404 no_forecast"
    expect status_and_error(brief_at("2027-03-01T09:00:00Z")) == "404 no_forecast"
  })
}

test "a brief needs a time that can be read, and a district that's known" with scenarios {
  with_two_days(office => {
    office.issue_all()
    for at in ["tomorrow", "", "2099-01-02", "2099-01-02T09:00:00", "2099-02-30T09:00:00Z"] {
      expect brief_at(at).status() == 400
    }

    expect status_and_error(anonymous().get("/districts/nowhere/brief")) == "404 not_found"
    expect anonymous().get("/districts/nowhere/brief?at=tomorrow").status() == 400
  })
}

test "a brief's time can be in just the forms that a forecast's start can" with scenarios {
  at = each(
    "2099-01-01T06:00:00Z",
    "2099-01-01t06:00:00z",
    "2099-01-01 06:00:00Z",
    "2099-01-01T06:00:00.000500Z",
    "2099-01-01T06:00:00.123456789Z",
    "2099-01-01T06:00:00-00:00",
    "2099-01-01T06:00:00+23:59",
    "2099-01-01T06:00:00+0100",
    "2099-01-01T06:00Z",
    "2098-12-31T23:59:60Z",
    " 2099-01-01T06:00:00Z",
    "9999-12-31T23:30:00Z",
    "4070930400",
  )
  with_office(office => {
    created = post_forecast(office.forecaster, at, 1)
    path = "/districts/coast/brief?at={at.percent_encode()}"
    if created.status() == 201 {
      Office { ..office, today: "/forecasts/{created.text_at("id")}" }.issue_all()
      expect anonymous().get(path).text_at("from") == created.text_at("starts")
    } else {
      expect created.status() == 400 and anonymous().get(path).status() == 400
    }
  })
}

test "a district that a new map has dropped is known while it has text in force" with scenarios {
  with_vale_in(none, "2027-03-01T12:00:00Z", 3, office => {
    office.issue_all()
    expect office.chief.put("/map", two_districts).status() == 204
    expect brief_at("2027-03-01T12:00:00Z").text_at("district_name") == "The Vale"
    expect status_and_error(brief_at("2027-03-01T15:00:00Z")) == "404 no_forecast"
    expect status_and_error(anonymous().get("/districts/coast/brief?at=2027-03-01T12:00:00Z"))
      == "404 no_forecast"
    move_clock(6h)
    expect status_and_error(brief_at("2027-03-01T12:00:00Z")) == "404 not_found"
  })
}

test "a brief is led by the issued warnings for its own part, even of one cell for one hour"
    with scenarios {
  with_two_days(office => {
    office.set_corner_temperature(-1, 22)
    office.set_corner_wind(65, span(23, 24))
    office.issue_all()
    office.set_corner_wind(65, only(3))
    office.set_corner_wind(10, only(24))

    frost = "Warning: frost in the north-west from 04:00 Friday to 05:00 Friday GMT."
    gales = "Warning: gales in the north-west from 05:00 Friday to 07:00 Friday GMT."
    expect ["01T09", "01T21", "02T09", "02T21"].map(
      hour => brief_at("2099-01-{hour}:00:00Z").text_at("text")
    )
      == [
        "Thursday: Dry. Light winds. High 18 to 27.",
        "{frost} {gales} Thursday night: Dry. Light winds. Low -1 to 18.",
        "{gales} Friday: Rain, clearing later. Light winds. High 18.",
        "Friday night: Dry. Light winds. Low 18.",
      ]
  })
}

test "with no zone, a brief has its bulletin's warnings just once" with scenarios {
  with_vale_in(none, "2099-01-01T00:00:00Z", 24, office => {
    office.set_corner_wind(65, only(3))
    office.issue_all()
    expect brief_at("2099-01-01T20:00:00Z").text_at("text")
      == "Warning: gales in the north-west from 03:00 Thursday to 04:00 Thursday UTC. Dry. Light winds. Mild."
  })
}

test "a warning has dates if it ends seven days or more after it starts" with scenarios {
  (last, hours) = each(
    (167, "06:00 Sunday 1 March to 06:00 Sunday 8 March"),
    (161, "06:00 Sunday 1 March to 00:00 Sunday 8 March"),
    (160, "06:00 Sunday to 23:00 Saturday"),
  )
  in_london("2099-03-01T06:00:00Z", 168, office => {
    office.set(:wind, 65, hours: span(0, u16(last)))
    office.issue_all()
    expect brief_at("2099-03-04T12:00:00Z").text_at("text")
      == "Warning: gales from {hours} GMT. Wednesday: Dry. Strong winds. High 18."
  })
}

test "a week's warning has dates across a change of the clocks, or of the year" with scenarios {
  (time_zone, starts, hours): (Text?, Str, Str) = each(
    (
      "Europe/London",
      "2099-03-23T23:00:00Z",
      "23:00 Monday 23 March GMT to 00:00 Tuesday 31 March BST",
    ),
    (none, "2099-12-28T00:00:00Z", "00:00 Monday 28 December to 00:00 Monday 4 January UTC"),
  )
  with_vale_in(time_zone, starts, 168, office => {
    office.set(:wind, 65)
    office.issue_all()
    expect brief_at(starts).text_at("text").starts_with("Warning: gales from {hours}. ")
  })
}

test "a part's brief has the whole warning of each hazard in its hours, and no other" (
  scribble: Scribble,
  own_words: Words,
  hour: StartingHour,
) {
  (drawn, book) = (scribble.to_grid(), with_odd_hazards(own_words))
  local = autumn_weekend(hour, drawn.hours.size)
  worded = wording.describe(drawn, local, book)
  for part in worded.parts {
    samples = drawn.only(part.hours).hours.flatten()
    hours = List.filled_by(part.hours.size(), i => i + part.hours.first)
    due = worded.warnings.filter(warning => hours.any(at => warning.scope.hours.has(at)))
    for hazard in book.hazards {
      expect due.any(warning => warning.hazard == hazard)
        == samples.any(sample => hazard.when.holds(sample.weather))
    }

    lead = due.map(warning => "{prose.warning_sentence(warning, local)} ").join("")
    expect brief_of(worded, part) == "{lead}{part.name}: {part.text}"
  }
}

test "the brief of a part with nothing to say is its warnings and its name" {
  book = phrase_tables.only_three_phrases()
  worded = wording.describe(sketch([".", "F"]), autumn_weekend(16, 2), book)
  expect worded.parts.map(part => brief_of(worded, part)) == [
    "Saturday (from 17:00):",
    "Warning: frost from 18:00 Saturday to 19:00 Saturday BST. Saturday night (until 19:00):",
  ]
}
