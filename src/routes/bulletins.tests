import server/scenarios { anonymous, move_clock }
import ../grid { Edit, Span }
import ../scenes { Office, coast, post_forecast, with_office }

fn public_text() -> Text {
  anonymous().get("/districts/coast").text_at("forecasts.0.text")
}

test "the public reads the last issued text, and never a draft" with scenarios {
  with_office(office => {
    expect anonymous().get("/districts").text_at("districts.1.name") == "The Coast"
    expect anonymous().get("/districts/coast").int_at("forecasts.size") == 0
    expect anonymous().get("/districts/moors").status() == 404

    office.issue_all()
    office.change(coast, :rain, :set(5))
    expect public_text() == "Dry. Light winds. Mild."
    office.issue_all()
    expect public_text() == "Heavy rain. Light winds. Mild."
  })
}

test "a forecast is shown until its period ends" with scenarios {
  with_office(office => {
    office.issue_all()
    move_clock(8h + 55m)
    expect anonymous().get("/districts/coast").int_at("forecasts.size") == 1
    move_clock(10m)
    expect anonymous().get("/districts/coast").int_at("forecasts.size") == 0
  })
}

test "the public is told a warning's hours" with scenarios {
  with_office(office => {
    frost = Edit { element: :temperature, change: :set(-1), hours: Span { first: 2, last: 3 } }
    expect office.send_edits([frost]).status() == 204
    office.issue_all()
    shown = anonymous().get("/districts/coast")
    expect shown.text_at("forecasts.0.warnings.0.from") == "2027-03-01T14:00:00.000Z"
    expect shown.text_at("forecasts.0.warnings.0.until") == "2027-03-01T16:00:00.000Z"
  })
}

test "each bulletin keeps its reasons and the grid that it was issued on" with scenarios {
  with_office(office => {
    office.issue_all()
    office.change(coast, :wind, :set(70))
    office.issue_all()
    office.change(coast, :wind, :set(75))

    path = "{office.today}/bulletins/coast"
    history = office.forecaster.get(path)
    expect history.text_at("bulletins.0.reasons.0.kind") == "hazard_not_warned"
    expect history.text_at("bulletins.1.text") == "Dry. Light winds. Mild."
    expect office.forecaster.get("{path}/1/grid").json_at("hours.5.wind") == "[10.0,10.0,10.0,10.0]"
    second = office.forecaster.get("{path}/2/grid")
    expect second.json_at("hours.5.wind") == "[70.0,70.0,70.0,70.0]"
    expect second.json_at("cells.1") == `{"column":3,"row":0,"quadrant":"north_east"}`
    expect office.forecaster.get("{path}/3/grid").status() == 404
  })
}

test "each period shows its own last bulletin, earliest first" with scenarios {
  with_office(office => {
    id = post_forecast(office.forecaster, "2027-03-01T10:00:00Z", 2).text_at("id")
    morning = Office { ..office, today: "/forecasts/{id}" }
    office.issue_all()
    morning.issue_all()
    morning.change(coast, :rain, :set(5))
    morning.issue_all()

    shown = anonymous().get("/districts/coast")
    expect [0, 1].map(
      i => (shown.int_at("forecasts.{i}.number"), shown.text_at("forecasts.{i}.text"))
    ) == [(2, "Heavy rain. Light winds. Mild."), (1, "Dry. Light winds. Mild.")]
  })
}

test "the history says who issued each bulletin, and where and when its phrases hold"
    with scenarios {
  with_office(office => {
    office.issue_all()
    (west, early) = (Span { first: 2, last: 2 }, Span { first: 0, last: 2 })
    expect office.send_edits([
      Edit { element: :rain, change: :set(1), columns: west, hours: early },
    ]).status() == 204
    expect office.chief.post("{office.today}/issue", office.preview().body).status() == 204

    (path, staff) = ("{office.today}/bulletins/coast?limit=1", office.chief.get("/staff"))
    latest = office.forecaster.get(path)
    expect latest.text_at("bulletins.0.issued_by") == staff.text_at("staff.0.id")
    expect ["text", "area", "from", "until"].map(
      field => latest.text_at("bulletins.0.statements.0.{field}")
    ) == ["rain", "west", "2027-03-01T12:00:00.000Z", "2027-03-01T15:00:00.000Z"]

    earlier = office.forecaster.get("{path}&from={latest.text_at("next")}")
    expect earlier.int_at("bulletins.0.number") == 1
    expect earlier.text_at("bulletins.0.issued_by") == staff.text_at("staff.1.id")

    shown = anonymous().get("/districts/coast")
    expect shown.text_at("forecasts.0.district_name") == "The Coast"
    expect shown.text_at("forecasts.0.issued_at") == latest.text_at("bulletins.0.issued_at")
    expect shown.text_at("forecasts.0.issued_at").starts_with("2027-03-01T09:")
  })
}
