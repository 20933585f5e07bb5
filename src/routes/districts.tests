import server/scenarios { anonymous, move_clock }
import ../scenes { Office, coast, post_forecast, public_text, with_office }
import ../sketches { span }

test "the public reads the last issued text, and never a draft" with scenarios {
  with_office(office => {
    expect anonymous().get("/districts").text_at("districts.1.name") == "The Coast"
    expect anonymous().get("/districts/coast").int_at("forecasts.size") == 0
    expect anonymous().get("/districts/moors").status() == 404

    office.issue_all()
    office.change(coast, :rain, :set(5))
    expect public_text("coast") == "Dry. Light winds. Mild."
    office.issue_all()
    expect public_text("coast") == "Heavy rain. Light winds. Mild."
  })
}

test "a forecast is shown until its period ends" with scenarios {
  with_office(office => {
    office.issue_all()
    move_clock(8h + 55m)
    expect anonymous().get("/districts/coast").int_at("forecasts.size") == 1
    move_clock(10m)
    expect anonymous().get("/districts/coast").int_at("forecasts.size") == 0
  })
}

test "the public is told a warning's hours" with scenarios {
  with_office(office => {
    office.set(:temperature, -1, hours: span(2, 3))
    office.issue_all()
    shown = anonymous().get("/districts/coast")
    expect shown.text_at("forecasts.0.warnings.0.from") == "2027-03-01T14:00:00.000Z"
    expect shown.text_at("forecasts.0.warnings.0.until") == "2027-03-01T16:00:00.000Z"
  })
}

test "each period shows its own last bulletin, earliest first" with scenarios {
  with_office(office => {
    id = post_forecast(office.forecaster, "2027-03-01T10:00:00Z", 2).text_at("id")
    morning = Office { ..office, today: "/forecasts/{id}" }
    office.issue_all()
    morning.issue_all()
    morning.change(coast, :rain, :set(5))
    morning.issue_all()

    shown = anonymous().get("/districts/coast")
    expect [0, 1].map(
      i => (shown.int_at("forecasts.{i}.number"), shown.text_at("forecasts.{i}.text"))
    ) == [(2, "Heavy rain. Light winds. Mild."), (1, "Dry. Light winds. Mild.")]
  })
}
