import server/scenarios { anonymous }
import ../scenes { coast, with_office }
import ../sketches { only, span }

test "each bulletin keeps its reasons and the grid that it was issued on" with scenarios {
  with_office(office => {
    office.issue_all()
    office.change(coast, :wind, :set(70))
    office.issue_all()
    office.change(coast, :wind, :set(75))

    path = "{office.today}/bulletins/coast"
    history = office.forecaster.get(path)
    expect history.text_at("bulletins.0.reasons.0.kind") == "hazard_not_warned"
    expect history.text_at("bulletins.1.text") == "Dry. Light winds. Mild."
    expect office.forecaster.get("{path}/1/grid").json_at("hours.5.wind") == "[10.0,10.0,10.0,10.0]"
    second = office.forecaster.get("{path}/2/grid")
    expect second.json_at("hours.5.wind") == "[70.0,70.0,70.0,70.0]"
    expect second.json_at("cells.1") == `{"column":3,"row":0,"quadrant":"north_east"}`
    expect office.forecaster.get("{path}/3/grid").status() == 404
  })
}

test "the history says who issued each bulletin, and where and when its phrases hold"
    with scenarios {
  with_office(office => {
    office.issue_all()
    office.set(:rain, 1, columns: only(2), hours: span(0, 2))
    expect office.chief.post("{office.today}/issue", office.preview().body).status() == 204

    (path, staff) = ("{office.today}/bulletins/coast?limit=1", office.chief.get("/staff"))
    latest = office.forecaster.get(path)
    expect latest.text_at("bulletins.0.issued_by") == staff.text_at("staff.0.id")
    expect ["text", "area", "from", "until"].map(
      field => latest.text_at("bulletins.0.statements.0.{field}")
    ) == ["rain", "west", "2027-03-01T12:00:00.000Z", "2027-03-01T15:00:00.000Z"]

    earlier = office.forecaster.get("{path}&from={latest.text_at("next")}")
    expect earlier.int_at("bulletins.0.number") == 1
    expect earlier.text_at("bulletins.0.issued_by") == staff.text_at("staff.1.id")

    shown = anonymous().get("/districts/coast")
    expect shown.text_at("forecasts.0.district_name") == "The Coast"
    expect shown.text_at("forecasts.0.issued_at") == latest.text_at("bulletins.0.issued_at")
    expect shown.text_at("forecasts.0.issued_at").starts_with("2027-03-01T09:")
  })
}
