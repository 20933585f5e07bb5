import tasks
import server/scenarios { anonymous, power_loss, start }
import ../scenes {
  fine_hours, log_in, post_forecast, with_office, with_server, with_vale, Office, hills,
  status_and_error, on_thursday,
}
import ../sketches { only, span }
import ../weather { Temperature }

fn grid_version(office: Office) -> Int {
  office.senior.get("{office.today}/grid").int_at("version")
}

// Returns each temperature that's anywhere in the grid.
fn temperatures(office: Office) -> List<Temperature> {
  saved = json.decode<WholeGrid>(office.senior.get("{office.today}/grid").body)
  Set.of(saved.hours.flat_map(hour => hour.temperature.flatten())).keys()
}

fn listed_starts(page: scenarios.Reply) -> List<Text> {
  List.filled_by(page.int_at("forecasts.size"), i => page.text_at("forecasts.{i}.starts"))
}

// Returns the JSON of some fine hours. A `Layers` can't hold a side that's too long.
fn hours_json(hours: Int, rows: Int, columns: Int) -> Text {
  layers = [0, 10, 18].map(value => json.encode(List.filled(rows, List.filled(columns, value))))
  hour = "\{\"rain\":{layers[0]},\"wind\":{layers[1]},\"temperature\":{layers[2]}}"
  "[{List.filled(hours, hour).join(",")}]"
}

test "a forecast needs a map" with scenarios {
  with_server(() => {
    expect post_forecast(log_in("chief"), "2027-03-01T12:00:00Z", 6).text_at("error") == "no_map"
  })
}

test "forecasts may meet, but not overlap" with scenarios {
  with_office(office => {
    for (hour, length) in [("12", 6), ("11", 2), ("17", 2), ("13", 1), ("10", 12)] {
      expect post_forecast(office.forecaster, "2027-03-01T{hour}:00:00Z", length).status() == 409
    }

    expect post_forecast(office.forecaster, "2027-03-01T18:00:00Z", 2).status() == 201
    expect post_forecast(office.forecaster, "2027-03-01T10:00:00Z", 2).status() == 201
    expect office.forecaster.get("/forecasts").text_at("forecasts.0.ends")
      == "2027-03-01T20:00:00.000Z"
  })
}

test "forecasts are listed latest first, in pages of 1 to 200" with scenarios {
  on_thursday(office => {
    for day in [3, 2] {
      _ = office.add_vale_period("2099-01-0{day}T06:00:00Z", 12, "Europe/London")
    }

    first = office.forecaster.get("/forecasts?limit=2")
    expect listed_starts(first) == ["2099-01-03T06:00:00.000Z", "2099-01-02T06:00:00.000Z"]
    second = office.forecaster.get("/forecasts?limit=2&from={first.text_at("next")}")
    expect listed_starts(second) == ["2099-01-01T06:00:00.000Z"]
    expect not second.body.contains("next")

    expect [200, 0, 201].map(limit => office.forecaster.get("/forecasts?limit={limit}").status())
      == [200, 400, 400]
  })
}

test "a forecast can have just a million cell-hours" with scenarios {
  set_time_limit(2m)
  on_thursday(office => {
    expect office.chief.put("/map", scenes.vale_map(100)).status() == 204
    replies = [101, 100].map(hours => {
      sent = "\{\"starts\":\"2200-01-01T00:00:00Z\",\"hours\":{hours_json(hours, 100, 100)}}"
      office.forecaster.post("/forecasts", sent)
    })

    expect status_and_error(replies[0]) == "413 too_large"
    expect replies[1].status() == 201
  })
}

test "a forecast keeps its time zone, and shows it when it's created or listed" with scenarios {
  with_office(office => {
    created = post_forecast(office.forecaster, "2099-01-01T06:00:00Z", 24, "Europe/London")
    expect created.text_at("time_zone") == "Europe/London"
    expect post_forecast(office.forecaster, "2098-01-01T06:00:00Z", 24).json_at("time_zone")
      == "null"
    null_zone = json.object()
      .put("starts", "2097-01-01T06:00:00Z")
      .put("time_zone", "?")
      .put("hours", fine_hours(1))
      .finish()
      .replace(`"?"`, "null")
    expect office.forecaster.post("/forecasts", null_zone).json_at("time_zone") == "null"

    power_loss()
    start([])
    listed = office.forecaster.get("/forecasts")
    expect [0, 1, 2].map(i => listed.json_at("forecasts.{i}.time_zone"))
      == [`"Europe/London"`, "null", "null"]
    expect not listed.body.contains("next")
  })
}

test "a forecast in an unknown time zone is refused, and isn't stored" with scenarios {
  with_office(office => {
    for name in ["Mars/Olympus", "", "europe/london", "Europe", "../UTC", "+01:00", "JST-9"] {
      refusal = post_forecast(office.forecaster, "2099-01-01T06:00:00Z", 24, name)
      expect status_and_error(refusal) == "400 unknown_time_zone"
    }

    expect office.forecaster.get("/forecasts").int_at("forecasts.size") == 1
  })
}

test "only a forecast with a time zone has to start in the years 2000 to 2999, UTC" with scenarios {
  with_office(office => {
    (starts, status) = each(
      ("1999-12-31T23:59:59.999Z", 400),
      ("2000-01-01T00:30:00+01:00", 400),
      ("2000-01-01T00:00:00Z", 201),
      ("2999-12-31T23:59:59.999Z", 201),
      ("3000-01-01T00:00:00Z", 400),
    )
    expect post_forecast(office.forecaster, starts, 24, "Asia/Tokyo").status() == status
    if status == 400 {
      expect post_forecast(office.forecaster, starts, 24).status() == 201
    }
  })
}

test "a senior can discard a forecast, which frees its hours" with scenarios {
  with_office(office => {
    expect office.forecaster.delete(office.today).status() == 403
    expect office.senior.delete(office.today).status() == 204
    expect office.senior.get("{office.today}/grid").status() == 404
    expect post_forecast(office.forecaster, "2027-03-01T12:00:00Z", 6).status() == 201
  })
}

test "an edit changes just its hours, and outlasts a power failure" with scenarios {
  with_office(office => {
    office.set(:rain, 1.5, hours: span(1, 2))

    power_loss()
    start([])
    saved = office.forecaster.get("{office.today}/grid")
    expect [0, 1, 2, 3].map(hour => saved.json_at("hours.{hour}.rain.0.0"))
      == ["0.0", "1.5", "1.5", "0.0"]
    expect anonymous().get("{office.today}/grid").status() == 401
  })
}

test "a batch with one bad edit, or a grid of the wrong shape, changes nothing" with scenarios {
  with_office(office => {
    before = office.forecaster.get("{office.today}/grid").body
    good = Edit { element: :rain, change: :set(1) }
    bad = Edit { element: :wind, change: :add(-11), hours: only(5) }
    expect office.send_edits([good, bad]).text_at("error") == "out_of_range"

    short = json.object().put("hours", fine_hours(5)).finish()
    expect office.forecaster.put("{office.today}/grid", short).text_at("error") == "wrong_shape"
    expect office.forecaster.get("{office.today}/grid").body == before
  })
}

test "a batch has at most 100 edits, which all have to be inside the grid" with scenarios {
  on_thursday(office => {
    nudge = Edit { element: :temperature, change: :add(0.1) }
    too_late = Edit { element: :wind, change: :set(20), hours: only(12) }
    expect status_and_error(office.send_edits(List.filled(101, nudge))) == "400 bad_request"
    expect status_and_error(office.send_edits([nudge, too_late])) == "400 outside_grid"
    expect grid_version(office) == 1 and temperatures(office) == [18]

    office.make_edits(List.filled(100, nudge))
    expect grid_version(office) == 2 and temperatures(office) == [28]
  })
}

test "a grid is refused for too long a side, then for its version, and then for its shape"
    with scenarios {
  (rows, version, refusal) =
    each((257, 7, "400 bad_request"), (256, 7, "409 stale_grid"), (256, 1, "400 wrong_shape"))
  on_thursday(office => {
    sent = "\{\"version\":{version},\"hours\":{hours_json(12, rows, 10)}}"
    expect status_and_error(office.forecaster.put("{office.today}/grid", sent)) == refusal
    expect grid_version(office) == 1
  })
}

test "edits that are made at the same time all count" with scenarios {
  with_office(office => {
    nudge = Edit { element: :temperature, change: :add(0.1) }
    statuses =
      simulate(only: [], () => tasks.map_index(3, _ => office.send_edits([nudge]).status()))
    expect statuses == [204, 204, 204]
    expect office.forecaster.get("{office.today}/grid").json_at("hours.5.temperature.1.4") == "20.3"
    expect grid_version(office) == 4
  })
}

test "a grid that was read before a colleague's edit can't replace it" with scenarios {
  with_vale(office => {
    path = "{office.today}/grid"
    read = office.senior.get(path)
    expect read.int_at("version") == 1
    office.set(:wind, 65)

    for version in [1, 0, -1, 3] {
      refusal = office.senior.put(path, read.body.replace(`"version":1`, "\"version\":{version}"))
      expect status_and_error(refusal) == "409 stale_grid"
    }

    edited = office.senior.get(path)
    expect edited.int_at("version") == 2 and edited.json_at("hours.0.wind.0.0") == "65.0"
    power_loss()
    start([])
    expect office.senior.get(path).body == edited.body

    expect office.senior.put(path, read.body.replace(`"version":1`, `"version":2`)).status() == 204
    expect office.senior.put(path, read.body.replace(`"version":1,`, "")).status() == 204
    expect office.senior.get(path).body == read.body.replace(`"version":1`, `"version":4`)
  })
}

test "a batch of any size adds one to its own forecast's version, and an issue doesn't"
    with scenarios {
  with_office(office => {
    id = post_forecast(office.forecaster, "2027-03-01T18:00:00Z", 2).text_at("id")
    nudge = Edit { element: :temperature, change: :add(0.1) }
    for edits in [3, 0] { office.make_edits(List.filled(edits, nudge)) }

    office.issue_all()
    expect grid_version(office) == 3
    expect grid_version(Office { ..office, today: "/forecasts/{id}" }) == 1
  })
}

test "when two replace the same version at once, one succeeds" with scenarios {
  with_office(office => {
    path = "{office.today}/grid"
    read = office.senior.get(path).body
    statuses = simulate(only: [], () => {
      tasks.map([office.senior, office.forecaster], client => client.put(path, read).status())
    })

    expect statuses.sorted() == [204, 409] and grid_version(office) == 2
  })
}

test "a gale that's drawn while a colleague replaces the grid is never lost" with scenarios {
  with_office(office => {
    path = "{office.today}/grid"
    read = office.senior.get(path).body
    (status, _) = simulate(only: [], () => {
      tasks.all(
        () => office.senior.put(path, read).status(),
        () => office.change(hills, :wind, :set(70)),
      )
    })

    expect (status, grid_version(office)) is (204, 3) | (409, 2)
    expect office.senior.get(path).json_at("hours.0.wind.0.0") == "70.0"
  })
}
