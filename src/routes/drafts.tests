// Previewing and issuing. amendment_scenes.tests has who gets a draft, and wording_scenes.tests has
// what it says.
import tasks
import server/scenarios { anonymous, kill, start }
import ../scenes {
  coast, hills, in_london, on_thursday, part_marks, status_and_error, with_office, with_two_days,
  with_vale, with_vale_in,
}
import ../sketches { only }

// Issuing

test "every district has a draft until a senior issues it" with scenarios {
  with_office(office => {
    first = office.preview()
    expect office.drafted() == ["hills", "coast"]
    expect first.text_at("drafts.0.text") == "Dry. Light winds. Mild."
    expect office.forecaster.post("{office.today}/issue", first.body).status() == 403

    just_hills = "\{\"drafts\":[{first.json_at("drafts.0")}]}"
    expect office.senior.post("{office.today}/issue", just_hills).status() == 204
    expect office.drafted() == ["coast"]
    expect office.senior.delete(office.today).text_at("error") == "issued"
  })
}

test "a senior can't issue words of their own" with scenarios {
  with_office(office => {
    reworded = office.preview().body.replace("Dry.", "Sunny.")
    expect office.senior.post("{office.today}/issue", reworded).status() == 409
  })
}

test "a batch that names a district twice issues nothing" with scenarios {
  with_office(office => {
    first = office.preview().json_at("drafts.0")
    for again in [first, first.replace(`"number":1`, `"number":2`)] {
      twice = "\{\"drafts\":[{first},{again}]}"
      expect office.senior.post("{office.today}/issue", twice).text_at("error") == "stale_draft"
    }

    expect office.drafted() == ["hills", "coast"]
  })
}

test "an issue with an unknown district, or with no drafts, issues nothing" with scenarios {
  on_thursday(office => {
    seen = office.preview()
    vale = seen.json_at("drafts.0")
    moors = vale.replace(`"district":"vale"`, `"district":"moors"`)
    for (drafts, code) in [("{vale},{moors}", "unknown_district"), ("", "bad_request")] {
      refusal = office.senior.post("{office.today}/issue", "\{\"drafts\":[{drafts}]}")
      expect status_and_error(refusal) == "400 {code}"
    }

    expect office.preview().body == seen.body
    expect office.senior.get("{office.today}/bulletins/vale").body == `{"bulletins":[]}`
    expect status_and_error(office.senior.get("{office.today}/bulletins/moors")) == "404 not_found"
  })
}

// Edits after a preview

test "if an edit changes a previewed text, none of the preview is issued" with scenarios {
  with_office(office => {
    seen = office.preview()
    office.change(coast, :rain, :set(1))
    expect office.issue(seen).text_at("error") == "stale_draft"
    expect office.drafted() == ["hills", "coast"]
  })
}

test "a hazard that moves after the preview stops the issue" with scenarios {
  with_vale(office => {
    office.set_corner_wind(65, only(2))
    seen = office.preview()
    office.set_corner_wind(10, only(2))
    office.set_corner_wind(65, only(21))

    expect status_and_error(office.issue(seen)) == "409 stale_draft"
    expect anonymous().get("/districts/vale").int_at("forecasts.size") == 0
    expect seen.text_at("drafts.0.text")
      .starts_with("Warning: gales in the north-west from 02:00 Thursday to 03:00 Thursday UTC.")
  })
}

test "a hazard that moves to the repeated hour after the preview stops the issue" with scenarios {
  in_london("2099-10-24T05:00:00Z", 25, office => {
    office.set_corner_wind(65, only(19))
    seen = office.preview()
    expect seen.text_at("drafts.0.text")
      == "Warning: gales in the north-west from 01:00 Sunday BST to 01:00 Sunday GMT. Saturday: Dry. Light winds. High 18. Saturday night: Dry. Light winds. Low 18."
    expect ["from", "until"].map(field => seen.text_at("drafts.0.parts.1.{field}"))
      == ["2099-10-24T17:00:00.000Z", "2099-10-25T06:00:00.000Z"]
    expect seen.text_at("drafts.0.warnings.0.from") == "2099-10-25T00:00:00.000Z"

    office.set_corner_wind(10, only(19))
    office.set_corner_wind(65, only(20))
    expect office.draft_text().starts_with(
      "Warning: gales in the north-west from 01:00 Sunday to 02:00 Sunday GMT. Saturday:"
    )
    expect status_and_error(office.issue(seen)) == "409 stale_draft"
  })
}

// Races

test "when two seniors issue the same drafts at once, one succeeds" with scenarios {
  with_office(office => {
    seen = office.preview()
    statuses = simulate(only: [], () => tasks.map([office.senior, office.chief], senior => {
      senior.post("{office.today}/issue", seen.body).status()
    }))

    expect statuses.sorted() == [204, 409]
  })
}

test "a hazard that's drawn while a senior issues is never lost" with scenarios {
  with_office(office => {
    seen = office.preview()
    (status, _) = simulate(only: [], () => {
      tasks.all(() => office.issue(seen).status(), () => office.change(hills, :wind, :set(70)))
    })

    // The hazard is in an amendment if the issue came first, and otherwise in the first draft.
    next = office.preview()
    expect (status, next.int_at("drafts.0.number")) is (204, 2) | (409, 1)
    expect next.text_at("drafts.0.text")
      .starts_with("Warning: gales from 12:00 Monday to 18:00 Monday UTC.")
  })
}

// Parts in replies

test "with a time zone, each day and night is worded by itself, with its high or low"
    with scenarios {
  with_two_days(office => {
    draft = office.preview()
    expect draft.text_at("drafts.0.text")
      == "Thursday: Dry. Light winds. High 18 to 27. Thursday night: Dry. Light winds. Low 18. Friday: Rain, clearing later. Light winds. High 18. Friday night: Dry. Light winds. Low 18."
    expect ["name", "from", "until", "text"].map(field => draft.text_at("drafts.0.parts.2.{field}"))
      == [
        "Friday",
        "2099-01-02T06:00:00.000Z",
        "2099-01-02T18:00:00.000Z",
        "Rain, clearing later. Light winds. High 18.",
      ]
    expect ["text", "from", "until"].map(field => draft.text_at("drafts.0.statements.4.{field}"))
      == ["rain", "2099-01-02T06:00:00.000Z", "2099-01-02T12:00:00.000Z"]
    expect part_marks(draft) == [true, true, true, true]
  })
}

test "a part's times are in UTC, whatever its zone" with scenarios {
  with_vale_in("Australia/Adelaide", "2099-01-01T00:00:00Z", 24, office => {
    expect ["name", "from", "until"].map(
      field => office.preview().text_at("drafts.0.parts.1.{field}")
    ) == ["Thursday night", "2099-01-01T08:00:00.000Z", "2099-01-01T20:00:00.000Z"]
  })
}

test "a week's parts are published as they were previewed, and outlast a restart" with scenarios {
  in_london("2099-01-01T12:00:00Z", 168, office => {
    seen = office.preview()
    expect seen.int_at("drafts.0.parts.size") == 15
    expect [0, 14].map(i => seen.text_at("drafts.0.parts.{i}.name"))
      == ["Thursday (from 12:00)", "Thursday (until 12:00)"]
    expect office.issue(seen).status() == 204
    kill()
    start([])

    (public, history) =
      (anonymous().get("/districts/vale"), office.senior.get("{office.today}/bulletins/vale"))
    for field in ["text", "parts"] {
      previewed = seen.json_at("drafts.0.{field}").replace(`,"is_changed":true`, "")
      expect public.json_at("forecasts.0.{field}") == previewed
      expect history.json_at("bulletins.0.{field}") == previewed
    }

    expect office.senior.get("/forecasts").text_at("forecasts.0.time_zone") == "Europe/London"
    expect office.drafts() == []
  })
}

test "with no time zone, there are no parts, and no figure to amend" with scenarios {
  with_vale_in(none, "2099-01-01T06:00:00Z", 24, office => {
    expect office.drafts() == [("Dry. Light winds. Mild.", [])]
    expect office.preview().json_at("drafts.0.parts") == "[]"
    office.issue_all()
    expect anonymous().get("/districts/vale").json_at("forecasts.0.parts") == "[]"
    expect office.senior.get("{office.today}/bulletins/vale").json_at("bulletins.0.parts") == "[]"
    office.set_corner_temperature(25, 8)
    expect office.drafts() == []
  })
}
