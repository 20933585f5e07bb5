// What a draft says of some weather, on the real server.
import server/scenarios { anonymous }
import ./grid { Edit }
import ./phrase_tables
import ./scenes { Office, on_thursday, with_vale, with_vale_in }
import ./sketches { only, span }

// The admin's table has no "some strong winds".
type PhraseTable = built_in | admins

fn Office.use_table(self, phrases: PhraseTable) {
  if phrases is :admins { @set_rulebook(phrase_tables.without_some_strong_winds()) }
}

const strong_in_each_half = "Thursday: Dry. Strong winds in the north for a time, easing later; strong winds in the south for a time, easing later. High 18."

// Returns the hours of that Thursday that are under a phrase that tells of strong winds.
fn hours_of_strong_winds(office: Office) -> List<Int> {
  draft = office.preview()
  var hours = List<Int>()
  for i in 0..draft.int_at("drafts.0.statements.size") {
    said = "drafts.0.statements.{i}"
    if not draft.text_at("{said}.text").contains("strong winds") { continue }
    (from, until) = (draft.text_at("{said}.from"), draft.text_at("{said}.until"))
    for hour in 0..12 {
      if from <= "2099-01-01T{(6 + hour).zero_pad(2)}:00:00.000Z" < until { hours.push(hour) }
    }
  }

  hours
}

// Warnings and parts

test "a warning gives its hours, and says if the hazard has gaps" with scenarios {
  with_vale(office => {
    for hour in [0, 15] { office.set_corner_wind(65, only(u16(hour))) }
    expect office.draft_text()
      == "Warning: gales in the north-west at times from 00:00 Thursday to 16:00 Thursday UTC. Dry. Light winds. Mild."
  })
}

test "a part that's cut short keeps the temperature's phrases" with scenarios {
  (time_zone, starts, hours, text) = each(
    (
      "Europe/London",
      "2099-01-01T00:00:00Z",
      24,
      "Wednesday night (from 00:00): Dry. Light winds. Mild. Thursday: Dry. Light winds. High 18. Thursday night (until 00:00): Dry. Light winds. Mild.",
    ),
    (
      "Australia/Adelaide",
      "2099-01-01T00:00:00Z",
      24,
      "Thursday (from 10:30): Dry. Light winds. Mild. Thursday night: Dry. Light winds. Low 18. Friday (until 10:30): Dry. Light winds. Mild.",
    ),
    (
      "Europe/London",
      "2099-01-01T09:00:00Z",
      6,
      "Thursday (09:00 to 15:00): Dry. Light winds. Mild.",
    ),
  )
  with_vale_in(time_zone, starts, hours, office => { expect office.drafts() == [(text, [])] })
}

// Weather in some of a district

test "strong wind on a quarter of a district is told of, wherever it lies" with scenarios {
  strong = Edit { element: :wind, change: :set(60) }
  (edits, wind): (List<Edit>, Str) = each(
    ([Edit { ..strong, rows: span(3, 6) }], "Some strong winds"),
    (
      [Edit { ..strong, columns: span(0, 1) }, Edit { ..strong, columns: span(8, 9) }],
      "Some strong winds",
    ),
    ([Edit { ..strong, rows: span(4, 5) }], "Light winds"),
  )
  on_thursday(office => {
    office.make_edits(edits)
    expect office.draft_text() == "Thursday: Dry. {wind}. High 18."
  })
}

test "strong wind that's added to the other half is still told of" with scenarios {
  (phrases, text): (PhraseTable, Str) =
    each((:built_in, "Thursday: Dry. Some strong winds. High 18."), (:admins, strong_in_each_half))
  on_thursday(office => {
    office.use_table(phrases)
    office.set(:wind, 60, rows: span(0, 3), hours: span(1, 5))
    expect office.draft_text()
      == "Thursday: Dry. Strong winds in the north for a time, easing later. High 18."
    office.issue_all()

    office.set(:wind, 60, rows: span(6, 9), hours: span(6, 10))
    expect office.drafts() == [(text, ["threshold_crossed"])]
    office.issue_all()
    expect anonymous().get("/districts/vale/brief?at=2099-01-01T12:00:00Z").text_at("text") == text
  })
}

test "strong wind at each edge in turn is told of" with scenarios {
  on_thursday(office => {
    office.use_table(each(PhraseTable.all))
    office.set(:wind, 60, rows: span(0, 2), hours: span(2, 4))
    office.set(:wind, 60, rows: span(7, 9), hours: span(7, 9))
    expect office.draft_text() == strong_in_each_half
  })
}

test "a band of strong wind that crosses the district is told of" with scenarios {
  on_thursday(office => {
    office.use_table(each(PhraseTable.all))
    for row in 0..10 {
      arrives = u16(2 + 2 * row / 3)
      office.set(:wind, 55, rows: only(u16(row)), hours: span(arrives, arrives + 2))
    }

    expect office.draft_text().lower_ascii().contains("strong winds")
  })
}

test "heat in each half in turn is told of" with scenarios {
  with_vale_in(none, "2099-01-01T06:00:00Z", 24, office => {
    office.use_table(each(PhraseTable.all))
    office.set(:temperature, 36, rows: span(0, 3), hours: span(4, 11))
    office.set(:temperature, 36, rows: span(6, 9), hours: span(12, 19))
    expect office.draft_text()
      == "Dry. Light winds. Mild in the north at first, hot for a time, mild later; mild in the south at first, hot for a time, mild later."
  })
}

// Weather that comes back

test "a storm at the end of a windy day isn't called easing" with scenarios {
  (phrases, ending, told): (PhraseTable, Str, List<Int>) = each(
    (:built_in, "some strong winds later", [3, 4, 5, 6, 7, 8, 9, 10, 11]),
    (:admins, "easing for a time, strong winds later", [3, 4, 5, 6, 10, 11]),
  )
  on_thursday(office => {
    office.use_table(phrases)
    office.set(:wind, 45, hours: span(3, 6))
    expect office.draft_text() == "Thursday: Dry. Strong winds for a time, easing later. High 18."

    office.set(:wind, 100, hours: span(10, 11))
    hours = "from 16:00 Thursday to 18:00 Thursday GMT"
    expect office.draft_text()
      == "Warning: gales {hours}. Warning: storm-force winds {hours}. Thursday: Dry. Strong winds for a time, {ending}. High 18."
    expect hours_of_strong_winds(office) == told
  })
}

test "a last hour of strong wind that gets no warning isn't called easing" with scenarios {
  on_thursday(office => {
    office.use_table(each(PhraseTable.all))
    office.set(:wind, 45, hours: span(2, 4))
    office.set(:wind, 60, hours: only(11))
    expect office.draft_text()
      == "Thursday: Dry. Strong winds for a time, easing for a time, strong winds later. High 18."
    expect hours_of_strong_winds(office) == [2, 3, 4, 11]
  })
}

// Limits that README.md lists

test "a second spell that ends before the last hour is only told of by its warning" with scenarios {
  on_thursday(office => {
    office.set(:wind, 45, hours: span(2, 4))
    office.set(:wind, 100, hours: only(10))
    hours = "from 16:00 Thursday to 17:00 Thursday GMT"
    expect office.draft_text()
      == "Warning: gales {hours}. Warning: storm-force winds {hours}. Thursday: Dry. Strong winds for a time, easing later. High 18."
  })
}

test "a district has only one cut, so just one of two corners is named" with scenarios {
  on_thursday(office => {
    office.set(:rain, 5, rows: span(0, 4), columns: span(0, 4), hours: span(1, 4))
    office.set(:rain, 5, rows: span(5, 9), columns: span(5, 9), hours: span(7, 10))
    expect office.draft_text()
      == "Thursday: Heavy rain in the north-west for a time, clearing later; showers elsewhere later. Light winds. High 18."
  })
}
