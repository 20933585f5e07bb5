// Drawn runs of edits, new rulebooks and issues, on the real server and on the model in
// model.tests.
import json { Json }
import random
import time
import server/scenarios { anonymous, kill, start }
import ./grid { Change, Edit, Layers, Span }
import ./model { Model, Region, Stretch }
import ./rulebook { Condition, Hazard, Threshold }
import ./scenes { Office, coast, fine_hours, hills, two_districts, with_office, with_office_in }
import ./sketches { span }
import ./weather { Element, Value }

// A few changes for each element: nudges that add up, jumps to the edge of a hazard or over it,
// and a return to fine weather. Taking rain or wind away can be out of range.
const changes: List<(Element, Change)> = [
  (:temperature, :add(1.5)),
  (:temperature, :add(1.4)),
  (:temperature, :add(-1.5)),
  (:temperature, :set(0)),
  (:temperature, :set(-0.5)),
  (:temperature, :set(20)),
  (:wind, :add(7.5)),
  (:wind, :add(0.1)),
  (:wind, :add(-0.1)),
  (:wind, :add(-7.5)),
  (:wind, :set(61.9)),
  (:wind, :set(62)),
  (:wind, :set(10)),
  (:rain, :add(0.1)),
  (:rain, :add(-0.1)),
  (:rain, :set(20)),
]

// These are few, so that edits often overlap. The last column is sea.
const column_choices: List<Span?> = [
  none,
  hills,
  coast,
  span(0, 0),
  span(1, 2),
  span(3, 4),
  span(4, 4),
]

const row_choices: List<Span?> = [none, span(0, 0), span(1, 1)]
const hour_choices: List<Span?> = [none, span(0, 0), span(2, 3), span(3, 5), span(5, 5)]

// Noon UTC is 17:00 in Karachi.
const karachi_parts: List<Stretch> = [
  Stretch { name: "Monday (from 17:00)", hours: span(0, 0) },
  Stretch { name: "Monday night", hours: span(1, 12) },
  Stretch { name: "Tuesday", hours: span(13, 24) },
  Stretch { name: "Tuesday night (until 20:00)", hours: span(25, 26) },
]

const karachi_hour_choices: List<Span?> = [
  none,
  span(0, 0),
  span(1, 12),
  span(5, 5),
  span(12, 13),
  span(20, 20),
  span(26, 26),
]

fn pick<T: Copy>(edit rng: random.Rng, choices: [T]) -> T { choices[rng.below(choices.size)] }

fn draw_edit(edit rng: random.Rng, hours: [Span?]) -> Edit {
  (element, change) = pick(edit rng, changes)
  Edit {
    element,
    change,
    columns: pick(edit rng, column_choices),
    rows: pick(edit rng, row_choices),
    hours: pick(edit rng, hours),
  }
}

fn draw_rulebook(edit rng: random.Rng) -> Rulebook {
  var book = rulebook.standard()
  (distances, levels): (List<Value>, List<Value>) = ([0.2, 3, 15, 500], [0.2, 21.5, 62])
  thresholds = Element.all.map(element => Threshold {
    element,
    moves_by: pick(edit rng, distances),
    crosses: levels.filter(_ => rng.below(3) == 0),
    coverage: pick(edit rng, [0, 25, 26, 50, 100]),
  })

  var hazards = book.hazards.filter(_ => rng.below(5) > 0)
  if rng.below(2) == 0 {
    hazards.push(Hazard {
      text: "gales",
      when: Condition { element: :wind, at_least: 17.5, below: 62 },
    })
  }

  rng.shuffle(edit hazards)
  Rulebook {
    phrases: book.phrases.filter(phrase => phrase.text != "cold" or rng.below(2) == 0),
    hazards,
    thresholds,
    figure_moves_by: pick<rulebook.Degrees>(edit rng, [1, 2, 3, 50]),
  }
}

data SeenReason { kind: Text, text: Text? = none, element: Element? = none, part: Text? = none }
data SeenWarning is Json { text: Text, area: Text, from: Moment, until: Moment }
data SeenPart { name: Text, from: Moment, until: Moment, text: Text, is_changed: Bool }

data SeenDraft {
  district: Text,
  number: Int,
  text: Text,
  replaces: Text? = none,
  reasons: List<SeenReason>,
  warnings: List<SeenWarning>,
  parts: List<SeenPart>,
}

data Preview is Json { drafts: List<SeenDraft> }
data WholeGrid is Json { version: Int?, hours: List<Layers> }

// Checks the grid, the drafts and the public's text against the model, and returns the drafts.
fn compare(office: Office, expected: Model) -> List<SeenDraft> {
  saved = json.decode<WholeGrid>(office.forecaster.get("{office.today}/grid").body)
  expect model.points_of(saved.hours) == expected.points and saved.version == expected.version

  seen = json.decode<Preview>(office.preview().body).drafts
  expect seen.map(draft => {
    reasons =
      draft.reasons.map(it => "{it.kind} {it.text else it.part else it.element?.name else ""}")
    (draft.district, draft.number, draft.replaces, reasons)
  })
    == expected.regions.filter_map(region => {
      (
        region.id,
        region.issues.size + 1,
        region.issues.last()?.text,
        try expected.draft_reasons(region),
      )
    })

  for region in expected.regions {
    if seen.first_where(draft => draft.district == region.id) is some(draft) {
      compare_draft(draft, expected, region)
    }

    shown = anonymous().get("/districts/{region.id}")
    if region.issues.last() is some(last) {
      expect shown.int_at("forecasts.0.number") == region.issues.size
      expect shown.text_at("forecasts.0.text") == last.text
      expect last.text.count("Warning: ") == last.alerts.size
      expect last.alerts.all(alert => last.text.contains("Warning: {alert.hazard.text}"))
    } else {
      expect shown.int_at("forecasts.size") == 0
    }
  }

  seen
}

fn times_of(hours: Span) -> (Moment, Moment) {
  noon = time.parse("2027-03-01T12:00:00Z") else panic("that's a time")
  (noon + 1h * Int(hours.first), noon + 1h * Int(hours.last) + 1h)
}

fn compare_draft(draft: SeenDraft, expected: Model, region: Region) {
  points = expected.points_in(region)
  expect draft.warnings.map(it => (it.text, (it.from, it.until)))
    == expected.alerts_for(points).map(alert => ("{alert.hazard.text}", times_of(alert.hours)))
  expect draft.parts.map(it => (it.name, (it.from, it.until)))
    == expected.parts.map(it => (it.name, times_of(it.hours)))

  for i, part in draft.parts {
    expect part.is_changed
      == (region.issues.last().map(last => last.part_texts[i] != part.text) else true)
    (least, greatest) = expected.parts[i].figure(points) else continue
    word = if part.name.ends_with("night") { "Low" } else { "High" }
    expect part.text.ends_with(
      if least == greatest { "{word} {least}." } else { "{word} {least} to {greatest}." }
    )
  }
}

data SeenBrief is Json { number: Int, from: Moment, until: Moment, text: Text }

// Asks for the brief at the first or the last instant of the hour.
fn compare_brief(expected: Model, region: Region, hour: u16, is_at_end: Bool) {
  (first, end) = times_of(span(hour, hour))
  at = if is_at_end { end - 1us } else { first }
  reply = anonymous().get("/districts/{region.id}/brief?at={at}")
  if expected.brief(region, hour) is some((hours, text)) {
    (from, until) = times_of(hours)
    expect json.decode<SeenBrief>(reply.body)
      == SeenBrief { number: region.issues.size, from, until, text }
  } else {
    expect reply.status() == 404 and reply.text_at("error") == "no_forecast"
  }
}

// The approvals are accepted just if each is one of the `present` drafts.
fn approve(office: Office, edit expected: Model, approved: [SeenDraft], present: [SeenDraft]) {
  if approved.is_empty() { return }
  is_fresh = approved.all(draft => {
    present.any(
      it => (it.district, it.number, it.text) == (draft.district, draft.number, draft.text)
    )
  })

  reply = office.senior.post("{office.today}/issue", json.encode(Preview { drafts: approved }))
  expect reply.status() == if is_fresh { 204 } else { 409 }
  if not is_fresh { return }
  for draft in approved {
    at = expected.regions.find_where(region => region.id == draft.district)
    expected.issue(
      at else panic("a draft is for one of the districts"),
      draft.text,
      draft.parts.map(part => part.text),
    )

    // However old the preview is, the public gets the places and hours that it showed.
    shown = anonymous().get("/districts/{draft.district}").json_at("forecasts.0.warnings")
    expect json.decode<List<SeenWarning>>(shown) == draft.warnings
  }
}

// The steps come from a seed, since drawn lists are mostly too short for drift to build up. `hours`
// has the spans that an edit may have.
fn run_steps(office: Office, seed: u32, period: Int, parts: [Stretch], hours: [Span?]) {
  var rng = random.new(seed)
  var expected = Model {
    points: model.points_of(fine_hours(period)),
    parts,
    book: rulebook.standard(),
    regions: [Region { id: "hills", columns: hills }, Region { id: "coast", columns: coast }],
  }

  var present = compare(office, expected), put_aside = copy present
  for _ in 0..40 {
    match rng.below(20) {
      0..=9 => {
        edits = List.filled_by(1 + rng.below(2), _ => draw_edit(edit rng, hours))
        expect office.send_edits(edits).status() == if expected.apply(edits) { 204 } else { 400 }
      }
      10..=14 => {
        approve(office, edit expected, present.filter(_ => rng.below(4) > 0), present)
      }
      15 => {
        approve(office, edit expected, put_aside, present)
        put_aside = present
      }
      16 | 17 => {
        expected.book = draw_rulebook(edit rng)
        office.set_rulebook(expected.book)
      }
      18 => {
        version = pick<Int?>(edit rng, [none, expected.version, expected.version - 1])
        fine = json.encode(WholeGrid { version, hours: fine_hours(period) })
        expect office.forecaster.put("{office.today}/grid", fine).status()
          == if expected.replace(version, fine_hours(period)) { 204 } else { 409 }
      }
      else => {
        // Neither of these makes any difference to a forecast that already exists.
        swapped = two_districts.replace(`"hills","hills","coast"`, `"coast","hills","hills"`)
        expect office.chief.put("/map", swapped).status() == 204
        kill()
        start([])
      }
    }

    present = compare(office, expected)
    for region in expected.regions {
      compare_brief(expected, region, u16(rng.below(period)), rng.below(2) == 0)
    }
  }
}

test "the server agrees with a plain model of who has a draft" (seed: u32) with scenarios {
  set_time_limit(5m)
  with_office(office => run_steps(office, seed, 6, [], hour_choices))
}

test "with a zone, the server agrees with the model's figures, warnings and drafts" (seed: u32)
    with scenarios {
  set_time_limit(5m)
  with_office_in(
    "Asia/Karachi",
    27,
    office => run_steps(office, seed, 27, karachi_parts, karachi_hour_choices),
  )
}
