// A plain model of who should have a draft, and of what a brief says, written from README.md and
// NOTES.md. It has to stay apart from the code that it checks, so it only borrows that code's
// types. Its map is the one in scenes.tests.
import ./grid { Edit, Layers, Span }
import ./rulebook { Condition, Hazard, Rulebook, Threshold }
import ./weather { Element, Value }

// One value of the grid.
pub data Point { element: Element, hour: Int, y: Int, x: Int, value: Value }

// In a district of 2 by 2 cells, a warning's area is the smallest box around its hazard.
pub data Alert {
  hazard: Hazard,
  hours: Span,
  rows: Span,
  columns: Span,
  is_in_places: Bool,
  is_at_times: Bool,
}

// A day or a night. Its name says which, and whether it's cut short.
pub data Stretch { name: Text, hours: Span }

pub data Issue { points: List<Point>, alerts: List<Alert>, text: Text, part_texts: List<Text> }
pub data Region { id: Text, columns: Span, issues: List<Issue> = [] }

// With no zone, there are no parts.
pub data Model {
  points: List<Point>,
  parts: List<Stretch>,
  book: Rulebook,
  regions: List<Region>,
  version: Int = 1,
}

pub fn points_of(hours: [Layers]) -> List<Point> {
  var points = List<Point>()
  for hour, layers in hours {
    for y, row in layers.rain {
      for x in 0..row.size {
        points.push(Point { element: :rain, hour, y, x, value: layers.rain[y][x] })
        points.push(Point { element: :wind, hour, y, x, value: layers.wind[y][x] })
        points.push(Point { element: :temperature, hour, y, x, value: layers.temperature[y][x] })
      }
    }
  }

  points
}

fn is_in(span: Span?, index: Int) -> Bool {
  if span is some(given) { given.first <= index <= given.last } else { true }
}

// Returns false, and changes nothing, if an edit takes a value out of its range.
pub fn Model.apply(edit self, edits: [Edit]) -> Bool {
  var points = copy @points
  for wanted in edits {
    for edit point in points {
      if point.element != wanted.element or not is_in(wanted.hours, point.hour) { continue }
      if not is_in(wanted.rows, point.y) or not is_in(wanted.columns, point.x) { continue }
      point.value = match wanted.change {
        :set(value) => value
        :add(amount) => point.value + amount
      }

      is_in_range = match point.element {
        :rain => 0 <= point.value <= 1_000
        :wind => 0 <= point.value <= 600
        :temperature => -100 <= point.value <= 100
      }

      if not is_in_range { return false }
    }
  }

  @points = points
  @version += 1
  true
}

// Returns false, and changes nothing, if the grid is no longer at the version that was `seen`.
pub fn Model.replace(edit self, seen: Int?, hours: [Layers]) -> Bool {
  if (seen else @version) != @version { return false }
  @points = points_of(hours)
  @version += 1
  true
}

pub fn Model.points_in(self, region: Region) -> List<Point> {
  @points.filter(point => is_in(region.columns, point.x))
}

fn Point.meets(self, when: Condition) -> Bool {
  @element == when.element
    and (if when.at_least is some(low) { @value >= low } else { true })
    and (if when.below is some(high) { @value < high } else { true })
}

fn span_around(indexes: [Int]) -> Span? {
  Span { first: u16(try indexes.min()), last: u16(try indexes.max()) }
}

// The warnings that these points would be given now.
pub fn Model.alerts_for(self, points: [Point]) -> List<Alert> {
  alerts = @book.hazards.flat_map(hazard => {
    hit = points.filter(point => point.meets(hazard.when))
    if @parts.is_empty() { return alerts_of(hazard, [hit]) }
    by_part = @parts.map(part => hit.filter(point => is_in(part.hours, point.hour)))
    alerts_of(hazard, by_part.split_where(each => each.is_empty()).map(run => run.flatten()))
  })

  if @parts.is_empty() { alerts } else { alerts.sorted_by(alert => alert.hours.first) }
}

// Each run has the points that meet the hazard in some consecutive parts.
fn alerts_of(hazard: Hazard, runs: [List<Point>]) -> List<Alert> {
  runs.filter_map(hit => {
    hours = try span_around(hit.map(point => point.hour))
    rows = try span_around(hit.map(point => point.y))
    columns = try span_around(hit.map(point => point.x))
    cells_by_hour = hit.group_by(point => point.hour)
    is_whole = rows.first < rows.last and columns.first < columns.last
    Alert {
      hazard,
      hours,
      rows,
      columns,
      is_in_places: is_whole and cells_by_hour.all((_, cells) => cells.size == 1),
      is_at_times: cells_by_hour.size <= hours.last - hours.first,
    }
  })
}

// Returns the least and the greatest of the cells' highs or lows, or none if the part is cut short.
pub fn Stretch.figure(self, points: [Point]) -> (Int, Int)? {
  if @name.contains("(") { return none }
  own = points.filter(point => point.element is :temperature and is_in(@hours, point.hour))
  rounded = own.group_by(point => (point.y, point.x)).filter_map((_, cell) => {
    tenths = cell.map(point => point.value.units)
    extreme = try if @name.ends_with("night") { tenths.min() } else { tenths.max() }
    (extreme.abs() + 5) / 10 * extreme.sign()
  })

  (try rounded.min(), try rounded.max())
}

pub fn Model.issue(edit self, at: Int, text: Str, part_texts: [Text]) {
  points = @points_in(@regions[at])
  alerts = @alerts_for(points)
  @regions[at].issues.push(Issue { points, alerts, text, part_texts })
}

fn Alert.warns_of(self, point: Point) -> Bool {
  point.meets(@hazard.when)
    and is_in(@hours, point.hour)
    and is_in(@rows, point.y)
    and is_in(@columns, point.x)
}

// Returns the reasons for the region's draft, or none if it has no draft. A first draft needs none.
pub fn Model.draft_reasons(self, region: Region) -> List<Text>? {
  last = region.issues.last() else return some([])
  now = @points_in(region)
  var reasons = List<Text>(), explained = List<Hazard>()
  for hazard in @book.hazards {
    is_unwarned = now.any(point => {
      point.meets(hazard.when)
        and not last.alerts.any(alert => alert.hazard == hazard and alert.warns_of(point))
    })

    if is_unwarned {
      reasons.push("hazard_not_warned {hazard.text}")
      explained.push(hazard)
    }
  }

  for alert in last.alerts {
    if not now.any(point => alert.warns_of(point)) {
      reasons.push("hazard_gone {alert.hazard.text}")
      explained.push(alert.hazard)
    }
  }

  fresh = @alerts_for(now)
  for alert in last.alerts {
    if not fresh.has(alert) and not explained.has(alert.hazard) {
      reasons.push("warning_changed {alert.hazard.text}")
    }
  }

  for threshold in @book.thresholds {
    if is_crossed(threshold, last.points, now) {
      reasons.push("threshold_crossed {threshold.element.name}")
    }
  }

  for part in @parts {
    (was, fresh_figure) = (part.figure(last.points) else continue, part.figure(now) else continue)
    if (fresh_figure.0 - was.0).abs() >= @book.figure_moves_by
        or (fresh_figure.1 - was.1).abs() >= @book.figure_moves_by {
      reasons.push("figure_changed {part.name}")
    }
  }

  if reasons.is_empty() { none } else { reasons }
}

fn is_crossed(threshold: Threshold, issued: [Point], now: [Point]) -> Bool {
  var changed_by_hour = Map<Int, Int>()
  for i, point in now {
    (low, high) = (min(point.value, issued[i].value), max(point.value, issued[i].value))
    has_changed =
      high - low >= threshold.moves_by or threshold.crosses.any(level => low < level <= high)
    if point.element == threshold.element and has_changed { changed_by_hour.increment(point.hour) }
  }

  // Each of a district's four cells is 25 percent of it.
  changed_by_hour.any((_, cells) => 25 * cells >= threshold.coverage)
}

// Returns the hours and text of the region's brief for one of the period's hours, or none if it has
// none. The model's hazards have no full stops, so a text's first sentences are its alerts'.
pub fn Model.brief(self, region: Region, hour: Int) -> (Span, Text)? {
  last = try region.issues.last()
  at = @parts.find_where(part => is_in(part.hours, hour))
    else return (try span_around(last.points.map(point => point.hour)), last.text)
  own = last.points.filter(point => is_in(@parts[at].hours, point.hour))
  var text = ""
  for i, sentence in last.text.split_text(". ").list().first_items(last.alerts.size) {
    if own.any(point => last.alerts[i].warns_of(point)) { text.add("{sentence}. ") }
  }

  (@parts[at].hours, "{text}{@parts[at].name}: {last.part_texts[at]}")
}
