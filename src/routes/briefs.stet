// A brief is one day or night of the bulletin that's in force, for the public to read by itself.
import error
import json { Json }
import server/http { Anyone, Request }
import server/verbs { Verbs }
import ../calendar { Calendar }
import ../district_grid { DistrictGrid }
import ../prose
import ../prose_spec
import ../rulebook { Rulebook }
import ../state { database, Forecast, State }
import ../warnings { Warning }
import ../wording { WordedPart, Wording }
import ./districts

pub fn add_routes(edit router: http.Router<Text>) {
  router.read("GET /districts/:district/brief", show_brief)
}

// An empty `at` is refused, and isn't taken for the present.
data BriefQuery { at: Moment? }
BriefQuery is http.Query { null_is_none = false }

data Brief is Json {
  district_name: Text,
  number: Int,
  issued_at: Moment,
  from: Moment,
  until: Moment,
  text: Text,
}

fn show_brief(_: Anyone, request: Request, district: Str, asked: BriefQuery) -> Brief {
  now = Clock.now()
  database.read(request, state => {
    brief_for(state, district, asked.at else now, now) else {
      if not districts.is_known(state, district, now) { fail error.not_found() }
      fail error.new(404, "no forecast is in force for that time", "no_forecast")
    }
  })
}

fn brief_for(state: State, district: Str, at: Moment, now: Moment) -> Brief? {
  // Rules 5 and 9 of NOTES.md.
  claim if result is some(brief) { brief.from <= at < brief.until }
  claim if result is some(brief) {
    any id: Text { is_from_last_bulletin(brief, state, id, district, at, now) }
  }

  // None is held back, if no other period overlaps its own.
  claim every id: Text {
    if state.forecasts.row(id) is some(forecast)
        and forecast.starts <= at < forecast.ends()
        and now < forecast.ends()
        and state.last_bulletin(id, district) is not none
        and overlaps_no_other(state, id, forecast) {
      result is not none
    }
  }

  // Periods don't overlap, so only the next one to end can have `at`.
  next = state.forecasts.all_by(it => it.ends).after(at).limit(1).to_list()
  prove every id: Text {
    if state.forecasts.row(id) is some(forecast) and at < forecast.ends() {
      next.size == 1 and at < next[0].1.ends() <= forecast.ends()
    }
  }

  [(id, forecast)] = next else return none
  if at < forecast.starts or forecast.ends() <= now { return none }

  (number, bulletin) = try state.last_issue(id, district)
  (from, until, text) = excerpt_at(at, bulletin.wording, forecast)
  Brief {
    district_name: bulletin.district_name,
    number,
    issued_at: bulletin.issued_at,
    from,
    until,
    text,
  }
}

// Returns the start, end and text of the part that has `at`, or with no zone, of the whole period.
fn excerpt_at(at: Moment, worded: Wording, forecast: Forecast) -> (Moment, Moment, Text) {
  require forecast.starts <= at < forecast.ends()
  claim result.0 <= at < result.1 and is_excerpt(result.0, result.1, result.2, worded, forecast)

  if forecast.time_zone is none { return (forecast.starts, forecast.ends(), worded.text) }
  for part in worded.parts {
    (from, until) = forecast.times_of(part.hours)
    if from <= at < until { return (from, until, brief_of(worded, part)) }
  }

  panic("with a zone, each hour of a period is in a part")
}

// Returns one part's text, to be read by itself, so it's led by the warnings for its hours. Those
// are cut from the whole text, since wording them again by newer rules for the zone could give
// times that nobody approved.
pub fn brief_of(worded: Wording, part: WordedPart) -> Text {
  claim is_brief_of(result, worded, part)

  var pieces = List<Text>(), rest: Str = worded.text
  for done, warning in worded.warnings {
    invariant every at in 0..done {
      if worded.warnings[at].scope.hours.overlaps(part.hours) {
        any piece in pieces { piece.contains(worded.warnings[at].hazard.text) }
      }
    }

    invariant pieces.is_empty()
      or any at in 0..done { worded.warnings[at].scope.hours.overlaps(part.hours) }

    (sentence, after) = cut_after_warning(rest, warning)
    if warning.scope.hours.intersects(part.hours) { pieces.push(sentence) }
    rest = after
  }

  pieces.push(prose.under_heading(part.name, part.text))
  pieces.join(" ")
}

// Cuts an issued text after its first sentence, which is this warning's. A hazard's own words may
// have a full stop, but its place and hours never do.
fn cut_after_warning(text: Str, warning: Warning) -> (Text, Str) {
  claim result.0.contains(warning.hazard.text)
  claim text.bytes == result.0.bytes + " ".bytes + result.1.bytes

  opening = prose.warning_opening(warning)
  rest = text.strip_prefix(opening) else panic("a text starts with its warnings, in order")
  (details, after) = rest.cut_text(". ")
  ("{opening}{details}.", after else panic("something follows a text's warnings"))
}

// What the claims above promise

spec fn overlaps_no_other(state: State, id: Str, forecast: Forecast) -> Bool {
  every other_id: Text {
    if other_id != id and state.forecasts.row(other_id) is some(other) {
      other.ends() <= forecast.starts or forecast.ends() <= other.starts < other.ends()
    }
  }
}

spec fn is_from_last_bulletin(
  brief: Brief,
  state: State,
  id: Str,
  district: Str,
  at: Moment,
  now: Moment,
) -> Bool {
  state.forecasts.row(id) is some(forecast)
    and state.last_bulletin(id, district) is some(bulletin)
    and forecast.starts <= at < forecast.ends()
    and now < forecast.ends()
    and brief.number == state.issued_count(id, district)
    and (brief.district_name, brief.issued_at) == (bulletin.district_name, bulletin.issued_at)
    and is_excerpt(brief.from, brief.until, brief.text, bulletin.wording, forecast)
}

spec fn is_excerpt(
  from: Moment,
  until: Moment,
  text: Str,
  worded: Wording,
  forecast: Forecast,
) -> Bool {
  if forecast.time_zone is none {
    (from, until) == (forecast.starts, forecast.ends()) and text == worded.text
  } else {
    any part in worded.parts {
      from == forecast.starts + 1h * Int(part.hours.first)
        and until == forecast.starts + 1h * (Int(part.hours.last) + 1)
        and is_brief_of(text, worded, part)
    }
  }
}

// The brief has the part's name and text, and names each hazard that's warned of in its hours. If
// there's none, it has nothing else.
spec fn is_brief_of(brief: Str, worded: Wording, part: WordedPart) -> Bool {
  own = prose_spec.part_in_words(part.name, part.text)
  brief.bytes.contains(own)
    and (every warning in worded.warnings {
      if warning.scope.hours.overlaps(part.hours) { brief.contains(warning.hazard.text) }
    })
    and (brief.bytes == own
      or any warning in worded.warnings { warning.scope.hours.overlaps(part.hours) })
}

// Rule 2 of NOTES.md, for someone who reads only a brief.
pub proof fn a_brief_hides_no_hazard(
  worded: Wording,
  part: WordedPart,
  brief: Str,
  grid: DistrictGrid,
  calendar: Calendar,
  book: Rulebook,
) {
  require worded.is_true_of(grid, calendar, book) and is_brief_of(brief, worded, part)
  claim every hazard in book.hazards {
    every hour, samples in grid.hours {
      if part.hours.has(hour) and any sample in samples { hazard.when.holds(sample.weather) } {
        brief.contains(hazard.text)
      }
    }
  }
}
