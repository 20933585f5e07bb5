// The pieces of requests and replies that several routes share.
import server/http
import ../area { Area }
import ../rulebook { Condition }
import ../state { Forecast }
import ../statements { Statement }
import ../wording { Wording }

// For the routes that go through a whole grid. The largest is about 20 MB as JSON, and takes a few
// seconds to word with the largest rulebook.
pub const whole_grid = http.Options { max_body: 32 << 20, cpu: 15s }

pub type PageSize = Int where 1 <= it <= 200
pub data Paging is http.Query { from: Text = "", limit: PageSize = 50 }

// Statements, warnings and parts are sent with times in place of hour numbers.
pub data StatementView {
  text: Text,
  area: Area,
  from: Moment,
  until: Moment,
  when: Condition,
  coverage: Int,
}

pub data WarningView { text: Text, area: Area, from: Moment, until: Moment, when: Condition }

// Only a draft's parts have `is_changed`.
pub data PartView { name: Text, from: Moment, until: Moment, text: Text, is_changed: Bool? = none }

pub fn statements(worded: Wording, forecast: Forecast) -> List<StatementView> {
  statements_after(0h, worded.statements, forecast) + worded.parts.flat_map(
    part => statements_after(1h * Int(part.hours.first), part.statements, forecast)
  )
}

// The statements count their hours from `lead` after the forecast's start.
fn statements_after(
  lead: Duration,
  listed: [Statement],
  forecast: Forecast,
) -> List<StatementView> {
  listed.map(said => {
    (from, until) = forecast.times_of(said.scope.hours)
    phrase = said.phrase
    StatementView {
      text: phrase.text,
      area: said.scope.area,
      from: from + lead,
      until: until + lead,
      when: phrase.when,
      coverage: phrase.coverage,
    }
  })
}

// Each warning is shown in its own area, from the start of its first hour to the end of its last.
pub spec fn shows_warnings(shown: [WarningView], worded: Wording, forecast: Forecast) -> Bool {
  shown.size == worded.warnings.size and every i, warning in worded.warnings {
    shown[i].text == warning.hazard.text
      and shown[i].area == warning.scope.area
      and shown[i].from == forecast.starts + 1h * Int(warning.scope.hours.first)
      and shown[i].until == forecast.starts + 1h * (Int(warning.scope.hours.last) + 1)
  }
}

pub fn warnings(worded: Wording, forecast: Forecast) -> List<WarningView> {
  claim shows_warnings(result, worded, forecast)

  worded.warnings.map(warning => {
    (from, until) = forecast.times_of(warning.scope.hours)
    hazard = warning.hazard
    WarningView { text: hazard.text, area: warning.scope.area, from, until, when: hazard.when }
  })
}

// Each part is shown with its own name, hours and text.
pub spec fn shows_parts(shown: [PartView], worded: Wording, forecast: Forecast) -> Bool {
  shown.size == worded.parts.size and every i, part in worded.parts {
    (shown[i].name, shown[i].text) == (part.name, part.text)
      and shown[i].from == forecast.starts + 1h * Int(part.hours.first)
      and shown[i].until == forecast.starts + 1h * (Int(part.hours.last) + 1)
  }
}

pub fn parts(worded: Wording, forecast: Forecast) -> List<PartView> {
  claim shows_parts(result, worded, forecast)

  worded.parts.map(part => {
    (from, until) = forecast.times_of(part.hours)
    PartView { name: part.name, from, until, text: part.text }
  })
}
