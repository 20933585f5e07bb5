// Previewing drafts, and issuing them.
import error
import json { Json }
import server/http { Request, Response }
import server/verbs { Verbs }
import ../access { Forecaster, Senior }
import ../amendment { Reason }
import ../issuing { Approval, Draft }
import ../state { database, Forecast }
import ./views { PartView, StatementView, WarningView }

pub fn add_routes(edit router: http.Router<Text>) {
  // Unknown fields are ignored so that a preview can be sent back just as it came. With a time
  // zone, the largest map and the wordiest rulebook, that's over 100 MB.
  options = http.Options {
    ..views.whole_grid,
    max_body: 256 << 20,
    memory: 1 << 30,
    ignores_unknown_names: true,
  }

  router.with(options, group => {
    group.read("GET /forecasts/:id/drafts", preview)
    group.write("POST /forecasts/:id/issue", issue)
  })
}

data DraftView {
  district: Text,
  number: Int,
  text: Text,
  replaces: Text?,
  reasons: List<Reason>,
  statements: List<StatementView>,
  warnings: List<WarningView>,
  parts: List<PartView>,
}

data Preview is Json { drafts: List<DraftView> }

fn preview(_: Forecaster, request: Request, id: Str) -> Preview {
  database.read(request, state => {
    forecast = error.found(state.forecasts.get(id))
    drafts = issuing.drafts(state, id).map(draft => DraftView {
      district: draft.district,
      number: draft.number,
      text: draft.wording.text,
      replaces: draft.replaces,
      reasons: draft.reasons,
      statements: views.statements(draft.wording, forecast),
      warnings: views.warnings(draft.wording, forecast),
      parts: marked_parts(draft, forecast),
    })

    Preview { drafts }
  })
}

fn marked_parts(draft: Draft, forecast: Forecast) -> List<PartView> {
  var parts = views.parts(draft.wording, forecast)
  for i in 0..parts.size { parts[i].is_changed = draft.changed_parts.has(i) }
  parts
}

type Approvals = List<Approval> where not it.is_empty(), "must have a draft to issue"
data Approved is Json { drafts: Approvals }

fn issue(senior: Senior, request: Request, id: Str, approved: Approved) -> Response {
  database.write(request, senior.caller, (state, tx) => {
    issuing.issue_all(edit state, tx, id, approved.drafts)
    http.empty(204)
  })
}
