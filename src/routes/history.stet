// What staff read of all that has been issued: each bulletin, and the grid behind it.
import error
import json { Json }
import server/http { Request }
import server/verbs { Verbs }
import ../access { Forecaster }
import ../amendment { Reason }
import ../area { Quadrant }
import ../district_map { District }
import ../issuing
import ../state { database, State }
import ../weather { Value }
import ./views { Paging, PartView, StatementView, WarningView }

pub fn add_routes(edit router: http.Router<Text>) {
  router.read("GET /forecasts/:id/bulletins/:district", show_history)
  router.with(views.whole_grid, group => {
    group.read("GET /forecasts/:id/bulletins/:district/:number/grid", show_issued_grid)
  })
}

data BulletinView {
  number: Int,
  issued_at: Moment,
  issued_by: Text,
  text: Text,
  reasons: List<Reason>,
  statements: List<StatementView>,
  warnings: List<WarningView>,
  parts: List<PartView>,
}

data History is Json { bulletins: List<BulletinView>, next: Text? }

fn show_history(
  _: Forecaster,
  request: Request,
  id: Str,
  district: Str,
  paging: Paging,
) -> History {
  database.read(request, state => {
    forecast = error.found(state.forecasts.get(id))
    _ = find_district(state, id, district)
    latest_first = state.bulletins.all().under((id, district)).reversed()
    page = latest_first.page(paging.from, paging.limit, ((_, _, number), bulletin) => BulletinView {
      number,
      issued_at: bulletin.issued_at,
      issued_by: bulletin.issued_by,
      text: bulletin.wording.text,
      reasons: bulletin.reasons,
      statements: views.statements(bulletin.wording, forecast),
      warnings: views.warnings(bulletin.wording, forecast),
      parts: views.parts(bulletin.wording, forecast),
    })

    History { bulletins: page.items, next: page.next }
  })
}

// Each hour has its values in the order of `cells`.
data IssuedGrid is Json { cells: List<IssuedCell>, hours: List<IssuedHour> }
data IssuedCell { column: Int, row: Int, quadrant: Quadrant }
data IssuedHour { rain: List<Value>, wind: List<Value>, temperature: List<Value> }

fn show_issued_grid(
  _: Forecaster,
  request: Request,
  id: Str,
  district: Str,
  number: Int,
) -> IssuedGrid {
  database.read(request, state => {
    issued = error.found(state.issued_grids.get((id, district, number)))
    cells = find_district(state, id, district).cells
    IssuedGrid {
      cells: List.filled_by(cells.size, i => {
        IssuedCell {
          column: cells[i].column,
          row: cells[i].row,
          quadrant: issued.hours[0][i].quadrant,
        }
      }),
      hours: issued.hours.map(samples => IssuedHour {
        rain: samples.map(sample => sample.weather.value(:rain)),
        wind: samples.map(sample => sample.weather.value(:wind)),
        temperature: samples.map(sample => sample.weather.value(:temperature)),
      }),
    }
  })
}

fn find_district(state: State, id: Str, district: Str) -> District {
  error.found(issuing.districts_of(state, id).first_where(each => each.id == district))
}
