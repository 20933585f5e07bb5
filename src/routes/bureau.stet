// What an admin sets up for the whole bureau.
import error
import server/http { Request, Response }
import server/verbs { Verbs }
import ../access { Admin, Forecaster }
import ../district_map { DistrictMap }
import ../rulebook { Rulebook }
import ../state { database }

pub fn add_routes(edit router: http.Router<Text>) {
  router.read("GET /map", show_map)
  router.read("GET /rulebook", show_rulebook)

  // allow(mass-assignment): the admin sets the whole map.
  router.with(http.Options { max_body: 4 << 20 }, group => group.write("PUT /map", set_map))

  // allow(mass-assignment): the admin sets the whole rulebook.
  router.write("PUT /rulebook", set_rulebook)
}

fn show_map(_: Forecaster, request: Request) -> DistrictMap {
  database.read(request, state => error.found(state.maps.get(state.map_version())))
}

fn set_map(admin: Admin, request: Request, map: DistrictMap) -> Response {
  database.write(request, admin, (state, _) => {
    state.maps.insert(state.map_version() + 1, map)
    http.empty(204)
  })
}

fn show_rulebook(_: Forecaster) -> Rulebook { database.state().rulebook() }

fn set_rulebook(admin: Admin, request: Request, book: Rulebook) -> Response {
  database.write(request, admin, (state, _) => {
    state.rulebooks.insert(state.rulebooks.size() + 1, book)
    http.empty(204)
  })
}
