// What an admin sets up for the whole bureau.
import error
import server/http { Request, Response }
import server/verbs { Verbs }
import ../access { Admin, Forecaster }
import ../district_map { DistrictMap }
import ../state { database }

pub fn add_routes(edit router: http.Router<Text>) {
  router.read("GET /map", show_map)

  // allow(mass-assignment): the admin sets the whole map.
  router.with(http.Options { max_body: 4 << 20 }, group => group.write("PUT /map", set_map))
}

fn show_map(_: Forecaster, request: Request) -> DistrictMap {
  database.read(request, state => error.found(state.maps.get(state.map_version())))
}

fn set_map(admin: Admin, request: Request, map: DistrictMap) -> Response {
  database.write(request, admin, (state, _) => {
    state.maps.insert(state.map_version() + 1, map)
    http.empty(204)
  })
}
