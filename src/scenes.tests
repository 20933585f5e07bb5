// Helpers for the tests that run the real server on a simulated network, disk and clock.
import server/scenarios { TestClient, anonymous, as_user }
import ./main

pub fn with_server(scene: fn()) {
  scenarios.run(main.main, settings: ["ADMIN_NAME=chief", "ADMIN_PASSWORD=chief password"], scene)
}

pub fn log_in(name: Str) -> TestClient {
  as_user(name)
    .with_login(anonymous().post("/login", "name={name}&password={name}+password", :form))
}

// Two districts of 2 by 2 cells, with a column of sea to their east.
pub const two_districts = """
  \{"districts":[\{"id":"hills","name":"The Hills"},\{"id":"coast","name":"The Coast"}],
  "rows":[["hills","hills","coast","coast",null],["hills","hills","coast","coast",null]]}
  """
