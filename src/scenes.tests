// Helpers for the tests that run the real server on a simulated network, disk and clock.
import json
import server/scenarios { Reply, TestClient, anonymous, as_user }
import ./main

pub fn with_server(scene: fn()) {
  scenarios.run(main.main, settings: ["ADMIN_NAME=chief", "ADMIN_PASSWORD=chief password"], scene)
}

pub fn log_in(name: Str) -> TestClient {
  as_user(name)
    .with_login(anonymous().post("/login", "name={name}&password={name}+password", :form))
}

pub fn add_staff(admin: TestClient, name: Str, role: Str) -> Reply {
  person = json.object().put("name", name).put("password", "{name} password").put("role", role)
  admin.post("/staff", person.finish())
}

pub fn hire(name: Str, role: Str) -> TestClient {
  expect add_staff(log_in("chief"), name, role).status() == 201
  log_in(name)
}

// Two districts of 2 by 2 cells, with a column of sea to their east.
pub const two_districts = """
  \{"districts":[\{"id":"hills","name":"The Hills"},\{"id":"coast","name":"The Coast"}],
  "rows":[["hills","hills","coast","coast",null],["hills","hills","coast","coast",null]]}
  """
