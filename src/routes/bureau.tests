import server/scenarios { anonymous, kill, start }
import ../scenes { log_in, two_districts, with_office, with_server }

test "the admin's map is kept through a crash" with scenarios {
  with_server(() => {
    chief = log_in("chief")
    expect chief.get("/map").status() == 404
    expect anonymous().put("/map", two_districts).status() == 401
    expect chief.put("/map", two_districts.replace(",null]]", "]]")).contains("a rectangle")
    expect chief.put("/map", two_districts).status() == 204

    kill()
    start([])
    expect chief.get("/map").body == two_districts.replace("\n", "")
  })
}

test "only an admin replaces the standard rulebook" with scenarios {
  with_office(office => {
    own = office.forecaster.get("/rulebook").body.replace("heavy rain", "downpours")
    expect office.senior.put("/rulebook", own).status() == 403
    expect office.chief.put("/rulebook", own).status() == 204
    expect office.forecaster.get("/rulebook").text_at("phrases.0.text") == "downpours"
  })
}
