import server/scenarios { anonymous, kill, start }
import ../scenes { log_in, two_districts, with_server }

test "the admin's map is kept through a crash" with scenarios {
  with_server(() => {
    chief = log_in("chief")
    expect chief.get("/map").status() == 404
    expect anonymous().put("/map", two_districts).status() == 401
    expect chief.put("/map", two_districts.replace(",null]]", "]]")).contains("a rectangle")
    expect chief.put("/map", two_districts).status() == 204

    kill()
    start([])
    expect chief.get("/map").body == two_districts.replace("\n", "")
  })
}
