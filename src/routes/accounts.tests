import tasks
import server/scenarios { Reply, TestClient, anonymous, kill, start }
import ../scenes { add_staff, hire, on_thursday, two_districts, with_server }

test "only an admin adds staff or gives out roles" with scenarios {
  with_server(() => {
    (chief, sue) = (scenes.log_in("chief"), hire("sue", "senior"))
    id = chief.get("/staff").text_at("staff.1.id")
    expect add_staff(sue, "eve", "forecaster").status() == 403
    expect sue.put("/staff/{id}/role", `{"role":"admin"}`).status() == 403
    expect chief.get("/staff").text_at("staff.1.role") == "senior"

    expect chief.put("/staff/{id}/role", `{"role":"forecaster"}`).status() == 204
    expect chief.get("/staff").text_at("staff.1.role") == "forecaster"
  })
}

test "someone who is removed is signed out at once" with scenarios {
  with_server(() => {
    (chief, fay) = (scenes.log_in("chief"), hire("fay", "forecaster"))
    expect chief.delete("/staff/{chief.get("/staff").text_at("staff.1.id")}").status() == 204
    expect fay.get("/map").status() == 401
  })
}

test "logging out ends just that session" with scenarios {
  on_thursday(_ => {
    (first, second) = (scenes.log_in("fay"), scenes.log_in("fay"))
    expect first.post("/logout", "").status() == 204
    expect first.get("/map").status() == 401
    expect second.get("/map").status() == 200
  })
}

test "a member can replace the password that the admin chose" with scenarios {
  with_server(() => {
    change = `{"old_password":"fay password","new_password":"only fay knows this"}`
    expect hire("fay", "forecaster").post("/password", change).status() == 200
    expect anonymous().post("/login", "name=fay&password=fay+password", :form).status() == 401
    expect anonymous().post("/login", "name=fay&password=only+fay+knows+this", :form).status()
      == 200
  })
}

fn staff_paths(admin: TestClient) -> List<Text> {
  listed = admin.get("/staff")
  List.filled_by(listed.int_at("staff.size"), i => "/staff/{listed.text_at("staff.{i}.id")}")
}

test "an admin can remove or demote another admin at once, but not themselves" with scenarios {
  with_server(() => {
    (chief, deputy, third) =
      (scenes.log_in("chief"), hire("deputy", "admin"), hire("third", "admin"))
    paths = staff_paths(chief)
    expect chief.delete(paths[0]).status() == 403
    expect chief.put("{paths[0]}/role", `{"role":"senior"}`).status() == 403

    expect deputy.put("/map", two_districts).status() == 204
    expect chief.put("{paths[1]}/role", `{"role":"senior"}`).status() == 204
    expect deputy.put("/map", two_districts).status() == 403
    expect deputy.delete(paths[0]).status() == 403

    expect chief.delete(paths[2]).status() == 204
    expect third.get("/map").status() == 401
    expect chief.delete(paths[2]).status() == 404
  })
}

test "the first admin stays removed, though the server is still started with their name"
    with scenarios {
  with_server(() => {
    deputy = hire("deputy", "admin")
    expect deputy.delete(staff_paths(deputy)[0]).status() == 204
    kill()
    start([])
    expect anonymous().post("/login", "name=chief&password=chief+password", :form).status() == 401
  })
}

type Ouster = remove | demote

fn oust(admin: TestClient, path: Str, how: Ouster) -> Reply {
  match how {
    :remove => admin.delete(path)
    :demote => admin.put("{path}/role", `{"role":"senior"}`)
  }
}

test "when two admins oust each other at once, one succeeds and is still an admin" with scenarios {
  hows = [each(Ouster.all), each(Ouster.all)]
  with_server(() => {
    admins = [scenes.log_in("chief"), hire("deputy", "admin")]
    paths = staff_paths(admins[0])
    statuses = simulate(only: [], () => {
      tasks.map_index(2, i => oust(admins[i], paths[1 - i], hows[i]).status())
    })

    // The loser is signed out or demoted, before their request or while it waits.
    winner = statuses.find(204) else panic("neither succeeded")
    refusal = if hows[winner] is :remove { 401 } else { 403 }
    expect statuses[1 - winner] == refusal or statuses[1 - winner] == 403
    expect admins[winner].get("/staff").status() == 200
    expect admins[1 - winner].get("/staff").status() == refusal
  })
}
