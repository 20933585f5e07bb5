import server/scenarios { anonymous }
import ../scenes { add_staff, hire, with_server }

test "only an admin adds staff or gives out roles" with scenarios {
  with_server(() => {
    (chief, sue) = (scenes.log_in("chief"), hire("sue", "senior"))
    id = chief.get("/staff").text_at("staff.1.id")
    expect add_staff(sue, "eve", "forecaster").status() == 403
    expect sue.put("/staff/{id}/role", `{"role":"admin"}`).status() == 403
    expect chief.get("/staff").text_at("staff.1.role") == "senior"

    expect chief.put("/staff/{id}/role", `{"role":"forecaster"}`).status() == 204
    expect chief.get("/staff").text_at("staff.1.role") == "forecaster"
  })
}

test "someone who is removed is signed out at once" with scenarios {
  with_server(() => {
    (chief, fay) = (scenes.log_in("chief"), hire("fay", "forecaster"))
    expect chief.delete("/staff/{chief.get("/staff").text_at("staff.1.id")}").status() == 204
    expect fay.get("/map").status() == 401
  })
}

test "a member can replace the password that the admin chose" with scenarios {
  with_server(() => {
    change = `{"old_password":"fay password","new_password":"only fay knows this"}`
    expect hire("fay", "forecaster").post("/password", change).status() == 200
    expect anonymous().post("/login", "name=fay&password=fay+password", :form).status() == 401
    expect anonymous().post("/login", "name=fay&password=only+fay+knows+this", :form).status()
      == 200
  })
}
