// Tests of the whole server. Each route's own tests are beside it, in routes/.
import json
import server/access_test { Customer }
import server/request_search
import server/scenarios { anonymous }
import ./scenes {
  Office, add_staff, coast, fine_hours, hills, hire, log_in, post_forecast, two_districts,
  with_office, with_server,
}

test "anyone can ask whether the server is up" with scenarios {
  with_server(() => { expect anonymous().get("/healthz").status() == 200 })
}

test "whatever fails, an issue is saved whole or not at all, and a retry doesn't repeat it"
    with scenarios {
  set_time_limit(5m)
  with_office(office => {
    (path, seen) = ("{office.today}/issue", office.preview().body)
    senior = office.senior.with_header("idempotency-key", "noon")
    reply = simulate(() => senior.post(path, seen))

    left = office.preview().int_at("drafts.size")
    expect left == 0 or (left == 2 and reply.end is not :status(204))

    expect senior.post(path, seen).status() == 204
    for district in ["hills", "coast"] {
      expect anonymous().get("/districts/{district}").int_at("forecasts.0.number") == 1
    }
  })
}

// Sets up one shift of the bureau's staff, whose forecast has been issued and amended.
fn set_up_shift(name: Str) -> Customer {
  (chief, senior, forecaster) =
    (log_in("chief"), hire("{name}-senior", "senior"), hire(name, "forecaster"))
  _ = chief.put("/map", two_districts)
  _ = chief.put("/rulebook", chief.get("/rulebook").body)
  leaver_id = add_staff(chief, "{name}-leaver", "forecaster").text_at("id")
  _ = chief.put("/staff/{leaver_id}/role", `{"role":"senior"}`)
  leaver = log_in("{name}-leaver")
  _ = chief.delete("/staff/{leaver_id}")

  renewal =
    json.object().put("old_password", "{name}-new password").put("new_password", "a new password")
  _ = hire("{name}-new", "forecaster").post("/password", renewal.finish())

  day = if name == access_test.names[0] { "2027-03-02" } else { "2027-03-03" }
  _ = post_forecast(forecaster, "{day}T18:00:00Z", 1, "Europe/London")
  id = post_forecast(forecaster, "{day}T12:00:00Z", 2).text_at("id")
  office = Office { chief, senior, forecaster, today: "/forecasts/{id}" }
  _ = forecaster.put("{office.today}/grid", json.object().put("hours", fine_hours(2)).finish())
  _ = forecaster.put("{office.today}/grid", forecaster.get("{office.today}/grid").body)
  office.issue_all()
  office.change(hills, :wind, :set(70))
  office.issue_all()
  office.change(coast, :rain, :add(1))
  _ = forecaster.get("/districts/hills/brief?at={day}T12:30:00Z")
  _ = forecaster.get("{office.today}/bulletins/hills")
  _ = forecaster.get("{office.today}/bulletins/hills/2/grid")

  for_admins = "PUT /map /rulebook"
  Customer {
    people: [chief, senior, forecaster],
    refused: [
      (senior, for_admins),
      (senior, "/staff/*"),
      (forecaster, for_admins),
      (forecaster, "/staff/*"),
      (forecaster, "POST /forecasts/:id/issue"),
      (forecaster, "DELETE /forecasts/:id"),
      (leaver, "/forecasts/*"),
    ],
  }
}

// The staff share everything, so this tests roles, and that a guest gets only the public routes.
test "each route refuses those who lack its role" with scenarios {
  set_time_limit(5m)
  access_test.run(with_server, set_up_shift, [:shared("/*")])
}

test "no sequence of requests breaks a rule or panics" (seed: request_search.Seed) with scenarios {
  set_time_limit(5m)
  request_search.run(with_server, seed, set_up_shift)
}
