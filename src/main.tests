// These tests run the real server on a simulated network, disk and clock.
import json
import server/access_test { Customer }
import server/request_search
import server/scenarios { TestClient, anonymous, as_user, day, kill, start, wait }
import ./fixtures { grocer, river_block }

with scenarios

fn with_server(scene: fn()) {
  scenarios.run(main, settings: ["MANAGER_NAME=meg", "MANAGER_PASSWORD=meg password"], scene)
}

fn sign_up(name: Str) -> TestClient {
  as_user(name).with_login(anonymous().post("/join", "name={name}&password={name}+password", :form))
}

fn log_in(name: Str) -> TestClient {
  as_user(name)
    .with_login(anonymous().post("/login", "name={name}&password={name}+password", :form))
}

test "a manager adds, changes and removes an orchard, and a crash loses nothing" {
  with_server(() => {
    meg = log_in("meg")
    body = json.encode(river_block)
    id = meg.post("/orchards", body).text_at("id")
    expect meg.put("/orchards/{id}", body.replace("76", "80")).status() == 200

    kill()
    start([])
    expect meg.get("/orchards").int_at("items.0.mean_mm") == 80
    expect meg.delete("/orchards/{id}").status() == 204
    expect meg.put("/orchards/{id}", body).status() == 404
    expect meg.get("/orchards").int_at("items.size") == 0
  })
}

test "an orchard that makes no sense is refused" {
  with_server(() => {
    meg = log_in("meg")
    for (good, bad) in [("60", "71"), ("76", "0"), ("River Block", " ")] {
      expect meg.post("/orchards", json.encode(river_block).replace(good, bad)).status() == 400
    }
  })
}

test "a manager adds, changes and removes a buyer" {
  with_server(() => {
    meg = log_in("meg")
    body = json.encode(grocer)
    id = meg.post("/buyers", body).text_at("id")
    expect meg.put("/buyers/{id}", body.replace("fancy", "choice")).status() == 200
    expect meg.get("/buyers").text_at("items.0.carton.grade") == "choice"
    expect meg.delete("/buyers/{id}").status() == 204
    expect meg.delete("/buyers/{id}").status() == 404
  })
}

test "a buyer who makes no sense is refused" {
  with_server(() => {
    meg = log_in("meg")
    mistakes = [
      ("fancy", "cull"),
      (`"count":10`, `"count":0`),
      (`"min_mm":70`, `"min_mm":80`),
      (`"max_off_size":1`, `"max_off_size":10`),
      ("4.50", "-4.50"),
      ("4.50", "4.505"),
    ]

    for (good, bad) in mistakes {
      expect meg.post("/buyers", json.encode(grocer).replace(good, bad)).status() == 400
    }
  })
}

test "an old session needs the password to delete the account" {
  with_server(() => {
    ann = sign_up("ann")
    wait(day)
    expect ann.delete("/me").status() == 403
    expect ann.call("DELETE", "/me", `{"password":"ann password"}`).status() == 204
  })
}

// The tests below find each route by themselves, and copy the requests that are sent here.
fn set_up_player(name: Str) -> Customer {
  (player, spare, meg) = (sign_up(name), log_in(name), log_in("meg"))
  _ = meg.post("/orchards", json.encode(river_block))
  _ = meg.post("/buyers", json.encode(grocer))
  Customer {
    people: [player],
    staff: [meg],
    staff_only: ["/orchards/*", "/buyers/*"],
    leavers: [(spare, spare.new_request("POST", "/logout", ""))],
  }
}

test "each route keeps players apart, and out of the manager's work" {
  set_time_limit(5m)
  access_test.run(with_server, set_up_player)
}

test "no sequence of requests breaks a rule" (seed: request_search.Seed) {
  request_search.run(with_server, seed, set_up_player)
}
