// These tests find each route by themselves, and try it as each kind of caller.
import json
import server/access_test { Customer }
import server/request_search
import server/scenarios
import ./fixtures { grocer }
import ./main { with_server }
import ./scenes { add_season, log_in, sign_up, start_game, storing_body }

with scenarios

// The tests copy the requests that are sent here.
fn set_up_player(name: Str) -> Customer {
  (player, spare, meg) = (sign_up(name), log_in(name), log_in("meg"))
  season = add_season(meg)
  game = start_game(player, season)
  _ = player.post("{game}/shifts/1", storing_body)
  finished = start_game(player, season)
  for number in 1..=3 { _ = player.post("{finished}/shifts/{number}", storing_body) }
  _ = player.get("{finished}/debrief")
  _ = meg.put("/buyers/{meg.get("/buyers").text_at("items.0.id")}", json.encode(grocer))
  Customer {
    people: [player],
    staff: [meg],
    staff_only: [
      "/players/*",
      "/orchards/*",
      "/buyers/*",
      "POST /seasons",
      "DELETE /seasons/:id",
      "/seasons/:id/standings",
    ],
    refused: [(player, "POST DELETE /seasons/*")],
    leavers: [(spare, spare.new_request("POST", "/logout", ""))],
  }
}

test "each route keeps players apart, and out of the manager's work" {
  set_time_limit(5m)
  access_test.run(with_server, set_up_player, [
    :shared("GET /seasons"),
    :shared("GET /seasons/:id"),
    :shared_input("POST /games", "season"),
  ])
}

test "no sequence of requests breaks a rule" (seed: request_search.Seed) {
  set_time_limit(5m)
  request_search.run(with_server, seed, set_up_player)
}
