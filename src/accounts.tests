// Scenes of signing in and leaving, and of how a packhouse gains and keeps its managers.
import server/scenarios { anonymous, day, start, wait }
import ./main { restart_with_manager, with_server }
import ./scenes { add_season, packing_body, sign_up, start_game, storing_body, try_login }

with scenarios

test "logging out ends that session, and no other" {
  with_server(() => {
    _ = sign_up("ann")
    (first, second) = (scenes.log_in("ann"), scenes.log_in("ann"))
    expect first.post("/logout", "").status() == 204
    expect first.get("/me").status() == 401 and second.get("/me").status() == 200
  })
}

test "an old session needs the password to delete the account" {
  with_server(() => {
    ann = sign_up("ann")
    wait(day)
    expect ann.delete("/me").status() == 403
    expect ann.call("DELETE", "/me", `{"password":"ann password"}`).status() == 204
  })
}

test "all of a player's games go when they leave, even if the power fails meanwhile" {
  with_server(() => {
    (meg, ann, bo) = (scenes.log_in("meg"), sign_up("ann"), sign_up("bo"))
    season = add_season(meg)
    for player in [ann, ann, bo, ann] {
      expect player.post("{start_game(player, season)}/shifts/1", storing_body).status() == 201
    }

    expect ann.delete("/me").status() == 204
    scenarios.power_loss()
    start([])
    wait(1m)
    standings = meg.get("/seasons/{season}/standings")
    expect standings.int_at("items.size") == 1 and standings.text_at("items.0.player") == "bo"
  })
}

test "the only manager can't leave, and loses nothing by asking" {
  with_server(() => {
    meg = scenes.log_in("meg")
    shift = "{start_game(meg, add_season(meg))}/shifts/1"
    report = meg.post(shift, packing_body)

    refusal = meg.delete("/me")
    expect refusal.status() == 409 and refusal.text_at("error") == "last_manager"
    expect refusal.text_at("message").contains("add another manager first")

    wait(1m)
    expect meg.get("/me").json_at("is_manager") == "true" and meg.get(shift).body == report.body
    impostor = anonymous().post("/join", "name=meg&password=another+password", :form)
    expect impostor.status() == 409 and impostor.text_at("error") == "taken"

    _ = sign_up("ann")
    expect meg.delete("/me").status() == 409
  })
}

test "a manager may leave while another remains, and a restart doesn't bring her back" {
  with_server(() => {
    meg = scenes.log_in("meg")
    season = add_season(meg)
    restart_with_manager("max")
    expect meg.delete("/me").status() == 204
    expect scenes.log_in("max").delete("/me").text_at("error") == "last_manager"

    restart_with_manager("meg")
    wait(1m)
    expect try_login("meg").status() == 401
    expect scenes.log_in("max").get("/seasons").text_at("items.0.id") == season
  })
}

test "a restart under a player's name adds no manager, even once that player has left" {
  with_server(() => {
    player = sign_up("max")
    restart_with_manager("max")
    expect player.get("/me").json_at("is_manager") == "false"
    expect player.delete("/me").status() == 204
    restart_with_manager("max")
    expect try_login("max").status() == 401
  })
}
