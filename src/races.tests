// Scenes in which callers act at the same time, or the server fails partway through a request.
import tasks
import server/scenarios { Reply, TestClient, wait }
import ./main { restart_with_manager, with_server }
import ./sample_games { two_days }
import ./scenes {
  account_path, add_season, game_request, idle_body, listed, log_in, packing_body, sign_up,
  start_game, storing_body,
}

with scenarios

test "when two plans race for one day, only one is played" {
  with_server(() => {
    ann = sign_up("ann")
    game = start_game(ann, add_season(log_in("meg")))
    plans = [packing_body, storing_body]
    replies =
      simulate(only: [], () => tasks.map_index(2, at => ann.post("{game}/shifts/1", plans[at])))
    by_status = replies.sorted_by(reply => reply.status())
    expect by_status.map(reply => reply.status()) == [201, 409]
    expect ann.get("{game}/shifts/1").body == by_status[0].body
    expect ann.get(game).json_at("earnings") == by_status[0].json_at("earned")
  })
}

test "a debrief that races the last shift or a deletion shows all of the game or none" {
  with_server(() => {
    (meg, ann) = (log_in("meg"), sign_up("ann"))
    game = start_game(ann, add_season(meg, two_days))
    expect ann.post("{game}/shifts/1", idle_body).status() == 201
    look = meg.new_request("GET", "{game}/debrief", "")
    finishing = [look, ann.new_request("POST", "{game}/shifts/2", idle_body)]
    deleting = [look, ann.new_request("DELETE", game, "")]

    simulate(only: [], () => {
      early = tasks.map_index(2, at => finishing[at].send())[0]
      whole = look.send()
      late = tasks.map_index(2, at => deleting[at].send())[0]
      expect whole.int_at("oranges.surplus") == 150
      expect early.body == whole.body or early.text_at("error") == "season_not_over"
      expect late.body == whole.body or late.status() == 404
    })
  })
}

test "a game can't start in a season that's being deleted" {
  with_server(() => {
    (meg, ann) = (log_in("meg"), sign_up("ann"))
    season = add_season(meg)
    calls = [game_request(ann, season), meg.new_request("DELETE", "/seasons/{season}", "")]
    statuses = simulate(only: [], () => tasks.map_index(2, at => calls[at].send().status()))
    expect statuses == [201, 409] or statuses == [400, 204]
  })
}

test "when the last two managers ask to leave at once, exactly one goes" {
  with_server(() => {
    restart_with_manager("max")
    managers = [log_in("meg"), log_in("max")]
    statuses =
      simulate(only: [], () => tasks.map_index(2, at => managers[at].delete("/me").status()))
    expect statuses.sorted() == [204, 409]
    for at, manager in managers {
      expect manager.get("/me").status() == if statuses[at] == 204 { 401 } else { 200 }
    }
  })
}

test "a player who is removed while playing leaves no game behind" {
  with_server(() => {
    (meg, ann) = (log_in("meg"), sign_up("ann"))
    season = add_season(meg)
    calls = [
      meg.new_request("DELETE", account_path(ann), ""),
      game_request(ann, season),
      ann.new_request("POST", "{start_game(ann, season)}/shifts/1", storing_body),
    ]

    statuses = simulate(only: [], () => tasks.map_index(3, at => calls[at].send().status()))
    expect statuses is [204, 201 | 401, 201 | 401]
    wait(5s)
    expect meg.delete("/seasons/{season}").status() == 204
  })
}

fn play_first_day(player: TestClient, game: Str) -> Reply {
  player.with_header("idempotency-key", "day-1").post("{game}/shifts/1", packing_body)
}

test "whatever fails, an acknowledged shift is kept and a retry doesn't pay twice" {
  with_server(() => {
    (season, players) = (add_season(log_in("meg")), [sign_up("ann"), sign_up("bo")])
    paths = players.map(player => start_game(player, season))
    replies = simulate(() => tasks.map_index(2, at => play_first_day(players[at], paths[at])))

    for at, player in players {
      if replies[at].end is :status(201) {
        expect player.get("{paths[at]}/shifts/1").body == replies[at].body
      }

      retry = play_first_day(player, paths[at])
      game = player.get(paths[at])
      expect retry.status() == 201 and game.int_at("days_played") == 1
      expect game.json_at("earnings") == retry.json_at("earned")
    }
  })
}

test "whatever fails, a removal takes a player and all of their games, or changes nothing" {
  with_server(() => {
    (meg, ann, bob) = (log_in("meg"), sign_up("ann"), sign_up("bob"))
    (season, anns_account) = (add_season(meg), account_path(ann))
    for player in [ann, bob, ann] {
      expect player.post("{start_game(player, season)}/shifts/1", storing_body).status() == 201
    }

    reply = simulate(() => {
      removal = meg.delete(anns_account)
      wait(5s)
      removal
    })

    wait(1m)
    names = listed(meg.get("/players"), "name")
    entrants = listed(meg.get("/seasons/{season}/standings"), "player").sorted()
    if reply.end is :status(204) or not names.has("ann") {
      expect names == ["meg", "bob"] and entrants == ["bob"]
    } else {
      expect names == ["meg", "ann", "bob"] and entrants == ["ann", "ann", "bob"]
    }
  })
}
