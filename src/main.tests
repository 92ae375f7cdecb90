// These tests run the real server on a simulated network, disk and clock.
import json
import tasks
import server/access_test { Customer }
import server/request_search
import server/scenarios { Reply, TestClient, anonymous, start, wait }
import server/two_worlds
import ./fixtures { grocer, pack, plan_of, river_block, store_at }
import ./fruit { Orchard }
import ./market { Buyer, CartonSpec, Order }
import ./sample_games { season_of, two_days }
import ./scenes {
  account_path, add_season, game_request, idle_body, listed, log_in, packing_body, plan_mistakes,
  post_season, prepare_season, sign_up, start_game, storing_body,
}
import ./season { Picking, Season }

with scenarios

pub fn with_server(scene: fn()) {
  scenarios.run(main, settings: ["MANAGER_NAME=meg", "MANAGER_PASSWORD=meg password"], scene)
}

pub fn restart_with_manager(name: Str) {
  start(["MANAGER_NAME={name}", "MANAGER_PASSWORD={name} password"])
}

test "when the last two managers ask to leave at once, exactly one goes" {
  with_server(() => {
    restart_with_manager("max")
    managers = [log_in("meg"), log_in("max")]
    statuses =
      simulate(only: [], () => tasks.map_index(2, at => managers[at].delete("/me").status()))
    expect statuses.sorted() == [204, 409]
    for at, manager in managers {
      expect manager.get("/me").status() == if statuses[at] == 204 { 401 } else { 200 }
    }
  })
}

test "a player who is removed while playing leaves no game behind" {
  with_server(() => {
    (meg, ann) = (log_in("meg"), sign_up("ann"))
    season = add_season(meg)
    calls = [
      meg.new_request("DELETE", account_path(ann), ""),
      game_request(ann, season),
      ann.new_request("POST", "{start_game(ann, season)}/shifts/1", storing_body),
    ]

    statuses = simulate(only: [], () => tasks.map_index(3, at => calls[at].send().status()))
    expect statuses is [204, 201 | 401, 201 | 401]
    wait(5s)
    expect meg.delete("/seasons/{season}").status() == 204
  })
}

test "whatever fails, a removal takes a player and all of their games, or changes nothing" {
  with_server(() => {
    (meg, ann, bob) = (log_in("meg"), sign_up("ann"), sign_up("bob"))
    (season, anns_account) = (add_season(meg), account_path(ann))
    for player in [ann, bob, ann] {
      expect player.post("{start_game(player, season)}/shifts/1", storing_body).status() == 201
    }

    reply = simulate(() => {
      removal = meg.delete(anns_account)
      wait(5s)
      removal
    })

    wait(1m)
    names = listed(meg.get("/players"), "name")
    entrants = listed(meg.get("/seasons/{season}/standings"), "player").sorted()
    if reply.end is :status(204) or not names.has("ann") {
      expect names == ["meg", "bob"] and entrants == ["bob"]
    } else {
      expect names == ["meg", "ann", "bob"] and entrants == ["ann", "ann", "bob"]
    }
  })
}

test "when two plans race for one day, only one is played" {
  with_server(() => {
    ann = sign_up("ann")
    game = start_game(ann, add_season(log_in("meg")))
    plans = [packing_body, storing_body]
    replies =
      simulate(only: [], () => tasks.map_index(2, at => ann.post("{game}/shifts/1", plans[at])))
    by_status = replies.sorted_by(reply => reply.status())
    expect by_status.map(reply => reply.status()) == [201, 409]
    expect ann.get("{game}/shifts/1").body == by_status[0].body
    expect ann.get(game).json_at("earnings") == by_status[0].json_at("earned")
  })
}

test "a debrief that races the last shift or a deletion shows all of the game or none" {
  with_server(() => {
    (meg, ann) = (log_in("meg"), sign_up("ann"))
    game = start_game(ann, add_season(meg, two_days))
    expect ann.post("{game}/shifts/1", idle_body).status() == 201
    look = meg.new_request("GET", "{game}/debrief", "")
    finishing = [look, ann.new_request("POST", "{game}/shifts/2", idle_body)]
    deleting = [look, ann.new_request("DELETE", game, "")]

    simulate(only: [], () => {
      early = tasks.map_index(2, at => finishing[at].send())[0]
      whole = look.send()
      late = tasks.map_index(2, at => deleting[at].send())[0]
      expect whole.int_at("oranges.surplus") == 150
      expect early.body == whole.body or early.text_at("error") == "season_not_over"
      expect late.body == whole.body or late.status() == 404
    })
  })
}

test "a game can't start in a season that's being deleted" {
  with_server(() => {
    (meg, ann) = (log_in("meg"), sign_up("ann"))
    season = add_season(meg)
    calls = [game_request(ann, season), meg.new_request("DELETE", "/seasons/{season}", "")]
    statuses = simulate(only: [], () => tasks.map_index(2, at => calls[at].send().status()))
    expect statuses == [201, 409] or statuses == [400, 204]
  })
}

fn play_first_day(player: TestClient, game: Str) -> Reply {
  player.with_header("idempotency-key", "day-1").post("{game}/shifts/1", packing_body)
}

test "whatever fails, an acknowledged shift is kept and a retry doesn't pay twice" {
  with_server(() => {
    (season, players) = (add_season(log_in("meg")), [sign_up("ann"), sign_up("bo")])
    paths = players.map(player => start_game(player, season))
    replies = simulate(() => tasks.map_index(2, at => play_first_day(players[at], paths[at])))

    for at, player in players {
      if replies[at].end is :status(201) {
        expect player.get("{paths[at]}/shifts/1").body == replies[at].body
      }

      retry = play_first_day(player, paths[at])
      game = player.get(paths[at])
      expect retry.status() == 201 and game.int_at("days_played") == 1
      expect game.json_at("earnings") == retry.json_at("earned")
    }
  })
}

// The tests below find each route by themselves, and copy the requests that are sent here.
fn set_up_player(name: Str) -> Customer {
  (player, spare, meg) = (sign_up(name), log_in(name), log_in("meg"))
  season = add_season(meg)
  game = start_game(player, season)
  _ = player.post("{game}/shifts/1", storing_body)
  finished = start_game(player, season)
  for number in 1..=3 { _ = player.post("{finished}/shifts/{number}", storing_body) }
  _ = player.get("{finished}/debrief")
  _ = meg.put("/buyers/{meg.get("/buyers").text_at("items.0.id")}", json.encode(grocer))
  Customer {
    people: [player],
    staff: [meg],
    staff_only: [
      "/players/*",
      "/orchards/*",
      "/buyers/*",
      "POST /seasons",
      "DELETE /seasons/:id",
      "/seasons/:id/standings",
    ],
    refused: [(player, "POST DELETE /seasons/*")],
    leavers: [(spare, spare.new_request("POST", "/logout", ""))],
  }
}

test "each route keeps players apart, and out of the manager's work" {
  set_time_limit(5m)
  access_test.run(with_server, set_up_player, [
    :shared("GET /seasons"),
    :shared("GET /seasons/:id"),
    :shared_input("POST /games", "season"),
  ])
}

test "no sequence of requests breaks a rule" (seed: request_search.Seed) {
  set_time_limit(5m)
  request_search.run(with_server, seed, set_up_player)
}

// This tries each word of the scene in each input of each route, so keep the scene short.
test "another player can't tell that Ann has started a game" {
  set_time_limit(5m)
  two_worlds.run(with_server, worlds => {
    (ann, bo) = (sign_up("ann"), sign_up("bo"))
    request = game_request(ann, add_season(log_in("meg")))
    _ = worlds.secretly(owner: ann, outsiders: [bo, anonymous()], () => request.send())
  })
}

// Day 1 has two oranges. Day 2 has 200, of which a sample shows one. A carton holds one.
fn sparse_season(seed: Int, orchard: Orchard) -> Season {
  buyer = Buyer { ..grocer, carton: CartonSpec { ..grocer.carton, count: 1, max_off_size: 0 } }
  order = Order { buyer, cartons: 8, first_day: 1, last_day: 2, bonus: 0 }
  days = [2, 200].map(oranges => Picking { orchard, oranges })
  Season { ..season_of(days, [order]), seed, sample_size: 1 }
}

test "another player can't tell that Ann has played a shift, even by playing the same one" {
  set_time_limit(5m)
  two_worlds.run(with_server, worlds => {
    orchard = Orchard { ..river_block, fancy_percent: 100, choice_percent: 0 }
    season = add_season(log_in("meg"), sparse_season(7, orchard))
    (ann, bo) = (sign_up("ann"), sign_up("bo"))
    (anns_game, bos_game) = (start_game(ann, season), start_game(bo, season))

    // This ships a carton and stores an orange, in case players were to share orders or the
    // storage.
    plan = json.encode(plan_of([pack(2, 1, packers: 10), store_at(3, :fancy)]))
    played = worlds.secretly(
      owner: ann,
      outsiders: [bo, anonymous()],
      () => ann.post("{anns_game}/shifts/1", plan),
    )
    expect played.int_at("oranges.packed") == 1 and played.int_at("oranges.stored") == 1
    expect bo.post("{bos_game}/shifts/1", plan).body == played.body
  })
}

test "a player can't tell two seeds or two orchards apart, until they see different fruit" {
  set_time_limit(5m)

  // Every figure differs. The seed was found by a search, so that the three oranges that Ann sees
  // are the same.
  other_seed = 123_365
  other_block = Orchard {
    name: river_block.name,
    mean_mm: 78,
    spread_mm: 5,
    drift_mm: 3,
    fancy_percent: 55,
    choice_percent: 25,
  }

  // Playing day 2 is meant to show its fruit, so Ann's plays are all in the scene.
  two_worlds.run(
    with_server,
    worlds => {
      (meg, ann) = (log_in("meg"), sign_up("ann"))
      season = worlds.secretly_either(
        owner: meg,
        outsiders: [ann, anonymous()],
        () => post_season(meg, prepare_season(meg, sparse_season(7, river_block))),
        () => post_season(meg, prepare_season(meg, sparse_season(other_seed, other_block))),
      )

      game = start_game(ann, season.text_at("id"))
      expect ann.post("{game}/shifts/2", packing_body).status() == 409
      expect ann.post("{game}/shifts/1", storing_body).status() == 201
      for (good, bad, _) in plan_mistakes {
        expect ann.post("{game}/shifts/2", packing_body.replace(good, bad)).status() == 400
      }
    },
    except: ["POST /games/:id/shifts/:day"],
  )
}
