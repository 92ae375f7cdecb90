// These tests run the real server on a simulated network, disk and clock.
import json
import tasks
import server/access_test { Customer }
import server/request_search
import server/scenarios { Reply, TestClient, anonymous, day, kill, start, wait }
import server/two_worlds
import ./fixtures { grocer, pack, plan_of, river_block, store_at }
import ./fruit { Orchard }
import ./market { Buyer, CartonSpec, Order }
import ./sample_games { season_of, two_days }
import ./scenes {
  account_path, add_season, game_request, id_of, idle_body, listed, log_in, packing_body,
  plan_mistakes, post_season, prepare_season, sign_up, start_game, storing_body, try_login,
}
import ./season { Picking, Season }

with scenarios

pub fn with_server(scene: fn()) {
  scenarios.run(main, settings: ["MANAGER_NAME=meg", "MANAGER_PASSWORD=meg password"], scene)
}

pub fn restart_with_manager(name: Str) {
  start(["MANAGER_NAME={name}", "MANAGER_PASSWORD={name} password"])
}

test "all of a player's games go when they leave, even if the power fails meanwhile" {
  with_server(() => {
    (meg, ann, bo) = (log_in("meg"), sign_up("ann"), sign_up("bo"))
    season = add_season(meg)
    for player in [ann, ann, bo, ann] {
      expect player.post("{start_game(player, season)}/shifts/1", storing_body).status() == 201
    }

    expect ann.delete("/me").status() == 204
    scenarios.power_loss()
    start([])
    wait(1m)
    standings = meg.get("/seasons/{season}/standings")
    expect standings.int_at("items.size") == 1 and standings.text_at("items.0.player") == "bo"
  })
}

test "an old session needs the password to delete the account" {
  with_server(() => {
    ann = sign_up("ann")
    wait(day)
    expect ann.delete("/me").status() == 403
    expect ann.call("DELETE", "/me", `{"password":"ann password"}`).status() == 204
  })
}

test "the only manager can't leave, and loses nothing by asking" {
  with_server(() => {
    meg = log_in("meg")
    shift = "{start_game(meg, add_season(meg))}/shifts/1"
    report = meg.post(shift, packing_body)

    refusal = meg.delete("/me")
    expect refusal.status() == 409 and refusal.text_at("error") == "last_manager"
    expect refusal.text_at("message").contains("add another manager first")

    wait(1m)
    expect meg.get("/me").json_at("is_manager") == "true" and meg.get(shift).body == report.body
    impostor = anonymous().post("/join", "name=meg&password=another+password", :form)
    expect impostor.status() == 409 and impostor.text_at("error") == "taken"

    _ = sign_up("ann")
    expect meg.delete("/me").status() == 409
  })
}

test "a manager may leave while another remains, and a restart doesn't bring her back" {
  with_server(() => {
    meg = log_in("meg")
    season = add_season(meg)
    restart_with_manager("max")
    expect meg.delete("/me").status() == 204
    expect log_in("max").delete("/me").text_at("error") == "last_manager"

    restart_with_manager("meg")
    wait(1m)
    expect try_login("meg").status() == 401
    expect log_in("max").get("/seasons").text_at("items.0.id") == season
  })
}

test "a restart under a player's name adds no manager, even once that player has left" {
  with_server(() => {
    player = sign_up("max")
    restart_with_manager("max")
    expect player.get("/me").json_at("is_manager") == "false"
    expect player.delete("/me").status() == 204
    restart_with_manager("max")
    expect try_login("max").status() == 401
  })
}

test "when the last two managers ask to leave at once, exactly one goes" {
  with_server(() => {
    restart_with_manager("max")
    managers = [log_in("meg"), log_in("max")]
    statuses =
      simulate(only: [], () => tasks.map_index(2, at => managers[at].delete("/me").status()))
    expect statuses.sorted() == [204, 409]
    for at, manager in managers {
      expect manager.get("/me").status() == if statuses[at] == 204 { 401 } else { 200 }
    }
  })
}

test "a manager lists every account, a page at a time" {
  with_server(() => {
    (meg, ann, bob) = (log_in("meg"), sign_up("ann"), sign_up("bob"))
    items = [(meg, true), (ann, false), (bob, false)].map(((player, is_manager)) => {
      json.object()
        .put("id", id_of(player))
        .put("name", player.name)
        .put("is_manager", is_manager)
        .finish()
    })

    first = meg.get("/players?limit=2")
    expect first.json_at("items") == "[{items[0]},{items[1]}]"
    second = meg.get("/players?limit=2&from={first.text_at("next")}")
    expect second.json_at("items") == "[{items[2]}]" and second.json_at("next") == "null"
    expect meg.get("/players?limit=3").json_at("next") == "null"
    expect ann.get("/players").status() == 403 and anonymous().get("/players").status() == 401
  })
}

test "the next page of accounts misses nobody, whoever has left since the last" {
  (leaver, rest) = each(("ann", "bob cy"), ("bob", "cy"), ("cy", "bob"))
  with_server(() => {
    for name in ["ann", "bob", "cy"] { _ = sign_up(name) }
    meg = log_in("meg")
    next = meg.get("/players?limit=2").text_at("next")
    expect log_in(leaver).delete("/me").status() == 204
    expect listed(meg.get("/players?from={next}"), "name").join(" ") == rest
  })
}

test "a removed player is shut out at once, and their games go, but nobody else's" {
  with_server(() => {
    (meg, ann, bob) = (log_in("meg"), sign_up("ann"), sign_up("bob"))
    (season, anns_account, spare) = (add_season(meg), account_path(ann), log_in("ann"))
    anns_games = List.filled_by(2, _ => start_game(ann, season))
    for game in anns_games {
      expect ann.post("{game}/shifts/1", packing_body).status() == 201
    }

    bobs_game = start_game(bob, season)
    (report, view) = (bob.post("{bobs_game}/shifts/1", packing_body), bob.get(bobs_game))

    expect meg.delete(anns_account).status() == 204
    expect ann.get("/me").status() == 401 and spare.get("/me").status() == 401
    expect try_login("ann").status() == 401

    wait(5s)
    for game in anns_games {
      for path in [game, "{game}/shifts/1", "{game}/shifts/1/oranges"] {
        expect meg.get(path).status() == 404
      }
    }

    expect listed(meg.get("/seasons/{season}/standings"), "id") == [view.text_at("id")]
    expect bob.get(bobs_game).body == view.body
    expect bob.get("{bobs_game}/shifts/1").body == report.body
    expect listed(meg.get("/players"), "name") == ["meg", "bob"]
    expect meg.delete(anns_account).status() == 404
  })
}

test "removing a player frees the season of their abandoned game, despite a crash" {
  with_server(() => {
    (meg, ann) = (log_in("meg"), sign_up("ann"))
    season = add_season(meg)
    game = start_game(ann, season)
    expect meg.delete("/seasons/{season}").status() == 409 and meg.delete(game).status() == 404

    expect meg.delete(account_path(ann)).status() == 204
    kill()
    start([])
    wait(5s)
    expect meg.delete("/seasons/{season}").status() == 204
  })
}

test "whoever takes a removed player's name gets none of their games, and loses none" {
  with_server(() => {
    (meg, ann) = (log_in("meg"), sign_up("ann"))
    (season, old_account) = (add_season(meg), account_path(ann))
    standings = "/seasons/{season}/standings"
    old_games = List.filled_by(50, _ => start_game(ann, season))

    expect meg.delete(old_account).status() == 204
    newcomer = sign_up("ann")
    new_id = newcomer.get(start_game(newcomer, season)).text_at("id")
    expect meg.get(standings).int_at("items.size") > 1  // The old games haven't all gone yet.
    expect account_path(newcomer) != old_account
    for game in old_games { expect newcomer.get(game).status() == 404 }

    wait(5s)
    expect listed(meg.get(standings), "id") == [new_id]
    expect listed(newcomer.get("/games"), "id") == [new_id]
  })
}

test "only a manager removes an account by its id, and never a manager's" {
  with_server(() => {
    (meg, ann, bob) = (log_in("meg"), sign_up("ann"), sign_up("bob"))
    expect meg.delete(account_path(meg)).status() == 403

    restart_with_manager("max")
    managers = [meg, log_in("max")]
    for manager in managers { expect meg.delete(account_path(manager)).status() == 403 }
    for player in [meg, ann, bob] {
      path = account_path(player)
      expect ann.delete(path).status() == 403 and anonymous().delete(path).status() == 401
    }

    expect meg.delete("/players/nobody").status() == 404
    expect ann.delete("/players/nobody").status() == 403
    for name in ["meg", "max", "ann", "bob"] { expect try_login(name).status() == 200 }
  })
}

test "a player who is removed while playing leaves no game behind" {
  with_server(() => {
    (meg, ann) = (log_in("meg"), sign_up("ann"))
    season = add_season(meg)
    calls = [
      meg.new_request("DELETE", account_path(ann), ""),
      game_request(ann, season),
      ann.new_request("POST", "{start_game(ann, season)}/shifts/1", storing_body),
    ]

    statuses = simulate(only: [], () => tasks.map_index(3, at => calls[at].send().status()))
    expect statuses is [204, 201 | 401, 201 | 401]
    wait(5s)
    expect meg.delete("/seasons/{season}").status() == 204
  })
}

test "whatever fails, a removal takes a player and all of their games, or changes nothing" {
  with_server(() => {
    (meg, ann, bob) = (log_in("meg"), sign_up("ann"), sign_up("bob"))
    (season, anns_account) = (add_season(meg), account_path(ann))
    for player in [ann, bob, ann] {
      expect player.post("{start_game(player, season)}/shifts/1", storing_body).status() == 201
    }

    reply = simulate(() => {
      removal = meg.delete(anns_account)
      wait(5s)
      removal
    })

    wait(1m)
    names = listed(meg.get("/players"), "name")
    entrants = listed(meg.get("/seasons/{season}/standings"), "player").sorted()
    if reply.end is :status(204) or not names.has("ann") {
      expect names == ["meg", "bob"] and entrants == ["bob"]
    } else {
      expect names == ["meg", "ann", "bob"] and entrants == ["ann", "ann", "bob"]
    }
  })
}

type Person = meg | max | ann

type AccountStep =
  | join(Person)
  | restart_with(Person)
  | start_game(Person)
  | leave(Person)
  | remove(by: Person, whom: Person)

type AccountSteps = List<AccountStep> where it.size <= 20
data ModelAccount { client: TestClient, path: Text, is_manager: Bool, games: List<Text> = [] }

fn ModelAccount.new(take client: TestClient, is_manager: Bool) -> ModelAccount {
  ModelAccount { path: account_path(client), client, is_manager }
}

test "however people come and go, a manager remains, and just the right accounts and games" (
  steps: AccountSteps,
) {
  with_server(() => {
    season = add_season(log_in("meg"))
    var model = Map<Person, ModelAccount>(), used_names = Set.of([Person.meg])
    model[:meg] = ModelAccount(log_in("meg"), is_manager: true)
    for step in steps {
      match step {
        :join(person) => if not model.has(person) {
          model[person] = ModelAccount(sign_up(person.name), is_manager: false)
        }
        :restart_with(person) => {
          restart_with_manager(person.name)
          if not model.has(person) and not used_names.has(person) {
            model[person] = ModelAccount(log_in(person.name), is_manager: true)
          }

          used_names.add(person)
        }
        :start_game(person) => if edit model.get(person) is some(player) {
          player.games.push(start_game(player.client, season))
        }
        :leave(person) => {
          leaver = model.get(person) else continue
          may = model.any((other, account) => other != person and account.is_manager)
          expect leaver.client.delete("/me").status() == if may { 204 } else { 409 }
          if may { _ = model.swap_remove(person) }
        }
        :remove(by, whom) => {
          (some(caller), some(target)) = (model.get(by), model.get(whom)) else continue
          may = caller.is_manager and not target.is_manager
          expect caller.client.delete(target.path).status() == if may { 204 } else { 403 }
          if may { _ = model.swap_remove(whom) }
        }
      }
    }

    wait(5s)
    remaining = model.values()
    manager = remaining.first_where(account => account.is_manager) else panic("no manager is left")
    account_ids = listed(manager.client.get("/players"), "id")
    game_ids = listed(manager.client.get("/seasons/{season}/standings"), "id")
    expect account_ids.map(id => "/players/{id}").sorted()
      == remaining.map(account => account.path).sorted()
    expect game_ids.map(id => "/games/{id}").sorted()
      == remaining.flat_map(account => account.games).sorted()
  })
}

test "when two plans race for one day, only one is played" {
  with_server(() => {
    ann = sign_up("ann")
    game = start_game(ann, add_season(log_in("meg")))
    plans = [packing_body, storing_body]
    replies =
      simulate(only: [], () => tasks.map_index(2, at => ann.post("{game}/shifts/1", plans[at])))
    by_status = replies.sorted_by(reply => reply.status())
    expect by_status.map(reply => reply.status()) == [201, 409]
    expect ann.get("{game}/shifts/1").body == by_status[0].body
    expect ann.get(game).json_at("earnings") == by_status[0].json_at("earned")
  })
}

test "a debrief that races the last shift or a deletion shows all of the game or none" {
  with_server(() => {
    (meg, ann) = (log_in("meg"), sign_up("ann"))
    game = start_game(ann, add_season(meg, two_days))
    expect ann.post("{game}/shifts/1", idle_body).status() == 201
    look = meg.new_request("GET", "{game}/debrief", "")
    finishing = [look, ann.new_request("POST", "{game}/shifts/2", idle_body)]
    deleting = [look, ann.new_request("DELETE", game, "")]

    simulate(only: [], () => {
      early = tasks.map_index(2, at => finishing[at].send())[0]
      whole = look.send()
      late = tasks.map_index(2, at => deleting[at].send())[0]
      expect whole.int_at("oranges.surplus") == 150
      expect early.body == whole.body or early.text_at("error") == "season_not_over"
      expect late.body == whole.body or late.status() == 404
    })
  })
}

test "a game can't start in a season that's being deleted" {
  with_server(() => {
    (meg, ann) = (log_in("meg"), sign_up("ann"))
    season = add_season(meg)
    calls = [game_request(ann, season), meg.new_request("DELETE", "/seasons/{season}", "")]
    statuses = simulate(only: [], () => tasks.map_index(2, at => calls[at].send().status()))
    expect statuses == [201, 409] or statuses == [400, 204]
  })
}

fn play_first_day(player: TestClient, game: Str) -> Reply {
  player.with_header("idempotency-key", "day-1").post("{game}/shifts/1", packing_body)
}

test "whatever fails, an acknowledged shift is kept and a retry doesn't pay twice" {
  with_server(() => {
    (season, players) = (add_season(log_in("meg")), [sign_up("ann"), sign_up("bo")])
    paths = players.map(player => start_game(player, season))
    replies = simulate(() => tasks.map_index(2, at => play_first_day(players[at], paths[at])))

    for at, player in players {
      if replies[at].end is :status(201) {
        expect player.get("{paths[at]}/shifts/1").body == replies[at].body
      }

      retry = play_first_day(player, paths[at])
      game = player.get(paths[at])
      expect retry.status() == 201 and game.int_at("days_played") == 1
      expect game.json_at("earnings") == retry.json_at("earned")
    }
  })
}

// The tests below find each route by themselves, and copy the requests that are sent here.
fn set_up_player(name: Str) -> Customer {
  (player, spare, meg) = (sign_up(name), log_in(name), log_in("meg"))
  season = add_season(meg)
  game = start_game(player, season)
  _ = player.post("{game}/shifts/1", storing_body)
  finished = start_game(player, season)
  for number in 1..=3 { _ = player.post("{finished}/shifts/{number}", storing_body) }
  _ = player.get("{finished}/debrief")
  _ = meg.put("/buyers/{meg.get("/buyers").text_at("items.0.id")}", json.encode(grocer))
  Customer {
    people: [player],
    staff: [meg],
    staff_only: [
      "/players/*",
      "/orchards/*",
      "/buyers/*",
      "POST /seasons",
      "DELETE /seasons/:id",
      "/seasons/:id/standings",
    ],
    refused: [(player, "POST DELETE /seasons/*")],
    leavers: [(spare, spare.new_request("POST", "/logout", ""))],
  }
}

test "each route keeps players apart, and out of the manager's work" {
  set_time_limit(5m)
  access_test.run(with_server, set_up_player, [
    :shared("GET /seasons"),
    :shared("GET /seasons/:id"),
    :shared_input("POST /games", "season"),
  ])
}

test "no sequence of requests breaks a rule" (seed: request_search.Seed) {
  set_time_limit(5m)
  request_search.run(with_server, seed, set_up_player)
}

// This tries each word of the scene in each input of each route, so keep the scene short.
test "another player can't tell that Ann has started a game" {
  set_time_limit(5m)
  two_worlds.run(with_server, worlds => {
    (ann, bo) = (sign_up("ann"), sign_up("bo"))
    request = game_request(ann, add_season(log_in("meg")))
    _ = worlds.secretly(owner: ann, outsiders: [bo, anonymous()], () => request.send())
  })
}

// Day 1 has two oranges. Day 2 has 200, of which a sample shows one. A carton holds one.
fn sparse_season(seed: Int, orchard: Orchard) -> Season {
  buyer = Buyer { ..grocer, carton: CartonSpec { ..grocer.carton, count: 1, max_off_size: 0 } }
  order = Order { buyer, cartons: 8, first_day: 1, last_day: 2, bonus: 0 }
  days = [2, 200].map(oranges => Picking { orchard, oranges })
  Season { ..season_of(days, [order]), seed, sample_size: 1 }
}

test "another player can't tell that Ann has played a shift, even by playing the same one" {
  set_time_limit(5m)
  two_worlds.run(with_server, worlds => {
    orchard = Orchard { ..river_block, fancy_percent: 100, choice_percent: 0 }
    season = add_season(log_in("meg"), sparse_season(7, orchard))
    (ann, bo) = (sign_up("ann"), sign_up("bo"))
    (anns_game, bos_game) = (start_game(ann, season), start_game(bo, season))

    // This ships a carton and stores an orange, in case players were to share orders or the
    // storage.
    plan = json.encode(plan_of([pack(2, 1, packers: 10), store_at(3, :fancy)]))
    played = worlds.secretly(
      owner: ann,
      outsiders: [bo, anonymous()],
      () => ann.post("{anns_game}/shifts/1", plan),
    )
    expect played.int_at("oranges.packed") == 1 and played.int_at("oranges.stored") == 1
    expect bo.post("{bos_game}/shifts/1", plan).body == played.body
  })
}

test "a player can't tell two seeds or two orchards apart, until they see different fruit" {
  set_time_limit(5m)

  // Every figure differs. The seed was found by a search, so that the three oranges that Ann sees
  // are the same.
  other_seed = 123_365
  other_block = Orchard {
    name: river_block.name,
    mean_mm: 78,
    spread_mm: 5,
    drift_mm: 3,
    fancy_percent: 55,
    choice_percent: 25,
  }

  // Playing day 2 is meant to show its fruit, so Ann's plays are all in the scene.
  two_worlds.run(
    with_server,
    worlds => {
      (meg, ann) = (log_in("meg"), sign_up("ann"))
      season = worlds.secretly_either(
        owner: meg,
        outsiders: [ann, anonymous()],
        () => post_season(meg, prepare_season(meg, sparse_season(7, river_block))),
        () => post_season(meg, prepare_season(meg, sparse_season(other_seed, other_block))),
      )

      game = start_game(ann, season.text_at("id"))
      expect ann.post("{game}/shifts/2", packing_body).status() == 409
      expect ann.post("{game}/shifts/1", storing_body).status() == 201
      for (good, bad, _) in plan_mistakes {
        expect ann.post("{game}/shifts/2", packing_body.replace(good, bad)).status() == 400
      }
    },
    except: ["POST /games/:id/shifts/:day"],
  )
}
