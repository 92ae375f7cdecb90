// These tests run the real server on a simulated network, disk and clock.
import json
import tasks
import server/access_test { Customer }
import server/request_search
import server/scenarios { Reply, TestClient, anonymous, day, kill, start, wait }
import server/two_worlds
import ./fixtures { grocer, pack, picking, plan_of, river_block, short_season, store_at }
import ./fruit { Grade, Orchard }
import ./market { Buyer, CartonSpec, Money, Order }
import ./plan { Equipment, Plan }
import ./sample_games { order_for, season_of, two_days }
import ./scenes {
  account_path, add_season, game_request, id_of, idle_body, listed, log_in, packing_body,
  plan_mistakes, post_season, prepare_season, sign_up, start_game, storing_body, try_login,
}
import ./season { Picking, Season }

with scenarios

pub fn with_server(scene: fn()) {
  scenarios.run(main, settings: ["MANAGER_NAME=meg", "MANAGER_PASSWORD=meg password"], scene)
}

pub fn restart_with_manager(name: Str) {
  start(["MANAGER_NAME={name}", "MANAGER_PASSWORD={name} password"])
}

test "every player gets the same sample, however often they look" {
  with_server(() => {
    (season, ann, bo) = (add_season(log_in("meg")), sign_up("ann"), sign_up("bo"))
    game = start_game(ann, season)
    first = ann.get(game)
    expect first.int_at("today.day") == 1 and first.text_at("orders.1.status") == "upcoming"
    expect ["fancy", "choice", "cull"].sum(grade => first.int_at("today.sample.{grade}_mm.size"))
      == 30
    expect ann.get(game).json_at("today") == first.json_at("today")
    expect bo.get(start_game(bo, season)).json_at("today") == first.json_at("today")
  })
}

test "a sample shows each orange under its own grade" {
  with_server(() => {
    ann = sign_up("ann")
    shown = ann.get(start_game(ann, add_season(log_in("meg"))))
    sampled = river_block.pick(seed: 7, day: 1, size: 30)
    for grade in Grade.all {
      sizes = sampled.filter(orange => orange.grade == grade).map(orange => Int(orange.mm))
      expect shown.json_at("today.sample.{grade.name}_mm") == json.encode(sizes.sorted())
    }
  })
}

test "a manager can look at a game, but only its player can delete it" {
  with_server(() => {
    (meg, ann, bo) = (log_in("meg"), sign_up("ann"), sign_up("bo"))
    game = start_game(ann, add_season(meg))
    expect meg.get(game).text_at("player") == "ann" and bo.get(game).status() == 404
    expect ann.get("/games").int_at("items.size") == 1
      and bo.get("/games").int_at("items.size") == 0
    expect meg.delete(game).status() == 404 and bo.delete(game).status() == 404
    expect ann.delete(game).status() == 204 and ann.get(game).status() == 404
  })
}

test "a player plays a season through, and a crash loses nothing" {
  with_server(() => {
    ann = sign_up("ann")
    game = start_game(ann, add_season(log_in("meg")))
    first = ann.post("{game}/shifts/1", storing_body)
    stored = first.int_at("oranges.stored")
    expect first.status() == 201 and stored > 0

    kill()
    start([])
    expect ann.get("{game}/shifts/1").body == first.body
    expect ann.get(game).int_at("storage.size") == stored
    expect ann.get("{game}/shifts/2/oranges").status() == 404

    second = ann.post("{game}/shifts/2", packing_body)
    expect second.text_at("orders.0.status") == "filled"
    expect second.json_at("earned_from.cartons") == "36.00"
      and second.json_at("earned_from.bonuses") == "10.00"
    oranges = ann.get("{game}/shifts/2/oranges")
    expect oranges.int_at("cartons.size") == 8 and oranges.int_at("cartons.7.oranges.size") == 10
    expect oranges.int_at("storage.size") == 0 and oranges.int_at("juice.size") == stored + 200 - 80

    expect ann.post("{game}/shifts/3", storing_body).status() == 201
    expect ann.get(game).json_at("today") == "null"
    expect ann.get(game).text_at("orders.1.status") == "missed"
    expect ann.post("{game}/shifts/4", storing_body).text_at("error") == "season_over"
  })
}

fn money_at(reply: Reply, path: Str) -> Money {
  Money.read(reply.json_at(path)) else panic("that isn't an amount")
}

// The proofs stop at what's saved. This checks the same of what's sent.
test "a game shows the sum of its reports, and the same plans give each player the same game" {
  early_plans = [each(packing_body, storing_body), each(packing_body, storing_body)]
  last_plan = json.encode(plan_of([pack(2, 2, packers: 10)]))
  plans: List<Text> = [early_plans[0], early_plans[1], last_plan]
  with_server(() => {
    (meg, players) = (log_in("meg"), [sign_up("ann"), sign_up("bo")])
    season = add_season(meg)
    paths = players.map(player => start_game(player, season))
    var reports = List<Reply>()
    for plan in plans {
      shift = "shifts/{reports.size + 1}"
      replies = tasks.map_index(2, at => players[at].post("{paths[at]}/{shift}", plan))
      oranges = paths.map(path => meg.get("{path}/{shift}/oranges"))
      expect replies[0].body == replies[1].body and oranges[0].body == oranges[1].body

      reports.push(replies[0])
      earned = reports.sum(report => money_at(report, "earned"))
      for at, player in players {
        shown = player.get(paths[at])
        expect money_at(shown, "earnings") == earned
        expect money_at(meg.get("/seasons/{season}/standings"), "items.{at}.earnings") == earned
        expect shown.json_at("storage") == oranges[at].json_at("storage")
        for order in 0..2 {
          expect shown.int_at("orders.{order}.shipped")
            == reports.sum(report => report.int_at("orders.{order}.shipped_today"))
        }
      }
    }
  })
}

test "a bad plan or the wrong day is refused, and the game is as it was" {
  with_server(() => {
    ann = sign_up("ann")
    game = start_game(ann, add_season(log_in("meg")))
    before = ann.get(game).body
    for (good, bad, field) in plan_mistakes {
      reply = ann.post("{game}/shifts/1", packing_body.replace(good, bad))
      expect reply.status() == 400 and reply.text_at("field") == field
    }

    expect ann.post("{game}/shifts/2", packing_body).text_at("error") == "wrong_day"
    expect ann.get(game).body == before
  })
}

test "a player is told that the longest season is over" {
  with_server(() => {
    (meg, ann) = (log_in("meg"), sign_up("ann"))
    longest = Season { ..short_season, days: List.filled(30, short_season.days[0]) }
    game = start_game(ann, add_season(meg, longest))
    for number in 1..=30 {
      expect ann.post("{game}/shifts/{number}", storing_body).status() == 201
    }

    reply = ann.post("{game}/shifts/31", storing_body)
    expect reply.status() == 409 and reply.text_at("error") == "season_over"
  })
}

test "any day but the next gets 409, and the reason" (asked: Int) {
  with_server(() => {
    ann = sign_up("ann")
    game = start_game(ann, add_season(log_in("meg")))
    for today in 1..=3 {
      if asked != today {
        wrong = ann.post("{game}/shifts/{asked}", storing_body)
        expect wrong.status() == 409 and wrong.text_at("message") == "the next shift is day {today}"
      }

      expect ann.post("{game}/shifts/{today}", storing_body).status() == 201
    }

    late = ann.post("{game}/shifts/{asked}", storing_body)
    expect late.status() == 409 and late.text_at("error") == "season_over"
  })
}

test "a manager can look at a shift but not play one, and another player can do neither" {
  with_server(() => {
    (meg, ann, bo) = (log_in("meg"), sign_up("ann"), sign_up("bo"))
    shift = "{start_game(ann, add_season(meg))}/shifts/1"
    expect meg.post(shift, packing_body).status() == 404
      and bo.post(shift, packing_body).status() == 404
    expect ann.post(shift, packing_body).status() == 201
    for path in [shift, "{shift}/oranges"] {
      expect meg.get(path).status() == 200 and bo.get(path).status() == 404
    }
  })
}

test "a debrief is for the player and the managers, from the last day until the game is deleted" {
  with_server(() => {
    (meg, ann, bob) = (log_in("meg"), sign_up("ann"), sign_up("bob"))
    game = start_game(ann, add_season(meg, two_days))
    path = "{game}/debrief"
    for number in 1..=2 {
      for early in [ann.get(path), meg.get(path)] {
        expect early.status() == 409 and early.text_at("error") == "season_not_over"
      }

      expect bob.get(path).status() == 404
      expect ann.post("{game}/shifts/{number}", idle_body).int_at("juice.lost") == 50
    }

    view = ann.get(game).body
    debrief = ann.get(path)
    expect debrief.status() == 200 and meg.get(path).body == debrief.body
    expect debrief.json_at("earnings") == "4.00" and debrief.json_at("forgone") == "70.00"
    expect debrief.json_at("earned_from") == `{"cartons":0.00,"bonuses":0.00,"juice":4.00}`
    expect debrief.json_at("oranges")
      == `{"picked":200,"packed":0,"cull":0,"lost":50,"surplus":150}`
    expect debrief.int_at("losses.size") == 1 and debrief.int_at("losses.0.lost") == 50
    expect debrief.text_at("losses.0.cause") == "no_outlet"
    expect debrief.text_at("losses.0.advice").contains("give every open order an outlet")
    expect debrief.json_at("missed")
      == `[{"order":1,"buyer":"Grocer","short":5,"forgone":70.00,"fruit":[`
        + `{"day":1,"cause":"no_outlet","oranges":100},{"day":2,"cause":"no_outlet","oranges":100}`
        + `],"within_reach":70.00}]`

    kill()
    start([])
    expect ann.get(path).body == debrief.body and meg.get(path).body == debrief.body
    expect bob.get(path).status() == 404 and anonymous().get(path).status() == 401
    expect ann.get(game).body == view
    expect ann.delete(game).status() == 204 and ann.get(path).status() == 404
  })
}

test "a combined carton fills an order, earns its bonus and counts in the debrief" {
  // The two outlets take the oranges in turn, so each is left with a part carton of 8.
  equipment = Equipment { table_size: 1, packing_ticks: 2 }
  season = season_of([picking(36)], [order_for(3, bonus: 20)], equipment)
  two_outlets = json.encode(Plan { boundaries_mm: [], outlets: [pack(1, 1), pack(1, 1)] })
  with_server(() => {
    ann = sign_up("ann")
    game = start_game(ann, add_season(log_in("meg"), season))
    report = ann.post("{game}/shifts/1", two_outlets)
    expect report.text_at("orders.0.status") == "filled" and report.json_at("earned") == "50.12"
    expect report.text_at("losses.0.cause") == "part_carton"
    expect report.json_at("juice") == `{"cull":0,"surplus":6,"lost":0}`

    oranges = ann.get("{game}/shifts/1/oranges")
    expect oranges.int_at("cartons.size") == 3
    expect List.filled_by(3, at => oranges.int_at("cartons.{at}.outlet")) == [1, 2, 1]
    expect List.filled_by(10, at => oranges.int_at("cartons.2.oranges.{at}.number"))
      == [21, 23, 25, 27, 29, 31, 33, 35, 22, 24]

    debrief = ann.get("{game}/debrief")
    expect debrief.int_at("oranges.packed") == 30 and debrief.json_at("forgone") == "0.00"
    expect debrief.json_at("missed") == "[]"
  })
}

test "the manager sees who has earned most, but not a player who has left" {
  with_server(() => {
    meg = log_in("meg")
    season = add_season(meg)
    for (name, packers) in [("ann", 1), ("bo", 10), ("cy", 2)] {
      player = sign_up(name)
      plan = json.encode(plan_of([pack(2, 1, packers)]))
      _ = player.post("{start_game(player, season)}/shifts/1", plan)
    }

    standings = "/seasons/{season}/standings"
    first = meg.get("{standings}?limit=2")
    expect first.int_at("items.size") == 2
    expect meg.get("{standings}?from={first.text_at("next")}").text_at("items.0.player") == "ann"

    expect log_in("ann").delete("/me").status() == 204
    wait(1m)
    expect meg.get(standings).json_at("items") == first.json_at("items")
  })
}

test "all of a player's games go when they leave, even if the power fails meanwhile" {
  with_server(() => {
    (meg, ann, bo) = (log_in("meg"), sign_up("ann"), sign_up("bo"))
    season = add_season(meg)
    for player in [ann, ann, bo, ann] {
      expect player.post("{start_game(player, season)}/shifts/1", storing_body).status() == 201
    }

    expect ann.delete("/me").status() == 204
    scenarios.power_loss()
    start([])
    wait(1m)
    standings = meg.get("/seasons/{season}/standings")
    expect standings.int_at("items.size") == 1 and standings.text_at("items.0.player") == "bo"
  })
}

test "an old session needs the password to delete the account" {
  with_server(() => {
    ann = sign_up("ann")
    wait(day)
    expect ann.delete("/me").status() == 403
    expect ann.call("DELETE", "/me", `{"password":"ann password"}`).status() == 204
  })
}

test "the only manager can't leave, and loses nothing by asking" {
  with_server(() => {
    meg = log_in("meg")
    shift = "{start_game(meg, add_season(meg))}/shifts/1"
    report = meg.post(shift, packing_body)

    refusal = meg.delete("/me")
    expect refusal.status() == 409 and refusal.text_at("error") == "last_manager"
    expect refusal.text_at("message").contains("add another manager first")

    wait(1m)
    expect meg.get("/me").json_at("is_manager") == "true" and meg.get(shift).body == report.body
    impostor = anonymous().post("/join", "name=meg&password=another+password", :form)
    expect impostor.status() == 409 and impostor.text_at("error") == "taken"

    _ = sign_up("ann")
    expect meg.delete("/me").status() == 409
  })
}

test "a manager may leave while another remains, and a restart doesn't bring her back" {
  with_server(() => {
    meg = log_in("meg")
    season = add_season(meg)
    restart_with_manager("max")
    expect meg.delete("/me").status() == 204
    expect log_in("max").delete("/me").text_at("error") == "last_manager"

    restart_with_manager("meg")
    wait(1m)
    expect try_login("meg").status() == 401
    expect log_in("max").get("/seasons").text_at("items.0.id") == season
  })
}

test "a restart under a player's name adds no manager, even once that player has left" {
  with_server(() => {
    player = sign_up("max")
    restart_with_manager("max")
    expect player.get("/me").json_at("is_manager") == "false"
    expect player.delete("/me").status() == 204
    restart_with_manager("max")
    expect try_login("max").status() == 401
  })
}

test "when the last two managers ask to leave at once, exactly one goes" {
  with_server(() => {
    restart_with_manager("max")
    managers = [log_in("meg"), log_in("max")]
    statuses =
      simulate(only: [], () => tasks.map_index(2, at => managers[at].delete("/me").status()))
    expect statuses.sorted() == [204, 409]
    for at, manager in managers {
      expect manager.get("/me").status() == if statuses[at] == 204 { 401 } else { 200 }
    }
  })
}

test "a manager lists every account, a page at a time" {
  with_server(() => {
    (meg, ann, bob) = (log_in("meg"), sign_up("ann"), sign_up("bob"))
    items = [(meg, true), (ann, false), (bob, false)].map(((player, is_manager)) => {
      json.object()
        .put("id", id_of(player))
        .put("name", player.name)
        .put("is_manager", is_manager)
        .finish()
    })

    first = meg.get("/players?limit=2")
    expect first.json_at("items") == "[{items[0]},{items[1]}]"
    second = meg.get("/players?limit=2&from={first.text_at("next")}")
    expect second.json_at("items") == "[{items[2]}]" and second.json_at("next") == "null"
    expect meg.get("/players?limit=3").json_at("next") == "null"
    expect ann.get("/players").status() == 403 and anonymous().get("/players").status() == 401
  })
}

test "the next page of accounts misses nobody, whoever has left since the last" {
  (leaver, rest) = each(("ann", "bob cy"), ("bob", "cy"), ("cy", "bob"))
  with_server(() => {
    for name in ["ann", "bob", "cy"] { _ = sign_up(name) }
    meg = log_in("meg")
    next = meg.get("/players?limit=2").text_at("next")
    expect log_in(leaver).delete("/me").status() == 204
    expect listed(meg.get("/players?from={next}"), "name").join(" ") == rest
  })
}

test "a removed player is shut out at once, and their games go, but nobody else's" {
  with_server(() => {
    (meg, ann, bob) = (log_in("meg"), sign_up("ann"), sign_up("bob"))
    (season, anns_account, spare) = (add_season(meg), account_path(ann), log_in("ann"))
    anns_games = List.filled_by(2, _ => start_game(ann, season))
    for game in anns_games {
      expect ann.post("{game}/shifts/1", packing_body).status() == 201
    }

    bobs_game = start_game(bob, season)
    (report, view) = (bob.post("{bobs_game}/shifts/1", packing_body), bob.get(bobs_game))

    expect meg.delete(anns_account).status() == 204
    expect ann.get("/me").status() == 401 and spare.get("/me").status() == 401
    expect try_login("ann").status() == 401

    wait(5s)
    for game in anns_games {
      for path in [game, "{game}/shifts/1", "{game}/shifts/1/oranges"] {
        expect meg.get(path).status() == 404
      }
    }

    expect listed(meg.get("/seasons/{season}/standings"), "id") == [view.text_at("id")]
    expect bob.get(bobs_game).body == view.body
    expect bob.get("{bobs_game}/shifts/1").body == report.body
    expect listed(meg.get("/players"), "name") == ["meg", "bob"]
    expect meg.delete(anns_account).status() == 404
  })
}

test "removing a player frees the season of their abandoned game, despite a crash" {
  with_server(() => {
    (meg, ann) = (log_in("meg"), sign_up("ann"))
    season = add_season(meg)
    game = start_game(ann, season)
    expect meg.delete("/seasons/{season}").status() == 409 and meg.delete(game).status() == 404

    expect meg.delete(account_path(ann)).status() == 204
    kill()
    start([])
    wait(5s)
    expect meg.delete("/seasons/{season}").status() == 204
  })
}

test "whoever takes a removed player's name gets none of their games, and loses none" {
  with_server(() => {
    (meg, ann) = (log_in("meg"), sign_up("ann"))
    (season, old_account) = (add_season(meg), account_path(ann))
    standings = "/seasons/{season}/standings"
    old_games = List.filled_by(50, _ => start_game(ann, season))

    expect meg.delete(old_account).status() == 204
    newcomer = sign_up("ann")
    new_id = newcomer.get(start_game(newcomer, season)).text_at("id")
    expect meg.get(standings).int_at("items.size") > 1  // The old games haven't all gone yet.
    expect account_path(newcomer) != old_account
    for game in old_games { expect newcomer.get(game).status() == 404 }

    wait(5s)
    expect listed(meg.get(standings), "id") == [new_id]
    expect listed(newcomer.get("/games"), "id") == [new_id]
  })
}

test "only a manager removes an account by its id, and never a manager's" {
  with_server(() => {
    (meg, ann, bob) = (log_in("meg"), sign_up("ann"), sign_up("bob"))
    expect meg.delete(account_path(meg)).status() == 403

    restart_with_manager("max")
    managers = [meg, log_in("max")]
    for manager in managers { expect meg.delete(account_path(manager)).status() == 403 }
    for player in [meg, ann, bob] {
      path = account_path(player)
      expect ann.delete(path).status() == 403 and anonymous().delete(path).status() == 401
    }

    expect meg.delete("/players/nobody").status() == 404
    expect ann.delete("/players/nobody").status() == 403
    for name in ["meg", "max", "ann", "bob"] { expect try_login(name).status() == 200 }
  })
}

test "a player who is removed while playing leaves no game behind" {
  with_server(() => {
    (meg, ann) = (log_in("meg"), sign_up("ann"))
    season = add_season(meg)
    calls = [
      meg.new_request("DELETE", account_path(ann), ""),
      game_request(ann, season),
      ann.new_request("POST", "{start_game(ann, season)}/shifts/1", storing_body),
    ]

    statuses = simulate(only: [], () => tasks.map_index(3, at => calls[at].send().status()))
    expect statuses is [204, 201 | 401, 201 | 401]
    wait(5s)
    expect meg.delete("/seasons/{season}").status() == 204
  })
}

test "whatever fails, a removal takes a player and all of their games, or changes nothing" {
  with_server(() => {
    (meg, ann, bob) = (log_in("meg"), sign_up("ann"), sign_up("bob"))
    (season, anns_account) = (add_season(meg), account_path(ann))
    for player in [ann, bob, ann] {
      expect player.post("{start_game(player, season)}/shifts/1", storing_body).status() == 201
    }

    reply = simulate(() => {
      removal = meg.delete(anns_account)
      wait(5s)
      removal
    })

    wait(1m)
    names = listed(meg.get("/players"), "name")
    entrants = listed(meg.get("/seasons/{season}/standings"), "player").sorted()
    if reply.end is :status(204) or not names.has("ann") {
      expect names == ["meg", "bob"] and entrants == ["bob"]
    } else {
      expect names == ["meg", "ann", "bob"] and entrants == ["ann", "ann", "bob"]
    }
  })
}

type Person = meg | max | ann

type AccountStep =
  | join(Person)
  | restart_with(Person)
  | start_game(Person)
  | leave(Person)
  | remove(by: Person, whom: Person)

type AccountSteps = List<AccountStep> where it.size <= 20
data ModelAccount { client: TestClient, path: Text, is_manager: Bool, games: List<Text> = [] }

fn ModelAccount.new(take client: TestClient, is_manager: Bool) -> ModelAccount {
  ModelAccount { path: account_path(client), client, is_manager }
}

test "however people come and go, a manager remains, and just the right accounts and games" (
  steps: AccountSteps,
) {
  with_server(() => {
    season = add_season(log_in("meg"))
    var model = Map<Person, ModelAccount>(), used_names = Set.of([Person.meg])
    model[:meg] = ModelAccount(log_in("meg"), is_manager: true)
    for step in steps {
      match step {
        :join(person) => if not model.has(person) {
          model[person] = ModelAccount(sign_up(person.name), is_manager: false)
        }
        :restart_with(person) => {
          restart_with_manager(person.name)
          if not model.has(person) and not used_names.has(person) {
            model[person] = ModelAccount(log_in(person.name), is_manager: true)
          }

          used_names.add(person)
        }
        :start_game(person) => if edit model.get(person) is some(player) {
          player.games.push(start_game(player.client, season))
        }
        :leave(person) => {
          leaver = model.get(person) else continue
          may = model.any((other, account) => other != person and account.is_manager)
          expect leaver.client.delete("/me").status() == if may { 204 } else { 409 }
          if may { _ = model.swap_remove(person) }
        }
        :remove(by, whom) => {
          (some(caller), some(target)) = (model.get(by), model.get(whom)) else continue
          may = caller.is_manager and not target.is_manager
          expect caller.client.delete(target.path).status() == if may { 204 } else { 403 }
          if may { _ = model.swap_remove(whom) }
        }
      }
    }

    wait(5s)
    remaining = model.values()
    manager = remaining.first_where(account => account.is_manager) else panic("no manager is left")
    account_ids = listed(manager.client.get("/players"), "id")
    game_ids = listed(manager.client.get("/seasons/{season}/standings"), "id")
    expect account_ids.map(id => "/players/{id}").sorted()
      == remaining.map(account => account.path).sorted()
    expect game_ids.map(id => "/games/{id}").sorted()
      == remaining.flat_map(account => account.games).sorted()
  })
}

test "when two plans race for one day, only one is played" {
  with_server(() => {
    ann = sign_up("ann")
    game = start_game(ann, add_season(log_in("meg")))
    plans = [packing_body, storing_body]
    replies =
      simulate(only: [], () => tasks.map_index(2, at => ann.post("{game}/shifts/1", plans[at])))
    by_status = replies.sorted_by(reply => reply.status())
    expect by_status.map(reply => reply.status()) == [201, 409]
    expect ann.get("{game}/shifts/1").body == by_status[0].body
    expect ann.get(game).json_at("earnings") == by_status[0].json_at("earned")
  })
}

test "a debrief that races the last shift or a deletion shows all of the game or none" {
  with_server(() => {
    (meg, ann) = (log_in("meg"), sign_up("ann"))
    game = start_game(ann, add_season(meg, two_days))
    expect ann.post("{game}/shifts/1", idle_body).status() == 201
    look = meg.new_request("GET", "{game}/debrief", "")
    finishing = [look, ann.new_request("POST", "{game}/shifts/2", idle_body)]
    deleting = [look, ann.new_request("DELETE", game, "")]

    simulate(only: [], () => {
      early = tasks.map_index(2, at => finishing[at].send())[0]
      whole = look.send()
      late = tasks.map_index(2, at => deleting[at].send())[0]
      expect whole.int_at("oranges.surplus") == 150
      expect early.body == whole.body or early.text_at("error") == "season_not_over"
      expect late.body == whole.body or late.status() == 404
    })
  })
}

test "a game can't start in a season that's being deleted" {
  with_server(() => {
    (meg, ann) = (log_in("meg"), sign_up("ann"))
    season = add_season(meg)
    calls = [game_request(ann, season), meg.new_request("DELETE", "/seasons/{season}", "")]
    statuses = simulate(only: [], () => tasks.map_index(2, at => calls[at].send().status()))
    expect statuses == [201, 409] or statuses == [400, 204]
  })
}

fn play_first_day(player: TestClient, game: Str) -> Reply {
  player.with_header("idempotency-key", "day-1").post("{game}/shifts/1", packing_body)
}

test "whatever fails, an acknowledged shift is kept and a retry doesn't pay twice" {
  with_server(() => {
    (season, players) = (add_season(log_in("meg")), [sign_up("ann"), sign_up("bo")])
    paths = players.map(player => start_game(player, season))
    replies = simulate(() => tasks.map_index(2, at => play_first_day(players[at], paths[at])))

    for at, player in players {
      if replies[at].end is :status(201) {
        expect player.get("{paths[at]}/shifts/1").body == replies[at].body
      }

      retry = play_first_day(player, paths[at])
      game = player.get(paths[at])
      expect retry.status() == 201 and game.int_at("days_played") == 1
      expect game.json_at("earnings") == retry.json_at("earned")
    }
  })
}

// The tests below find each route by themselves, and copy the requests that are sent here.
fn set_up_player(name: Str) -> Customer {
  (player, spare, meg) = (sign_up(name), log_in(name), log_in("meg"))
  season = add_season(meg)
  game = start_game(player, season)
  _ = player.post("{game}/shifts/1", storing_body)
  finished = start_game(player, season)
  for number in 1..=3 { _ = player.post("{finished}/shifts/{number}", storing_body) }
  _ = player.get("{finished}/debrief")
  _ = meg.put("/buyers/{meg.get("/buyers").text_at("items.0.id")}", json.encode(grocer))
  Customer {
    people: [player],
    staff: [meg],
    staff_only: [
      "/players/*",
      "/orchards/*",
      "/buyers/*",
      "POST /seasons",
      "DELETE /seasons/:id",
      "/seasons/:id/standings",
    ],
    refused: [(player, "POST DELETE /seasons/*")],
    leavers: [(spare, spare.new_request("POST", "/logout", ""))],
  }
}

test "each route keeps players apart, and out of the manager's work" {
  set_time_limit(5m)
  access_test.run(with_server, set_up_player, [
    :shared("GET /seasons"),
    :shared("GET /seasons/:id"),
    :shared_input("POST /games", "season"),
  ])
}

test "no sequence of requests breaks a rule" (seed: request_search.Seed) {
  set_time_limit(5m)
  request_search.run(with_server, seed, set_up_player)
}

// This tries each word of the scene in each input of each route, so keep the scene short.
test "another player can't tell that Ann has started a game" {
  set_time_limit(5m)
  two_worlds.run(with_server, worlds => {
    (ann, bo) = (sign_up("ann"), sign_up("bo"))
    request = game_request(ann, add_season(log_in("meg")))
    _ = worlds.secretly(owner: ann, outsiders: [bo, anonymous()], () => request.send())
  })
}

// Day 1 has two oranges. Day 2 has 200, of which a sample shows one. A carton holds one.
fn sparse_season(seed: Int, orchard: Orchard) -> Season {
  buyer = Buyer { ..grocer, carton: CartonSpec { ..grocer.carton, count: 1, max_off_size: 0 } }
  order = Order { buyer, cartons: 8, first_day: 1, last_day: 2, bonus: 0 }
  days = [2, 200].map(oranges => Picking { orchard, oranges })
  Season { ..season_of(days, [order]), seed, sample_size: 1 }
}

test "another player can't tell that Ann has played a shift, even by playing the same one" {
  set_time_limit(5m)
  two_worlds.run(with_server, worlds => {
    orchard = Orchard { ..river_block, fancy_percent: 100, choice_percent: 0 }
    season = add_season(log_in("meg"), sparse_season(7, orchard))
    (ann, bo) = (sign_up("ann"), sign_up("bo"))
    (anns_game, bos_game) = (start_game(ann, season), start_game(bo, season))

    // This ships a carton and stores an orange, in case players were to share orders or the
    // storage.
    plan = json.encode(plan_of([pack(2, 1, packers: 10), store_at(3, :fancy)]))
    played = worlds.secretly(
      owner: ann,
      outsiders: [bo, anonymous()],
      () => ann.post("{anns_game}/shifts/1", plan),
    )
    expect played.int_at("oranges.packed") == 1 and played.int_at("oranges.stored") == 1
    expect bo.post("{bos_game}/shifts/1", plan).body == played.body
  })
}

test "a player can't tell two seeds or two orchards apart, until they see different fruit" {
  set_time_limit(5m)

  // Every figure differs. The seed was found by a search, so that the three oranges that Ann sees
  // are the same.
  other_seed = 123_365
  other_block = Orchard {
    name: river_block.name,
    mean_mm: 78,
    spread_mm: 5,
    drift_mm: 3,
    fancy_percent: 55,
    choice_percent: 25,
  }

  // Playing day 2 is meant to show its fruit, so Ann's plays are all in the scene.
  two_worlds.run(
    with_server,
    worlds => {
      (meg, ann) = (log_in("meg"), sign_up("ann"))
      season = worlds.secretly_either(
        owner: meg,
        outsiders: [ann, anonymous()],
        () => post_season(meg, prepare_season(meg, sparse_season(7, river_block))),
        () => post_season(meg, prepare_season(meg, sparse_season(other_seed, other_block))),
      )

      game = start_game(ann, season.text_at("id"))
      expect ann.post("{game}/shifts/2", packing_body).status() == 409
      expect ann.post("{game}/shifts/1", storing_body).status() == 201
      for (good, bad, _) in plan_mistakes {
        expect ann.post("{game}/shifts/2", packing_body.replace(good, bad)).status() == 400
      }
    },
    except: ["POST /games/:id/shifts/:day"],
  )
}
