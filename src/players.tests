// Scenes of a manager listing and removing accounts, and a plain model of who may go.
import server/scenarios { TestClient, anonymous, kill, start, wait }
import ./main { restart_with_manager, with_server }
import ./scenes {
  account_path, add_season, id_of, listed, log_in, packing_body, sign_up, start_game, try_login,
}

with scenarios

test "a manager lists every account, a page at a time" {
  with_server(() => {
    (meg, ann, bob) = (log_in("meg"), sign_up("ann"), sign_up("bob"))
    items = [(meg, true), (ann, false), (bob, false)].map(((player, is_manager)) => {
      json.object()
        .put("id", id_of(player))
        .put("name", player.name)
        .put("is_manager", is_manager)
        .finish()
    })

    first = meg.get("/players?limit=2")
    expect first.json_at("items") == "[{items[0]},{items[1]}]"
    second = meg.get("/players?limit=2&from={first.text_at("next")}")
    expect second.json_at("items") == "[{items[2]}]" and second.json_at("next") == "null"
    expect meg.get("/players?limit=3").json_at("next") == "null"
    expect ann.get("/players").status() == 403 and anonymous().get("/players").status() == 401
  })
}

test "the next page of accounts misses nobody, whoever has left since the last" {
  (leaver, rest) = each(("ann", "bob cy"), ("bob", "cy"), ("cy", "bob"))
  with_server(() => {
    for name in ["ann", "bob", "cy"] { _ = sign_up(name) }
    meg = log_in("meg")
    next = meg.get("/players?limit=2").text_at("next")
    expect log_in(leaver).delete("/me").status() == 204
    expect listed(meg.get("/players?from={next}"), "name").join(" ") == rest
  })
}

test "a removed player is shut out at once, and their games go, but nobody else's" {
  with_server(() => {
    (meg, ann, bob) = (log_in("meg"), sign_up("ann"), sign_up("bob"))
    (season, anns_account, spare) = (add_season(meg), account_path(ann), log_in("ann"))
    anns_games = List.filled_by(2, _ => start_game(ann, season))
    for game in anns_games {
      expect ann.post("{game}/shifts/1", packing_body).status() == 201
    }

    bobs_game = start_game(bob, season)
    (report, view) = (bob.post("{bobs_game}/shifts/1", packing_body), bob.get(bobs_game))

    expect meg.delete(anns_account).status() == 204
    expect ann.get("/me").status() == 401 and spare.get("/me").status() == 401
    expect try_login("ann").status() == 401

    wait(5s)
    for game in anns_games {
      for path in [game, "{game}/shifts/1", "{game}/shifts/1/oranges"] {
        expect meg.get(path).status() == 404
      }
    }

    expect listed(meg.get("/seasons/{season}/standings"), "id") == [view.text_at("id")]
    expect bob.get(bobs_game).body == view.body
    expect bob.get("{bobs_game}/shifts/1").body == report.body
    expect listed(meg.get("/players"), "name") == ["meg", "bob"]
    expect meg.delete(anns_account).status() == 404
  })
}

test "removing a player frees the season of their abandoned game, despite a crash" {
  with_server(() => {
    (meg, ann) = (log_in("meg"), sign_up("ann"))
    season = add_season(meg)
    game = start_game(ann, season)
    expect meg.delete("/seasons/{season}").status() == 409 and meg.delete(game).status() == 404

    expect meg.delete(account_path(ann)).status() == 204
    kill()
    start([])
    wait(5s)
    expect meg.delete("/seasons/{season}").status() == 204
  })
}

test "whoever takes a removed player's name gets none of their games, and loses none" {
  with_server(() => {
    (meg, ann) = (log_in("meg"), sign_up("ann"))
    (season, old_account) = (add_season(meg), account_path(ann))
    standings = "/seasons/{season}/standings"
    old_games = List.filled_by(50, _ => start_game(ann, season))

    expect meg.delete(old_account).status() == 204
    newcomer = sign_up("ann")
    new_id = newcomer.get(start_game(newcomer, season)).text_at("id")
    expect meg.get(standings).int_at("items.size") > 1  // The old games haven't all gone yet.
    expect account_path(newcomer) != old_account
    for game in old_games { expect newcomer.get(game).status() == 404 }

    wait(5s)
    expect listed(meg.get(standings), "id") == [new_id]
    expect listed(newcomer.get("/games"), "id") == [new_id]
  })
}

test "only a manager removes an account by its id, and never a manager's" {
  with_server(() => {
    (meg, ann, bob) = (log_in("meg"), sign_up("ann"), sign_up("bob"))
    expect meg.delete(account_path(meg)).status() == 403

    restart_with_manager("max")
    managers = [meg, log_in("max")]
    for manager in managers { expect meg.delete(account_path(manager)).status() == 403 }
    for player in [meg, ann, bob] {
      path = account_path(player)
      expect ann.delete(path).status() == 403 and anonymous().delete(path).status() == 401
    }

    expect meg.delete("/players/nobody").status() == 404
    expect ann.delete("/players/nobody").status() == 403
    for name in ["meg", "max", "ann", "bob"] { expect try_login(name).status() == 200 }
  })
}

type Person = meg | max | ann

type AccountStep =
  | join(Person)
  | restart_with(Person)
  | start_game(Person)
  | leave(Person)
  | remove(by: Person, whom: Person)

type AccountSteps = List<AccountStep> where it.size <= 20
data ModelAccount { client: TestClient, path: Text, is_manager: Bool, games: List<Text> = [] }

fn ModelAccount.new(take client: TestClient, is_manager: Bool) -> ModelAccount {
  ModelAccount { path: account_path(client), client, is_manager }
}

test "however people come and go, a manager remains, and just the right accounts and games" (
  steps: AccountSteps,
) {
  with_server(() => {
    season = add_season(log_in("meg"))
    var model = Map<Person, ModelAccount>(), used_names = Set.of([Person.meg])
    model[:meg] = ModelAccount(log_in("meg"), is_manager: true)
    for step in steps {
      match step {
        :join(person) => if not model.has(person) {
          model[person] = ModelAccount(sign_up(person.name), is_manager: false)
        }
        :restart_with(person) => {
          restart_with_manager(person.name)
          if not model.has(person) and not used_names.has(person) {
            model[person] = ModelAccount(log_in(person.name), is_manager: true)
          }

          used_names.add(person)
        }
        :start_game(person) => if edit model.get(person) is some(player) {
          player.games.push(start_game(player.client, season))
        }
        :leave(person) => {
          leaver = model.get(person) else continue
          may = model.any((other, account) => other != person and account.is_manager)
          expect leaver.client.delete("/me").status() == if may { 204 } else { 409 }
          if may { _ = model.swap_remove(person) }
        }
        :remove(by, whom) => {
          (some(caller), some(target)) = (model.get(by), model.get(whom)) else continue
          may = caller.is_manager and not target.is_manager
          expect caller.client.delete(target.path).status() == if may { 204 } else { 403 }
          if may { _ = model.swap_remove(whom) }
        }
      }
    }

    wait(5s)
    remaining = model.values()
    manager = remaining.first_where(account => account.is_manager) else panic("no manager is left")
    account_ids = listed(manager.client.get("/players"), "id")
    game_ids = listed(manager.client.get("/seasons/{season}/standings"), "id")
    expect account_ids.map(id => "/players/{id}").sorted()
      == remaining.map(account => account.path).sorted()
    expect game_ids.map(id => "/games/{id}").sorted()
      == remaining.flat_map(account => account.games).sorted()
  })
}
