// Scenes of starting a game and seeing how it stands.
import tasks
import server/scenarios { wait }
import ./fixtures { pack, plan_of, river_block }
import ./main { with_server }
import ./scenes {
  add_season, game_request, listed, log_in, packing_body, sign_up, start_game, storing_body,
}

with scenarios

test "every player gets the same sample, however often they look" {
  with_server(() => {
    (season, ann, bo) = (add_season(log_in("meg")), sign_up("ann"), sign_up("bo"))
    game = start_game(ann, season)
    first = ann.get(game)
    expect first.int_at("today.day") == 1 and first.text_at("orders.1.status") == "upcoming"
    expect ["fancy", "choice", "cull"].sum(grade => first.int_at("today.sample.{grade}_mm.size"))
      == 30
    expect ann.get(game).json_at("today") == first.json_at("today")
    expect bo.get(start_game(bo, season)).json_at("today") == first.json_at("today")
  })
}

test "a sample shows each orange under its own grade" {
  with_server(() => {
    ann = sign_up("ann")
    shown = ann.get(start_game(ann, add_season(log_in("meg"))))
    sampled = river_block.pick(seed: 7, day: 1, size: 30)
    for grade in Grade.all {
      sizes = sampled.filter(orange => orange.grade == grade).map(orange => Int(orange.mm))
      expect shown.json_at("today.sample.{grade.name}_mm") == json.encode(sizes.sorted())
    }
  })
}

test "a manager can look at a game, but only its player can delete it" {
  with_server(() => {
    (meg, ann, bo) = (log_in("meg"), sign_up("ann"), sign_up("bo"))
    game = start_game(ann, add_season(meg))
    expect meg.get(game).text_at("player") == "ann" and bo.get(game).status() == 404
    expect ann.get("/games").int_at("items.size") == 1
      and bo.get("/games").int_at("items.size") == 0
    expect meg.delete(game).status() == 404 and bo.delete(game).status() == 404
    expect ann.delete(game).status() == 204 and ann.get(game).status() == 404
  })
}

test "a player who has 50 games has to delete one before starting another" {
  with_server(() => {
    (season, ann) = (add_season(log_in("meg")), sign_up("ann"))
    paths = List.filled_by(50, _ => start_game(ann, season))
    refusal = game_request(ann, season).send()
    expect refusal.status() == 409 and refusal.text_at("error") == "conflict"
    expect refusal.text_at("message") == "You have too many games. Delete one first."

    expect ann.delete(paths[0]).status() == 204
    expect game_request(ann, season).send().status() == 201
  })
}

test "one page holds all of a player's games, and its limit is from 1 to 200" {
  with_server(() => {
    (season, ann) = (add_season(log_in("meg")), sign_up("ann"))
    paths = List.filled_by(50, _ => start_game(ann, season))
    for page in [ann.get("/games"), ann.get("/games?limit=200")] {
      expect listed(page, "id").map(id => "/games/{id}").sorted() == paths.sorted()
      expect page.json_at("next") == "null"
    }

    for limit in [0, 201] {
      refusal = ann.get("/games?limit={limit}")
      expect refusal.status() == 400 and refusal.text_at("field") == "limit"
    }
  })
}

fn money_at(reply: scenarios.Reply, path: Str) -> Money {
  Money.read(reply.json_at(path)) else panic("that isn't an amount")
}

// The proofs stop at what's saved. This checks the same of what's sent.
test "a game shows the sum of its reports, and the same plans give each player the same game" {
  early_plans = [each(packing_body, storing_body), each(packing_body, storing_body)]
  last_plan = json.encode(plan_of([pack(2, 2, packers: 10)]))
  plans: List<Text> = [early_plans[0], early_plans[1], last_plan]
  with_server(() => {
    (meg, players) = (log_in("meg"), [sign_up("ann"), sign_up("bo")])
    season = add_season(meg)
    paths = players.map(player => start_game(player, season))
    var reports = List<scenarios.Reply>()
    for plan in plans {
      shift = "shifts/{reports.size + 1}"
      replies = tasks.map_index(2, at => players[at].post("{paths[at]}/{shift}", plan))
      oranges = paths.map(path => meg.get("{path}/{shift}/oranges"))
      expect replies[0].body == replies[1].body and oranges[0].body == oranges[1].body

      reports.push(replies[0])
      earned = reports.sum(report => money_at(report, "earned"))
      for at, player in players {
        shown = player.get(paths[at])
        expect money_at(shown, "earnings") == earned
        expect money_at(meg.get("/seasons/{season}/standings"), "items.{at}.earnings") == earned
        expect shown.json_at("storage") == oranges[at].json_at("storage")
        for order in 0..2 {
          expect shown.int_at("orders.{order}.shipped")
            == reports.sum(report => report.int_at("orders.{order}.shipped_today"))
        }
      }
    }
  })
}

test "the manager sees who has earned most, but not a player who has left" {
  with_server(() => {
    meg = log_in("meg")
    season = add_season(meg)
    for (name, packers) in [("ann", 1), ("bo", 10), ("cy", 2)] {
      player = sign_up(name)
      plan = json.encode(plan_of([pack(2, 1, packers)]))
      _ = player.post("{start_game(player, season)}/shifts/1", plan)
    }

    standings = "/seasons/{season}/standings"
    first = meg.get("{standings}?limit=2")
    expect first.int_at("items.size") == 2
    expect meg.get("{standings}?from={first.text_at("next")}").text_at("items.0.player") == "ann"

    expect log_in("ann").delete("/me").status() == 204
    wait(1m)
    expect meg.get(standings).json_at("items") == first.json_at("items")
  })
}
