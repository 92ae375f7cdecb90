// Scenes of making, seeing and deleting a season.
import server/scenarios { TestClient }
import ./fixtures { picking }
import ./main { with_server }
import ./market { Buyer }
import ./sample_games { order_for, packing, season_of }
import ./scenes {
  SeasonBody, add_season, game_request, log_in, post_season, prepare_season, sign_up, start_game,
}

with scenarios

test "a player sees a season's days and orders, but not what would give its fruit away" {
  with_server(() => {
    (id, ann) = (add_season(log_in("meg")), sign_up("ann"))
    expect ann.get("/seasons").text_at("items.0.id") == id

    season = ann.get("/seasons/{id}")
    expect season.text_at("days.2.orchard") == "River Block"
    expect season.int_at("orders.0.first_day") == 1 and season.int_at("orders.1.last_day") == 3
    expect season.int_at("orders.1.buyer.carton.count") == 10
    expect not season.contains("seed") and not season.contains("mean_mm")
  })
}

test "a season has the settings that its manager gave" {
  with_server(() => {
    meg = log_in("meg")
    equipment = `{"outlets":2,"packers":3,"packing_ticks":4,"table_size":5,"max_laps":6,`
      + `"storage_size":7,"shelf_days":8}`
    body = SeasonBody {
      ..prepare_season(meg),
      sample_size: 9,
      juice_price: 0.10,
      equipment: json.decode<Map<Text, Int>>(equipment),
    }

    id = post_season(meg, body).text_at("id")
    season = meg.get("/seasons/{id}")
    expect season.int_at("sample_size") == 9 and season.json_at("juice_price") == "0.10"
    expect season.json_at("equipment") == equipment
  })
}

test "a season outlives its orchards and buyers" {
  with_server(() => {
    meg = log_in("meg")
    id = add_season(meg)
    before = meg.get("/seasons/{id}").body
    for path in ["/orchards", "/buyers"] {
      expect meg.delete("{path}/{meg.get(path).text_at("items.0.id")}").status() == 204
    }

    expect meg.get("/seasons/{id}").body == before
  })
}

test "changing an orchard or a buyer doesn't change a season, or a game that starts later" {
  season = season_of([picking(10)], [order_for(1)])
  smaller = json.encode(picking(10, mm: 55).orchard)
  dearer = json.encode(Buyer { ..season.orders[0].buyer, carton_price: 20 })
  with_server(() => {
    (meg, ann) = (log_in("meg"), sign_up("ann"))
    id = add_season(meg, season)
    before = meg.get("/seasons/{id}").body
    for (path, changed) in [("/orchards", smaller), ("/buyers", dearer)] {
      expect meg.put("{path}/{meg.get(path).text_at("items.0.id")}", changed).status() == 200
    }

    expect meg.get("/seasons/{id}").body == before
    report = ann.post("{start_game(ann, id)}/shifts/1", json.encode(packing))
    expect report.json_at("earned") == "10.00"
  })
}

// Sends a season with one mistake in it, and returns the field that's blamed.
fn field_at_fault(manager: TestClient, make_mistake: fn(edit SeasonBody)) -> Text {
  var body = prepare_season(manager)
  make_mistake(edit body)
  reply = post_season(manager, body)
  expect reply.status() == 400
  reply.text_at("field")
}

test "a season that makes no sense is refused, and the reply says where" {
  with_server(() => {
    meg = log_in("meg")
    expect field_at_fault(meg, body => body.days[0].orchard = "x") == "days[0].orchard"
    expect field_at_fault(meg, body => body.orders[0].buyer = "x") == "orders[0].buyer"
    expect field_at_fault(meg, body => body.days[0].oranges = 10_001) == "days[0].oranges"
    expect field_at_fault(meg, body => body.orders[0].last_day = 4) == "orders[0]"
    expect field_at_fault(meg, body => body.orders[1].first_day = 4) == "orders[1]"
    expect field_at_fault(meg, body => body.equipment["max_laps"] = 0) == "equipment.max_laps"
  })
}

test "a season may have 100 orders, and no more" {
  with_server(() => {
    meg = log_in("meg")
    body = prepare_season(meg)
    for (count, status) in [(100, 201), (101, 400)] {
      orders = List.filled(count, body.orders[0])
      expect post_season(meg, SeasonBody { ..body, orders }).status() == status
    }
  })
}

test "two seasons that are given no seed have different fruit" {
  with_server(() => {
    meg = log_in("meg")
    body = SeasonBody { ..prepare_season(meg), seed: none }
    paths = List.filled_by(2, _ => start_game(meg, post_season(meg, body).text_at("id")))
    expect meg.get(paths[0]).json_at("today") != meg.get(paths[1]).json_at("today")
  })
}

test "a season can be deleted only when it has no games" {
  with_server(() => {
    (meg, ann) = (log_in("meg"), sign_up("ann"))
    season = add_season(meg)
    game = start_game(ann, season)
    expect meg.delete("/seasons/{season}").status() == 409
    expect ann.delete(game).status() == 204
    expect meg.delete("/seasons/{season}").status() == 204
    expect game_request(ann, season).send().status() == 400
  })
}
