// Each test runs the server in two worlds that differ in a secret, and compares what an outsider
// is told.
import json
import server/scenarios { anonymous }
import server/two_worlds
import ./fixtures { grocer, pack, plan_of, river_block, store_at }
import ./fruit { Orchard }
import ./main { with_server }
import ./market { Buyer, CartonSpec, Order }
import ./sample_games { season_of }
import ./scenes {
  add_season, game_request, log_in, packing_body, plan_mistakes, post_season, prepare_season,
  sign_up, start_game, storing_body,
}
import ./season { Picking }

with scenarios

// This tries each word of the scene in each input of each route, so keep the scene short.
test "another player can't tell that Ann has started a game" {
  set_time_limit(5m)
  two_worlds.run(with_server, worlds => {
    (ann, bo) = (sign_up("ann"), sign_up("bo"))
    request = game_request(ann, add_season(log_in("meg")))
    _ = worlds.secretly(owner: ann, outsiders: [bo, anonymous()], () => request.send())
  })
}

// Day 1 has two oranges. Day 2 has 200, of which a sample shows one. A carton holds one.
fn sparse_season(seed: Int, orchard: Orchard) -> Season {
  buyer = Buyer { ..grocer, carton: CartonSpec { ..grocer.carton, count: 1, max_off_size: 0 } }
  order = Order { buyer, cartons: 8, first_day: 1, last_day: 2, bonus: 0 }
  days = [2, 200].map(oranges => Picking { orchard, oranges })
  Season { ..season_of(days, [order]), seed, sample_size: 1 }
}

test "another player can't tell that Ann has played a shift, even by playing the same one" {
  set_time_limit(5m)
  two_worlds.run(with_server, worlds => {
    orchard = Orchard { ..river_block, fancy_percent: 100, choice_percent: 0 }
    season = add_season(log_in("meg"), sparse_season(7, orchard))
    (ann, bo) = (sign_up("ann"), sign_up("bo"))
    (anns_game, bos_game) = (start_game(ann, season), start_game(bo, season))

    // This ships a carton and stores an orange, in case players were to share orders or the
    // storage.
    plan = json.encode(plan_of([pack(2, 1, packers: 10), store_at(3, :fancy)]))
    played = worlds.secretly(
      owner: ann,
      outsiders: [bo, anonymous()],
      () => ann.post("{anns_game}/shifts/1", plan),
    )
    expect played.int_at("oranges.packed") == 1 and played.int_at("oranges.stored") == 1
    expect bo.post("{bos_game}/shifts/1", plan).body == played.body
  })
}

test "a player can't tell two seeds or two orchards apart, until they see different fruit" {
  set_time_limit(5m)

  // Every figure differs. The seed was found by a search, so that the three oranges that Ann sees
  // are the same.
  other_seed = 123_365
  other_block = Orchard {
    name: river_block.name,
    mean_mm: 78,
    spread_mm: 5,
    drift_mm: 3,
    fancy_percent: 55,
    choice_percent: 25,
  }

  // Playing day 2 is meant to show its fruit, so Ann's plays are all in the scene.
  two_worlds.run(
    with_server,
    worlds => {
      (meg, ann) = (log_in("meg"), sign_up("ann"))
      season = worlds.secretly_either(
        owner: meg,
        outsiders: [ann, anonymous()],
        () => post_season(meg, prepare_season(meg, sparse_season(7, river_block))),
        () => post_season(meg, prepare_season(meg, sparse_season(other_seed, other_block))),
      )

      game = start_game(ann, season.text_at("id"))
      expect ann.post("{game}/shifts/2", packing_body).status() == 409
      expect ann.post("{game}/shifts/1", storing_body).status() == 201
      for (good, bad, _) in plan_mistakes {
        expect ann.post("{game}/shifts/2", packing_body.replace(good, bad)).status() == 400
      }
    },
    except: ["POST /games/:id/shifts/:day"],
  )
}
