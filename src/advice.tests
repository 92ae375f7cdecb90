// Plays the games that the advice is about, and checks that it's true of them.
import ./fixtures { pack, store_at }
import ./plan { Equipment, Plan }
import ./sample_games { idle, order_for, packing, picking, play_plans, season_of }
import ./season { Season }

test "the debrief's advice on overflow doesn't send a player to a storing outlet that costs pay" {
  orders = [order_for(10, (1, 1))]
  season = Season { ..season_of([picking(100, 75)], orders), equipment: Equipment { packers: 1 } }
  packed = play_plans(season, [packing])
  stored = play_plans(season, [Plan { ..idle, outlets: [pack(1, 1), store_at(1, :fancy)] }])
  expect packed.report(1).earned == 51
  expect stored.report(1).earned == 10.16 and stored.report(1).juice.lost == 8

  loss = packed.debrief.losses[0]
  expect loss.cause == :overflow and loss.lost == 49
  expect loss.advice
    == "Tables were full on every lap. Put any spare packers on the orders that end soonest. A "
      + "storing outlet behind them takes the fruit that would have gone around again, so they may "
      + "pack less."
}
