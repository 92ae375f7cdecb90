// Scenes of asking for a debrief.
import json
import server/scenarios { anonymous, kill, start }
import ./fixtures { picking }
import ./main { with_server }
import ./sample_games { order_for, packing, season_of, two_days }
import ./scenes { add_season, idle_body, log_in, sign_up, start_game }

with scenarios

test "a debrief is for the player and the managers, from the last day until the game is deleted" {
  with_server(() => {
    (meg, ann, bob) = (log_in("meg"), sign_up("ann"), sign_up("bob"))
    game = start_game(ann, add_season(meg, two_days))
    path = "{game}/debrief"
    for number in 1..=2 {
      for early in [ann.get(path), meg.get(path)] {
        expect early.status() == 409 and early.text_at("error") == "season_not_over"
      }

      expect bob.get(path).status() == 404
      expect ann.post("{game}/shifts/{number}", idle_body).int_at("juice.lost") == 50
    }

    view = ann.get(game).body
    debrief = ann.get(path)
    expect debrief.status() == 200 and meg.get(path).body == debrief.body
    expect debrief.json_at("earnings") == "4.00" and debrief.json_at("forgone") == "70.00"
    expect debrief.json_at("earned_from") == `{"cartons":0.00,"bonuses":0.00,"juice":4.00}`
    expect debrief.json_at("oranges")
      == `{"picked":200,"packed":0,"cull":0,"lost":50,"surplus":150}`
    expect debrief.int_at("losses.size") == 1 and debrief.int_at("losses.0.lost") == 50
    expect debrief.text_at("losses.0.cause") == "no_outlet"
    expect debrief.text_at("losses.0.advice").contains("give every open order an outlet")
    expect debrief.json_at("missed")
      == `[{"order":1,"buyer":"Grocer","short":5,"forgone":70.00,"fruit":[`
        + `{"day":1,"cause":"no_outlet","oranges":100},{"day":2,"cause":"no_outlet","oranges":100}`
        + `],"within_reach":70.00}]`

    kill()
    start([])
    expect ann.get(path).body == debrief.body and meg.get(path).body == debrief.body
    expect bob.get(path).status() == 404 and anonymous().get(path).status() == 401
    expect ann.get(game).body == view
    expect ann.delete(game).status() == 204 and ann.get(path).status() == 404
  })
}

test "a debrief waits for the last day, even once every order is filled" {
  season = season_of([picking(10), picking(10)], [order_for(1, (1, 2))])
  with_server(() => {
    ann = sign_up("ann")
    game = start_game(ann, add_season(log_in("meg"), season))
    expect ann.post("{game}/shifts/1", json.encode(packing)).text_at("orders.0.status") == "filled"
    early = ann.get("{game}/debrief")
    expect early.status() == 409 and early.text_at("error") == "season_not_over"
    expect early.text_at("message") == "day 2 is still to be played"

    expect ann.post("{game}/shifts/2", idle_body).status() == 201
    debrief = ann.get("{game}/debrief")
    expect debrief.json_at("earnings") == "10.20" and debrief.json_at("forgone") == "0.00"
    expect debrief.int_at("oranges.packed") == 10 and debrief.int_at("oranges.surplus") == 10
    expect debrief.json_at("losses") == "[]" and debrief.json_at("missed") == "[]"
  })
}
