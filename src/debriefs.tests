// Scenes of asking for a debrief.
import server/scenarios { anonymous, kill, start }
import ./main { with_server }
import ./sample_games { two_days }
import ./scenes { add_season, idle_body, log_in, sign_up, start_game }

with scenarios

test "a debrief is for the player and the managers, from the last day until the game is deleted" {
  with_server(() => {
    (meg, ann, bob) = (log_in("meg"), sign_up("ann"), sign_up("bob"))
    game = start_game(ann, add_season(meg, two_days))
    path = "{game}/debrief"
    for number in 1..=2 {
      for early in [ann.get(path), meg.get(path)] {
        expect early.status() == 409 and early.text_at("error") == "season_not_over"
      }

      expect bob.get(path).status() == 404
      expect ann.post("{game}/shifts/{number}", idle_body).int_at("juice.lost") == 50
    }

    view = ann.get(game).body
    debrief = ann.get(path)
    expect debrief.status() == 200 and meg.get(path).body == debrief.body
    expect debrief.json_at("earnings") == "4.00" and debrief.json_at("forgone") == "70.00"
    expect debrief.json_at("earned_from") == `{"cartons":0.00,"bonuses":0.00,"juice":4.00}`
    expect debrief.json_at("oranges")
      == `{"picked":200,"packed":0,"cull":0,"lost":50,"surplus":150}`
    expect debrief.int_at("losses.size") == 1 and debrief.int_at("losses.0.lost") == 50
    expect debrief.text_at("losses.0.cause") == "no_outlet"
    expect debrief.text_at("losses.0.advice").contains("give every open order an outlet")
    expect debrief.json_at("missed")
      == `[{"order":1,"buyer":"Grocer","short":5,"forgone":70.00,"fruit":[`
        + `{"day":1,"cause":"no_outlet","oranges":100},{"day":2,"cause":"no_outlet","oranges":100}`
        + `],"within_reach":70.00}]`

    kill()
    start([])
    expect ann.get(path).body == debrief.body and meg.get(path).body == debrief.body
    expect bob.get(path).status() == 404 and anonymous().get(path).status() == 401
    expect ann.get(game).body == view
    expect ann.delete(game).status() == 204 and ann.get(path).status() == 404
  })
}
