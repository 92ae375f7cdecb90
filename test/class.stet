// A class of 100 plays a large season, and then they all ask for their debriefs at once.
import exec
import tasks
import web
import ./packhouse { add_class_season, play_class_game, response_to, sign_in, start }

data Player { api: web.Client, game: Text }

// Asks again as `retry-after` says.
fn debrief_of(player: Player, deadline: MonotonicTime) -> List<u8> {
  loop {
    response = response_to(player.api, "/games/{player.game}/debrief")
    if Clock.monotonic() > deadline { panic("a player had no debrief after a minute") }
    if response.status == 200 { return response.body }
    _ = tasks.sleep(Duration.from_seconds(response.retry_after_s()))
  }
}

// The pauses spread the shifts over the first three seconds of the rush.
fn play_meanwhile(api: web.Client, season: Str) {
  started = Clock.monotonic()
  _ = play_class_game(api, season, pause: 100ms)
  if Clock.monotonic() - started > 10s { panic("the debriefs held up another player's shifts") }
}

fn main() {
  server = start()
  season = add_class_season(sign_in("/login", "meg"))
  players = tasks.map_index(100, max_tasks: 4, at => {
    api = sign_in("/join", "player{at}")
    Player { game: play_class_game(api, season), api }
  })

  alone = players[0].api.get("/games/{players[0].game}/debrief").body
  latecomer = sign_in("/join", "ann")
  started = Clock.monotonic()
  (debriefs, _) = tasks.all(
    () => tasks.map(players, player => debrief_of(player, deadline: started + 60s)),
    () => play_meanwhile(latecomer, season),
  )

  Console.print("The class had its debriefs in {Clock.monotonic() - started}.")
  if debriefs.any(debrief => debrief != alone) { panic("a debrief was different in the rush") }
  _ = exec.stop(server, :term, 10s)
}
