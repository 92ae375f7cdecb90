// More callers than the server can serve ask for the largest replies, and then its memory fills up.
// Whatever they read, each gets the whole reply or is told when to ask again.
import exec
import json
import tasks
import web
import ./packhouse {
  Buyer, Carton, Equipment, Order, Season, add_buyer, add_class_season, add_harvest, add_season,
  even_orchard, play_class_game, response_to, sign_in, start, start_game,
}

// Returns how many were served.
fn ask_together(api: web.Client, path: Url, callers: Int, alone: [u8]) -> Int {
  answers = tasks.map_index(callers, _ => {
    response = response_to(api, path)
    if response.status == 200 and response.body != alone { panic("a crowd changed a reply") }
    response.status
  })

  answers.count(status => status == 200)
}

// Every orange of its one day can be stored.
fn add_storing_season(manager: web.Client) -> Text {
  buyer = add_buyer(manager, Buyer { name: "Grocer", carton: Carton { min_mm: 60, max_mm: 90 } })
  add_season(manager, Season {
    name: "Storing",
    equipment: Equipment { storage_size: 5_000 },
    days: add_harvest(manager, even_orchard, days: 1, oranges: 5_000),
    orders: [Order { buyer, cartons: 1, last_day: 1 }],
  })
}

// A new player saves all the games that they may, each with a full storage.
fn hoard(name: Str, season: Str) {
  api = sign_in("/join", name)
  plan = `{"boundaries_mm":[],"outlets":[{"job":"store","band":1,"grade":"fancy"}]}`
  for _ in 0..50 {
    _ = api.post_json<json.RawJson>("/games/{start_game(api, season)}/shifts/1", plan)
  }
}

fn main() {
  server = start()
  meg = sign_in("/login", "meg")
  game = play_class_game(meg, add_class_season(meg))
  debrief: Url = "/games/{game}/debrief"
  paths: List<Url> = [
    "/games/{game}",
    "/games/{game}/shifts/30",
    "/games/{game}/shifts/30/oranges",
    debrief,
  ]
  for path in paths {
    alone = meg.get(path).body
    (served, _) = tasks.all(
      () => ask_together(meg, path, callers: 500, alone),
      () => {
        _ = tasks.sleep(1s)
        _ = sign_in("/login", "meg")
      },
    )

    if served < 20 { panic("the crowd kept nearly everyone from being served") }
  }

  // README.md says that 1,500 such games leave room for a large debrief, and that more may not.
  (alone, season) = (meg.get(debrief).body, add_storing_season(meg))
  for players in 1..=44 {
    hoard("player{players}", season)
    if players < 30 or ask_together(meg, debrief, callers: 2, alone) > 0 { continue }
    if players == 30 { panic("1,500 games left no room for a debrief") }
    break
  }

  _ = exec.stop(server, :term, 10s)
}
