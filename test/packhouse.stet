// What the scripts share. Each runs in an empty folder, with the program's path in PROGRAM, a free
// port in PORT, and its address in URL.
import exec
import json { Json }
import settings
import tasks
import web

data Login is Json { name: Text, password: Text }
data Session is Json { token: Text }
pub data Saved { id: Text }
pub Saved is Json

// These are the bodies of a manager's requests. A field that's none isn't sent.
pub data Orchard {
  name: Text,
  mean_mm: Int,
  spread_mm: Int,
  fancy_percent: Int = 100,
  choice_percent: Int = 0,
}

pub data Carton { grade: Text = "fancy", count: Int = 10, min_mm: Int, max_mm: Int }
pub data Buyer { name: Text, carton: Carton, carton_price: Int = 10 }
pub data Picking { orchard: Text, oranges: Int }
pub data Order { buyer: Text, cartons: Int, first_day: Int = 1, last_day: Int = 30 }

pub data Equipment {
  outlets: Int? = none,
  packers: Int? = none,
  packing_ticks: Int? = none,
  table_size: Int? = none,
  max_laps: Int? = none,
  storage_size: Int? = none,
  shelf_days: Int? = none,
}

pub data Season {
  name: Text,
  seed: Int = 1,
  equipment: Equipment? = none,
  days: List<Picking>,
  orders: List<Order>,
}

Orchard is Json
Buyer is Json
Season is Json

// Every orange is fancy and 76 mm.
pub const even_orchard = Orchard { name: "Even", mean_mm: 76, spread_mm: 0 }

pub data Outlet {
  job: Text,
  band: Int,
  order: Int? = none,
  packers: Int? = none,
  grade: Text? = none,
}

pub data Plan { boundaries_mm: List<Int>, outlets: List<Outlet> }
pub Plan is Json

// Starts the server, and waits until it says that it's ready.
pub fn start() -> exec.Child {
  program = settings.program("PROGRAM") else panic("PROGRAM isn't set")
  options = exec.Start {
    output: :pipe,
    error: :inherit,
    overrides: exec.any_environment(),
    settings: [
      exec.EnvVar { name: "MANAGER_NAME", value: "meg" },
      exec.EnvVar { name: "MANAGER_PASSWORD", value: "a long password" },
      exec.EnvVar { name: "STET_MEMORY", value: "128M" },
      exec.EnvVar { name: "STET_CORES", value: "2" },
    ],
  }

  :started(server) = exec.start(program, options) else panic("the server didn't start")
  if Exec.stream(server, :output)?.next() is none { panic("the server didn't start") }
  server
}

// `route` is /login or /join.
pub fn sign_in(route: Url, name: Str) -> web.Client {
  url = settings.url("URL") else panic("URL isn't set")
  var api = web.Client { site: web.site(url) }
  login = Login { name, password: "a long password" }
  token = api.post_json<Session>(route, json.encode(login)).token
  api.auth = web.bearer_from_secret(copy token, url)
  api
}

// Adds the orchard, and returns a season's days of it. By default they're the most that's allowed.
pub fn add_harvest(
  manager: web.Client,
  orchard: Orchard,
  days: Size = 30,
  oranges: Int = 10_000,
) -> List<Picking> {
  id = manager.post_json<Saved>("/orchards", json.encode(orchard)).id
  List.filled(days, Picking { orchard: id, oranges })
}

pub fn add_buyer(manager: web.Client, buyer: Buyer) -> Text {
  manager.post_json<Saved>("/buyers", json.encode(buyer)).id
}

pub fn add_season(manager: web.Client, season: Season) -> Text {
  manager.post_json<Saved>("/seasons", json.encode(season)).id
}

pub fn start_game(api: web.Client, season: Str) -> Text {
  api.post_json<Saved>("/games", json.object().put("season", season).finish()).id
}

// Thirty days of very uneven fruit, and a hundred orders that overlap and can't be filled.
pub fn add_class_season(manager: web.Client) -> Text {
  orchard = Orchard {
    name: "Uneven",
    mean_mm: 80,
    spread_mm: 15,
    fancy_percent: 50,
    choice_percent: 40,
  }

  orders = List.filled_by(100, k => {
    grade = if k % 2 == 0 { "fancy" } else { "choice" }
    carton = Carton { grade, min_mm: 60 + k % 30, max_mm: 70 + k % 30 }
    Order { buyer: add_buyer(manager, Buyer { name: "Buyer {k}", carton }), cartons: 5_000 }
  })

  equipment = Equipment { outlets: 22, packers: 20, storage_size: 5_000 }
  days = add_harvest(manager, orchard)
  add_season(manager, Season { name: "Class", equipment, days, orders })
}

// Plays a new game of that season to its end, and returns its id. No shift may be refused.
pub fn play_class_game(api: web.Client, season: Str, pause: Duration = 0s) -> Text {
  var outlets =
    List.filled_by(20, k => Outlet { job: "pack", band: 1 + k % 4, order: k + 1, packers: 1 })
  for band in [2, 3] { outlets.push(Outlet { job: "store", band, grade: "fancy" }) }
  plan = json.encode(Plan { boundaries_mm: [70, 80, 90], outlets })

  game = start_game(api, season)
  for day in 1..=30 {
    _ = api.post_json<json.RawJson>("/games/{game}/shifts/{day}", plan)
    _ = tasks.sleep(pause)
  }

  game
}

// A busy server has to answer, or else say when to ask again.
pub fn response_to(api: web.Client, path: Url) -> web.Response {
  :response(response) =
    api.send(path, web.Request { timeout: 60s }) else panic("the server didn't answer")
  is_deferred = response.status == 503 and response.header("retry-after") is not none
  if response.status != 200 and not is_deferred {
    panic("a busy server answered {response.status}")
  }

  response
}
