// What the scripts share. Each runs in an empty folder, with the program's path in PROGRAM, a free
// port in PORT, and its address in URL.
import exec
import json { Json }
import settings
import tasks
import web

data Login is Json { name: Text, password: Text }
data Session is Json { token: Text }
pub data Saved { id: Text }
pub Saved is Json
pub data Picking { orchard: Text, oranges: Int }
pub Picking is Json
pub data Order { buyer: Text, cartons: Int, first_day: Int = 1, last_day: Int = 30 }
pub Order is Json

pub data Outlet {
  job: Text,
  band: Int,
  order: Int? = none,
  packers: Int? = none,
  grade: Text? = none,
}

pub data Plan { boundaries_mm: List<Int>, outlets: List<Outlet> }
pub Plan is Json

// Starts the server, and waits until it says that it's ready.
pub fn start() -> exec.Child {
  program = settings.program("PROGRAM") else panic("PROGRAM isn't set")
  options = exec.Start {
    output: :pipe,
    error: :inherit,
    overrides: exec.any_environment(),
    settings: [
      exec.EnvVar { name: "MANAGER_NAME", value: "meg" },
      exec.EnvVar { name: "MANAGER_PASSWORD", value: "a long password" },
      exec.EnvVar { name: "STET_MEMORY", value: "128M" },
      exec.EnvVar { name: "STET_CORES", value: "2" },
    ],
  }

  :started(server) = exec.start(program, options) else panic("the server didn't start")
  if Exec.stream(server, :output)?.next() is none { panic("the server didn't start") }
  server
}

// `route` is /login or /join.
pub fn sign_in(route: Url, name: Str) -> web.Client {
  url = settings.url("URL") else panic("URL isn't set")
  var api = web.Client { site: web.site(url) }
  login = Login { name, password: "a long password" }
  token = api.post_json<Session>(route, json.encode(login)).token
  api.auth = web.bearer_from_secret(copy token, url)
  api
}

pub fn start_game(api: web.Client, season: Str) -> Text {
  api.post_json<Saved>("/games", json.object().put("season", season).finish()).id
}

// Thirty days of very uneven fruit, and a hundred orders that overlap and can't be filled.
pub fn add_class_season(manager: web.Client) -> Text {
  orchard = manager.post_json<Saved>(
    "/orchards",
    `{"name":"Uneven","mean_mm":80,"spread_mm":15,"fancy_percent":50,"choice_percent":40}`,
  )

  var orders = List<Order>()
  for k in 0..100 {
    carton = json.object()
      .put("grade", if k % 2 == 0 { "fancy" } else { "choice" })
      .put("count", 10)
      .put("min_mm", 60 + k % 30)
      .put("max_mm", 70 + k % 30)
    terms = json.object().put("name", "Buyer {k}").put("carton_price", 10).object("carton", carton)
    buyer = manager.post_json<Saved>("/buyers", terms.finish()).id
    orders.push(Order { buyer, cartons: 5_000 })
  }

  equipment = json.object().put("outlets", 22).put("packers", 20).put("storage_size", 5_000)
  body = json.object()
    .put("name", "Class")
    .put("seed", 1)
    .object("equipment", equipment)
    .put("days", List.filled(30, Picking { orchard: orchard.id, oranges: 10_000 }))
    .put("orders", orders)
  manager.post_json<Saved>("/seasons", body.finish()).id
}

// Plays a new game of that season to its end, and returns its id. No shift may be refused.
pub fn play_class_game(api: web.Client, season: Str, pause: Duration = 0s) -> Text {
  var outlets =
    List.filled_by(20, k => Outlet { job: "pack", band: 1 + k % 4, order: k + 1, packers: 1 })
  for band in [2, 3] { outlets.push(Outlet { job: "store", band, grade: "fancy" }) }
  plan = json.encode(Plan { boundaries_mm: [70, 80, 90], outlets })

  game = start_game(api, season)
  for day in 1..=30 {
    _ = api.post_json<json.RawJson>("/games/{game}/shifts/{day}", plan)
    _ = tasks.sleep(pause)
  }

  game
}

// A busy server has to answer, or else say when to ask again.
pub fn response_to(api: web.Client, path: Url) -> web.Response {
  :response(response) =
    api.send(path, web.Request { timeout: 60s }) else panic("the server didn't answer")
  is_deferred = response.status == 503 and response.header("retry-after") is not none
  if response.status != 200 and not is_deferred {
    panic("a busy server answered {response.status}")
  }

  response
}
