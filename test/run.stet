// Plays the largest seasons on the built server, with real sockets and files. It runs in an empty
// folder, with the program's path in PROGRAM, a free port in PORT, and its address in URL.
import exec
import json { Json }
import settings
import unix
import web

data Login is Json { name: Text, password: Text }
data Session is Json { token: Text }
data Saved is Json { id: Text }
data Picking is Json { orchard: Text, oranges: Int }
data Order is Json { buyer: Text, cartons: Int }
data Outlet { job: Text, band: Int, order: Int? = none, packers: Int? = none, grade: Text? = none }
data Plan is Json { boundaries_mm: List<Int>, outlets: List<Outlet> }
data Totals { from_storage: Int, packed: Int, stored: Int, juiced: Int }
data Report is Json { oranges: Totals }

// Starts the server, and waits until it says that it's ready.
fn start() -> exec.Child {
  program = settings.program("PROGRAM") else panic("PROGRAM isn't set")
  options = exec.Start {
    output: :pipe,
    error: :inherit,
    overrides: exec.any_environment(),
    settings: [
      exec.EnvVar { name: "MANAGER_NAME", value: "meg" },
      exec.EnvVar { name: "MANAGER_PASSWORD", value: "a long password" },
      exec.EnvVar { name: "STET_MEMORY", value: "256M" },
    ],
  }

  :started(server) = exec.start(program, options) else panic("the server didn't start")
  if Exec.stream(server, :output)?.next() is none { panic("the server didn't start") }
  server
}

fn log_in() -> web.Client {
  url = settings.url("URL") else panic("URL isn't set")
  var api = web.Client { site: web.site(url) }
  login = Login { name: "meg", password: "a long password" }
  token = api.post_json<Session>("/login", json.encode(login)).token
  api.auth = web.bearer_from_secret(copy token, url)
  api
}

// Has as much of everything as is allowed. Every orange is the same, so that all of them compete
// for every outlet, and each one fills a carton.
fn start_largest_game(api: web.Client, packing_ticks: Int) -> Text {
  orchard = api.post_json<Saved>(
    "/orchards",
    `{"name":"Even","mean_mm":76,"spread_mm":0,"fancy_percent":100,"choice_percent":0}`,
  )

  buyer = api.post_json<Saved>(
    "/buyers",
    `{"name":"Gifts","carton_price":1000000,"carton":{"grade":"fancy","count":1,"min_mm":1,"max_mm":255}}`,
  )

  equipment = json.object()
    .put("outlets", 24)
    .put("packers", 200)
    .put("packing_ticks", packing_ticks)
    .put("table_size", 1)
    .put("max_laps", 10)
    .put("storage_size", 5_000)
    .put("shelf_days", 30)
  body = json.object()
    .put("name", "Largest")
    .object("equipment", equipment)
    .put("days", List.filled(30, Picking { orchard: orchard.id, oranges: 10_000 }))
    .put("orders", List.filled(100, Order { buyer: buyer.id, cartons: 1_000_000 }))
  season = api.post_json<Saved>("/seasons", body.finish())
  api.post_json<Saved>("/games", json.object().put("season", season.id).finish()).id
}

// Band 77 is the 76 mm fruit. The last outlet stores what the others leave.
fn largest_plan() -> Plan {
  var outlets =
    List.filled_by(23, at => Outlet { job: "pack", band: 77, order: 100 - at, packers: 1 })
  outlets.push(Outlet { job: "store", band: 77, grade: "fancy" })
  Plan { boundaries_mm: List.filled_by(255, at => at + 1), outlets }
}

fn play_through(api: web.Client, game: Str) {
  var slowest = 0s
  for day in 1..=30 {
    started = Clock.monotonic()
    totals =
      api.post_json<Report>("/games/{game}/shifts/{day}", json.encode(largest_plan())).oranges
    slowest = max(slowest, Clock.monotonic() - started)
    if totals.packed + totals.stored + totals.juiced != 10_000 + totals.from_storage {
      panic("the oranges don't add up")
    }
  }

  Console.print("The slowest shift took {slowest}.")
}

fn last_oranges(api: web.Client, game: Str) -> Text {
  api.get_json<json.RawJson>("/games/{game}/shifts/30/oranges").text()
}

fn main() {
  var server = start()
  api = log_in()

  // The fastest packers make the most cartons, and the slowest send the most fruit around.
  for packing_ticks in [1, 1_000] {
    game = start_largest_game(api, packing_ticks)
    play_through(api, game)
    before = last_oranges(api, game)

    _ = exec.stop(server, :kill, 0s)
    server = start()
    if last_oranges(api, game) != before { panic("the last shift is lost") }
    _ = api.get("/games/{game}")
    _ = api.get("/games/{game}/shifts/30")
    _ = api.request("/games/{game}", web.Request { method: "DELETE" })
  }

  // Finished games mustn't use up the memory that the next one needs.
  for _ in 0..12 { play_through(api, start_largest_game(api, packing_ticks: 1)) }

  // On Windows, :term is a kill.
  stopped = exec.stop(server, :term, 10s)
  if stopped is not :exited(0) and Process.system() is not :windows {
    panic("the server didn't stop cleanly")
  }
}
