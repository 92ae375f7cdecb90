// Runs the built server with real sockets and files. It checks the largest seasons across a crash,
// a debrief of overlapping orders, combining, more shifts than memory holds, removals and stopping.
import exec
import json { Json }
import tasks
import unix
import web
import ./packhouse {
  Buyer, Carton, Equipment, Orchard, Order, Outlet, Plan, Saved, Season, add_buyer, add_harvest,
  add_season, even_orchard, sign_in, start, start_game,
}

data Totals { from_storage: Int, packed: Int, stored: Int, juiced: Int }
data Page is Json { items: List<Saved> }
data Report is Json { oranges: Totals }
data SeasonTotals { picked: Int, packed: Int, cull: Int, lost: Int, surplus: Int }
data Debrief is Json { oranges: SeasonTotals }

// Has as much of everything as is allowed. Every orange is the same, so that all of them compete
// for every outlet. `count` of them fill a carton.
fn add_largest_season(manager: web.Client, packing_ticks: Int, count: Int = 1) -> Text {
  carton = Carton { count, min_mm: 1, max_mm: 255 }
  buyer = add_buyer(manager, Buyer { name: "Gifts", carton, carton_price: 1_000_000 })
  add_season(manager, Season {
    name: "Largest",
    equipment: Equipment {
      outlets: 24,
      packers: 200,
      packing_ticks,
      table_size: 1,
      max_laps: 10,
      storage_size: 5_000,
      shelf_days: 30,
    },
    days: add_harvest(manager, even_orchard),
    orders: List.filled(100, Order { buyer, cartons: 1_000_000 }),
  })
}

// A hundred orders overlap in their sizes and days, and want about as much fruit as there is.
fn add_overlapping_season(manager: web.Client) -> Text {
  var orders = List<Order>()
  for k in 1..=100 {
    carton = Carton { min_mm: 60 + k % 25, max_mm: 65 + k % 25 }
    buyer = add_buyer(manager, Buyer { name: "Buyer {k}", carton })
    orders.push(Order { buyer, cartons: 300, first_day: 1 + k % 28, last_day: 3 + k % 28 })
  }

  days = add_harvest(manager, Orchard { name: "Wide", mean_mm: 75, spread_mm: 6 })
  add_season(manager, Season { name: "Overlapping", days, orders })
}

// Band 77 is the 76 mm fruit. The last outlet stores what the others leave.
fn largest_plan() -> Plan {
  var outlets =
    List.filled_by(23, at => Outlet { job: "pack", band: 77, order: 100 - at, packers: 1 })
  outlets.push(Outlet { job: "store", band: 77, grade: "fancy" })
  Plan { boundaries_mm: List.filled_by(255, at => at + 1), outlets }
}

// Each shift has an idempotency key, so that its reply is saved too. Returns the longest one's
// time.
fn play_through(api: web.Client, game: Str) -> Duration {
  var slowest = 0s
  for day in 1..=30 {
    request = web.Request {
      method: "POST",
      headers: [("idempotency-key", "{game}-{day}")],
      body: :bytes("application/json", json.encode(largest_plan()).into_bytes()),
    }

    started = Clock.monotonic()
    totals = json.decode<Report>(api.request("/games/{game}/shifts/{day}", request).body).oranges
    slowest = max(slowest, Clock.monotonic() - started)
    if totals.packed + totals.stored + totals.juiced != 10_000 + totals.from_storage {
      panic("the oranges don't add up")
    }
  }

  slowest
}

fn last_oranges(api: web.Client, game: Str) -> Text {
  api.get_json<json.RawJson>("/games/{game}/shifts/30/oranges").text()
}

// Panics unless the debrief is quick, and its oranges add up.
fn lost_in_debrief(api: web.Client, game: Str) -> Int {
  started = Clock.monotonic()
  totals = api.get_json<Debrief>("/games/{game}/debrief").oranges
  took = Clock.monotonic() - started
  Console.print("The debrief took {took}.")
  if took >= 2s { panic("the debrief is too slow") }
  if totals.picked != 300_000
      or totals.packed + totals.cull + totals.lost + totals.surplus != 300_000 {
    panic("the season's oranges don't add up")
  }

  totals.lost
}

// Waits up to a minute.
fn wait_until_no_games(manager: web.Client, season: Str) {
  for _ in 0..300 {
    if manager.get_json<Page>("/seasons/{season}/standings").items.is_empty() { return }
    _ = tasks.sleep(200ms)
  }

  panic("the games weren't deleted")
}

// Plays one of the largest seasons, and reads it back after the server is killed.
fn check_crash(edit server: exec.Child, api: web.Client, packing_ticks: Int) {
  game = start_game(api, add_largest_season(api, packing_ticks))
  Console.print("The slowest shift took {play_through(api, game)}.")
  before = last_oranges(api, game)

  _ = exec.stop(server, :kill, 0s)
  server = start()
  if last_oranges(api, game) != before { panic("the last shift is lost") }
  _ = api.get("/games/{game}")
  _ = api.get("/games/{game}/shifts/30")
  _ = lost_in_debrief(api, game)
  _ = api.request("/games/{game}", web.Request { method: "DELETE" })
}

fn check_overlapping_debrief(api: web.Client) {
  game = start_game(api, add_overlapping_season(api))
  idle = json.encode(Plan { boundaries_mm: [], outlets: [] })
  for day in 1..=30 {
    _ = api.post_json<Report>("/games/{game}/shifts/{day}", idle)
  }

  if lost_in_debrief(api, game) != 191_284 { panic("the debrief's lost fruit is wrong") }
}

// All 24 outlets take turns for one order, and none fills its carton of 500. So every orange ships
// in a combined carton.
fn check_combining(api: web.Client) {
  game = start_game(api, add_largest_season(api, packing_ticks: 24, count: 500))
  outlets = List.filled(24, Outlet { job: "pack", band: 1, order: 100, packers: 1 })
  plan = json.encode(Plan { boundaries_mm: [], outlets })
  started = Clock.monotonic()
  for day in 1..=30 {
    totals = api.post_json<Report>("/games/{game}/shifts/{day}", plan).oranges
    if totals.packed != 10_000 { panic("the part cartons weren't all combined") }
  }

  Console.print("Thirty shifts of combined cartons took {Clock.monotonic() - started}.")
  if lost_in_debrief(api, game) != 0 { panic("the debrief lost fruit that was packed") }
}

// Ann saves more than the server's memory could hold, and Bo can still join and play. Returns the
// season that has their games.
fn check_more_than_memory(manager: web.Client) -> Text {
  (ann, season) = (sign_in("/join", "ann"), add_largest_season(manager, packing_ticks: 1))
  for _ in 0..10 { _ = play_through(ann, start_game(ann, season)) }
  bo = sign_in("/join", "bo")
  _ = play_through(bo, start_game(bo, season))
  season
}

// All of the season's games are deleted when Ann is removed and Bo leaves.
fn check_removals(manager: web.Client, season: Str) {
  (ann, bo) = (sign_in("/login", "ann"), sign_in("/login", "bo"))
  _ = manager.request("/players/{ann.get_json<Saved>("/me").id}", web.Request { method: "DELETE" })
  _ = bo.request("/me", web.Request { method: "DELETE" })
  wait_until_no_games(manager, season)
}

// On Windows, :term is a kill.
fn check_clean_stop(server: exec.Child) {
  stopped = exec.stop(server, :term, 10s)
  if stopped is not :exited(0) and Process.system() is not :windows {
    panic("the server didn't stop cleanly")
  }
}

fn main() {
  var server = start()
  meg = sign_in("/login", "meg")

  // The fastest packers make the most cartons, and the slowest send the most fruit around.
  for packing_ticks in [1, 1_000] { check_crash(edit server, meg, packing_ticks) }
  check_overlapping_debrief(meg)
  check_combining(meg)
  full_season = check_more_than_memory(meg)
  check_removals(meg, full_season)
  check_clean_stop(server)
}
