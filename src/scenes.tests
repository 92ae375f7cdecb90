// What the scenes share. A scene runs the real server on a simulated network, disk and clock, by
// way of `with_server` in main.tests.
import format
import json { Json }
import server/scenarios { Call, Reply, TestClient, anonymous, as_user }
import ./fixtures { short_season }
import ./market { Money }
import ./plan { Equipment }
import ./season { Season }

pub fn sign_up(name: Str) -> TestClient {
  as_user(name).with_login(anonymous().post("/join", "name={name}&password={name}+password", :form))
}

pub fn try_login(name: Str) -> Reply {
  anonymous().post("/login", "name={name}&password={name}+password", :form)
}

pub fn log_in(name: Str) -> TestClient { as_user(name).with_login(try_login(name)) }

pub fn id_of(player: TestClient) -> Text { player.get("/me").text_at("id") }

pub fn account_path(player: TestClient) -> Text { "/players/{id_of(player)}" }

// Returns one field of each item on a page.
pub fn listed(page: Reply, field: Str) -> List<Text> {
  List.filled_by(page.int_at("items.size"), at => page.text_at("items.{at}.{field}"))
}

// The body of `POST /seasons`. Its types are loose, so that a test can put a mistake in it. A field
// that's at its default isn't sent, so the server's defaults are tested too.
pub data SeasonBody {
  name: Text,
  seed: Int?,
  equipment: Map<Text, Int> = Map(),
  sample_size: Int = 30,
  juice_price: Money = 0.02,
  days: List<DayBody>,
  orders: List<OrderBody>,
}

pub data DayBody { orchard: Text, oranges: Int }

pub data OrderBody {
  buyer: Text,
  cartons: Int,
  first_day: Int = 1,
  last_day: Int?,
  bonus: Money = 0,
}

pub SeasonBody is Json { omits_defaults = true }
pub OrderBody is Json { omits_defaults = true }

// Adds the season's orchards and buyers, and returns the body that would add the season.
pub fn prepare_season(manager: TestClient, season: Season = short_season) -> SeasonBody {
  orchard_ids = add_each(manager, "/orchards", season.days.map(day => json.encode(day.orchard)))
  buyer_ids = add_each(manager, "/buyers", season.orders.map(order => json.encode(order.buyer)))
  SeasonBody {
    name: season.name,
    seed: season.seed,
    equipment: changed_settings(season.equipment),
    sample_size: season.sample_size,
    juice_price: season.juice_price,
    days: List.filled_by(season.days.size, at => {
      DayBody { orchard: orchard_ids[at], oranges: season.days[at].oranges }
    }),
    orders: List.filled_by(season.orders.size, at => {
      order = season.orders[at]
      OrderBody {
        buyer: buyer_ids[at],
        cartons: order.cartons,
        first_day: order.first_day,
        last_day: if order.last_day == season.days.size { none } else { Int(order.last_day) },
        bonus: order.bonus,
      }
    }),
  }
}

// Returns an id for each body. One that's repeated is only sent once.
fn add_each(manager: TestClient, path: Str, bodies: [Text]) -> List<Text> {
  var ids = Map<Text, Text>()
  for body in bodies {
    if not ids.has(body) { ids[body] = manager.post(path, body).text_at("id") }
  }

  bodies.map(body => ids[body])
}

data EquipmentJson is Json { fields: format.Flat<Equipment> }

// Returns each setting by its name.
fn settings_of(equipment: Equipment) -> Map<Text, Int> {
  text = json.encode(EquipmentJson { fields: format.Flat(equipment) })
  json.try_decode<Map<Text, Int>>(text) else panic("every setting is a number")
}

fn changed_settings(equipment: Equipment) -> Map<Text, Int> {
  usual = settings_of(Equipment {})
  var settings = settings_of(equipment)
  settings.retain((name, value) => value != usual[name])
  settings
}

pub fn post_season(manager: TestClient, body: SeasonBody) -> Reply {
  manager.post("/seasons", json.encode(body))
}

// Returns the season's id.
pub fn add_season(manager: TestClient, season: Season = short_season) -> Text {
  post_season(manager, prepare_season(manager, season)).text_at("id")
}

// This isn't sent yet, so a test can race it against another.
pub fn game_request(player: TestClient, season: Str) -> Call {
  player.new_request("POST", "/games", json.object().put("season", season).finish())
}

// Returns the game's path.
pub fn start_game(player: TestClient, season: Str) -> Text {
  "/games/{game_request(player, season).send().text_at("id")}"
}

// These plans are written out as a player would send them. Band 2 is the grocer's size range.
pub const packing_body =
  `{"boundaries_mm":[70,80],"outlets":[{"job":"pack","band":2,"order":1,"packers":10}]}`

pub const storing_body =
  `{"boundaries_mm":[70,80],"outlets":[{"job":"store","band":2,"grade":"fancy"}]}`

pub const idle_body = `{"boundaries_mm":[],"outlets":[]}`

// Each has some text of `packing_body`, a mistake to put in its place, and the field that's then at
// fault.
pub const plan_mistakes: List<(Text, Text, Text)> = [
  ("[70,80]", "[80,70]", "boundaries_mm"),
  (`"band":2`, `"band":4`, "outlets[0].band"),
  (`"order":1`, `"order":2`, "outlets[0].order"),
  (`"packers":10`, `"packers":0`, "outlets[0].packers"),
  (`"packers":10`, `"packers":11`, "outlets"),
  ("}]", `},{"job":"store","band":1,"grade":"cull"}]`, "outlets[1].grade"),
]
