// The routes for seasons. A manager sets one up, and any player may look at it.
import error
import format
import json { Json }
import server/http { Created, Reply, Request, Response, SignedIn, Staff }
import server/verbs { Verbs }
import ./api { Page, PageWanted }
import ./fruit { CropSize, Day, max_days }
import ./market { Order, OrderSize, Price }
import ./names { Name }
import ./numbering { numbered }
import ./plan { Equipment }
import ./season { Picking, SampleSize, Season, max_orders }
import ./state { State, database }

pub fn add_routes(edit router: http.Router<Text>) {
  router.read("GET /seasons", list)
  router.read("GET /seasons/:id", show)
  router.write("POST /seasons", create)
  router.write("DELETE /seasons/:id", delete)
}

// `orchard` and `buyer` are ids. An order with no last day is open until the season ends.
data NewPicking { orchard: Text, oranges: CropSize }

data NewOrder {
  buyer: Text,
  cartons: OrderSize,
  first_day: Day = 1,
  last_day: Day?,
  bonus: Price = 0,
}

type NewDays = List<NewPicking> where 1 <= it.size <= max_days
type NewOrders = List<NewOrder> where 1 <= it.size <= max_orders

data NewSeason is Json {
  name: Name,
  seed: Int?,
  equipment: Equipment = Equipment {},
  sample_size: SampleSize = 30,
  juice_price: Price = 0.02,
  days: NewDays,
  orders: NewOrders,
}

fn create(manager: Staff<Text>, request: Request, new: NewSeason) -> Response {
  database.write(request, manager, (state, tx) => {
    season = Season {
      name: new.name,
      seed: new.seed else Random.below(Int.max_value()),
      equipment: new.equipment,
      sample_size: new.sample_size,
      juice_price: new.juice_price,
      days: new.find_orchards(state),
      orders: new.find_buyers(state),
    }

    id = tx.new_id()
    state.seasons.insert(id, season)
    Created(season_view(id, season)).respond()
  })
}

fn NewSeason.find_orchards(self, state: State) -> List<Picking> {
  var days = List<Picking>()
  for at, day in @days {
    orchard = error.check_field(
      "days[{at}].orchard",
      state.orchards.get(day.orchard),
      "isn't an orchard's id",
    )
    days.push(Picking { orchard, oranges: day.oranges })
  }

  days
}

fn NewSeason.find_buyers(self, state: State) -> List<Order> {
  var orders = List<Order>()
  for at, order in @orders {
    buyer =
      error.check_field("orders[{at}].buyer", state.buyers.get(order.buyer), "isn't a buyer's id")
    (first_day, last_day) = (order.first_day, order.last_day else u8(@days.size))
    if not (first_day <= last_day <= @days.size) {
      fail api.bad_field("orders[{at}]", "needs first_day <= last_day <= {@days.size}")
    }

    orders.push(Order { buyer, cartons: order.cartons, first_day, last_day, bonus: order.bonus })
  }

  orders
}

fn delete(manager: Staff<Text>, request: Request, id: Str) -> Response {
  database.write(request, manager, (state, _) => {
    if not state.seasons.has(id) { fail error.not_found() }
    state.seasons.remove(id)
    http.empty(204)
  })
}

pub data SeasonSummary is Json { id: Text, name: Text, days: Int, orders: Int }

pub fn season_summary(id: Str, season: Season) -> SeasonSummary {
  SeasonSummary { id, name: season.name, days: season.days.size, orders: season.orders.size }
}

fn list(_: SignedIn<Text>, request: Request, wanted: PageWanted) -> Page<SeasonSummary> {
  database.read(request, state => {
    page = state.seasons.all()
      .page(wanted.from, wanted.limit, (id, season) => season_summary(id, season))
    Page { items: page.items, next: page.next }
  })
}

fn show(_: SignedIn<Text>, request: Request, id: Str) -> SeasonView {
  database.read(request, state => season_view(id, error.found(state.seasons.get(id))))
}

// Players see this, so it leaves out the seed, and all of an orchard but its name.
pub data SeasonView is Json {
  id: Text,
  name: Text,
  equipment: Equipment,
  sample_size: Int,
  juice_price: Price,
  days: List<DayView>,
  orders: List<OrderView>,
}

data DayView { day: Int, orchard: Text, oranges: Int }
data OrderView { order: Int, terms: format.Flat<Order> }

pub fn season_view(id: Str, season: Season) -> SeasonView {
  SeasonView {
    id,
    name: season.name,
    equipment: season.equipment,
    sample_size: season.sample_size,
    juice_price: season.juice_price,
    days: numbered(season.days, (day, picking) => {
      DayView { day, orchard: picking.orchard.name, oranges: picking.oranges }
    }),
    orders: numbered(season.orders, (order, terms) => OrderView {
      order,
      terms: format.Flat(terms),
    }),
  }
}
