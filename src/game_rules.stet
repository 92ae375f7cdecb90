// What a shift should earn, for the claims in game.stet. None of this is built. Sums are in cents.
part of game

// Each carton earns its buyer's price, each order that the shift filled earns its bonus, and each
// juiced orange earns the price of juice. `earlier` is the cartons that each order had before.
spec fn Earnings.are_due(self, season: Season, outcome: Outcome, earlier: [Size]) -> Bool {
  orders = season.orders
  @cartons.units == outcome.cartons.sum(carton => price_of(orders, carton.order))
    and @bonuses.units
      == range_list(0, orders.size).sum(at => bonus_due(orders, at, outcome, earlier))
    and @juice.units == season.juice_price.units * outcome.juice.size
}

spec fn price_of(orders: [Order], number: Int) -> Int {
  if orders.get(number - 1) is some(order) { order.buyer.carton_price.units } else { 0 }
}

spec fn bonus_due(orders: [Order], at: Int, outcome: Outcome, earlier: [Size]) -> Int {
  order = orders.get(at) else return 0
  had = earlier.get(at) else 0
  if had < order.cartons <= had + outcome.cartons_for(at + 1) { order.bonus.units } else { 0 }
}

// What the buyers owe in all, once each order has had this many cartons.
pub spec fn worth_of(orders: [Order], shipped: [Size]) -> Int {
  range_list(0, orders.size).sum(at => order_worth(orders[at], shipped.get(at) else 0))
}

spec fn order_worth(order: Order, cartons: Int) -> Int {
  bonus = if cartons >= order.cartons { order.bonus.units } else { 0 }
  order.buyer.carton_price.units * cartons + bonus
}

// The rest is the proof.
spec fn sales_to(orders: [Order], at: Int, outcome: Outcome) -> Int {
  price_of(orders, at + 1) * outcome.cartons.count(carton => carton.order == at + 1)
}

// The first `count` orders' sales are the same whether they're added up by carton or by order.
proof fn sales_add_up(orders: [Order], outcome: Outcome, count: Int) {
  require 0 <= count <= orders.size
  claim outcome.cartons.sum(carton => price_of(orders[..count], carton.order))
    == range_list(0, count).sum(at => sales_to(orders, at, outcome))

  if count > 0 {
    sales_add_up(orders, outcome, count - 1)
    last_order_adds_its_sales(orders, outcome.cartons, count)
  }
}

proof fn last_order_adds_its_sales(orders: [Order], cartons: [line.Carton], count: Int) {
  require 1 <= count <= orders.size
  claim cartons.sum(carton => price_of(orders[..count], carton.order))
    == cartons.sum(carton => price_of(orders[..count - 1], carton.order))
      + price_of(orders, count) * cartons.count(carton => carton.order == count)
}

proof fn due_pay_is_added_worth(
  season: Season,
  earnings: Earnings,
  outcome: Outcome,
  earlier: [Size],
  shipped: [Size],
) {
  orders = season.orders

  require earnings.are_due(season, outcome, earlier)
  require earlier.size == orders.size, shipped.size == orders.size
  require every at, had in earlier { shipped[at] == had + outcome.cartons_for(at + 1) }

  claim worth_of(orders, shipped)
    == worth_of(orders, earlier) + earnings.cartons.units + earnings.bonuses.units
  claim earnings.cartons >= 0 and earnings.bonuses >= 0 and earnings.juice >= 0

  sales_add_up(orders, outcome, orders.size)
  prove every at, order in orders {
    order_worth(order, shipped[at])
      == order_worth(order, earlier[at])
        + sales_to(orders, at, outcome)
        + bonus_due(orders, at, outcome, earlier)
  }
}
