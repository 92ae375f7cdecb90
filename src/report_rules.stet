// Which fruit a report may count as lost, for the claims in report.stet. None of this is built.
part of report

// On its days an order is short of all that it's still owed, and on other days of nothing.
spec fn unmet_on(day: Day, orders: [Order], shipped: [Size]) -> [Shortfall] {
  range_list(0, orders.size).map(at => {
    order = orders[at]
    owed = max(order.cartons - (shipped.get(at) else 0), 0) * order.buyer.carton.count
    Shortfall { order, oranges: if order.first_day <= day <= order.last_day { owed } else { 0 } }
  })
}

// One of the day's orders is for its grade and size, and had opened by the last day that it could
// be packed.
spec fn could_have_shipped(orange: Orange, season: Season, day: Day) -> Bool {
  any order in season.orders {
    carton = order.buyer.carton
    order.first_day <= day <= order.last_day
      and orange.grade == carton.grade
      and carton.min_mm <= orange.mm <= carton.max_mm
      and order.first_day <= orange.day + season.equipment.shelf_days
  }
}

// The rest is the proof.
proof fn wanted_fruit_could_have_shipped(
  juice: [Juiced],
  season: Season,
  day: Day,
  shipped: [Size],
) {
  unmet = unmet_on(day, season.orders, shipped)
  claim leftovers_in(juice, day).count(leftover => leftover.is_wanted(unmet, season.equipment))
    <= juice.count(juiced => could_have_shipped(juiced.orange, season, day))

  if juice.size > 0 {
    wanted_fruit_could_have_shipped(juice[..juice.size - 1], season, day, shipped)
  }
}
