// Shows that combining part cartons does none of the harms in line_harms.stet. Throughout, `before`
// is how things stood after the last lap.
part of line

// Cartons and juice have only been added to, and only with fruit from the part cartons.
spec fn Floor.stems_from(self, before: Floor, setup: Setup) -> Bool {
  @stored == before.stored
    and @cartons.first_items(before.cartons.size) == before.cartons
    and (every at, carton in @cartons {
      at < before.cartons.size or before.has_fruit_for(setup, carton)
    })
    and (every juiced in @juice { setup.bears_out(juiced, before.cartons, before.stored) })
    and @open_cartons.size == before.open_cartons.size
    and every at, carton in @open_cartons {
      every orange in carton { before.open_cartons[at].has(orange) }
    }
}

spec fn Floor.has_row(self, setup: Setup, order: Int, row: [Loose]) -> Bool {
  every loose in row { @is_packing(setup, loose.at, order, loose.orange) }
}

proof fn combining_does_no_harm(before: Floor, setup: Setup, orders: Int) {
  require before.is_unharmed(setup)
  claim before.after_combining(setup, orders).stems_from(before, setup)

  if 1 <= orders <= setup.demands.size {
    combining_does_no_harm(before, setup, orders - 1)
    earlier = before.after_combining(setup, orders - 1)
    lining_up_does_no_harm(before, earlier, setup, orders, setup.plan.outlets.size)
    Row { floor, fruit } = earlier.after_lining_up(setup, orders, setup.plan.outlets.size)
    counting_off_does_no_harm(before, floor, setup, orders, fruit)
  }
}

proof fn lining_up_does_no_harm(
  before: Floor,
  floor: Floor,
  setup: Setup,
  order: Int,
  outlets: Int,
) {
  require floor.stems_from(before, setup)

  row = floor.after_lining_up(setup, order, outlets)
  claim row.floor.stems_from(before, setup) and before.has_row(setup, order, row.fruit)

  if outlets > 0 {
    lining_up_does_no_harm(before, floor, setup, order, outlets - 1)
  }
}

proof fn counting_off_does_no_harm(
  before: Floor,
  floor: Floor,
  setup: Setup,
  order: Int,
  row: [Loose],
) {
  require before.is_unharmed(setup),
    floor.stems_from(before, setup),
    before.has_row(setup, order, row)
  decreases row.size
  claim floor.after_counting_off(setup, order, row).stems_from(before, setup)

  demand = setup.demands.get(order - 1) else return
  count = demand.carton.count
  if row.size < count {
    putting_back_does_no_harm(before, floor, setup, order, row)
  } else {
    offering_does_no_harm(before, floor, setup, order, demand, row[..count])
    next = floor.after_offering(order, demand, row[..count])
    counting_off_does_no_harm(before, next, setup, order, row[count..])
  }
}

proof fn offering_does_no_harm(
  before: Floor,
  floor: Floor,
  setup: Setup,
  order: Int,
  demand: Demand,
  group: [Loose],
) {
  require before.is_unharmed(setup), floor.stems_from(before, setup)
  require before.has_row(setup, order, group), group.size == demand.carton.count
  claim floor.after_offering(order, demand, group).stems_from(before, setup)

  putting_back_does_no_harm(before, floor, setup, order, group)
  carton = Carton { order, outlet: group[0].at + 1, oranges: group.map(loose => loose.orange) }
  prove before.has_fruit_for(setup, carton)
  prove every orange in carton.oranges { setup.is_sound(orange) }
}

proof fn putting_back_does_no_harm(
  before: Floor,
  floor: Floor,
  setup: Setup,
  order: Int,
  fruit: [Loose],
) {
  require floor.stems_from(before, setup), before.has_row(setup, order, fruit)
  claim floor.after_putting_back(fruit).stems_from(before, setup)

  if fruit.size > 0 {
    putting_back_does_no_harm(before, floor, setup, order, fruit[..fruit.size - 1])
  }
}

proof fn combined_floor_is_sound(before: Floor, floor: Floor, setup: Setup) {
  require before.is_unharmed(setup), floor.stems_from(before, setup)
  claim every carton in floor.cartons { setup.is_for_its_order(carton) }
  claim every juiced in floor.juice { setup.bears_out(juiced, floor.cartons, floor.stored) }
  claim every carton in floor.open_cartons {
    every orange in carton { setup.is_sound(orange) }
  }
}
