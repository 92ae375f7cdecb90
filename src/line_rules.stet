// The rules of a shift, as README.md gives them. None of this is built: `run` is proved to put each
// orange just where these rules do.
part of line

// The cartons, the storage and the juice bin hold just what the rules put there, in that order.
pub spec fn Outcome.follows_rules(self, setup: Setup, oranges: [Orange]) -> Bool {
  floor = after_last_lap(setup, oranges).after_combining(setup, setup.demands.size)
  part_cartons = floor.open_cartons.flat_map(carton => juiced_as(carton, :part_carton))
  @cartons == floor.cartons and @stored == floor.stored and @juice == floor.juice + part_cartons
}

// Where the fruit that has left the belt is, partway through a shift. The first two fields have an
// item for each outlet, as a Line's do.
spec data Floor {
  backlogs: List<Int>,
  open_cartons: List<List<Orange>>,
  cartons: List<Carton> = [],
  stored: List<Orange> = [],
  juice: List<Juiced> = [],
}

spec data Lap { floor: Floor, overflow: List<Orange> }

// The first lap runs all the fruit, and each later one runs the overflow. Tables start each empty.
spec fn after_laps(setup: Setup, oranges: [Orange], laps: Int) -> Lap {
  backlogs = setup.plan.outlets.map(_ => 0)
  if laps <= 0 {
    open_cartons = setup.plan.outlets.map(_ => List<Orange>())
    return Lap { floor: Floor { backlogs, open_cartons }, overflow: oranges }
  }

  Lap { floor, overflow } = after_laps(setup, oranges, laps - 1)
  Floor { ..floor, backlogs }.after_belt(setup, overflow)
}

// What's still on the belt then goes to juice.
spec fn after_last_lap(setup: Setup, oranges: [Orange]) -> Floor {
  Lap { floor, overflow } = after_laps(setup, oranges, setup.equipment.max_laps)
  Floor { ..floor, juice: floor.juice + juiced_as(overflow, :overflow) }
}

// One orange passes the outlets each tick.
spec fn Floor.after_belt(self, setup: Setup, belt: [Orange]) -> Lap {
  orange = belt.last() else return Lap { floor: self, overflow: [] }
  Lap { floor, overflow } = @after_belt(setup, belt[..belt.size - 1])
  Lap {
    floor: floor.after_pass(setup, orange).after_tick(setup),
    overflow: if floor.route(setup, orange) is :around { overflow + [orange] } else { overflow },
  }
}

// Each packer does a tick's work at their own table.
spec fn Floor.after_tick(self, setup: Setup) -> Floor {
  outlets = setup.plan.outlets
  backlogs = range_list(0, outlets.size)
    .map(at => max((@backlogs.get(at) else 0) - outlets[at].packers(), 0))
  Floor { ..self, backlogs }
}

spec fn Floor.after_pass(self, setup: Setup, orange: Orange) -> Floor {
  match @route(setup, orange) {
    :outlet(at) => @after_drop(setup, at, orange)
    :around => self
    :juice(reason) => Floor { ..self, juice: @juice + [Juiced { orange, reason }] }
  }
}

// Sound fruit goes to the first matching outlet that has room.
spec fn Floor.route(self, setup: Setup, orange: Orange) -> Route {
  if orange.grade is :cull { return :juice(:cull) }
  if setup.day > orange.day + setup.equipment.shelf_days { return :juice(:spoiled) }

  outlets = range_list(0, setup.plan.outlets.size)
  if outlets.find_where(at => @can_take(setup, at, orange)) is some(first) { return :outlet(first) }
  if outlets.any(at => setup.is_set_for(at, orange) and @is_open(setup, at)) { return :around }
  :juice(if outlets.any(at => setup.is_set_for(at, orange)) { :outlet_closed } else { :no_outlet })
}

// The orange is sound, is of the outlet's band and grade, and would fit there.
spec fn Floor.can_take(self, setup: Setup, at: Int, orange: Orange) -> Bool {
  equipment = setup.equipment
  backlog = @backlogs.get(at) else return false
  setup.is_set_for(at, orange)
    and @is_open(setup, at)
    and setup.day <= orange.day + equipment.shelf_days
    and backlog + equipment.packing_ticks <= equipment.table_size * equipment.packing_ticks
}

spec fn Floor.is_first_to_take(self, setup: Setup, at: Int, orange: Orange) -> Bool {
  @can_take(setup, at, orange) and every earlier in 0..at { not @can_take(setup, earlier, orange) }
}

// The outlet is set for the orange's band and grade.
spec fn Setup.is_set_for(self, at: Int, orange: Orange) -> Bool {
  outlet = @plan.outlets.get(at) else return false
  @plan.band_holds(outlet.band(), orange.mm) and match outlet {
    :pack(packing) =>
      @demands.get(packing.order - 1) is some(demand) and orange.grade == demand.carton.grade
    :store(storing) => orange.grade == storing.grade
  }
}

// The outlet's order, or the storage, isn't filled yet.
spec fn Floor.is_open(self, setup: Setup, at: Int) -> Bool {
  match setup.plan.outlets.get(at) {
    some(:pack(packing)) => setup.demands.get(packing.order - 1) is some(demand)
      and @cartons.count(carton => carton.order == packing.order) < demand.cartons
    some(:store(_)) => @stored.size < setup.equipment.storage_size
    none => false
  }
}

// The orange goes into storage, or into the outlet's carton, which is closed only once it's full.
spec fn Floor.after_drop(self, setup: Setup, at: Size, orange: Orange) -> Floor {
  outlet = setup.plan.outlets.get(at) else return self
  :pack(packing) = outlet else return Floor { ..self, stored: @stored + [orange] }
  demand = setup.demands.get(packing.order - 1) else return self
  if at >= @backlogs.size or at >= @open_cartons.size { return self }

  oranges = @open_cartons[at] + [orange]
  is_full = oranges.size == demand.carton.count
  floor = Floor {
    ..self,
    backlogs: @backlogs.with_item_at(at, @backlogs[at] + setup.equipment.packing_ticks),
    open_cartons: @open_cartons.with_item_at(at, if is_full { [] } else { oranges }),
  }

  if not is_full { return floor }
  floor.after_closing(Carton { order: packing.order, outlet: at + 1, oranges }, demand.carton)
}

// A carton ships if its buyer would take it, and otherwise all of it goes to juice.
spec fn Floor.after_closing(self, carton: Carton, wanted: CartonSpec) -> Floor {
  if carton.meets(wanted) {
    Floor { ..self, cartons: @cartons + [carton] }
  } else {
    Floor { ..self, juice: @juice + juiced_as(carton.oranges, :failed_inspection) }
  }
}

// The part cartons of the first `orders` orders are combined, one order at a time.
spec fn Floor.after_combining(self, setup: Setup, orders: Int) -> Floor {
  if not (1 <= orders <= setup.demands.size) { return self }
  Row { floor, fruit } =
    @after_combining(setup, orders - 1).after_lining_up(setup, orders, setup.plan.outlets.size)
  floor.after_counting_off(setup, orders, fruit)
}

spec data Row { floor: Floor, fruit: List<Loose> }

// Of the first `outlets` outlets, each that packs for the order adds its part carton to the row.
spec fn Floor.after_lining_up(self, setup: Setup, order: Int, outlets: Int) -> Row {
  if not (1 <= outlets <= setup.plan.outlets.size) { return Row { floor: self, fruit: [] } }
  at = outlets - 1
  Row { floor, fruit } = @after_lining_up(setup, order, at)
  if not setup.packs_for(at, order) or at >= floor.open_cartons.size { return Row { floor, fruit } }
  Row {
    floor: Floor { ..floor, open_cartons: floor.open_cartons.with_item_at(at, []) },
    fruit: fruit + floor.open_cartons[at].map(orange => Loose { at, orange }),
  }
}

spec fn Setup.packs_for(self, at: Int, order: Int) -> Bool {
  @plan.outlets.get(at) is some(:pack(packing)) and packing.order == order
}

// The row is counted off from the front, a carton's worth at a time.
spec fn Floor.after_counting_off(self, setup: Setup, order: Int, row: [Loose]) -> Floor {
  decreases row.size

  demand = setup.demands.get(order - 1) else return self
  count = demand.carton.count
  if row.size < count { return @after_putting_back(row) }
  @after_offering(order, demand, row[..count]).after_counting_off(setup, order, row[count..])
}

// A combined carton belongs to its first orange's outlet, and is closed like any other. But a good
// one can't ship once its order is filled.
spec fn Floor.after_offering(self, order: Int, demand: Demand, group: [Loose]) -> Floor {
  require 1 <= group.size <= demand.carton.count

  carton = Carton { order, outlet: group[0].at + 1, oranges: group.map(loose => loose.orange) }
  is_filled = @cartons.count(shipped => shipped.order == order) >= demand.cartons
  if is_filled and carton.meets(demand.carton) { return @after_putting_back(group) }
  @after_closing(carton, demand.carton)
}

// Each orange returns to the part carton that it came from.
spec fn Floor.after_putting_back(self, fruit: [Loose]) -> Floor {
  Loose { at, orange } = fruit.last() else return self
  floor = @after_putting_back(fruit[..fruit.size - 1])
  carton = floor.open_cartons.get(at) else return floor
  Floor { ..floor, open_cartons: floor.open_cartons.with_item_at(at, carton + [orange]) }
}

spec fn juiced_as(oranges: [Orange], reason: JuiceReason) -> [Juiced] {
  oranges.map(orange => Juiced { orange, reason })
}
