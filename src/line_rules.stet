// The rules of a shift, as README.md gives them. None of this is built: `run` is proved to put each
// orange just where these rules do.
part of line

// The cartons, the storage and the juice bin hold just what the rules put there, in that order.
pub spec fn Outcome.follows_rules(self, setup: Setup, oranges: [Orange]) -> Bool {
  Lap { floor, overflow } = after_laps(setup, oranges, setup.equipment.max_laps)
  leftovers = juiced_as(overflow, :overflow)
    + floor.open_cartons.flat_map(carton => juiced_as(carton, :part_carton))
  @cartons == floor.cartons and @stored == floor.stored and @juice == floor.juice + leftovers
}

// Where the fruit that has left the belt is, partway through a shift. The first two fields have an
// item for each outlet, as a Line's do.
spec data Floor {
  backlogs: List<Int>,
  open_cartons: List<List<Orange>>,
  cartons: List<Carton> = [],
  stored: List<Orange> = [],
  juice: List<Juiced> = [],
}

spec data Lap { floor: Floor, overflow: List<Orange> }

// The first lap runs all the fruit, and each later one runs the overflow. Tables start each empty.
spec fn after_laps(setup: Setup, oranges: [Orange], laps: Int) -> Lap {
  backlogs = setup.plan.outlets.map(_ => 0)
  if laps <= 0 {
    open_cartons = setup.plan.outlets.map(_ => List<Orange>())
    return Lap { floor: Floor { backlogs, open_cartons }, overflow: oranges }
  }

  Lap { floor, overflow } = after_laps(setup, oranges, laps - 1)
  Floor { ..floor, backlogs }.after_belt(setup, overflow)
}

// One orange passes the outlets each tick.
spec fn Floor.after_belt(self, setup: Setup, belt: [Orange]) -> Lap {
  orange = belt.last() else return Lap { floor: self, overflow: [] }
  Lap { floor, overflow } = @after_belt(setup, belt[..belt.size - 1])
  Lap {
    floor: floor.after_pass(setup, orange).after_tick(setup),
    overflow: if floor.route(setup, orange) is :around { overflow + [orange] } else { overflow },
  }
}

// Each packer does a tick's work at their own table.
spec fn Floor.after_tick(self, setup: Setup) -> Floor {
  outlets = setup.plan.outlets
  backlogs = range_list(0, outlets.size)
    .map(at => max((@backlogs.get(at) else 0) - outlets[at].packers(), 0))
  Floor { ..self, backlogs }
}

spec fn Floor.after_pass(self, setup: Setup, orange: Orange) -> Floor {
  match @route(setup, orange) {
    :outlet(at) => @after_drop(setup, at, orange)
    :around => self
    :juice(reason) => Floor { ..self, juice: @juice + [Juiced { orange, reason }] }
  }
}

// Sound fruit goes to the first matching outlet that has room.
spec fn Floor.route(self, setup: Setup, orange: Orange) -> Route {
  if orange.grade is :cull { return :juice(:cull) }
  if setup.day > orange.day + setup.equipment.shelf_days { return :juice(:spoiled) }

  outlets = range_list(0, setup.plan.outlets.size)
  if outlets.find_where(at => @can_take(setup, at, orange)) is some(first) { return :outlet(first) }
  if outlets.any(at => setup.is_set_for(at, orange) and @is_open(setup, at)) { return :around }
  :juice(if outlets.any(at => setup.is_set_for(at, orange)) { :outlet_closed } else { :no_outlet })
}

// The orange is sound, is of the outlet's band and grade, and would fit there.
spec fn Floor.can_take(self, setup: Setup, at: Int, orange: Orange) -> Bool {
  equipment = setup.equipment
  backlog = @backlogs.get(at) else return false
  setup.is_set_for(at, orange)
    and @is_open(setup, at)
    and setup.day <= orange.day + equipment.shelf_days
    and backlog + equipment.packing_ticks <= equipment.table_size * equipment.packing_ticks
}

spec fn Floor.is_first_to_take(self, setup: Setup, at: Int, orange: Orange) -> Bool {
  @can_take(setup, at, orange) and every earlier in 0..at { not @can_take(setup, earlier, orange) }
}

// The outlet is set for the orange's band and grade.
spec fn Setup.is_set_for(self, at: Int, orange: Orange) -> Bool {
  outlet = @plan.outlets.get(at) else return false
  @plan.band_holds(outlet.band(), orange.mm) and match outlet {
    :pack(packing) =>
      @demands.get(packing.order - 1) is some(demand) and orange.grade == demand.carton.grade
    :store(storing) => orange.grade == storing.grade
  }
}

// The outlet's order, or the storage, isn't filled yet.
spec fn Floor.is_open(self, setup: Setup, at: Int) -> Bool {
  match setup.plan.outlets.get(at) {
    some(:pack(packing)) => setup.demands.get(packing.order - 1) is some(demand)
      and @cartons.count(carton => carton.order == packing.order) < demand.cartons
    some(:store(_)) => @stored.size < setup.equipment.storage_size
    none => false
  }
}

// The orange goes into storage, or into the outlet's carton, which is closed only once it's full.
spec fn Floor.after_drop(self, setup: Setup, at: Size, orange: Orange) -> Floor {
  outlet = setup.plan.outlets.get(at) else return self
  :pack(packing) = outlet else return Floor { ..self, stored: @stored + [orange] }
  demand = setup.demands.get(packing.order - 1) else return self
  if at >= @backlogs.size or at >= @open_cartons.size { return self }

  oranges = @open_cartons[at] + [orange]
  is_full = oranges.size == demand.carton.count
  floor = Floor {
    ..self,
    backlogs: @backlogs.with_item_at(at, @backlogs[at] + setup.equipment.packing_ticks),
    open_cartons: @open_cartons.with_item_at(at, if is_full { [] } else { oranges }),
  }

  if not is_full { return floor }
  floor.after_closing(Carton { order: packing.order, outlet: at + 1, oranges }, demand.carton)
}

// A carton ships if its buyer would take it, and otherwise all of it goes to juice.
spec fn Floor.after_closing(self, carton: Carton, wanted: CartonSpec) -> Floor {
  if carton.meets(wanted) {
    Floor { ..self, cartons: @cartons + [carton] }
  } else {
    Floor { ..self, juice: @juice + juiced_as(carton.oranges, :failed_inspection) }
  }
}

spec fn juiced_as(oranges: [Orange], reason: JuiceReason) -> [Juiced] {
  oranges.map(orange => Juiced { orange, reason })
}
