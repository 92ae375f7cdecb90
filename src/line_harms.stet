// What must never happen in a shift. A mistake in line_rules.stet could be in the line as well, so
// these are worded without them, and proved of the rules. Those about combining compare the outcome
// with how things stood after the last lap.
part of line

pub proof fn shift_does_no_harm(setup: Setup, oranges: [Orange], outcome: Outcome) {
  require outcome.follows_rules(setup, oranges)

  // The storage is never overfilled, and has only sound fruit that the player chose to store.
  claim outcome.stored.size <= setup.equipment.storage_size
  claim every orange in outcome.stored { setup.is_sound(orange) and setup.stores(orange) }

  // No buyer gets cull or spoiled fruit, or fruit that the player meant for another.
  claim every carton in outcome.cartons { setup.is_for_its_order(carton) }

  // Combining changes nothing that was stored or shipped during the laps, and each of those cartons
  // has only its own outlet's fruit.
  lapped = after_laps(setup, oranges, setup.equipment.max_laps).floor
  claim outcome.stored == lapped.stored
  claim outcome.cartons.first_items(lapped.cartons.size) == lapped.cartons
  claim every carton in lapped.cartons { setup.is_as_planned(carton) }

  // A combined carton holds only fruit that was packed for its own order in this shift.
  claim every at, carton in outcome.cartons {
    at < lapped.cartons.size or lapped.has_fruit_for(setup, carton)
  }

  // Nothing goes to juice on a false excuse, or for want of room while the storage had some for it.
  claim every juiced in outcome.juice { setup.bears_out(juiced, outcome.cartons, outcome.stored) }

  laps_do_no_harm(setup, oranges, setup.equipment.max_laps)
  before = after_last_lap(setup, oranges)
  combining_does_no_harm(before, setup, setup.demands.size)
  combined_floor_is_sound(before, before.after_combining(setup, setup.demands.size), setup)
}

spec fn Setup.is_sound(self, orange: Orange) -> Bool {
  orange.grade is not :cull and @day - orange.day <= @equipment.shelf_days
}

spec fn Setup.stores(self, orange: Orange) -> Bool {
  any at, outlet in @plan.outlets { outlet is :store(_) and @is_set_for(at, orange) }
}

spec fn Setup.is_as_planned(self, carton: Carton) -> Bool {
  @plan.outlets.get(carton.outlet - 1) is some(:pack(packing))
    and packing.order == carton.order
    and every orange in carton.oranges {
      @is_sound(orange) and @is_set_for(carton.outlet - 1, orange)
    }
}

spec fn Setup.is_for_its_order(self, carton: Carton) -> Bool {
  @packs_for(carton.outlet - 1, carton.order) and every orange in carton.oranges {
    @is_sound(orange) and any at in 0..@plan.outlets.size {
      @packs_for(at, carton.order) and @is_set_for(at, orange)
    }
  }
}

// Each of the carton's oranges is in a part carton for its order, and the first is in its outlet's.
spec fn Floor.has_fruit_for(self, setup: Setup, carton: Carton) -> Bool {
  carton.oranges.first() is some(first)
    and @is_packing(setup, carton.outlet - 1, carton.order, first)
    and every orange in carton.oranges {
      any at in 0..@open_cartons.size { @is_packing(setup, at, carton.order, orange) }
    }
}

spec fn Floor.is_packing(self, setup: Setup, at: Int, order: Int, orange: Orange) -> Bool {
  setup.packs_for(at, order) and 0 <= at < @open_cartons.size and @open_cartons[at].has(orange)
}

// The reason agrees with the orange, the plan, and what has been shipped and stored.
spec fn Setup.bears_out(self, juiced: Juiced, cartons: [Carton], stored: [Orange]) -> Bool {
  orange = juiced.orange
  match juiced.reason {
    :cull => orange.grade is :cull
    :spoiled => orange.grade is not :cull and not @is_sound(orange)
    :no_outlet => @is_sound(orange)
      and every at in 0..@plan.outlets.size { not @is_set_for(at, orange) }
    :outlet_closed => @is_unstorable(orange, stored) and @has_filled_orders_for(orange, cartons)
    :overflow => @is_unstorable(orange, stored)
    :failed_inspection | :part_carton => @is_sound(orange)
  }
}

// The orange is sound, but can't be stored.
spec fn Setup.is_unstorable(self, orange: Orange, stored: [Orange]) -> Bool {
  @is_sound(orange) and (stored.size >= @equipment.storage_size or not @stores(orange))
}

spec fn Setup.has_filled_orders_for(self, orange: Orange, cartons: [Carton]) -> Bool {
  every at, outlet in @plan.outlets {
    if outlet is :pack(packing) and @is_set_for(at, orange) {
      cartons.count(carton => carton.order == packing.order) >= @demands[packing.order - 1].cartons
    }
  }
}

// The rest is the proof, which shows that the same holds throughout the shift.
spec fn Floor.is_unharmed(self, setup: Setup) -> Bool {
  @stored.size <= setup.equipment.storage_size
    and (every orange in @stored { setup.is_sound(orange) and setup.stores(orange) })
    and (every carton in @cartons { setup.is_as_planned(carton) })
    and (every juiced in @juice { setup.bears_out(juiced, @cartons, @stored) })
    and (every at, outlet in setup.plan.outlets { outlet is :pack(_) or @backlogs.get(at) == 0 })
    and every at, carton in @open_cartons {
      every orange in carton { setup.is_sound(orange) and setup.is_set_for(at, orange) }
    }
}

proof fn laps_do_no_harm(setup: Setup, oranges: [Orange], laps: Int) {
  lap = after_laps(setup, oranges, laps)
  claim lap.floor.is_unharmed(setup)
  claim laps <= 0 or every orange in lap.overflow { setup.is_unstorable(orange, lap.floor.stored) }

  if laps > 0 {
    laps_do_no_harm(setup, oranges, laps - 1)
    Lap { floor, overflow } = after_laps(setup, oranges, laps - 1)
    belt_does_no_harm(Floor { ..floor, backlogs: setup.plan.outlets.map(_ => 0) }, setup, overflow)
  }
}

proof fn belt_does_no_harm(floor: Floor, setup: Setup, belt: [Orange]) {
  require floor.is_unharmed(setup)

  lap = floor.after_belt(setup, belt)
  claim lap.floor.is_unharmed(setup)
  claim every orange in lap.overflow { setup.is_unstorable(orange, lap.floor.stored) }

  if belt.last() is some(last) {
    belt_does_no_harm(floor, setup, belt[..belt.size - 1])
    pass_does_no_harm(floor.after_belt(setup, belt[..belt.size - 1]).floor, setup, last)
  }
}

proof fn pass_does_no_harm(floor: Floor, setup: Setup, orange: Orange) {
  require floor.is_unharmed(setup)

  next = floor.after_pass(setup, orange)
  claim next.is_unharmed(setup) and next.stored.size >= floor.stored.size
  claim if floor.route(setup, orange) is :around { setup.is_unstorable(orange, floor.stored) }
}
