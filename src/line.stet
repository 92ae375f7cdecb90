// The sorting line: runs one shift's oranges past the outlets, and says where each one ended up.
part line_combining, line_harms, line_rules, proofs/combining

import ./fruit { Day, Orange }
import ./market { CartonSpec, Demand }
import ./plan { Equipment, Plan }

// A carton that has shipped.
pub data Carton { order: Int, outlet: Int, oranges: List<Orange> }

pub spec fn Carton.meets(self, wanted: CartonSpec) -> Bool {
  @oranges.size == wanted.count
    and (every orange in @oranges { orange.grade == wanted.grade })
    and @oranges.count(orange => orange.mm < wanted.min_mm or orange.mm > wanted.max_mm)
      <= wanted.max_off_size
}

pub type JuiceReason =
  | cull
  | spoiled            // It was in storage for too long.
  | no_outlet          // No outlet was set for its band and grade.
  | outlet_closed      // Its outlets had filled their orders, or the storage.
  | overflow           // Its outlets' tables were full on every lap.
  | failed_inspection  // Its carton had too much off-size fruit.
  | part_carton        // It was still in a part carton once those had been combined.

pub data Juiced { orange: Orange, reason: JuiceReason }

// `turned_away` counts each time that a matching orange passed because the table was full.
pub data OutletTally { taken: Size = 0, turned_away: Size = 0, failed_cartons: Size = 0 }

pub data Outcome {
  cartons: List<Carton> = [],
  stored: List<Orange> = [],
  juice: List<Juiced> = [],
  tallies: List<OutletTally>,  // There's one for each outlet.
  sent_around: Size = 0,       // An orange counts once for each extra lap.
}

pub fn Outcome.cartons_for(self, order: Int) -> Size {
  @cartons.count(carton => carton.order == order)
}

// How many places hold this orange, among the cartons, the storage and the juice bin.
pub spec fn Outcome.places_of(self, orange: Orange) -> Int {
  @cartons.sum(carton => carton.oranges.count_of(orange))
    + @stored.count_of(orange)
    + @juice.count(juiced => juiced.orange == orange)
}

// Each carton has the exact count and grade of the order that it's for, and no more off-size fruit
// than that allows.
pub spec fn Outcome.has_exact_cartons(self, demands: [Demand]) -> Bool {
  every carton in @cartons {
    1 <= carton.order <= demands.size and carton.meets(demands[carton.order - 1].carton)
  }
}

// What stays the same throughout a shift.
pub data Setup { day: Day, equipment: Equipment, plan: Plan, demands: List<Demand> }

pub fn run(setup: Setup, oranges: [Orange]) -> Outcome {
  proved require setup.plan.is_workable(setup.equipment, setup.demands)

  // No orange is lost, made up or put in two places.
  claim every orange: Orange { result.places_of(orange) == oranges.count_of(orange) }

  claim result.has_exact_cartons(setup.demands)

  // On every lap, each orange goes to the first matching outlet that has room.
  claim result.follows_rules(setup, oranges)

  // No order gets more than it will take.
  claim every at, demand in setup.demands { result.cartons_for(at + 1) <= demand.cartons }

  var line = Line(setup), belt = copy oranges
  for lap in 0..setup.equipment.max_laps {
    invariant every orange: Orange {
      line.places_of(orange) + belt.count_of(orange) == oranges.count_of(orange)
    }

    invariant Lap { floor: line.floor(), overflow: belt } == after_laps(setup, oranges, lap)

    if lap > 0 { line.outcome.sent_around += belt.size }
    belt = line.run_lap(setup, belt)
  }

  line.outcome.juice_all(belt, :overflow)
  line.combine_part_cartons(setup)
  line.outcome.juice_part_cartons(line.open_cartons)
  line.outcome
}

type Line {
  // For each outlet, the work that's waiting on its table, in ticks of one packer's time.
  backlogs: List<Size>,

  // For each outlet, the carton that it's filling. Packers take fruit in the order that it comes,
  // so an orange has its place in a carton as soon as it lands on the table.
  open_cartons: List<List<Orange>>,

  // For each order, how many cartons have shipped in this shift.
  shipped: List<Size>,
  outcome: Outcome,
}

spec fn Line.floor(self) -> Floor {
  Floor {
    backlogs: @backlogs,
    open_cartons: @open_cartons,
    cartons: @outcome.cartons,
    stored: @outcome.stored,
    juice: @outcome.juice,
  }
}

spec fn Line.places_of(self, orange: Orange) -> Int {
  @outcome.places_of(orange) + @open_cartons.sum(carton => carton.count_of(orange))
}

spec fn Line.has_shipped_as_ordered(self, demands: [Demand]) -> Bool {
  @outcome.has_exact_cartons(demands)
    and @shipped.size == demands.size
    and every at, demand in demands {
      @outcome.cartons_for(at + 1) == @shipped[at] and @shipped[at] <= demand.cartons
    }
}

fn Line.new(setup: Setup) -> Line {
  outlets = setup.plan.outlets.size
  Line {
    backlogs: List.filled(outlets, 0),
    open_cartons: List.filled(outlets, List<Orange>()),
    shipped: List.filled(setup.demands.size, 0),
    outcome: Outcome { tallies: List.filled(outlets, OutletTally {}) },
  }
}

// Returns the overflow. Tables start each lap empty, since packers catch up while it's carried
// back.
fn Line.run_lap(edit self, setup: Setup, belt: [Orange]) -> List<Orange> {
  proved require @has_shipped_as_ordered(setup.demands)
  claim @has_shipped_as_ordered(setup.demands)
  claim every item: Orange {
    @places_of(item) + result.count_of(item) == (old self).places_of(item) + belt.count_of(item)
  }

  proved require @backlogs.size == setup.plan.outlets.size
  spec cleared = Floor { ..(old self).floor(), backlogs: setup.plan.outlets.map(_ => 0) }
  claim Lap { floor: @floor(), overflow: result } == cleared.after_belt(setup, belt)

  for edit backlog in @backlogs { backlog = 0 }

  var overflow = List<Orange>()
  for passed, orange in belt {
    // Each orange that has passed is in one place, or is going around.
    invariant every item: Orange {
      @places_of(item) + overflow.count_of(item)
        == (old self).places_of(item) + belt[..passed].count_of(item)
    }

    invariant Lap { floor: @floor(), overflow } == cleared.after_belt(setup, belt[..passed])

    @pass(setup, orange, edit overflow)
    @tick(setup)
  }

  overflow
}

fn Line.tick(edit self, setup: Setup) {
  proved require @backlogs.size == setup.plan.outlets.size
  claim @floor() == (old self).floor().after_tick(setup)

  for at, outlet in setup.plan.outlets { @backlogs[at] = max(@backlogs[at] - outlet.packers(), 0) }
}

// Carries one orange past the outlets.
fn Line.pass(edit self, setup: Setup, orange: Orange, edit overflow: List<Orange>) {
  proved require @has_shipped_as_ordered(setup.demands)
  claim @has_shipped_as_ordered(setup.demands)
  claim every item: Orange {
    @places_of(item) + overflow.count_of(item)
      == (old self).places_of(item) + (old overflow).count_of(item) + [orange].count_of(item)
  }

  spec before = (old self).floor()
  claim @floor() == before.after_pass(setup, orange)
  claim overflow
    == if before.route(setup, orange) is :around { old overflow + [orange] } else { old overflow }

  // The first matching outlet that has room counts it as taken, and no other does.
  claim every at in 0..@outcome.tallies.size {
    @outcome.tallies[at].taken - (old @outcome).tallies[at].taken
      == if before.is_first_to_take(setup, at, orange) { 1 } else { 0 }
  }

  match @route(setup, orange) {
    :outlet(at) => {
      @count_turned_away(setup, orange, passed: at)
      @drop_at(setup, at, orange)
    }
    :around => {
      @count_turned_away(setup, orange, passed: setup.plan.outlets.size)
      overflow.push(orange)
    }
    :juice(reason) => @outcome.juice.push(Juiced { orange, reason })
  }
}

type Route = outlet(Size) | around | juice(JuiceReason)

fn Line.route(self, setup: Setup, orange: Orange) -> Route {
  proved require @has_shipped_as_ordered(setup.demands)
  claim result == @floor().route(setup, orange)
  claim match result {
    :outlet(at) => @floor().is_first_to_take(setup, at, orange)
    :around | :juice(_) => every at in 0..setup.plan.outlets.size {
      not @floor().can_take(setup, at, orange)
    }
  }

  if orange.grade is :cull { return :juice(:cull) }
  if setup.is_spoiled(orange) { return :juice(:spoiled) }

  var is_matched = false, may_get_room = false
  for at in 0..setup.plan.outlets.size {
    if not setup.matches(at, orange) { continue }
    if @has_room(setup, at) { return :outlet(at) }
    is_matched = true
    if @is_open(setup, at) { may_get_room = true }
  }

  if may_get_room {
    :around
  } else if is_matched {
    :juice(:outlet_closed)
  } else {
    :juice(:no_outlet)
  }
}

fn Setup.is_spoiled(self, orange: Orange) -> Bool { Int(@day) - orange.day > @equipment.shelf_days }

// An outlet goes by the player's band, and knows nothing of the buyer's size range.
fn Setup.matches(self, at: Int, orange: Orange) -> Bool {
  outlet = @plan.outlets[at]
  grade = match outlet {
    :pack(packing) => @demands[packing.order - 1].carton.grade
    :store(storing) => storing.grade
  }

  orange.grade == grade and @plan.is_in_band(outlet.band(), orange)
}

// An outlet closes for the rest of the shift once its order is filled, or the storage is.
fn Line.is_open(self, setup: Setup, at: Int) -> Bool {
  match setup.plan.outlets[at] {
    :pack(packing) => @shipped[packing.order - 1] < setup.demands[packing.order - 1].cartons
    :store(_) => @outcome.stored.size < setup.equipment.storage_size
  }
}

fn Line.has_room(self, setup: Setup, at: Int) -> Bool {
  on_table = @backlogs[at].ceil_div(setup.equipment.packing_ticks)
  @is_open(setup, at) and on_table < setup.equipment.table_size
}

// The orange has gone by the first `passed` outlets.
fn Line.count_turned_away(edit self, setup: Setup, orange: Orange, passed: Size) {
  for at in 0..passed {
    if setup.matches(at, orange) and @is_open(setup, at) { @outcome.tallies[at].turned_away += 1 }
  }
}

fn Line.drop_at(edit self, setup: Setup, at: Size, orange: Orange) {
  require @is_open(setup, at)
  proved require @has_shipped_as_ordered(setup.demands)
  claim @has_shipped_as_ordered(setup.demands)
  claim every item: Orange {
    @places_of(item) == (old self).places_of(item) + [orange].count_of(item)
  }

  claim @floor() == (old self).floor().after_drop(setup, at, orange)

  @outcome.tallies[at].taken += 1
  match setup.plan.outlets[at] {
    :store(_) => @outcome.stored.push(orange)
    :pack(packing) => {
      @backlogs[at] += setup.equipment.packing_ticks
      @open_cartons[at].push(orange)
      if @open_cartons[at].size == setup.demands[packing.order - 1].carton.count {
        oranges = replace(edit @open_cartons[at], [])
        @close_carton(setup, Carton { order: packing.order, outlet: at + 1, oranges })
      }
    }
  }
}

// Inspects a full carton, and ships it or juices it.
fn Line.close_carton(edit self, setup: Setup, take carton: Carton) {
  require not @is_one_too_many(setup, carton)
  proved require @has_shipped_as_ordered(setup.demands)
  claim @has_shipped_as_ordered(setup.demands)
  claim every item: Orange {
    @places_of(item) == (old self).places_of(item) + (old carton).oranges.count_of(item)
  }

  // A carton that the buyer would take is never thrown away.
  claim @floor()
    == (old self).floor().after_closing(old carton, setup.demands[(old carton).order - 1].carton)

  claim @outcome.has_same_traffic(old @outcome)

  if setup.demands[carton.order - 1].carton.accepts(carton.oranges) {
    @shipped[carton.order - 1] += 1
    @outcome.cartons.push(carton)
  } else {
    @outcome.juice_all(carton.oranges, :failed_inspection)
    @outcome.tallies[carton.outlet - 1].failed_cartons += 1
  }
}

// The carton would pass inspection, but its order is already filled.
fn Line.is_one_too_many(self, setup: Setup, carton: Carton) -> Bool {
  demand = setup.demands[carton.order - 1]
  @shipped[carton.order - 1] >= demand.cartons and demand.carton.accepts(carton.oranges)
}

fn Outcome.juice_all(edit self, oranges: [Orange], reason: JuiceReason) {
  claim every item: Orange {
    @places_of(item) == (old self).places_of(item) + oranges.count_of(item)
  }

  claim @juice == old @juice + juiced_as(oranges, reason)

  for orange in oranges { @juice.push(Juiced { orange, reason }) }
}

fn Outcome.juice_part_cartons(edit self, cartons: [List<Orange>]) {
  claim every item: Orange {
    @places_of(item) == (old self).places_of(item) + cartons.sum(carton => carton.count_of(item))
  }

  claim @juice == old @juice + cartons.flat_map(carton => juiced_as(carton, :part_carton))

  for oranges in cartons { @juice_all(oranges, :part_carton) }
}
