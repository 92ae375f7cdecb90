// Compares the line with a slow, plain model that shares none of its code. The model has real
// queues on its tables, and works out what it needs from what has happened so far.
import random
import ./fixtures { pack, store_at }
import ./fruit { Grade, Orange }
import ./line { Carton, JuiceReason, Juiced, Outcome, OutletTally, Setup }
import ./market { CartonSpec, Demand }
import ./plan { Equipment, Plan }

// `table` has the ticks of work that are left on each orange there. `order` is none for storage.
data Station {
  from_mm: Int,
  below_mm: Int,
  grade: Grade,
  order: Int?,
  packers: Int,
  table: List<Int> = [],
  carton: List<Orange> = [],
}

data Model { setup: Setup, stations: List<Station>, outcome: Outcome }

fn Model.new(setup: Setup) -> Model {
  edges = [0] + setup.plan.boundaries_mm.map(mm => Int(mm)) + [256]
  stations = setup.plan.outlets.map(outlet => {
    (band, grade, order, packers): (Int, Grade, Int?, Int) = match outlet {
      :pack(job) =>
        (job.band, setup.demands[job.order - 1].carton.grade, some(job.order), Int(job.packers))
      :store(job) => (job.band, job.grade, none, 0)
    }

    Station { from_mm: edges[band - 1], below_mm: edges[band], grade, order, packers }
  })

  Model { setup, stations, outcome: Outcome { tallies: stations.map(_ => OutletTally {}) } }
}

fn run_model(setup: Setup, oranges: [Orange]) -> Outcome {
  var model = Model(setup), queue = oranges.map(orange => (orange, 1)), current_lap = 1
  while not queue.is_empty() {
    (orange, lap) = queue.remove(0)
    if lap > setup.equipment.max_laps {
      model.juice(orange, :overflow)
      continue
    }

    if lap > current_lap {
      for edit station in model.stations { station.table.clear() }
    }

    current_lap = lap
    if lap > 1 { model.outcome.sent_around += 1 }
    if not model.takes_off_belt(orange) { queue.push((orange, lap + 1)) }
    for edit station in model.stations { station.work() }
  }

  var combined = List<Orange>()
  for order in 1..=setup.demands.size { combined += model.combine(order) }
  for orange in model.stations.flat_map(station => station.carton) {
    if not combined.has(orange) { model.juice(orange, :part_carton) }
  }

  model.outcome
}

// Returns the oranges that shipped or failed inspection.
fn Model.combine(edit self, order: Int) -> List<Orange> {
  wanted = @setup.demands[order - 1].carton
  var row = @stations.filter(station => station.order == order).flat_map(station => station.carton)
  var combined = List<Orange>()
  while row.size >= wanted.count {
    oranges = List.filled_by(wanted.count, _ => row.remove(0))
    at = @stations.find_where(station => station.carton.has(oranges[0]))
      else panic("it came from a part carton")
    if @wants_more(@stations[at]) or is_off_size(oranges, wanted) {
      combined += oranges
      @inspect(at, order, oranges)
    }
  }

  combined
}

fn Station.work(edit self) {
  for _ in 0..@packers {
    if @table.is_empty() { return }
    @table[0] -= 1
    @table.retain(ticks => ticks > 0)
  }
}

fn Model.juice(edit self, orange: Orange, reason: JuiceReason) {
  @outcome.juice.push(Juiced { orange, reason })
}

fn Model.takes_off_belt(edit self, orange: Orange) -> Bool {
  matching = List.filled_by(@stations.size, at => at).filter(at => {
    @stations[at].grade == orange.grade
      and @stations[at].from_mm <= orange.mm < @stations[at].below_mm
  })

  open = matching.filter(at => @wants_more(@stations[at]))
  if orange.grade is :cull {
    @juice(orange, :cull)
  } else if Int(orange.day) + @setup.equipment.shelf_days < @setup.day {
    @juice(orange, :spoiled)
  } else if open.is_empty() {
    @juice(orange, if matching.is_empty() { :no_outlet } else { :outlet_closed })
  } else {
    return @offer(open, orange)
  }

  true
}

fn Model.wants_more(self, station: Station) -> Bool {
  order = station.order else return @outcome.stored.size < @setup.equipment.storage_size
  @outcome.cartons.count(carton => carton.order == order) < @setup.demands[order - 1].cartons
}

fn Model.offer(edit self, candidates: [Int], orange: Orange) -> Bool {
  for at in candidates {
    if @stations[at].table.size < @setup.equipment.table_size {
      @accept(at, orange)
      return true
    }

    @outcome.tallies[at].turned_away += 1
  }

  false
}

fn Model.accept(edit self, at: Int, orange: Orange) {
  @outcome.tallies[at].taken += 1
  order = @stations[at].order else return @outcome.stored.push(orange)
  @stations[at].table.push(@setup.equipment.packing_ticks)
  @stations[at].carton.push(orange)
  wanted = @setup.demands[order - 1].carton
  if @stations[at].carton.size < wanted.count { return }

  oranges = replace(edit @stations[at].carton, [])
  @inspect(at, order, oranges)
}

fn is_off_size(oranges: [Orange], wanted: CartonSpec) -> Bool {
  oranges.count(item => item.mm < wanted.min_mm or item.mm > wanted.max_mm) > wanted.max_off_size
}

fn Model.inspect(edit self, at: Int, order: Int, oranges: [Orange]) {
  if is_off_size(oranges, @setup.demands[order - 1].carton) {
    @outcome.tallies[at].failed_cartons += 1
    for item in oranges { @juice(item, :failed_inspection) }
  } else {
    @outcome.cartons.push(Carton { order, outlet: at + 1, oranges })
  }
}

// The numbers are small, so that outlets overlap, and tables, orders and storage all fill up.
fn random_setup(edit rng: random.Rng) -> Setup {
  equipment = Equipment {
    packing_ticks: rng.between(1, 30),
    table_size: rng.between(1, 3),
    max_laps: rng.between(1, 3),
    storage_size: rng.between(0, 12),
    shelf_days: rng.between(1, 2),
  }

  var demands = List<Demand>(), plan = Plan { boundaries_mm: [], outlets: [] }
  for _ in 0..3 {
    count = rng.between(1, 5)
    (grade, max_off_size) = (Grade.all[rng.below(2)], rng.below(count))
    carton = CartonSpec { grade, count, min_mm: 71, max_mm: 74, max_off_size }
    demands.push(Demand { carton, cartons: rng.between(1, 6) })
  }

  for mm in 71..=75 {
    if rng.chance(0.25) { plan.boundaries_mm.push(u8(mm)) }
  }

  for _ in 0..rng.between(0, 6) {
    band = rng.between(1, plan.boundaries_mm.size + 1)
    plan.outlets.push(
      if rng.chance(0.2) {
        store_at(band, Grade.all[rng.below(2)])
      } else {
        pack(band, rng.between(1, 3), rng.between(1, 4))
      }
    )
  }

  Setup { day: 3, equipment, plan, demands }
}

fn random_oranges(edit rng: random.Rng) -> List<Orange> {
  List.filled_by(rng.below(120), number => {
    (day, mm) = (u8(rng.between(1, 3)), u8(rng.between(70, 75)))
    Orange { day, number: u16(number), mm, grade: Grade.all[rng.below(3)] }
  })
}

test "the line puts each orange where the model does" {
  for seed in 0..2_000 {
    var rng = random.new(seed)
    (setup, oranges) = (random_setup(edit rng), random_oranges(edit rng))
    expect line.run(setup, oranges) == run_model(setup, oranges)
  }
}

test "the line combines part cartons as the model does, when many outlets share an order" {
  for seed in 0..2_000 {
    var rng = random.new(seed), setup = random_setup(edit rng)
    bands = setup.plan.boundaries_mm.size + 1
    for _ in 0..12 {
      setup.plan.outlets.push(pack(rng.between(1, bands), rng.between(1, 3)))
    }

    setup.equipment.outlets = 24
    setup.equipment.packers = 200

    oranges = random_oranges(edit rng)
    expect line.run(setup, oranges) == run_model(setup, oranges)
  }
}
