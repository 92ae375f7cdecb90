// The packhouse's equipment, and how a player sets it up for a shift. Bands, outlets and orders are
// numbered from 1, as players see them.
import json { Json }
import ./fruit { GoodGrade, Millimetres, Orange, max_days }
import ./market { Demand }

pub type OutletCount = Int where 1 <= it <= 24
pub type PackerCount = Int where 1 <= it <= 200
pub type PackingTicks = Int where 1 <= it <= 1_000
pub type TableSize = Int where 1 <= it <= 1_000
pub type LapCount = Int where 1 <= it <= 10
pub type StorageSize = Int where 0 <= it <= 5_000
pub type ShelfDays = Int where 1 <= it <= max_days

// A tick is the time that it takes one orange to pass the outlets.
pub data Equipment {
  outlets: OutletCount = 6,
  packers: PackerCount = 10,
  packing_ticks: PackingTicks = 16,  // How long one packer takes over one orange.
  table_size: TableSize = 12,  // How many oranges can wait at an outlet.
  max_laps: LapCount = 3,  // How often an orange may pass the outlets, counting the first time.
  storage_size: StorageSize = 400,
  shelf_days: ShelfDays = 2,  // How many nights an orange keeps in storage.
}

pub data Packing { band: Int, order: Int, packers: PackerCount }

// Fruit drops straight into storage bins, so this needs no packers.
pub data Storing { band: Int, grade: GoodGrade }

pub type Outlet = pack(Packing) | store(Storing)
pub Outlet is Json { tag = :member("job") }

pub fn Outlet.band(self) -> Int {
  // The line's rules use this too, so they wouldn't notice a slip in it.
  claim if self is :pack(job) { result == job.band }
  claim if self is :store(job) { result == job.band }

  match self {
    :pack(packing) => packing.band
    :store(storing) => storing.band
  }
}

pub fn Outlet.packers(self) -> Size {
  match self {
    :pack(packing) => packing.packers
    :store(_) => 0
  }
}

// Each boundary is the smallest size of the next band, so [70, 80] makes three bands: up to 69 mm,
// 70 to 79 mm, and 80 mm or more. The outlets are in the order that fruit reaches them.
pub data Plan { boundaries_mm: List<Millimetres>, outlets: List<Outlet> }
pub Plan is Json

pub fn Plan.band_count(self) -> Int { @boundaries_mm.size + 1 }

pub fn Plan.band_of(self, orange: Orange) -> Int {
  1 + @boundaries_mm.count(boundary => boundary <= orange.mm)
}

// A band runs from the boundary before it, if there's one, to just under the boundary after it.
pub spec fn Plan.band_holds(self, band: Int, mm: Int) -> Bool {
  1 <= band <= @boundaries_mm.size + 1
    and (if @boundaries_mm.get(band - 2) is some(low) { low <= mm } else { true })
    and (if @boundaries_mm.get(band - 1) is some(high) { mm < high } else { true })
}

pub spec fn Plan.has_rising_boundaries(self) -> Bool {
  every at in 1..@boundaries_mm.size { @boundaries_mm[at - 1] < @boundaries_mm[at] }
}

// No orange falls between two bands or into both, and reports count it in the one that holds it.
pub proof fn each_orange_has_one_band(plan: Plan, orange: Orange, band: Int) {
  require plan.has_rising_boundaries()
  claim plan.band_holds(band, orange.mm) == (band == plan.band_of(orange))

  // The boundaries that the orange reaches all come before those that it doesn't.
  boundaries = plan.boundaries_mm
  reached = boundaries.find_where(boundary => boundary > orange.mm) else boundaries.size
  prove boundaries[reached..].count(boundary => boundary <= orange.mm) == 0
}

// The line asks this of each orange at each outlet, so it looks at just the band's two ends.
pub fn Plan.is_in_band(self, band: Int, orange: Orange) -> Bool {
  claim result == @band_holds(band, orange.mm)

  (band == 1 or @boundaries_mm[band - 2] <= orange.mm)
    and (band == @band_count() or orange.mm < @boundaries_mm[band - 1])
}

// A case that's about one outlet holds that outlet's number.
pub type PlanError =
  | boundaries_out_of_order
  | too_many_outlets
  | too_many_packers
  | no_such_band(Int)
  | order_not_open(Int)

// The boundaries rise, there are enough outlets and packers, and each outlet is set for a band that
// exists and, if it packs, for an order that's open.
pub spec fn Plan.is_workable(self, equipment: Equipment, demands: [Demand]) -> Bool {
  @has_rising_boundaries()
    and @outlets.size <= equipment.outlets
    and @packers_needed() <= equipment.packers
    and every outlet in @outlets { @has_band_for(outlet) and not outlet.lacks_order(demands) }
}

spec fn Plan.packers_needed(self) -> Int {
  @outlets.sum(outlet => if outlet is :pack(packing) { Int(packing.packers) } else { 0 })
}

spec fn Plan.has_band_for(self, outlet: Outlet) -> Bool {
  1 <= outlet.band() <= @boundaries_mm.size + 1
}

spec fn Outlet.lacks_order(self, demands: [Demand]) -> Bool {
  self is :pack(packing) and (demands.get(packing.order - 1)?.cartons else 0) == 0
}

// Fails unless the line can be set up this way today. `demands` has one item for each order.
pub fn Plan.check(self, equipment: Equipment, demands: [Demand]) {
  claim succeeds == @is_workable(equipment, demands)

  // A player is never told to mend something that's right.
  claim if fails problem {
    match problem {
      :boundaries_out_of_order => not @has_rising_boundaries()
      :too_many_outlets => @outlets.size > equipment.outlets
      :too_many_packers => @packers_needed() > equipment.packers
      :no_such_band(number) =>
        @outlets.get(number - 1) is some(outlet) and not @has_band_for(outlet)
      :order_not_open(number) =>
        @outlets.get(number - 1) is some(outlet) and outlet.lacks_order(demands)
    }
  }

  for at in 1..@boundaries_mm.size {
    if @boundaries_mm[at - 1] >= @boundaries_mm[at] { fail PlanError.boundaries_out_of_order }
  }

  if @outlets.size > equipment.outlets { fail PlanError.too_many_outlets }
  if @outlets.sum(outlet => outlet.packers()) > equipment.packers {
    fail PlanError.too_many_packers
  }

  for at, outlet in @outlets {
    if not (1 <= outlet.band() <= @band_count()) { fail PlanError.no_such_band(at + 1) }
    if outlet is :pack(packing) and not is_open(demands, packing.order) {
      fail PlanError.order_not_open(at + 1)
    }
  }
}

fn is_open(demands: [Demand], order: Int) -> Bool {
  1 <= order <= demands.size and demands[order - 1].cartons > 0
}
