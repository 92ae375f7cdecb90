// Values that several modules' tests start from. sample_games.tests builds other seasons, and plays
// them.
import ./fruit { CropSize, GoodGrade, Grade, MeanSize, Orange, Orchard }
import ./market { Buyer, CartonSpec, Order }
import ./plan { Equipment, Outlet, PackerCount, Packing, Plan, Storing }
import ./season { Picking, Season }

pub const river_block = Orchard {
  name: "River Block",
  mean_mm: 76,
  spread_mm: 6,
  drift_mm: 4,
  fancy_percent: 60,
  choice_percent: 30,
}

pub const all_fancy = Orchard {
  name: "All fancy",
  mean_mm: 75,
  spread_mm: 6,
  fancy_percent: 100,
  choice_percent: 0,
}

// The fruit is all fancy, and all of one size.
pub fn picking(oranges: CropSize, mm: MeanSize = 75) -> Picking {
  Picking { orchard: Orchard { ..all_fancy, mean_mm: mm, spread_mm: 0 }, oranges }
}

pub const three_fancy = CartonSpec { grade: :fancy, count: 3, min_mm: 70, max_mm: 79 }

pub const grocer = Buyer {
  name: "Corner Grocer",
  carton: CartonSpec { grade: :fancy, count: 10, min_mm: 70, max_mm: 79, max_off_size: 1 },
  carton_price: 4.50,
}

// Returns an orange of each size, picked on day 1 and numbered from 1.
pub fn oranges_of(grade: Grade, sizes: [Int]) -> List<Orange> {
  List.filled_by(sizes.size, at => Orange { day: 1, number: u16(at + 1), mm: u8(sizes[at]), grade })
}

pub fn pack(band: Int, order: Int, packers: PackerCount = 1) -> Outlet {
  :pack(Packing { band, order, packers })
}

pub fn store_at(band: Int, grade: GoodGrade) -> Outlet { :store(Storing { band, grade }) }

// Three days of 200 oranges. The first order is open on day 1 and 2, and the second on day 3.
pub const short_season = Season {
  name: "Early navels",
  seed: 7,
  equipment: Equipment {},
  sample_size: 30,
  juice_price: 0.02,
  days: List.filled(3, Picking { orchard: river_block, oranges: 200 }),
  orders: [
    Order { buyer: grocer, cartons: 8, first_day: 1, last_day: 2, bonus: 10 },
    Order { buyer: grocer, cartons: 30, first_day: 3, last_day: 3, bonus: 50 },
  ],
}

// Band 2 is the grocer's size range.
pub fn plan_of(take outlets: List<Outlet>) -> Plan { Plan { boundaries_mm: [70, 80], outlets } }

// Each day has five and a half cartons of just what the grocer wants.
pub const even_season = Season { ..short_season, days: List.filled(3, picking(55, mm: 76)) }
