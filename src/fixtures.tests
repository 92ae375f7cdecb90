// Values that several modules' tests start from.
import ./fruit { Orchard }

pub const river_block = Orchard {
  name: "River Block",
  mean_mm: 76,
  spread_mm: 6,
  drift_mm: 4,
  fancy_percent: 60,
  choice_percent: 30,
}
