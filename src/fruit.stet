// Orchards, and the oranges that they grow.
import json { Json }
import ./names { Name }

// An orange's diameter. The sizer measures whole millimetres.
pub type Millimetres = u8 where it >= 1

pub type Percent = Int where 0 <= it <= 100
pub type MeanSize = Int where 40 <= it <= 130
pub type Variation = Int where 0 <= it <= 20

// Fruit that's neither fancy nor choice is cull.
pub data Orchard {
  name: Name,
  mean_mm: MeanSize,
  spread_mm: Variation,     // The standard deviation of one day's sizes.
  drift_mm: Variation = 0,  // How far a day's mean may be from the orchard's.
  fancy_percent: Percent,
  choice_percent: Percent,
} where fancy_percent + choice_percent <= 100, "has grades that add up to over 100 percent"

pub Orchard is Json
