// Orchards, and the oranges that they grow.
import json { Json }
import random
import ./names { Name }

// An orange's diameter. The sizer measures whole millimetres.
pub type Millimetres = u8 where it >= 1

pub const max_days = 30
pub const max_oranges_a_day = 10_000

// A day of the harvest.
pub type Day = u8 where 1 <= it <= max_days

// How many oranges are picked in a day.
pub type CropSize = Int where 1 <= it <= max_oranges_a_day

// Cull is only fit for juice. The rest is good fruit.
pub type Grade = fancy | choice | cull
pub type GoodGrade = Grade where it is not :cull, "must be fancy or choice"

// An orange is known by the day it was picked and its number on that day. Every orange of every
// game is saved, so the fields are small.
pub data Orange { day: Day, number: u16, mm: Millimetres, grade: Grade }

pub type Percent = Int where 0 <= it <= 100
pub type MeanSize = Int where 40 <= it <= 130
pub type Variation = Int where 0 <= it <= 20

// Fruit that's neither fancy nor choice is cull.
pub data Orchard {
  name: Name,
  mean_mm: MeanSize,
  spread_mm: Variation,     // The standard deviation of one day's sizes.
  drift_mm: Variation = 0,  // How far a day's mean may be from the orchard's.
  fancy_percent: Percent,
  choice_percent: Percent,
} where fancy_percent + choice_percent <= 100, "has grades that add up to over 100 percent"

pub Orchard is Json

// Returns a day's fruit in the order that it's tipped onto the line. The same seed and day always
// give the same fruit, so it isn't saved until it has been run.
pub fn Orchard.pick(self, seed: Int, day: Day, size: CropSize) -> List<Orange> {
  claim result.size == size
  claim every at, orange in result { orange.day == day and orange.number == at + 1 }

  var rng = random.stream(seed, day), oranges = List<Orange>()
  mean = F64(@mean_mm + rng.between(-@drift_mm, @drift_mm))
  for at in 0..size {
    // A bell curve has no ends, but oranges do.
    mm = (mean + F64(@spread_mm) * rng.normal()).round().to_int_clamped(20, 200)
    grade = @grade_at(rng.below(100))
    oranges.push(Orange { day, number: u16(at + 1), mm: u8(mm), grade })
  }

  oranges
}

fn Orchard.grade_at(self, percentile: Int) -> Grade {
  if percentile < @fancy_percent { return :fancy }
  if percentile < @fancy_percent + @choice_percent { :choice } else { :cull }
}
