// Checks the losses against a slow search, which tries every way to share the fruit among the
// orders.
import random
import ./fruit { Grade, Orange }
import ./leftovers { Shortfall }
import ./line { JuiceReason, Juiced }
import ./losses
import ./market { Buyer, CartonSpec, Order }
import ./plan { Equipment }

const today = 4
const equipment = Equipment { shelf_days: 2 }

const precedence: [JuiceReason; 6] = [
  :failed_inspection,
  :part_carton,
  :overflow,
  :spoiled,
  :outlet_closed,
  :no_outlet,
]

// `given` is how many oranges each order has had so far.
fn best_sharing(oranges: [Orange], unmet: [Shortfall], edit given: List<Int>) -> Int {
  orange = oranges.first() else return 0
  var best = best_sharing(oranges[1..], unmet, edit given)
  for at, shortfall in unmet {
    wanted = shortfall.order.buyer.carton
    fits = orange.grade == wanted.grade and wanted.min_mm <= orange.mm <= wanted.max_mm
    is_in_time = shortfall.order.first_day - Int(orange.day) <= equipment.shelf_days
    if fits and is_in_time and given[at] < shortfall.oranges {
      given[at] += 1
      best = max(best, 1 + best_sharing(oranges[1..], unmet, edit given))
      given[at] -= 1
    }
  }

  best
}

// Returns each cause's lost and surplus fruit, in a report's order.
fn model_figures(juice: [Juiced], unmet: [Shortfall]) -> List<(Text, Int, Int)> {
  var figures = List<(Text, Int, Int)>()
  for rank, cause in precedence {
    so_far = juice.filter(item => precedence[..=rank].has(item.reason)).map(item => item.orange)
    var given = List.filled(unmet.size, 0)
    lost = best_sharing(so_far, unmet, edit given) - figures.sum(((_, earlier, _)) => earlier)
    juiced = juice.count(item => item.reason == cause)
    if juiced > 0 { figures.push((cause.name, lost, juiced - lost)) }
  }

  figures.sorted_by(((_, lost, _)) => -lost)
}

// Most are fancy, so that orders compete for fruit.
fn random_grade(edit rng: random.Rng) -> Grade {
  if rng.chance(0.8) { :fancy } else { :choice }
}

fn random_juiced(edit rng: random.Rng, min_mm: Int, max_mm: Int) -> Juiced {
  reason = JuiceReason.all[rng.below(JuiceReason.all.size)]
  grade = if reason is :cull { Grade.cull } else { random_grade(edit rng) }
  mm = u8(rng.between(min_mm, max_mm))
  day = u8(if reason is :spoiled { 1 } else { rng.between(1, today) })
  Juiced { orange: Orange { day, number: 1, mm, grade }, reason }
}

fn random_shortfall(edit rng: random.Rng, min_mm: Int, max_mm: Int, max_cartons: Int) -> Shortfall {
  ends = List.filled_by(2, _ => u8(rng.between(min_mm, max_mm))).sorted()
  (grade, count) = (random_grade(edit rng), rng.between(1, 2))
  carton = CartonSpec {
    grade,
    count,
    min_mm: ends[0],
    max_mm: ends[1],
    max_off_size: rng.below(count),
  }

  order = Order {
    buyer: Buyer { name: "Buyer", carton, carton_price: 10 },
    cartons: max_cartons,
    first_day: u8(rng.between(2, today)),
    last_day: u8(rng.between(today, today + 1)),
    bonus: 0,
  }

  Shortfall { order, oranges: rng.between(0, max_cartons) * count }
}

test "what's lost is the most that any sharing of the fruit could have used, cause by cause" {
  for seed in 0..3_000 {
    // There are only five sizes, so that ranges overlap and tie.
    var rng = random.new(seed)
    (low, high) = [(1, 5), (70, 74), (251, 255)][rng.below(3)]
    juice = List.filled_by(rng.between(0, 8), _ => random_juiced(edit rng, low, high))
    unmet =
      List.filled_by(rng.between(0, 5), _ => random_shortfall(edit rng, low, high, max_cartons: 2))
    expect losses.break_down(juice, today, unmet, equipment)
        .map(loss => (Text(loss.cause.name), Int(loss.lost), Int(loss.surplus)))
      == model_figures(juice, unmet)
  }
}

test "the way that orders are listed never changes a loss" {
  for seed in 0..200 {
    var rng = random.new(seed)
    juice = List.filled_by(rng.between(0, 500), _ => random_juiced(edit rng, 60, 90))
    var unmet =
      List.filled_by(rng.between(2, 100), _ => random_shortfall(edit rng, 55, 95, max_cartons: 8))
    as_listed = losses.break_down(juice, today, unmet, equipment)
    rng.shuffle(edit unmet)
    expect losses.break_down(juice, today, unmet, equipment) == as_listed
  }
}
