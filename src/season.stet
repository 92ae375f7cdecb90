// A season is the harvest that a manager sets for players. It has its own copies of its orchards
// and buyers, so editing those doesn't change anyone's game.
import ./fruit { CropSize, Day, Orange, Orchard, max_days }
import ./market { Demand, Order, Price }
import ./names { Name }
import ./plan { Equipment }

pub const max_orders = 100

pub type SampleSize = Int where 1 <= it <= 500

pub data Picking { orchard: Orchard, oranges: CropSize }

pub data Season {
  name: Name,
  seed: Int,  // Players never see this, since it gives away all the fruit.
  equipment: Equipment,
  sample_size: SampleSize,
  juice_price: Price,  // This is for one orange.
  days: List<Picking>,
  orders: List<Order>,
} where 1 <= days.size <= max_days

pub fn Season.picking(self, day: Day) -> read Picking { @days[day - 1] }

pub fn Season.crop(self, day: Day) -> List<Orange> {
  claim result == @days[day - 1].orchard.pick(@seed, day, @days[day - 1].oranges)

  picking = @picking(day)
  picking.orchard.pick(@seed, day, picking.oranges)
}

// Returns a few of the day's oranges, smallest first. A crop is in no particular order, so its
// first ones are a fair sample, and asking again shows nothing new.
pub fn Season.sample(self, day: Day) -> List<Orange> {
  claim is_permutation(result, @crop(day).first_items(@sample_size))

  @crop(day).first_items(@sample_size).sorted_by(orange => orange.mm)
}

// Returns what each order will take on `day`, given how many cartons each has had.
pub fn Season.demands(self, day: Day, shipped: [Size]) -> List<Demand> {
  claim result.size == @orders.size

  // On its days an order takes all that it's still owed, and on other days nothing.
  claim every at, order in @orders {
    owed = max(order.cartons - shipped[at], 0)
    result[at].carton == order.buyer.carton
      and result[at].cartons == if order.first_day <= day <= order.last_day { owed } else { 0 }
  }

  List.filled_by(@orders.size, at => @orders[at].demand(day, shipped[at]))
}
