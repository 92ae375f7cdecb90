// Buyers, their orders, and the cartons that they accept.
import json { Json }
import ./fruit { Day, GoodGrade, Millimetres, Orange }
import ./names { Name }

pub type Money = Decimal(2)
pub type Price = Money where 0 <= it <= 1_000_000

pub type CartonCount = Int where 1 <= it <= 500

// The count and the grade are exact. Up to `max_off_size` oranges may be outside the size range,
// so a player can gamble on a band that's a little too wide.
pub data CartonSpec {
  grade: GoodGrade,
  count: CartonCount,
  min_mm: Millimetres,
  max_mm: Millimetres,
  max_off_size: Size = 0,
}
  where min_mm <= max_mm, "has a min_mm over its max_mm",
    max_off_size < count, "needs a max_off_size under its count"

pub data Buyer { name: Name, carton: CartonSpec, carton_price: Price }
pub Buyer is Json

pub fn CartonSpec.is_in_size(self, orange: Orange) -> Bool { @min_mm <= orange.mm <= @max_mm }

// The inspection that each carton has to pass before it ships.
pub fn CartonSpec.accepts(self, oranges: [Orange]) -> Bool {
  oranges.size == @count
    and oranges.all(orange => orange.grade == @grade)
    and oranges.count(orange => not @is_in_size(orange)) <= @max_off_size
}

// What an order will take today. That's no cartons if it's filled, or if this isn't one of its
// days.
pub data Demand { carton: CartonSpec, cartons: Size }

pub type OrderSize = Int where 1 <= it <= 1_000_000

// Each carton is paid for as it ships, and the bonus is paid with the last.
pub data Order { buyer: Buyer, cartons: OrderSize, first_day: Day, last_day: Day, bonus: Price }
  where first_day <= last_day

pub type OrderStatus = upcoming | open | filled | missed

// How the order stands on the morning of `day`, which is past the last day once a season is over.
pub fn Order.status(self, day: Int, shipped: Size) -> OrderStatus {
  if shipped >= @cartons { return :filled }
  if day < @first_day { :upcoming } else if day <= @last_day { :open } else { :missed }
}

pub fn Order.demand(self, day: Day, shipped: Size) -> Demand {
  cartons = if @status(day, shipped) is :open { @cartons - shipped } else { 0 }
  Demand { carton: @buyer.carton, cartons }
}
