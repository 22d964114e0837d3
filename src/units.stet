// The kinds of value that the whole service uses, each with its range.
import time { Date }
import server/owned

// A list's `after` and `limit`, from the query string.
pub type Paging = owned.Wanted<200>

pub type Name = Text
  where 1 <= it.char_count() <= 100 and not it.is_blank(),
    "must have 1 to 100 characters, and can't be blank"

pub type Reason = Text
  where 1 <= it.char_count() <= 500 and not it.is_blank(),
    "must have 1 to 500 characters, and can't be blank"

pub type Millimeters = Decimal(3)
pub type Diameter = Millimeters where 0 < it <= 1000

// All amounts are in the tool maker's one currency.
pub type Money = Decimal(2)
pub type Price = Money where 0 <= it <= 100_000

// The cost of one part, or of one use of a cutter.
pub type UnitCost = Decimal(4)

pub fn cost_each(total: Money, count: Int) -> UnitCost {
  require count > 0

  UnitCost.from_ratio(total.units, count * 100, :half_up) else panic("no one thing costs trillions")
}

expect cost_each(2, 3) == 0.6667

pub fn day_after(date: Date, days: Int) -> Date {
  date.plus_days(days) else panic("the service only looks months ahead, and it isn't yet 9999")
}
