// What the village wants, which is the same every year.
import ./calendar { Month, MonthOfYear, month_of_year }

pub table Order | due: MonthOfYear | buyer: Str | grams: Size | coins: Size {
  baker         | :march           | "baker"    | 1000        | 40
  school        | :april           | "school"   | 1500        | 50
  inn           | :may             | "inn"      | 2000        | 70
  temple        | :june            | "temple"   | 1000        | 40
  doctor        | :july            | "doctor"   | 600         | 30
  miller        | :august          | "miller"   | 600         | 30
  grocer        | :september       | "grocer"   | 1500        | 50
  fair          | :october         | "fair"     | 2500        | 90
  pickler       | :november        | "pickler"  | 1000        | 40
}

pub fn Order.fine(self) -> Size { @coins / 2 }

// The claims have their own list of the grams and the coins, so that one slip can't move both.
pub spec fn terms_in(month: Int) -> (Int, Int)? {
  match month % 12 {
    2 | 5 | 10 => (1000, 40)
    3 | 8 => (1500, 50)
    4 => (2000, 70)
    6 | 7 => (600, 30)
    9 => (2500, 90)
    else => none
  }
}

pub fn order_in(month: Month) -> Order? {
  claim if result is some(order) {
    terms_in(month) is some((grams, coins)) and order.grams == grams and order.coins == coins
  } else {
    terms_in(month) is none
  }

  Order.all.first_where(order => order.due == month_of_year(month))
}
