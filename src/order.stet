// An order. Its lists that have an entry for each diner are by seat, which is her position in the
// dinner's list of diners.
import ../share/money { Money }
import ./diner { Diner }
import ./menu { Dish }

// How many of a dish to buy, and how many portions of it go to each seat.
pub data Line { dish: Dish, quantity: Int, portions: List<Int> }

// The whole bill, or one diner's share of it.
pub data Charges { food: Money, tax_and_tip: Money, delivery: Money }

pub data Order { lines: List<Line>, bill: Charges, shares: List<Charges> }

pub fn Charges.total(self) -> Money { @food + @tax_and_tip + @delivery }

pub fn Line.cost(self) -> Money { @dish.price * @quantity }
pub fn Line.portions_for(self, seat: Int) -> Int { @portions.get(seat) else 0 }

pub fn portions_for(lines: [Line], seat: Int) -> Int { lines.sum(line => line.portions_for(seat)) }

pub fn Order.count_over_limit(self, diners: [Diner]) -> Int {
  claim result >= 0
  claim (result == 0) == every seat, diner in diners {
    if diner.limit is some(most) { @shares.get(seat) is some(share) and share.total() <= most }
  }

  var count = 0
  for seat, diner in diners {
    if diner.excess(@shares[seat].total()) is not none { count += 1 }
  }

  count
}
