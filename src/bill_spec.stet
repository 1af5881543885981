// What each share of a bill has to be, in NOTES.md's own terms. This judges billing.stet, so
// neither may use the other's code.
import ../share/money { Money }
import ./order { Line, Order }

pub spec fn follows_the_rules(priced: Order) -> Bool {
  food = priced.shares.map(share => share.food.units)
  eaters =
    range_list(0, priced.shares.size).map(seat => if eats(priced.lines, seat) { 1 } else { 0 })
  every seat, share in priced.shares {
    share.food == food_of(priced.lines, seat)
      and share.tax_and_tip == part(priced.bill.tax_and_tip, food, seat)
      and share.delivery == part(priced.bill.delivery, eaters, seat)
  }
}

pub spec fn food_of(lines: [Line], seat: Int) -> Money {
  lines.sum(line => part(line.cost(), line.portions, seat))
}

spec fn eats(lines: [Line], seat: Int) -> Bool { order.portions_for(lines, seat) > 0 }

// The library gives the odd cents to the parts that were rounded down the most, and then to the
// earliest.
pub spec fn part(amount: Money, weights: [Int], seat: Int) -> Money {
  if amount == 0 { return 0 }
  amount.split_by_weights(weights)?.get(seat) else 0
}
