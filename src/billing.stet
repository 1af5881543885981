// Works out what an order costs, and who pays what. In each split, the odd cents go to those whose
// shares were rounded down the most, and then to the earliest seats.
import ../share/money { Money }
import ./bill_spec
import ./dinner { Terms }
import ./order { Charges, Line, Order }
import ./promises

pub fn priced(take lines: List<Line>, terms: Terms, seat_count: Size) -> Order {
  require lines.all(line => line.portions.size == seat_count and line.quantity >= 0)
  claim identical(result.lines, lines)
    and result.bill.food == lines.sum(line => line.dish.price * line.quantity)
  claim lines.is_empty() or promises.charges_the_terms(result.bill, terms)
  claim result.shares.size == seat_count
  claim result.shares.sum(cents) == cents(result.bill)
  claim every share in result.shares { cents(share) >= 0 }
  claim bill_spec.follows_the_rules(result)

  // Nobody is charged for food if she's served none.
  claim every seat in 0..seat_count {
    if lines.all(line => line.portions[seat] == 0) { result.shares[seat].food == 0 }
  }

  bill = bill_for(lines, terms)
  food = food_shares(lines, seat_count)

  // Tax and tip follow what each person's food cost, and delivery is the same for all who eat.
  tax_and_tip = split(bill.tax_and_tip, food.map(amount => amount.units))
  eaters = List.filled_by(seat_count, seat => min(order.portions_for(lines, seat), 1))
  delivery = split(bill.delivery, eaters)
  var shares = List<Charges>()
  for seat in 0..seat_count {
    invariant shares.size == seat
    invariant shares.sum(cents)
      == food[..seat].sum().units + tax_and_tip[..seat].sum().units + delivery[..seat].sum().units

    shares.push(Charges {
      food: food[seat],
      tax_and_tip: tax_and_tip[seat],
      delivery: delivery[seat],
    })
  }

  Order { lines, bill, shares }
}

pub spec fn cents(charges: Charges) -> Int {
  charges.food.units + charges.tax_and_tip.units + charges.delivery.units
}

pub fn bill_for(lines: [Line], terms: Terms) -> Charges {
  require lines.all(line => line.quantity >= 0)
  claim lines.is_empty() or promises.charges_the_terms(result, terms)

  food = lines.sum(line => line.cost())
  Charges {
    food,
    tax_and_tip: Money.units((food.units * terms.tax_and_tip + 50) / 100),
    delivery: if lines.is_empty() { 0 } else { terms.delivery },
  }
}

// A dish is paid for by those who eat it, by their portions. So they pay for its leftovers too.
fn food_shares(lines: [Line], seat_count: Size) -> List<Money> {
  require lines.all(line => line.portions.size == seat_count and line.quantity >= 0)
  claim result.size == seat_count and result.sum() == lines.sum(line => line.cost())
  claim every share in result { share >= 0 }
  claim every seat, share in result { share == bill_spec.food_of(lines, seat) }
  claim every seat in 0..seat_count {
    if lines.all(line => line.portions[seat] == 0) { result[seat] == 0 }
  }

  var shares = List.filled(seat_count, Money(0))
  for line in lines {
    for seat, amount in split(line.cost(), line.portions) { shares[seat] += amount }
  }

  shares
}

// Before anyone has been served, there's nothing to split and nobody has any weight.
fn split(amount: Money, weights: [Int]) -> List<Money> {
  claim result.size == weights.size and result.sum() == amount
  claim every at, share in result { share == bill_spec.part(amount, weights, at) }
  claim every at, weight in weights {
    if weight == 0 { result[at] == 0 }
  }

  claim if amount >= 0 {
    every share in result { share >= 0 }
  }

  if amount == 0 { return List.filled(weights.size, Money(0)) }
  amount.split_by_weights(weights) else panic("whatever is ordered is for someone")
}
