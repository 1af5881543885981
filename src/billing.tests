import random
import ./dinner { Fee, Percent }
import ./party { terms_with }
import ./planner { DrawnTable, dish }
import ./menu

// These terms add 10% for tax and tip, and $4 for delivery.
fn usual_terms() -> Terms { terms_with(60) }

test "each dish is paid for by those who eat it, leftovers included" {
  lines = [
    Line { dish: dish("pie", 10, 4), quantity: 1, portions: [1, 1, 1, 0] },
    Line { dish: dish("stew", 6.03, 2), quantity: 2, portions: [0, 1, 3, 0] },
  ]

  Order { bill, shares, .. } = priced(lines, usual_terms(), 4)
  expect bill == Charges { food: 22.06, tax_and_tip: 2.21, delivery: 4 }
  expect shares == [
    Charges { food: 3.34, tax_and_tip: 0.33, delivery: 1.34 },
    Charges { food: 6.35, tax_and_tip: 0.64, delivery: 1.33 },
    Charges { food: 12.37, tax_and_tip: 1.24, delivery: 1.33 },
    Charges { food: 0, tax_and_tip: 0, delivery: 0 },
  ]
}

test "half a cent of tax rounds up, and less than that doesn't" {
  (cents, tax) = each((105, 11), (104, 10))
  line = Line { dish: dish("roll", Money.units(cents), 1), quantity: 1, portions: [1] }
  expect bill_for([line], usual_terms()).tax_and_tip.units == tax
}

test "an empty order costs nothing, not even delivery" {
  expect priced([], usual_terms(), each(0, 2)).bill.total() == 0
}

test "any order's shares add up, and none is negative" (
  drawn: DrawnTable,
  tax_and_tip: Percent,
  delivery: Fee,
) {
  (dishes, diners) = drawn.parts()
  terms = Terms { ..usual_terms(), tax_and_tip, delivery }
  Order { bill, shares, .. } =
    priced(planner.plan(dishes, diners, :most_filling).lines, terms, diners.size)
  expect shares.sum(share => share.total()) == bill.total()
  expect shares.all(share => share.total() >= 0)
}

// Splits as NOTES.md says, and calls nothing in the billing.
fn plain_split(total: Int, weights: [Int]) -> List<Int> {
  var parts = weights.map(weight => total * weight / weights.sum())
  losses = List.filled_by(weights.size, seat => (-(total * weights[seat] % weights.sum()), seat))
  odd_cents = total - parts.sum()
  for (_, seat) in losses.sorted()[..odd_cents] { parts[seat] += 1 }
  parts
}

test "each share is the plain one, to the cent" (seed: u64, tax_and_tip: Percent, delivery: Fee) {
  var rng = random.new(seed)
  lines = List.filled_by(3, at => Line {
    dish: dish("{at}", menu.Price.units(1 + rng.below(3000)), 9),
    quantity: 1 + rng.below(2),
    portions: List.filled_by(3, seat => rng.below(3) + if seat == at { 1 } else { 0 }),
  })

  Order { bill, shares, .. } = priced(lines, Terms { ..usual_terms(), tax_and_tip, delivery }, 3)
  by_dish = lines.map(line => plain_split(line.dish.price.units * line.quantity, line.portions))
  food = List.filled_by(3, seat => by_dish.sum(parts => parts[seat]))
  expect shares.map(share => share.food.units) == food
  expect shares.map(share => share.tax_and_tip.units) == plain_split(bill.tax_and_tip.units, food)
  expect shares.map(share => share.delivery.units) == plain_split(delivery.units, [1, 1, 1])
}

// Up to 30 seats want up to 10 portions each, from up to 100 dishes of any price and size. A seat
// may be served nothing, and prices are often round, so that shares tie.
fn draw_lines(edit rng: random.Rng, seat_count: Size) -> List<Line> {
  dish_count = 1 + rng.below(if rng.below(2) == 0 { 3 } else { menu.max_dishes })
  var lines = List.filled_by(dish_count, at => {
    cents = if rng.below(2) == 0 { 1 + rng.below(100_000) } else { 10.pow(rng.below(6)) }
    size = if rng.below(4) == 0 { 1 } else { 1 + rng.below(50) }
    Line {
      dish: dish("{at}", menu.Price.units(cents), size),
      quantity: 0,
      portions: List.filled(seat_count, 0),
    }
  })

  for seat in 0..seat_count {
    (favorite, appetite) =
      (rng.below(dish_count), if rng.below(3) == 0 { 10 } else { rng.below(11) })
    is_loyal = rng.below(2) == 0
    for _ in 0..appetite {
      lines[if is_loyal { favorite } else { rng.below(dish_count) }].portions[seat] += 1
    }
  }

  for edit line in lines {
    line.quantity = line.portions.sum().ceil_div(line.dish.portions)
  }

  lines.filter(line => line.quantity > 0)
}

test "each share is the plain one, at any size" (seed: u64, tax_and_tip: Percent, delivery: Fee) {
  var rng = random.new(seed)
  seat_count = if rng.below(3) == 0 { dinner.max_diners } else { 1 + rng.below(dinner.max_diners) }
  lines = draw_lines(edit rng, seat_count)
  if lines.is_empty() { return }

  shares = priced(lines, Terms { ..usual_terms(), tax_and_tip, delivery }, seat_count).shares
  by_dish = lines.map(line => plain_split(line.dish.price.units * line.quantity, line.portions))
  food = List.filled_by(seat_count, seat => by_dish.sum(parts => parts[seat]))
  eaters = List.filled_by(seat_count, seat => if lines.any(line => line.portions[seat] > 0) {
    1
  } else {
    0
  })

  expect shares.map(share => share.food.units) == food
  expect shares.map(share => share.tax_and_tip.units)
    == plain_split((food.sum() * tax_and_tip + 50) / 100, food)
  expect shares.map(share => share.delivery.units) == plain_split(delivery.units, eaters)
}
