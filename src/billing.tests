import ./dinner { Fee, Percent }
import ./party { terms_with }
import ./planner { DrawnTable, dish }

// These terms add 10% for tax and tip, and $4 for delivery.
fn usual_terms() -> Terms { terms_with(60) }

test "each dish is paid for by those who eat it, leftovers included" {
  lines = [
    Line { dish: dish("pie", 10, 4), quantity: 1, portions: [1, 1, 1, 0] },
    Line { dish: dish("stew", 6.03, 2), quantity: 2, portions: [0, 1, 3, 0] },
  ]

  Order { bill, shares, .. } = priced(lines, usual_terms(), 4)
  expect bill == Charges { food: 22.06, tax_and_tip: 2.21, delivery: 4 }
  expect shares == [
    Charges { food: 3.34, tax_and_tip: 0.33, delivery: 1.34 },
    Charges { food: 6.35, tax_and_tip: 0.64, delivery: 1.33 },
    Charges { food: 12.37, tax_and_tip: 1.24, delivery: 1.33 },
    Charges { food: 0, tax_and_tip: 0, delivery: 0 },
  ]
}

test "half a cent of tax rounds up, and less than that doesn't" {
  (cents, tax) = each((105, 11), (104, 10))
  line = Line { dish: dish("roll", Money.units(cents), 1), quantity: 1, portions: [1] }
  expect bill_for([line], usual_terms()).tax_and_tip.units == tax
}

test "an empty order costs nothing, not even delivery" {
  expect priced([], usual_terms(), each(0, 2)).bill.total() == 0
}

test "any order's shares add up, and none is negative" (
  drawn: DrawnTable,
  tax_and_tip: Percent,
  delivery: Fee,
) {
  (dishes, diners) = drawn.parts()
  terms = Terms { ..usual_terms(), tax_and_tip, delivery }
  Order { bill, shares, .. } = priced(planner.plan(dishes, diners).lines, terms, diners.size)
  expect shares.sum(share => share.total()) == bill.total()
  expect shares.all(share => share.total() >= 0)
}
