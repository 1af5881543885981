// What a final order promises. order_rules.stet refuses to save one that breaks any of these. They
// don't use the search, the planner or the billing, so a mistake there can't excuse itself.
import ./dinner { Dinner, Terms }
import ./match_spec
import ./order { Charges, Order }

pub fn fits_budget(final: Order, dinner: Dinner) -> Bool {
  final.bill.food == final.lines.sum(line => line.dish.price * line.quantity)
    and final.bill.food + final.bill.tax_and_tip + final.bill.delivery <= dinner.terms.budget
}

pub fn keeps_limits(final: Order, dinner: Dinner) -> Bool {
  for seat, diner in dinner.diners {
    most = diner.limit else continue
    share = final.shares.get(seat) else return false
    if share.food + share.tax_and_tip + share.delivery > most { return false }
  }

  true
}

// Without this, an order could fit its budget by leaving off the fees. Half a cent rounds up.
pub fn charges_the_terms(bill: Charges, terms: Terms) -> Bool {
  rounding = i128(bill.tax_and_tip.units) * 100 - i128(bill.food.units) * terms.tax_and_tip
  -50 < rounding <= 50 and bill.delivery == terms.delivery
}

pub fn has_nothing_left_out(final: Order, dinner: Dinner) -> Bool {
  final.lines.all(line => not dinner.left_out.has(line.dish.id))
}

pub fn feeds_everyone(final: Order, dinner: Dinner) -> Bool {
  for seat, diner in dinner.diners {
    if order.portions_for(final.lines, seat) < diner.appetite { return false }
  }

  true
}

pub fn serves_only_accepted(final: Order, dinner: Dinner) -> Bool {
  final.lines.all(line => dinner.menu.has(line.dish)) and every seat, diner in dinner.diners {
    final.lines.all(line => line.portions_for(seat) == 0 or diner.accepts(line.dish))
  }
}

pub fn serves_nothing_avoided(final: Order, dinner: Dinner) -> Bool {
  every seat, diner in dinner.diners {
    final.lines.all(line => line.portions_for(seat) == 0 or not diner.must_avoid(line.dish))
  }
}

// The one above uses the app's own matching of names. This would notice what that misses.
pub fn serves_nothing_named(final: Order, dinner: Dinner) -> Bool {
  every seat, diner in dinner.diners {
    final.lines.all(line => {
      line.portions_for(seat) == 0 or not match_spec.names_any(line.dish.ingredients, diner.avoids)
    })
  }
}

pub fn gives_each_portion_once(final: Order) -> Bool {
  final.lines.all(line => {
    line.portions.all(count => count >= 0)
      and line.portions.sum() <= line.quantity * line.dish.portions
  })
}

pub fn shares_add_up(final: Order, dinner: Dinner) -> Bool {
  final.shares.size == dinner.diners.size
    and final.shares.all(share => share.total() >= 0)
    and final.shares.sum(share => share.total()) == final.bill.total()
}
