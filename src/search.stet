// Looks for an order that fits the budget and every diner's limit. It tries at most twelve, so it
// can miss one that would.
import ./billing
import ./diner { Diner }
import ./dinner { Terms }
import ./menu { Dish }
import ./order { Order }
import ./planner { Aim }
import ./trimming

const max_trimmed = 10

pub table Kind | aim: Aim {
  usual        | :most_filling
  trimmed      | :most_filling
  best_value   | :best_value
}

// A dish that was added, and how many unmet portions it filled.
pub data Step { dish: Text, filled: Int }

// `diners` are as the planner saw them, so they don't accept what was passed up.
pub data Proposal { kind: Kind, diners: List<Diner>, order: Order, steps: List<Step> }

// Gives the first order that fits, or else the one that comes closest. One that fits has nobody
// over a limit, and costs less than any other that hasn't, so a single ranking does both.
pub fn best(dishes: [Dish], diners: [Diner], terms: Terms) -> Proposal {
  tried = until_one_fits(dishes, diners, terms)
  tried.min_by(it => (it.order.count_over_limit(diners), it.order.bill.total()))
    else panic("the usual order is always tried")
}

fn until_one_fits(dishes: [Dish], diners: [Diner], terms: Terms) -> List<Proposal> {
  var tried: List<Proposal> = [propose(:usual, dishes, diners, terms)]
  loop {
    latest = tried[tried.size - 1]
    if fits(latest.order, diners, terms) { return tried }
    if tried.size > max_trimmed { break }
    trimmed = trimming.after(latest.order, dishes, latest.diners) else break
    tried.push(propose(:trimmed, dishes, trimmed, terms))
  }

  tried.push(propose(:best_value, dishes, diners, terms))
  tried
}

pub fn fits(proposed: Order, diners: [Diner], terms: Terms) -> Bool {
  proposed.bill.total() <= terms.budget and proposed.count_over_limit(diners) == 0
}

pub fn propose(kind: Kind, dishes: [Dish], diners: [Diner], terms: Terms) -> Proposal {
  plan = planner.plan(dishes, diners, kind.aim)
  steps =
    plan.rounds.map(round => Step { dish: dishes[round.at].name, filled: round.portions.sum() })
  Proposal { kind, diners, order: billing.priced(plan.lines, terms, diners.size), steps }
}
