// Looks for an order that fits the budget and every diner's limit. It tries at most twelve, so it
// can miss one that would.
import ./bill_spec
import ./billing
import ./diner { Diner }
import ./dinner { Terms }
import ./menu { Dish }
import ./order { Order }
import ./plan_spec
import ./planner { Aim }
import ./promises
import ./trimming

const max_trimmed = 10

pub table Kind | aim: Aim {
  usual        | :most_filling
  trimmed      | :most_filling
  best_value   | :best_value
}

// The claims about an order go by this table, so they wouldn't notice a slip in it.
claim every kind: Kind { (kind.aim is :best_value) == (kind is :best_value) }

// A dish that was added, and how many unmet portions it filled.
pub data Step { dish: Text, filled: Int }

// `diners` are as the planner saw them, so they don't accept what was passed up.
pub data Proposal { kind: Kind, diners: List<Diner>, order: Order, steps: List<Step> }

// Gives the first order that fits, or else the one that comes closest. One that fits has nobody
// over a limit, and costs less than any other that hasn't, so a single ranking does both.
pub fn best(dishes: [Dish], diners: [Diner], terms: Terms) -> Proposal {
  claim is_planned(result, dishes, terms) and is_for(result, dishes, diners)
  claim if propose(:usual, dishes, diners, terms) returns usual {
    if fits(usual.order, diners, terms) { identical(result, usual) }
  }

  claim if propose(:best_value, dishes, diners, terms) returns last {
    if fits(last.order, diners, terms) { fits(result.order, diners, terms) }
  }

  tried = until_one_fits(dishes, diners, terms)
  tried.min_by(it => (it.order.count_over_limit(diners), it.order.bill.total()))
    else panic("the usual order is always tried")
}

fn until_one_fits(dishes: [Dish], diners: [Diner], terms: Terms) -> List<Proposal> {
  claim result.size >= 1 and every proposal in result {
    is_planned(proposal, dishes, terms) and is_for(proposal, dishes, diners)
  }

  claim identical(result[0], propose(:usual, dishes, diners, terms))
  claim if fits(result[0].order, diners, terms) { result.size == 1 }
  claim fits(result[result.size - 1].order, diners, terms)
    or identical(result[result.size - 1], propose(:best_value, dishes, diners, terms))

  var tried: List<Proposal> = [propose(:usual, dishes, diners, terms)]
  loop {
    latest = tried[tried.size - 1]
    if fits(latest.order, diners, terms) { return tried }
    if tried.size > max_trimmed { break }
    trimmed = trimming.after(latest.order, dishes, latest.diners) else break
    tried.push(propose(:trimmed, dishes, trimmed, terms))
  }

  tried.push(propose(:best_value, dishes, diners, terms))
  tried
}

pub fn fits(proposed: Order, diners: [Diner], terms: Terms) -> Bool {
  proposed.bill.total() <= terms.budget and proposed.count_over_limit(diners) == 0
}

pub fn propose(kind: Kind, dishes: [Dish], diners: [Diner], terms: Terms) -> Proposal {
  claim result.kind == kind
    and identical(result.diners, diners)
    and is_planned(result, dishes, terms)

  plan = planner.plan(dishes, diners, kind.aim)
  steps =
    plan.rounds.map(round => Step { dish: dishes[round.at].name, filled: round.portions.sum() })
  Proposal { kind, diners, order: billing.priced(plan.lines, terms, diners.size), steps }
}

// The order is the planner's and the billing's for its diners, with all that those two claim.
pub spec fn is_planned(proposal: Proposal, dishes: [Dish], terms: Terms) -> Bool {
  Order { lines, bill, shares } = proposal.order
  identical(lines, planner.plan(dishes, proposal.diners, proposal.kind.aim).lines)
    and (every line in lines {
      dishes.has(line.dish) and plan_spec.is_sound(line, proposal.diners)
    })
    and (every seat, diner in proposal.diners {
      not dishes.any(dish => diner.accepts(dish)) or plan_spec.served(lines, seat) == diner.appetite
    })
    and bill.food == lines.sum(line => line.dish.price * line.quantity)
    and (lines.is_empty() or promises.charges_the_terms(bill, terms))
    and shares.size == proposal.diners.size
    and (every share in shares { billing.cents(share) >= 0 })
    and shares.sum(billing.cents) == billing.cents(bill)
    and bill_spec.follows_the_rules(proposal.order)
}

// Only a trimmed order has had dishes passed up.
pub spec fn is_for(proposal: Proposal, dishes: [Dish], diners: [Diner]) -> Bool {
  trimming.are_trimmed(proposal.diners, diners, dishes)
    and (proposal.kind is :trimmed or identical(proposal.diners, diners))
}
