import random
import ./diner { Limit }
import ./dinner { Budget }
import ./menu { Price }
import ./party { no_fees, terms_with }
import ./planner { dish, eater, plain_plan }

// Dn has n portions and costs n × n dollars.
test "ten trimmed orders are tried, and no more" {
  dishes =
    List.filled_by(13, at => dish("D{at + 1}", Price.units(100 * (at + 1) * (at + 1)), at + 1))
  diners = List.filled(2, eater(10, dishes.map(it => it.id)))
  expect until_one_fits(dishes, diners, no_fees(57.99)).map(it => it.order.bill.total())
    == [218, 208, 202, 200, 166, 144, 134, 112, 100, 80, 58, 20]
}

test "a diner with no cheaper dish keeps the one that others pass up" {
  dishes = [dish("snapper", 38, 4), dish("curry", 15, 3), dish("rolls", 8, 2)]
  diners = [eater(4, ["snapper", "curry", "rolls"]), eater(4, ["snapper"])]
  expect until_one_fits(dishes, diners, no_fees(60)).map(it => it.order.bill.total())
    == [76, 61, 54]
}

test "a dish with the same rate is no reason to pass one up" {
  dishes = [dish("pie", 12, 4), dish("roll", 3, 1)]
  tried = until_one_fits(dishes, [eater(4, ["pie", "roll"])], no_fees(5))
  expect tried.map(it => it.kind) == [:usual, :best_value]
}

test "an empty table, or someone who accepts nothing, has the usual order" {
  diners: List<Diner> = each([], [Diner { ..eater(2, []), limit: 1 }])
  found = best([dish("pie", 12, 4)], diners, terms_with(1))
  expect found.kind is :usual and found.order.lines.is_empty()
}

// ## A plain model
// It follows NOTES.md word for word, and calls nothing in the search, the trimming or the planner.

data Try { kind: Kind, order: Order, accepted: List<List<Text>>, over: List<Int> }

fn plain_try(
  kind: Kind,
  dishes: [Dish],
  diners: [Diner],
  accepted: [List<Text>],
  terms: Terms,
) -> Try {
  eaters = List.filled_by(diners.size, seat => eater(diners[seat].appetite, accepted[seat]))
  lines = plain_plan(dishes, eaters, if kind is :best_value { :best_value } else { :most_filling })
  priced = billing.priced(lines, terms, diners.size)
  over = List.filled_by(diners.size, seat => seat).filter(seat => {
    diners[seat].limit is some(most) and priced.shares[seat].total() > most
  })

  Try { kind, order: priced, accepted, over }
}

fn is_cheaper(one: Dish, other: Dish) -> Bool {
  one.price.units * other.portions < other.price.units * one.portions
}

fn may_pass(accepted: [Text], dear: Dish, dishes: [Dish]) -> Bool {
  accepted.has(dear.id) and dishes.any(it => accepted.has(it.id) and is_cheaper(it, dear))
}

fn plain_trim(last: Try, dishes: [Dish]) -> List<List<Text>> {
  var by_rate: List<Dish> = dishes
  by_rate.sort_with((one, other) => is_cheaper(other, one))
  var accepted = copy last.accepted
  for seat in last.over {
    dear = by_rate.first_where(it => is_served(last, seat, it)) else never
    if may_pass(accepted[seat], dear, dishes) { accepted[seat].retain(id => id != dear.id) }
  }

  if accepted != last.accepted { return accepted }
  dear = by_rate.first_where(it => any seat in 0..accepted.size {
    is_served(last, seat, it) and may_pass(accepted[seat], it, dishes)
  }) else return accepted

  for edit ids in accepted {
    if may_pass(ids, dear, dishes) { ids.retain(id => id != dear.id) }
  }

  accepted
}

fn is_served(last: Try, seat: Int, wanted: Dish) -> Bool {
  last.order.lines.any(line => line.dish == wanted and line.portions[seat] > 0)
}

fn accepted_by(diners: [Diner], dishes: [Dish]) -> List<List<Text>> {
  diners.map(diner => dishes.filter(it => diner.answers.get(it.id) == :accepted).map(it => it.id))
}

fn plain_search(dishes: [Dish], diners: [Diner], terms: Terms) -> Try {
  accepted = accepted_by(diners, dishes)
  var tries: List<Try> = [plain_try(:usual, dishes, diners, accepted, terms)]
  for number in 0..10 {
    fewer = plain_trim(tries[number], dishes)
    if fewer == tries[number].accepted { break }
    tries.push(plain_try(:trimmed, dishes, diners, fewer, terms))
  }

  tries.push(plain_try(:best_value, dishes, diners, accepted, terms))
  tries.first_where(it => it.over.is_empty() and it.order.bill.total() <= terms.budget)
    else tries.sorted_by(it => (it.over.size, it.order.bill.total()))[0]
}

// Whole dollars make equal rates common, and the budget and the limits are near what things cost.
test "the order is the one that a plain search finds" (seed: u64) {
  var rng = random.new(seed)
  for _ in 0..10 {
    dishes = List.filled_by(2 + rng.below(14), at => {
      portions = 1 + rng.below(6)
      dollars = if rng.below(2) == 0 { portions * (1 + rng.below(8)) } else { 1 + rng.below(30) }
      dish("{at}", Price.units(100 * dollars), portions)
    })

    diners = List.filled_by(1 + rng.below(5), _ => {
      liked = dishes.filter(_ => rng.below(3) > 0).map(it => it.id)
      limit: Limit? = if rng.below(2) == 0 { Limit.units(100 * (1 + rng.below(30))) } else { none }
      Diner { ..eater(1 + rng.below(6), liked), limit }
    })

    budget = Budget.units(100 * (1 + rng.below(30 * diners.size)))
    terms = if rng.below(2) == 0 { terms_with(budget) } else { no_fees(budget) }
    offered = dishes[rng.below(2)..]
    (found, plain) = (best(offered, diners, terms), plain_search(offered, diners, terms))
    expect found.kind == plain.kind and found.order == plain.order
    expect accepted_by(found.diners, offered) == plain.accepted
  }
}
