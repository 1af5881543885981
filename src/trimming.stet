// Chooses the dishes to pass up, so that the next order may cost less. That's done to a copy of
// the diners, in which a passed-up dish is no longer accepted.
import ./diner { Diner }
import ./menu { Dish }
import ./order { Line, Order }

// Gives the diners for the order after `tried`, or none if nothing more can be passed up.
pub fn after(tried: Order, dishes: [Dish], diners: [Diner]) -> List<Diner>? {
  claim if result is some(trimmed) { are_trimmed(trimmed, of: diners, dishes) }

  own = List.filled_by(diners.size, seat => passed_up_for_limit(tried, seat, diners[seat], dishes))
  if own.any(dish => dish is not none) {
    return List.filled_by(diners.size, seat => passing_up(diners[seat], own[seat], dishes))
  }

  shared = try highest_rate(tried.lines.filter(line => {
    any seat in 0..diners.size {
      line.portions[seat] > 0 and can_pass_up(diners[seat], line.dish, dishes)
    }
  }))

  diners.map(diner => passing_up(diner, shared, dishes))
}

fn passed_up_for_limit(tried: Order, seat: Int, diner: Diner, dishes: [Dish]) -> Dish? {
  if diner.excess(tried.shares[seat].total()) is none { return none }
  dish = try highest_rate(tried.lines.filter(line => line.portions[seat] > 0))
  if can_pass_up(diner, dish, dishes) { dish } else { none }
}

// An order's lines follow the menu, so a tie goes to the first on that.
fn highest_rate(lines: [Line]) -> Dish? { lines.min_by(line => -rate_of(line.dish))?.dish }

fn rate_of(dish: Dish) -> Int { menu.rate(dish.price, dish.portions) }

// Answers go by id, and a proof doesn't know that each dish has its own.
fn can_pass_up(diner: Diner, dish: Dish, dishes: [Dish]) -> Bool {
  diner.accepts(dish) and dishes.any(other => {
    rate_of(other) < rate_of(dish) and other.id != dish.id and diner.accepts(other)
  })
}

// Leaves her as she is if there's no dish, or she can't pass it up.
fn passing_up(diner: Diner, dish: Dish?, dishes: [Dish]) -> Diner {
  claim is_trimmed(result, of: diner, dishes)

  var trimmed = copy diner
  if dish is some(dear) and can_pass_up(diner, dear, dishes) { trimmed.answers[dear.id] = :refused }
  trimmed
}

pub spec fn are_trimmed(trimmed: [Diner], of: [Diner], dishes: [Dish]) -> Bool {
  trimmed.size == of.size and every seat, diner in of { is_trimmed(trimmed[seat], diner, dishes) }
}

// She accepts nothing new, and if she had something to eat she still has.
pub spec fn is_trimmed(trimmed: Diner, of: Diner, dishes: [Dish]) -> Bool {
  trimmed.appetite == of.appetite
    and trimmed.limit == of.limit
    and (every dish in dishes { of.accepts(dish) or not trimmed.accepts(dish) })
    and dishes.any(dish => trimmed.accepts(dish)) == dishes.any(dish => of.accepts(dish))
}
