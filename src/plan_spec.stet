// What the planner's claims mean. None of this runs, and none of it calls the planner.
import ./diner { Diner }
import ./menu { Dish }
import ./order { Line }
import ./planner { Aim, Round }

pub spec fn served(lines: [Line], seat: Int) -> Int {
  lines.sum(line => line.portions.get(seat) else 0)
}

// The line's portions go only to diners who accept its dish, and it has enough for them all.
pub spec fn is_sound(line: Line, diners: [Diner]) -> Bool {
  line.portions.size == diners.size
    and line.portions.sum() <= line.quantity * line.dish.portions
    and every seat in 0..diners.size {
      line.portions[seat] == 0 or (line.portions[seat] > 0 and diners[seat].accepts(line.dish))
    }
}

pub spec fn given(rounds: [Round], seat: Int) -> Int {
  rounds.sum(round => round.portions.get(seat) else 0)
}

pub spec fn unmet_after(rounds: [Round], diners: [Diner], seat: Int) -> Int {
  (diners.get(seat)?.appetite else 0) - given(rounds, seat)
}

pub spec fn still_wanted(dish: Dish, diners: [Diner], rounds: [Round]) -> Int {
  range_list(0, diners.size)
    .sum(seat => if diners[seat].accepts(dish) { unmet_after(rounds, diners, seat) } else { 0 })
}

// The round only hands out portions that were unmet, and no dish would have been better.
pub spec fn adds_the_best(
  round: Round,
  earlier: [Round],
  dishes: [Dish],
  diners: [Diner],
  aim: Aim,
) -> Bool {
  round.at < dishes.size
    and round.portions.size == diners.size
    and 0 < round.portions.sum() <= dishes[round.at].portions
    and (every seat in 0..diners.size {
      0 <= round.portions[seat] <= unmet_after(earlier, diners, seat)
    })
    and every dish in dishes {
      would_fill = min(dish.portions, still_wanted(dish, diners, earlier))
      is_no_worse(dishes[round.at], round.portions.sum(), dish, would_fill, aim)
    }
}

// `added` fills at least as many portions as `other` would, or costs no more for each.
pub spec fn is_no_worse(added: Dish, filled: Int, other: Dish, would_fill: Int, aim: Aim) -> Bool {
  match aim {
    :most_filling => would_fill <= filled
    :best_value => added.price.units * would_fill <= other.price.units * filled
  }
}

// Nobody gets a portion that someone with fewer choices is left wanting.
pub spec fn serves_fewest_choices_first(
  round: Round,
  earlier: [Round],
  dishes: [Dish],
  diners: [Diner],
) -> Bool {
  round.at < dishes.size and round.portions.size == diners.size and every fed in 0..diners.size {
    every other in 0..diners.size {
      if round.portions[fed] > 0
          and diners[other].accepts(dishes[round.at])
          and round.portions[other] < unmet_after(earlier, diners, other) {
        choice_count(diners[fed], dishes) <= choice_count(diners[other], dishes)
      }
    }
  }
}

spec fn choice_count(diner: Diner, dishes: [Dish]) -> Int {
  dishes.count(dish => diner.accepts(dish))
}

// The line is the sum of the rounds that added the dish at this position.
pub spec fn adds_up(line: Line, at: Int, rounds: [Round]) -> Bool {
  line.quantity == rounds.count(round => round.at == at) and every seat in 0..line.portions.size {
    line.portions[seat]
      == rounds.sum(round => if round.at == at { round.portions.get(seat) else 0 } else { 0 })
  }
}
