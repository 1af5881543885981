// Builds an order by repeatedly adding the best dish. `unmet` has how many portions each seat still
// needs, and `choices` how many of the offered dishes she accepts.
import ./diner { Diner }
import ./menu { Dish, Portions }
import ./order { Line }
import ./plan_spec {
  adds_the_best, adds_up, given, is_no_worse, is_sound, served, serves_fewest_choices_first,
}

// The best dish fills the most unmet portions, or costs the least for each one that it fills.
pub type Aim = most_filling | best_value

// One dish that was added: its position among the dishes, and how many portions each seat got.
pub data Round { at: Size, portions: List<Int> }

// The lines are the rounds, added up by dish.
pub data Plan { lines: List<Line>, rounds: List<Round> }

pub fn plan(dishes: [Dish], diners: [Diner], aim: Aim) -> Plan {
  claim every line in result.lines { dishes.has(line.dish) and is_sound(line, diners) }

  // Whoever accepts any dish at all gets just as many portions as she asked for.
  claim every seat in 0..diners.size {
    if dishes.any(dish => diners[seat].accepts(dish)) {
      served(result.lines, seat) == diners[seat].appetite
    }
  }

  claim every number, round in result.rounds {
    adds_the_best(round, result.rounds[..number], dishes, diners, aim)
  }

  claim every number, round in result.rounds {
    serves_fewest_choices_first(round, result.rounds[..number], dishes, diners)
  }

  // The order has just what those rounds added.
  claim every line in result.lines {
    any at in 0..dishes.size {
      identical(line.dish, dishes[at]) and adds_up(line, at, result.rounds)
    }
  }

  claim result.lines.sum(line => line.quantity) == result.rounds.size
  claim every seat in 0..diners.size { served(result.lines, seat) == given(result.rounds, seat) }

  choices = diners.map(diner => dishes.count(dish => diner.accepts(dish)))
  var unmet = diners.map(diner => Int(diner.appetite))
  var lines = dishes.map(dish => Line { dish, quantity: 0, portions: List.filled(diners.size, 0) })
  var rounds = List<Round>()
  while best_line(lines, diners, unmet, aim) is some(best) {
    invariant every at in 0..lines.size {
      identical(lines[at].dish, dishes[at]) and is_sound(lines[at], diners)
    }

    invariant every seat in 0..diners.size {
      unmet[seat] >= 0 and served(lines, seat) + unmet[seat] == diners[seat].appetite
    }

    invariant every seat in 0..diners.size {
      unmet[seat] == plan_spec.unmet_after(rounds, diners, seat)
    }

    invariant every at in 0..lines.size { adds_up(lines[at], at, rounds) }

    prove every dish in dishes {
      wanted(dish, diners, unmet) == plan_spec.still_wanted(dish, diners, rounds)
    }

    round = Round { at: best, portions: hand_out(lines[best].dish, diners, choices, edit unmet) }
    add_one(edit lines[best], round.portions)
    rounds.push(round)
  }

  // The loop only ends once no dish would feed anyone.
  prove every seat in 0..diners.size {
    every at in 0..lines.size {
      if diners[seat].accepts(lines[at].dish) { unmet[seat] == 0 }
    }
  }

  prove every seat in 0..diners.size {
    served(lines.filter(line => line.quantity > 0), seat) == served(lines, seat)
  } by {
    unordered_lines_serve_nobody(lines, diners, seat)
  }

  Plan { lines: lines.filter(line => line.quantity > 0), rounds }
}

proof fn unordered_lines_serve_nobody(lines: [Line], diners: [Diner], seat: Int) {
  require 0 <= seat < diners.size and every line in lines { is_sound(line, diners) }
  claim served(lines.filter(line => line.quantity > 0), seat) == served(lines, seat)

  if lines.size > 0 {
    unordered_lines_serve_nobody(lines[..lines.size - 1], diners, seat)
  }
}

spec fn wanted(dish: Dish, diners: [Diner], unmet: [Int]) -> Int {
  range_list(0, diners.size)
    .sum(seat => if diners[seat].accepts(dish) { unmet.get(seat) else 0 } else { 0 })
}

// How many unmet portions one more of this dish would fill.
fn fills(dish: Dish, diners: [Diner], unmet: [Int]) -> Int {
  require unmet.size == diners.size and unmet.all(count => count >= 0)
  claim result == min(dish.portions, wanted(dish, diners, unmet))
  claim every seat, diner in diners {
    if diner.accepts(dish) and unmet[seat] > 0 { result > 0 }
  }

  var total = 0
  for seat, diner in diners {
    if unmet[seat] > 0 and diner.accepts(dish) { total += unmet[seat] }
    if total >= dish.portions { return dish.portions }
  }

  total
}

// Between dishes that fill as many, the cheaper wins, and between those of equal value, the more
// filling. Next, for variety, it's the one that's been added less often, and then the first.
fn best_line(lines: [Line], diners: [Diner], unmet: [Int], aim: Aim) -> Int? {
  claim match result {
    none => every line in lines { fills(line.dish, diners, unmet) == 0 }
    some(at) => fills(lines[at].dish, diners, unmet) > 0 and every line in lines {
      is_no_worse(
        lines[at].dish,
        fills(lines[at].dish, diners, unmet),
        line.dish,
        fills(line.dish, diners, unmet),
        aim,
      )
    }
  }

  filled = lines.map(line => fills(line.dish, diners, unmet))
  wanted_lines = positions(lines.size).filter(at => filled[at] > 0)
  best = try wanted_lines.min_by(at => rank(lines[at], filled[at], aim))
  prove every at in wanted_lines {
    is_no_worse(lines[best].dish, filled[best], lines[at].dish, filled[at], aim)
  } by {
    menu.rates_are_exact(lines[at].dish.price, filled[at], lines[best].dish.price, filled[best])
  }

  best
}

fn rank(line: Line, filled: Portions, aim: Aim) -> (Int, Int, Int) {
  match aim {
    :most_filling => (-filled, line.dish.price.units, line.quantity)
    :best_value => (menu.rate(line.dish.price, filled), -filled, line.quantity)
  }
}

// Hands out one of the dish, a portion at a time, and returns what each seat got.
fn hand_out(dish: Dish, diners: [Diner], choices: [Int], edit unmet: List<Int>) -> List<Int> {
  proved require unmet.size == diners.size and choices.size == diners.size
  proved require every count in unmet { count >= 0 }
  claim result.size == diners.size and unmet.size == diners.size
  claim result.sum() == min(dish.portions, wanted(dish, diners, old unmet))
  claim every seat in 0..diners.size {
    unmet[seat] >= 0
      and result[seat] + unmet[seat] == old unmet[seat]
      and (result[seat] == 0 or (result[seat] > 0 and diners[seat].accepts(dish)))
  }

  claim every fed in 0..diners.size {
    every other in 0..diners.size {
      if result[fed] > 0 and diners[other].accepts(dish) and unmet[other] > 0 {
        choices[fed] <= choices[other]
      }
    }
  }

  var portions = List.filled(diners.size, 0)
  for _ in 0..dish.portions {
    seat = next_served(dish, diners, choices, unmet) else return portions
    portions[seat] += 1
    unmet[seat] -= 1
  }

  portions
}

fn add_one(edit line: Line, portions: [Int]) {
  proved require portions.size == line.portions.size
  claim identical(line.dish, old line.dish) and line.quantity == old line.quantity + 1
  claim line.portions.size == portions.size
    and line.portions.sum() == old line.portions.sum() + portions.sum()
  claim every seat, count in portions { line.portions[seat] == old line.portions[seat] + count }

  line.quantity += 1
  for seat, count in portions { line.portions[seat] += count }
}

// Whoever accepts the fewest dishes goes first, since the others are easier to feed from a later
// dish. Among those it's the hungriest.
fn next_served(dish: Dish, diners: [Diner], choices: [Int], unmet: [Int]) -> Int? {
  waiting = positions(diners.size).filter(seat => unmet[seat] > 0 and diners[seat].accepts(dish))
  waiting.min_by(seat => (choices[seat], -unmet[seat]))
}

fn positions(count: Size) -> List<Int> { List.filled_by(count, at => at) }
