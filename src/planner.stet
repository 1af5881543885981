// Builds an order by repeatedly adding the dish that fills the most unmet portions. `unmet` has how
// many portions each seat still needs, and `choices` how many of the offered dishes she accepts.
import ./diner { Diner }
import ./menu { Dish }
import ./order { Line }

// A dish that was added, and how many unmet portions it filled.
pub data Step { dish: Text, filled: Int }

pub data Plan { lines: List<Line>, steps: List<Step> }

pub fn plan(dishes: [Dish], diners: [Diner]) -> Plan {
  claim every line in result.lines { dishes.has(line.dish) and is_sound(line, diners) }

  // Whoever accepts any dish at all gets just as many portions as she asked for.
  claim every seat in 0..diners.size {
    if dishes.any(dish => diners[seat].accepts(dish)) {
      served(result.lines, seat) == diners[seat].appetite
    }
  }

  choices = diners.map(diner => dishes.count(dish => diner.accepts(dish)))
  var unmet = diners.map(diner => Int(diner.appetite))
  var lines = dishes.map(dish => Line { dish, quantity: 0, portions: List.filled(diners.size, 0) })
  var steps = List<Step>()
  while best_line(lines, diners, unmet) is some(best) {
    invariant lines.size == dishes.size and unmet.size == diners.size
    invariant every at in 0..lines.size {
      identical(lines[at].dish, dishes[at]) and is_sound(lines[at], diners)
    }

    invariant every seat in 0..diners.size {
      unmet[seat] >= 0 and served(lines, seat) + unmet[seat] == diners[seat].appetite
    }

    steps.push(Step { dish: lines[best].dish.name, filled: fills(lines[best].dish, diners, unmet) })
    add_one(edit lines[best], diners, choices, edit unmet)
  }

  // The loop only ends once no dish would feed anyone.
  prove every seat in 0..diners.size {
    every at in 0..lines.size {
      if diners[seat].accepts(lines[at].dish) { unmet[seat] == 0 }
    }
  }

  prove every seat in 0..diners.size {
    served(lines.filter(line => line.quantity > 0), seat) == served(lines, seat)
  } by {
    unordered_lines_serve_nobody(lines, diners, seat)
  }

  Plan { lines: lines.filter(line => line.quantity > 0), steps }
}

spec fn served(lines: [Line], seat: Int) -> Int {
  lines.sum(line => line.portions.get(seat) else 0)
}

// The line's portions go only to diners who accept its dish, and it has enough for them all.
spec fn is_sound(line: Line, diners: [Diner]) -> Bool {
  line.portions.size == diners.size
    and line.portions.sum() <= line.quantity * line.dish.portions
    and every seat in 0..diners.size {
      line.portions[seat] == 0 or (line.portions[seat] > 0 and diners[seat].accepts(line.dish))
    }
}

proof fn unordered_lines_serve_nobody(lines: [Line], diners: [Diner], seat: Int) {
  require 0 <= seat < diners.size and every line in lines { is_sound(line, diners) }
  claim served(lines.filter(line => line.quantity > 0), seat) == served(lines, seat)

  if lines.size > 0 {
    unordered_lines_serve_nobody(lines[..lines.size - 1], diners, seat)
  }
}

// How many unmet portions one more of this dish would fill.
fn fills(dish: Dish, diners: [Diner], unmet: [Int]) -> Int {
  require unmet.size == diners.size and unmet.all(count => count >= 0)
  spec wanted_by_all =
    range_list(0, diners.size).sum(seat => if diners[seat].accepts(dish) { unmet[seat] } else { 0 })
  claim result == min(dish.portions, wanted_by_all)
  claim every seat, diner in diners {
    if diner.accepts(dish) and unmet[seat] > 0 { result > 0 }
  }

  var wanted = 0
  for seat, diner in diners {
    if diner.accepts(dish) { wanted += unmet[seat] }
  }

  min(wanted, dish.portions)
}

// A tie goes to the cheaper dish, then for variety to the one that's been added less often, and
// then to the first on the menu.
fn best_line(lines: [Line], diners: [Diner], unmet: [Int]) -> Int? {
  claim every line in lines {
    fills(line.dish, diners, unmet)
      <= if result is some(at) { fills(lines[at].dish, diners, unmet) } else { 0 }
  }

  ranks = lines.map(line => (-fills(line.dish, diners, unmet), line.dish.price, line.quantity))
  best = try positions(lines.size).min_by(at => ranks[at])
  if fills(lines[best].dish, diners, unmet) > 0 { best } else { none }
}

// Buys one more of the line's dish, and hands it out a portion at a time.
fn add_one(edit line: Line, diners: [Diner], choices: [Int], edit unmet: List<Int>) {
  proved require is_sound(line, diners) and unmet.size == diners.size
  claim is_sound(line, diners) and identical(line.dish, old line.dish) and unmet.size == diners.size
  claim every seat in 0..diners.size {
    unmet[seat] >= min(0, old unmet[seat])
      and line.portions[seat] + unmet[seat] == old line.portions[seat] + old unmet[seat]
  }

  line.quantity += 1
  for given in 0..line.dish.portions {
    invariant is_sound(line, diners) and line.portions.sum() == old line.portions.sum() + given

    seat = next_served(line.dish, diners, choices, unmet) else return
    line.portions[seat] += 1
    unmet[seat] -= 1
  }
}

// Whoever accepts the fewest dishes goes first, since the others are easier to feed from a later
// dish. Among those it's the hungriest.
fn next_served(dish: Dish, diners: [Diner], choices: [Int], unmet: [Int]) -> Int? {
  waiting = positions(diners.size).filter(seat => unmet[seat] > 0 and diners[seat].accepts(dish))
  waiting.min_by(seat => (choices[seat], -unmet[seat]))
}

fn positions(count: Size) -> List<Int> { List.filled_by(count, at => at) }
