// Builds an order by repeatedly adding the dish that fills the most unmet portions. `unmet` has how
// many portions each seat still needs.
import ./diner { Diner }
import ./menu { Dish }
import ./order { Line, portions_for }

// A dish that was added, and how many unmet portions it filled.
pub data Step { dish: Text, filled: Int }

pub data Plan { lines: List<Line>, steps: List<Step> }

pub fn plan(dishes: [Dish], diners: [Diner]) -> Plan {
  var unmet = diners.map(diner => Int(diner.appetite))
  var lines = dishes.map(dish => Line { dish, quantity: 0, portions: List.filled(diners.size, 0) })
  var steps = List<Step>()
  while best_line(lines, diners, unmet) is some(best) {
    steps.push(Step { dish: lines[best].dish.name, filled: fills(lines[best].dish, diners, unmet) })
    add_one(edit lines[best], diners, edit unmet)
  }

  Plan { lines: lines.filter(line => line.quantity > 0), steps }
}

// How many unmet portions one more of this dish would fill.
fn fills(dish: Dish, diners: [Diner], unmet: [Int]) -> Int {
  var wanted = 0
  for seat, diner in diners {
    if diner.accepts(dish) { wanted += unmet[seat] }
  }

  min(wanted, dish.portions)
}

// A tie goes to the cheaper dish, then for variety to the one that's been added less often, and
// then to the first on the menu.
fn best_line(lines: [Line], diners: [Diner], unmet: [Int]) -> Int? {
  ranks = lines.map(line => (-fills(line.dish, diners, unmet), line.dish.price, line.quantity))
  best = try positions(lines.size).min_by(at => ranks[at])
  if fills(lines[best].dish, diners, unmet) > 0 { best } else { none }
}

// Buys one more of the line's dish, and hands it out a portion at a time.
fn add_one(edit line: Line, diners: [Diner], edit unmet: List<Int>) {
  line.quantity += 1
  for _ in 0..line.dish.portions {
    seat = next_served(line.dish, diners, unmet) else return
    line.portions[seat] += 1
    unmet[seat] -= 1
  }
}

// Whoever accepts the fewest dishes goes first, since the others are easier to feed from a later
// dish. Among those it's the hungriest.
fn next_served(dish: Dish, diners: [Diner], unmet: [Int]) -> Int? {
  waiting = positions(diners.size).filter(seat => unmet[seat] > 0 and diners[seat].accepts(dish))
  waiting.min_by(seat => (diners[seat].accepted_count(), -unmet[seat]))
}

fn positions(count: Size) -> List<Int> { List.filled_by(count, at => at) }
