import random
import ./diner { Answer, Appetite }
import ./menu { Name, Portions, Price }
import ./order { portions_for }

pub fn dish(name: Name, price: Price, portions: Portions) -> Dish {
  Dish { id: name, name, price, portions, ingredients: [] }
}

pub fn eater(appetite: Appetite, accepted: [Text]) -> Diner {
  Diner { id: "", appetite, answers: Map.of(accepted, id => (id, Answer.accepted)) }
}

fn steps_of(dishes: [Dish], diners: [Diner], aim: Aim = :most_filling) -> List<Text> {
  plan(dishes, diners, aim).rounds.map(round => "{dishes[round.at].name} {round.portions.sum()}")
}

test "the dish that fills the most goes first, and not the largest or the cheapest" {
  dishes = [dish("tray", 30, 10), dish("pie", 20, 4), dish("roll", 2, 1)]
  diners = [eater(2, ["tray", "pie"]), eater(3, ["pie", "roll"])]
  expect steps_of(dishes, diners) == ["pie 4", "roll 1"]
  expect plan(dishes, diners, :most_filling).lines.map(line => line.portions) == [[2, 2], [0, 1]]
}

test "a tie goes to the cheaper dish, and then to variety" {
  dishes = [dish("dear", 9, 2), dish("soup", 5, 2), dish("stew", 5, 2)]
  expect steps_of(dishes, [eater(5, ["dear", "soup", "stew"])]) == ["soup 2", "stew 2", "soup 1"]
}

test "the best value goes by the portions that a dish would fill, and not those that it has" {
  dishes = [dish("tray", 60, 20), dish("rice", 11.50, 3)]
  expect steps_of(dishes, [eater(5, ["tray", "rice"])], :best_value) == ["rice 3", "rice 2"]
}

test "equal value goes to the dish that fills more, and then to variety" {
  dishes = [dish("roll", 2, 1), dish("soup", 4, 2), dish("stew", 4, 2)]
  expect steps_of(dishes, [eater(7, ["roll", "soup", "stew"])], :best_value)
    == ["soup 2", "stew 2", "soup 2", "roll 1"]
}

// These are as close as two rates can be: 2,450 portions of each would differ by a cent.
test "value isn't rounded" {
  dishes = [dish("vat", 49.99, 50), dish("pot", 48.99, 49)]
  diners = List.filled(5, eater(10, ["vat", "pot"]))
  expect steps_of(dishes, diners, :best_value) == ["pot 49", "pot 1"]
}

test "the diner with the least choice is served first" {
  dishes = [dish("pie", 20, 3), dish("roll", 2, 2)]
  lines = plan(dishes, [eater(2, ["pie", "roll"]), eater(3, ["pie"])], :most_filling).lines
  expect lines.map(line => (line.quantity, line.portions)) == [(1, [0, 3]), (1, [2, 0])]
}

test "a dish that isn't offered doesn't count as a choice" {
  dishes = [dish("pie", 20, 3), dish("roll", 2, 2)]
  lines = plan(
    dishes,
    [eater(2, ["pie", "roll"]), eater(3, ["pie", "soup", "stew"])],
    :most_filling,
  ).lines
  expect lines.map(line => (line.quantity, line.portions)) == [(1, [0, 3]), (1, [2, 0])]
}

test "nothing is ordered for nobody, or for someone who accepts nothing" {
  expect plan([dish("pie", 20, 3)], [], :most_filling).lines.is_empty()
  expect plan([], [eater(2, [])], :most_filling).lines.is_empty()
  refuser = Diner {
    id: "",
    appetite: 2,
    answers: Map.of(["pie"], id => (Text(id), Answer.refused)),
  }

  expect plan([dish("pie", 20, 3)], [refuser], :most_filling).lines.is_empty()
}

// Small ranges make ties and shared dishes common. Each bit of `likes` accepts one dish.
pub data DrawnTable { dishes: List<(u8, u8)>, diners: List<(Appetite, u8)> }

pub fn DrawnTable.parts(self) -> (List<Dish>, List<Diner>) {
  dishes = List.filled_by(min(@dishes.size, 8), at => {
    (price, size) = @dishes[at]
    dish("{at}", Price.units(333 * (Int(price) % 4 + 1)), Int(size) % 6 + 1)
  })

  diners = @diners.map(((appetite, likes)) => {
    eater(
      appetite,
      positions(dishes.size).filter(at => (Int(likes) >> at) % 2 == 1).map(at => "{at}"),
    )
  })

  (dishes, diners)
}

test "any table is fed from what it accepts, with no whole dish to spare" (
  drawn: DrawnTable,
  aim: Aim,
) {
  (dishes, diners) = drawn.parts()
  Plan { lines, rounds } = plan(dishes, diners, aim)
  for seat, diner in diners {
    expect portions_for(lines, seat) == if diner.answers.is_empty() { 0 } else { diner.appetite }
    expect lines.all(line => line.portions[seat] == 0 or diner.answers.has(line.dish.id))
  }

  for line in lines {
    expect 0 <= line.quantity * line.dish.portions - line.portions.sum() < line.dish.portions
  }

  // Needs only shrink, so a step that filled more than the one before would have gone first.
  filled = rounds.map(round => round.portions.sum())
  if aim is :most_filling {
    for at in 1..filled.size { expect filled[at] <= filled[at - 1] }
  }

  expect filled.sum() == lines.sum(line => line.portions.sum())
}

// Follows SPEC.md and NOTES.md word for word, and calls nothing in the planner.
pub fn plain_plan(dishes: [Dish], diners: [Diner], aim: Aim) -> List<Line> {
  seats = List.filled_by(diners.size, seat => seat)
  var unmet = diners.map(diner => Int(diner.appetite))
  var lines = dishes.map(it => Line { dish: it, quantity: 0, portions: seats.map(_ => 0) })
  takers = dishes.map(it => seats.filter(seat => diners[seat].answers.get(it.id) == :accepted))
  loop {
    filled = List.filled_by(
      dishes.size,
      at => min(Int(dishes[at].portions), takers[at].sum(seat => unmet[seat])),
    )
    var ranked = List.filled_by(dishes.size, at => at).filter(at => filled[at] > 0)
    ranked.sort_with((a, b) => {
      (price_a, price_b) = (dishes[a].price.units, dishes[b].price.units)
      tie_a = (lines[a].quantity, a)
      tie_b = (lines[b].quantity, b)
      match aim {
        :most_filling => (-filled[a], price_a, tie_a) < (-filled[b], price_b, tie_b)
        :best_value =>
          (price_a * filled[b], -filled[a], tie_a) < (price_b * filled[a], -filled[b], tie_b)
      }
    })

    best = ranked.first() else break
    lines[best].quantity += 1
    for _ in 0..filled[best] {
      hungry = takers[best].filter(seat => unmet[seat] > 0)
      queue = hungry.map(seat => (takers.count(it => it.has(seat)), -unmet[seat], seat)).sorted()
      lines[best].portions[queue[0].2] += 1
      unmet[queue[0].2] -= 1
    }
  }

  lines.filter(line => line.quantity > 0)
}

// Generated tables are seldom busy enough for a tie to matter, so these come from a seed.
test "any plan is the plain one, whatever is left out" (seed: u64, aim: Aim) {
  var rng = random.new(seed)
  for _ in 0..20 {
    dishes = List.filled_by(6, at => {
      dish("{at}", Price.units(100 * (1 + rng.below(2)) + rng.below(2)), 1 + rng.below(5))
    })

    diners = List.filled_by(4, _ => {
      eater(1 + rng.below(4), dishes.filter(_ => rng.below(2) == 0).map(it => it.id))
    })

    offered = dishes[rng.below(4)..]
    expect plan(offered, diners, aim).lines == plain_plan(offered, diners, aim)
  }
}
