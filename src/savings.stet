// The dish that fills the most isn't always good value. So when an order is over its budget, this
// looks for a dish that the host could leave out.
import ../share/money { Money }
import ./diner { kept_safe }
import ./dinner { Dinner, propose }
import ./order { Order }

// `total` is what the order would cost without the dish.
pub data Saving { dish_id: Text, dish: Text, total: Money }

// Each try plans the whole order again, so only the dishes that cost most for a portion are tried.
const max_tries = 5

pub fn best(dinner: Dinner, current: Order) -> Saving? {
  if current.bill.total() <= dinner.terms.budget { return none }

  var dearest = current.lines.sorted_by(line => -line.cost().units / line.portions.sum())
  dearest.truncate(max_tries)
  offered = dinner.offered()
  diners = kept_safe(dinner.diners, offered)
  var found = List<Saving>()
  for line in dearest {
    other = propose(offered.filter(dish => dish.id != line.dish.id), diners, dinner.terms).order
    if portions_in(other) == portions_in(current) and other.bill.total() < current.bill.total() {
      found.push(Saving { dish_id: line.dish.id, dish: line.dish.name, total: other.bill.total() })
    }
  }

  found.min_by(saving => saving.total)
}

fn portions_in(planned: Order) -> Int { planned.lines.sum(line => line.portions.sum()) }
