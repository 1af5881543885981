// An order. Its lists that have an entry for each diner are by seat, which is her position in the
// dinner's list of diners.
import ./menu { Dish }

// How many of a dish to buy, and how many portions of it go to each seat.
pub data Line { dish: Dish, quantity: Int, portions: List<Int> }

pub fn Line.portions_for(self, seat: Int) -> Int { @portions.get(seat) else 0 }

pub fn portions_for(lines: [Line], seat: Int) -> Int { lines.sum(line => line.portions_for(seat)) }
