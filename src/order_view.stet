// A dinner's order as everyone at it is shown it, with names in place of seats.
import fields
import ../share/money { Money }
import ./order { Charges, Line, Order }

pub data Serving { key seat: Int, name: Text, portions: Int }

pub data OrderedDish {
  key id: Text,
  name: Text,
  quantity: Int,
  cost: Money,
  servings: List<Serving>,
  spare: Int,  // Portions that are promised to nobody.
}

pub data Share { key seat: Int, name: Text, eats: Text, charges: Charges, total: Money }

pub Share is fields.Fields

pub data OrderView { dishes: List<OrderedDish>, shares: List<Share>, bill: Charges, total: Money }

pub fn OrderView.new(shown: Order, names: [Text]) -> OrderView {
  claim result.bill == shown.bill
    and result.total == shown.bill.food + shown.bill.tax_and_tip + shown.bill.delivery
  claim result.dishes.size == shown.lines.size and every at, line in shown.lines {
    result.dishes[at].name == line.dish.name and result.dishes[at].quantity == line.quantity
  }

  claim result.shares.size == names.size and every seat, share in result.shares {
    share.name == names[seat]
      and share.charges == shown.shares.get(seat)
      and share.total == shown.shares.get(seat)?.total()
  }

  OrderView {
    dishes: shown.lines.map(line => OrderedDish(line, names)),
    shares: List.filled_by(names.size, seat => Share(shown, seat, names[seat])),
    bill: shown.bill,
    total: shown.bill.total(),
  }
}

fn OrderedDish.new(line: Line, names: [Text]) -> OrderedDish {
  servings = List.filled_by(names.size, seat => Serving {
    seat,
    name: names[seat],
    portions: line.portions[seat],
  })

  OrderedDish {
    id: line.dish.id,
    name: line.dish.name,
    quantity: line.quantity,
    cost: line.cost(),
    servings: servings.filter(serving => serving.portions > 0),
    spare: line.quantity * line.dish.portions - line.portions.sum(),
  }
}

fn Share.new(shown: Order, seat: Int, name: Str) -> Share {
  eaten = shown.lines.filter(line => line.portions[seat] > 0)
  eats = eaten.map(line => "{line.dish.name} ({line.portions[seat]})").join(", ")
  Share { seat, name, eats, charges: shown.shares[seat], total: shown.shares[seat].total() }
}
