// What people see of the dinners that they're part of.
import server/backend { User }
import ../share/ingredient_limits { Ingredient }
import ../share/money { Money }
import ./access
import ./diner { Limit }
import ./dinner { Dinner, Terms }
import ./finalizing
import ./menu { Contact, Dish }
import ./namesakes { names_at }
import ./order { Order, portions_for }
import ./order_view { OrderView }
import ./search { Kind, Proposal, Step }
import ./state { State }
import ./warnings { Warning }

// An invitation shows this too.
pub data Overview {
  key id: Text,
  terms: Terms,
  restaurant: Contact,
  host: Text,
  is_host: Bool,
  head_count: Int,
  is_final: Bool,
  may_arrange: Bool,
}

pub data Seat {
  key id: Text,
  name: Text,
  is_me: Bool,
  appetite: Int,
  served: Int,
  is_done: Bool,
  share: Money,
  has_paid: Bool,
  avoids: List<Ingredient>,
  limit: Limit?,
}

// What only the host is sent.
pub data HostDetails {
  invite_code: Text,
  restaurant_id: Text?,  // It's none if the restaurant has been deleted.
  revision: Int,
}

// How an open dinner's order was found. `passed_up` has only the reader's own dishes.
pub data Origin { kind: Kind, fits: Bool, steps: List<Step>, passed_up: List<Text> }

// One query gives all of this, so the revision that the host sends back is that of what they saw.
pub data DinnerView {
  overview: Overview,
  seats: List<Seat>,
  order: OrderView,
  origin: Origin?,  // It's none once the order is final.
  left_out: List<Dish>,
  obstacles: List<Text>,
  warnings: List<Warning>,
  for_host: HostDetails?,
}

pub fn Overview.new(db: State, user: User, id: Str, dinner: Dinner) -> Overview {
  Overview {
    id,
    terms: dinner.terms,
    restaurant: dinner.contact,
    host: access.host_name(db, user, dinner),
    is_host: access.is_host(user, dinner),
    head_count: dinner.diners.size,
    is_final: dinner.is_final(),
    may_arrange: access.may_arrange(user, dinner),
  }
}

fn Seat.new(user: User, dinner: Dinner, seat: Int, name: Str, current: Order) -> Seat {
  diner = dinner.diners[seat]
  served = portions_for(current.lines, seat)
  Seat {
    id: diner.id,
    name,
    is_me: diner.id == user.id,
    appetite: diner.appetite,
    served,
    is_done: diner.is_done and served > 0,  // The host may have changed her dishes since.
    share: current.shares[seat].total(),
    has_paid: dinner.paid.has(diner.id),
    avoids: access.avoids_of(user, dinner, diner),
    limit: access.limit_of(user, dinner, diner),
  }
}

fn HostDetails.new(db: State, dinner: Dinner) -> HostDetails {
  HostDetails {
    invite_code: dinner.invite_code,
    restaurant_id: if db.restaurants.has(dinner.restaurant_id) {
      dinner.restaurant_id
    } else {
      none
    },
    revision: dinner.revision,
  }
}

fn Origin.new(user: User, dinner: Dinner, proposal: Proposal) -> Origin {
  Origin {
    kind: proposal.kind,
    fits: search.fits(proposal.order, dinner.diners, dinner.terms),
    steps: proposal.steps,
    passed_up: access.passed_up_for(user, dinner, proposal).map(dish => dish.name),
  }
}

// Gives the latest first.
export query list(user: User, db: State) -> List<Overview> {
  ids = access.dinner_ids(db, user)
  overviews = ids.map(id => Overview(db, user, id, access.dinner(db, user, id, :see)))
  overviews.sorted_by(overview => overview.terms.day).reversed()
}

export query one(user: User, db: State, id: Text) -> DinnerView {
  claim succeeds == (db.saved_dinner(id) is some(saved) and saved.includes(user.id))
  claim if succeeds {
    db.saved_dinner(id) is some(saved)
      and shows(result, saved, saved.final_order else saved.proposal().order, db)
  }

  claim if succeeds {
    (result.for_host is not none) == (db.saved_dinner(id)?.host_id == user.id)
  }

  // Nobody is shown under the same name as another diner, or under two names.
  claim if succeeds {
    namesakes.are_told_apart(result.seats.map(seat => seat.name))
  }

  claim if succeeds {
    every at, seat in result.seats { result.order.shares.get(at)?.name == seat.name }
  }

  // Only the host is sent what someone else avoids, or her limit.
  claim if succeeds and result.for_host is none {
    every seat in result.seats {
      seat.id == user.id or (seat.avoids.is_empty() and seat.limit is none)
    }
  }

  claim if succeeds {
    db.saved_dinner(id) is some(saved)
      and identical(result.warnings, access.warnings_for(db, user, saved))
  }

  dinner = access.dinner(db, user, id, :see)
  if dinner.final_order is some(final) { return DinnerView(db, user, id, dinner, final, none) }

  proposal = dinner.proposal()
  DinnerView(db, user, id, dinner, proposal.order, Origin(user, dinner, proposal))
}

fn DinnerView.new(
  db: State,
  user: User,
  id: Str,
  dinner: Dinner,
  current: Order,
  take origin: Origin?,
) -> DinnerView {
  names = names_at(db, dinner)
  seats = List.filled_by(names.size, seat => Seat(user, dinner, seat, names[seat], current))
  DinnerView {
    overview: Overview(db, user, id, dinner),
    seats,
    order: OrderView(current, names),
    origin,
    left_out: dinner.menu.filter(dish => dinner.left_out.has(dish.id)),
    obstacles: finalizing.obstacles(db, user, dinner, current),
    warnings: access.warnings_for(db, user, dinner),
    for_host: if access.is_host(user, dinner) { HostDetails(db, dinner) } else { none },
  }
}

pub spec fn shows(shown: DinnerView, dinner: Dinner, current: Order, db: State) -> Bool {
  identical(shown.order, OrderView(current, names_at(db, dinner)))
    and (every at, seat in shown.seats { seat.share == current.shares.get(at)?.total() })
    and shown.obstacles.is_empty() == finalizing.is_ready(dinner, current)
    and shown.overview.is_final == dinner.is_final()
    and if shown.for_host is some(details) { details.revision == dinner.revision }
}
