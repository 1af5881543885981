// A dinner as it's saved. Everything that its order depends on is in this one record.
import time
import ../share/money { Money }
import ./bill_spec
import ./diner { Diner, can_eat, kept_safe }
import ./dinner_rules
import ./match_spec
import ./menu { Contact, Dish, Name, Restaurant }
import ./order { Order }
import ./planner
import ./promises
import ./search { Proposal }

pub const max_diners = 30

pub type Budget = Money where 1 <= it <= 100_000, "Enter a budget from $1 to $100,000."
pub type Fee = Money where 0 <= it <= 1000, "Enter a fee from $0 to $1,000."
pub type Percent = Int where 0 <= it <= 100, "Enter a whole number from 0 to 100."

// What the host decides. The budget covers the tax, the tip and the delivery too.
pub data Terms { title: Name, day: time.Date, budget: Budget, tax_and_tip: Percent, delivery: Fee }

pub data Dinner {
  host_id: Text,
  invite_code: Text,
  terms: Terms,
  restaurant_id: Text,
  contact: Contact,
  menu: List<Dish>,  // A copy of the restaurant's, which follows it while the dinner is open.
  left_out: List<Text> = [],  // The ids of the dishes that the host won't order.
  diners: List<Diner> = [],  // In the order that they sat down.
  revision: Int = 0,  // Every change adds one, which is how a stale screen is known.
  final_order: Order? = none,  // The dinner is open until it has one.
  paid: List<Text> = [],  // The ids of the diners who have paid the host.
}

// An open dinner's order isn't saved, but worked out afresh, so it can't be out of date.
pub fn Dinner.proposal(self) -> Proposal {
  claim promises.serves_only_accepted(result.order, self)
  claim every seat, diner in @diners {
    every line in result.order.lines {
      line.portions_for(seat) == 0 or not diner.must_avoid(line.dish)
    }
  }

  claim every seat, diner in @diners {
    every line in result.order.lines {
      if match_spec.names_any(line.dish.ingredients, diner.avoids) returns true {
        line.portions_for(seat) == 0
      }
    }
  }

  claim promises.has_nothing_left_out(result.order, self)
  claim result.order.lines.is_empty() or promises.charges_the_terms(result.order.bill, @terms)
  claim promises.gives_each_portion_once(result.order)
  claim promises.shares_add_up(result.order, self)
  claim bill_spec.follows_the_rules(result.order)
  claim promises.fits_budget(result.order, self) == (result.order.bill.total() <= @terms.budget)

  // Whoever accepts an offered dish that she needn't avoid gets just what she asked for.
  claim every seat, diner in @diners {
    every dish in @offered() {
      if can_eat(diner, dish, @offered()) {
        order.portions_for(result.order.lines, seat) == diner.appetite
      }
    }
  }

  // If the usual order fits, it's the one used.
  claim if search.propose(
    :usual,
    @offered(),
    kept_safe(@diners, @offered()),
    @terms,
  ) returns usual {
    if usual.order.bill.total() <= @terms.budget and promises.keeps_limits(usual.order, self) {
      identical(result, usual)
    }
  }

  // These carry the planner's claims over to the order.
  claim search.is_for(result, @offered(), kept_safe(@diners, @offered()))
  claim identical(
    result.order.lines,
    planner.plan(@offered(), result.diners, result.kind.aim).lines,
  )

  dishes = @offered()
  search.best(dishes, kept_safe(@diners, dishes), @terms)
}

// The search never saw an acceptance of a dish that's ruled out for her, so it didn't pass that up.
pub fn Dinner.passed_up(self, seat: Size, proposal: Proposal) -> List<Dish> {
  diner = @diners[seat]
  @offered().filter(dish => {
    diner.accepts(dish) and not proposal.diners[seat].accepts(dish) and not diner.must_avoid(dish)
  })
}

pub fn Dinner.offered(self) -> List<Dish> {
  claim every dish in @menu { result.has(dish) != @left_out.has(dish.id) }

  @menu.filter(dish => not @left_out.has(dish.id))
}

pub fn Dinner.is_final(self) -> Bool { @final_order is not none }

pub fn Dinner.includes(self, user_id: Str) -> Bool {
  @host_id == user_id or @diners.any(diner => diner.id == user_id)
}

// A seat is a position in `diners`.
pub fn Dinner.seat_of(self, user_id: Str) -> Size? {
  @diners.find_where(diner => diner.id == user_id)
}

pub fn Dinner.change_seat(edit self, seat: Size, take changed: Diner) {
  proved require seat < @diners.size and @diners[seat].id == changed.id
  claim identical(self, Dinner { ..old self, diners: @diners })
  claim @diners.size == old @diners.size and every at, diner in @diners {
    identical(diner, if at == seat { changed } else { old @diners[at] })
  }

  claim identical(
    dinner_rules.all_but(@diners, changed.id),
    dinner_rules.all_but(old @diners, changed.id),
  )

  claim dinner_rules.have_one_seat_each(@diners) == dinner_rules.have_one_seat_each(old @diners)

  spec before = @diners
  @diners[seat] = changed
  proof dinner_rules.others_are_unchanged(before, @diners, @diners[seat].id)
  proof dinner_rules.same_people_keep_seats(before, @diners)
}

// A diner accepted a dish as it then was. If any of it has changed, she has to accept it again.
pub fn Dinner.follow(edit self, restaurant: Restaurant) {
  claim identical(self, Dinner {
    ..old self,
    diners: @diners,
    menu: restaurant.dishes,
    contact: restaurant.contact,
  })

  claim dinner_rules.only_lose_answers(old @diners, @diners)
  claim dinner_rules.accept_nothing_new(@diners, old @menu, @menu)

  listed = restaurant.dishes.map(dish => dish.id)
  changed = restaurant.dishes.filter(dish => not @menu.has(dish)).map(dish => dish.id)
  for edit diner in @diners {
    diner.answers.retain(
      (id, answer) => listed.has(id) and (answer is :refused or not changed.has(id))
    )
  }

  @menu = restaurant.dishes
  @contact = restaurant.contact
}
