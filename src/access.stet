// Who may see and do what. Queries and mutations get their rows from these functions, and don't
// test the user themselves.
import calls
import server/backend { User }
import server/private_rows
import ../share/ingredient_limits { Ingredient }
import ../share/money { Money }
import ./account
import ./diner { Diner, Limit }
import ./dinner { Dinner }
import ./menu { Dish, Restaurant }
import ./namesakes
import ./order { Order }
import ./search { Proposal }
import ./state { State }
import ./warnings { Warning }

// A stranger gets the same answer as for something that doesn't exist.
const no_restaurant = "We can't find that restaurant."
const no_dinner = "That dinner has been canceled, or you aren't at its table."

pub fn restaurant(db: State, user: User, id: Str) -> Restaurant {
  claim succeeds == (db.restaurants.row(id) is some(row) and row.owner == user.id)

  stored = db.restaurants.get(id) else fail calls.not_found(no_restaurant)
  stored.read(private_rows.read_as(user.id)) else fail calls.not_found(no_restaurant)
}

// Gives the user's own restaurant as it last stood, even if it's been deleted, while that's kept.
pub fn last_restaurant(db: State, user: User, id: Str) -> Restaurant? {
  claim if result is not none {
    db.restaurants.row(id)?.owner == user.id or db.deleted_restaurants.row(id)?.owner == user.id
  }

  last_known(db, user.id, id)
}

fn last_known(db: State, owner: Str, id: Str) -> Restaurant? {
  stored = db.restaurants.get(id) else try db.deleted_restaurants.get(id)
  try stored.read(private_rows.read_as(owner))
}

pub fn restaurant_ids(db: State, user: User) -> List<Text> {
  db.restaurants.all_with_key(it => it.owner, user.id).keys()
}

pub type Action =
  | see
  | choose   // Change or give up one's own seat.
  | arrange  // Change the terms, the menu, the link or who is at the table. Finalize or cancel.
  | settle   // Record a payment, or reopen.

pub const already_final = "The order is already final. The host would have to reopen the dinner."

// Returns why someone who is part of a dinner may not do `action`, or none if they may. The first
// row that matches wins.
table refusal(action: Action, is_host: Bool, is_final: Bool) -> Str? {
  :arrange or :settle | false | _     => "Only the host can do that."
  :arrange or :choose | _     | true  => already_final
  :settle             | _     | false => "The order isn't final."
  _                   | _     | _     => none
}

// Returns the dinner if `user` may do `action` to it.
pub fn dinner(db: State, user: User, id: Str, action: Action) -> Dinner {
  claim if succeeds {
    result.host_id == user.id or any diner in result.diners { diner.id == user.id }
  }

  stored = db.dinners.get(id) else fail calls.not_found(no_dinner)
  found = stored.read(private_rows.read_as(stored.owner)) else never
  if not found.includes(user.id) { fail calls.not_found(no_dinner) }
  if refusal(action, is_host(user, found), found.is_final()) is some(reason) {
    fail calls.forbidden(reason)
  }

  found
}

// Returns the id and the dinner that an invitation's code is for.
pub fn invited_to(db: State, code: Str) -> (Text, Dinner) {
  (id, stored) = db.dinners.find(it => it.invite_code, code)
    else fail calls.not_found("That link no longer works. Ask the host for a new one.")
  (id, stored.read(private_rows.read_as(stored.owner)) else never)
}

pub fn dinner_ids(db: State, user: User) -> List<Text> {
  db.dinners.all_with_key(it => it.person, user.id).keys()
}

// Gives the id of the user's last final dinner from this one's restaurant, while this one is open.
// Two on one day go by their ids, as they do in her list.
pub fn last_time_id(db: State, user: User, found: Dinner) -> Text? {
  if found.is_final() { return none }

  finals = db.dinners.all_by(it => it.final_seat).under((user.id, found.restaurant_id))
  try finals.reversed().limit(1).keys().first()
}

pub fn is_host(user: User, found: Dinner) -> Bool { found.host_id == user.id }

pub fn may_arrange(user: User, found: Dinner) -> Bool {
  refusal(:arrange, is_host(user, found), found.is_final()) is none
}

// A number would tell someone who only has the link that the host has a namesake at the table.
pub fn host_name(db: State, user: User, found: Dinner) -> Text {
  if found.includes(user.id) and found.seat_of(found.host_id) is some(seat) {
    return namesakes.names_at(db, found)[seat]
  }

  account.name_of(db, found.host_id)
}

pub fn own_seat(user: User, found: Dinner) -> Size {
  found.seat_of(user.id) else fail calls.forbidden("Take a seat at the table first.")
}

// What someone avoids can reveal an allergy or a religion, and her limit that she's short of money.
// So other diners aren't told.
fn may_know_needs(user: User, found: Dinner, diner: Diner) -> Bool {
  is_host(user, found) or diner.id == user.id
}

pub fn avoids_of(user: User, found: Dinner, diner: Diner) -> List<Ingredient> {
  if may_know_needs(user, found, diner) { diner.avoids } else { [] }
}

pub fn limit_of(user: User, found: Dinner, diner: Diner) -> Limit? {
  if may_know_needs(user, found, diner) { diner.limit } else { none }
}

// A share that's over its diner's limit.
pub data Overrun { seat: Size, diner_id: Text, excess: Money }

// Gives those that the user may know of. An excess would give away the limit.
pub fn overruns_for(user: User, found: Dinner, proposed: Order) -> List<Overrun> {
  claim found.host_id == user.id or every overrun in result { overrun.diner_id == user.id }

  var known = List<Overrun>()
  for seat, diner in found.diners {
    excess = diner.excess(proposed.shares[seat].total()) else continue
    if may_know_needs(user, found, diner) {
      known.push(Overrun { seat, diner_id: diner.id, excess })
    }
  }

  known
}

// Not even the host is told what was passed up for someone else.
pub fn passed_up_for(user: User, found: Dinner, proposal: Proposal) -> List<Dish> {
  seat = found.seat_of(user.id) else return []
  found.passed_up(seat, proposal)
}

// This reads the host's restaurant for a diner, so it gives out nothing but the warnings.
pub fn warnings_for(db: State, user: User, found: Dinner) -> List<Warning> {
  claim found.host_id == user.id
    or every warning in result { found.diners.get(warning.seat)?.id == user.id }
  claim every seat, diner in found.diners {
    if found.final_order is some(final) and (user.id == found.host_id or user.id == diner.id) {
      latest = last_known(db, found.host_id, found.restaurant_id)
      every warning in warnings.for_seat(seat, diner, final.lines, latest) { result.has(warning) }
    }
  }

  final = found.final_order else return []
  latest = last_known(db, found.host_id, found.restaurant_id)
  var due = List<Warning>()
  for seat, diner in found.diners {
    if may_know_needs(user, found, diner) {
      due.append(warnings.for_seat(seat, diner, final.lines, latest))
    }
  }

  due
}
