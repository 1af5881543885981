// What the scenes share: the dinners that they start from, and each thing that people do at one.
// Look here before you write a helper.
import calls { Edit, Seen }
import time
import server/scenarios { TestClient }
import ../share/ingredient_limits { Ingredient, Ingredients }
import ./account { joined }
import ./choices { Choice, Plate }
import ./diner { Appetite, Limit }
import ./dinner { Budget, Terms }
import ./dinners
import ./finalizing
import ./hosting
import ./menu { Contact, Dish, DishDetails }
import ./restaurants { Menu, MenuEntry }
import ./seats

// ## Dinners to start from

// Ann is the host. Bo and Cy have accounts, and each dinner says who has a seat.
pub data Party { id: Text, ann: TestClient, bo: TestClient, cy: TestClient }

const lotus_dishes: List<DishDetails> = [
  DishDetails { name: "Pad thai", price: 14, portions: 3, ingredients: ["peanuts", "egg"] },
  DishDetails { name: "Curry", price: 16, portions: 2, ingredients: ["chicken", "eggplant"] },
  DishDetails { name: "Rice", price: 11.50, portions: 4, ingredients: ["rice", "egg"] },
  DishDetails { name: "Satay", price: 9, portions: 2, ingredients: ["chicken", "Peanut sauce"] },
]

// All three have chosen, and the order is ready to finalize. Rice fills the most, with two portions
// for Ann and two for Bo. Two satays then feed Cy and give Bo his third. That's $29.50 of food,
// $2.95 of tax and tip and $4 of delivery: $36.45.
pub fn of_three(budget: Budget = 60) -> Party {
  ann = joined("ann")
  id = open_dinner(ann, budget)
  (bo, cy) = (seated(ann, id, "bo", appetite: 3), seated(ann, id, "cy"))
  accept(ann, id, ["Rice"])
  accept(bo, id, ["Pad thai", "Rice", "Satay"])
  accept(cy, id, ["Curry", "Satay"])
  Party { id, ann, bo, cy }
}

const plain_dishes: List<DishDetails> = [
  DishDetails { name: "Curry", price: 15, portions: 3, ingredients: ["chicken"] },
  DishDetails { name: "Satay", price: 10, portions: 2, ingredients: ["peanuts"] },
  DishDetails { name: "Rice", price: 8, portions: 2, ingredients: ["rice"] },
]

// Nobody has chosen yet, the budget is $200, and there are no fees. Ann isn't eating, and Cy only
// sits down if she's given an appetite.
pub fn plain(
  menu: [DishDetails] = plain_dishes,
  bo_wants: Appetite = 2,
  cy_wants: Appetite? = none,
) -> Party {
  ann = joined("ann")
  id = open_plain(ann, add_restaurant(ann, menu))
  (bo, cy) = (seated(ann, id, "bo", bo_wants), joined("cy"))
  if cy_wants is some(appetite) { sit_down(ann, id, cy, appetite) }
  Party { id, ann, bo, cy }
}

// ## Setting one up by hand

pub fn add_restaurant(
  host: TestClient,
  menu: [DishDetails],
  contact: Contact = Contact { name: "Corner", phone: "" },
) -> Text {
  id = host.send(Server.restaurants.add(contact))
  for details in menu { host.send(Server.restaurants.add_dish(id, details)) }
  id
}

pub fn add_lotus(host: TestClient) -> Text {
  add_restaurant(host, lotus_dishes, Contact { name: "Lotus", phone: "555-0100" })
}

pub fn terms_with(budget: Budget) -> Terms {
  day = time.Date.parse("2027-03-05") else never
  Terms { title: "Movie night", day, budget, tax_and_tip: 10, delivery: 4 }
}

pub fn no_fees(budget: Budget) -> Terms {
  Terms { ..terms_with(budget), tax_and_tip: 0, delivery: 0 }
}

// This is the dinner that `of_three` starts from.
pub fn open_dinner(host: TestClient, budget: Budget = 60, appetite: Appetite? = 2) -> Text {
  host.send(Server.hosting.open(add_lotus(host), terms_with(budget), appetite))
}

// This is the dinner that `plain` starts from.
pub fn open_plain(host: TestClient, restaurant_id: Str) -> Text {
  host.send(Server.hosting.open(restaurant_id, no_fees(200), none))
}

// ## What a host does

pub fn invite_code(host: TestClient, id: Str) -> Text {
  host.send(Server.dinners.one(id)).for_host?.invite_code else panic("they aren't the host")
}

pub fn set_budget(host: TestClient, id: Str, budget: Budget) {
  was = host.send(Server.dinners.one(id)).overview.terms
  _ = host.send(Server.hosting.change_terms(id, Edit.of(was, Terms { ..was, budget })))
}

// What the host's screen would send if it were up to date.
pub fn revision(host: TestClient, id: Str) -> Seen<Int> {
  Seen.of(host.send(Server.dinners.one(id)).for_host?.revision else panic("they aren't the host"))
}

pub fn finalize(host: TestClient, id: Str) {
  host.send(Server.finalizing.finalize(id, revision(host, id)))
}

pub fn reopen(host: TestClient, id: Str) {
  host.send(Server.finalizing.reopen(id, revision(host, id)))
}

// This and the next three are about the first restaurant that the host entered.
pub fn menu_of(host: TestClient) -> Menu {
  host.send(Server.restaurants.one(host.send(Server.restaurants.list())[0].id))
}

pub fn entry_named(host: TestClient, name: Str) -> MenuEntry {
  menu_of(host).entries.first_where(it => it.details.name == name)
    else panic("there's no such dish")
}

pub fn edit_dish(host: TestClient, name: Str, change: fn(edit DishDetails)) {
  MenuEntry { id, details } = entry_named(host, name)
  var changed = copy details
  change(edit changed)
  _ = host.send(Server.restaurants.change_dish(menu_of(host).id, id, Edit.of(details, changed)))
}

pub fn remove_dish(host: TestClient, name: Str) {
  host.send(Server.restaurants.remove_dish(menu_of(host).id, Seen.of(entry_named(host, name))))
}

// ## What a diner does

pub fn sit_down(host: TestClient, id: Str, friend: TestClient, appetite: Appetite = 2) {
  _ = friend.send(Server.seats.sit_down(invite_code(host, id), appetite))
}

// Has someone sign up and sit down.
pub fn seated(host: TestClient, id: Str, name: Str, appetite: Appetite = 2) -> TestClient {
  friend = joined(name)
  sit_down(host, id, friend, appetite)
  friend
}

pub fn avoid(eater: TestClient, id: Str, names: Ingredients) {
  eater.send(Server.choices.change_avoids(id, names, []))
}

// Names to fill a list with, from "spice 1" on.
pub fn spices(count: Size) -> Ingredients {
  Ingredients(List.filled_by(count, at => Ingredient("spice {at + 1}")))
}

pub fn accept(eater: TestClient, id: Str, names: [Str]) {
  for name in names {
    Choice { dish, lookalikes, .. } = choice_named(eater, id, name)
    eater.send(Server.choices.answer(id, Seen.of(dish), :accepted, lookalikes))
  }
}

pub fn refuse(eater: TestClient, id: Str, name: Str) {
  eater.send(Server.choices.answer(id, Seen.of(dish_named(eater, id, name)), :refused))
}

pub fn set_limit(eater: TestClient, id: Str, limit: Limit?) {
  _ = eater.send(Server.choices.set_limit(id, Edit.of(limit_of(eater, id), limit)))
}

// ## What a diner is sent

pub fn plate_of(eater: TestClient, id: Str) -> Plate {
  eater.send(Server.choices.mine(id)) else panic("they have no seat")
}

pub fn choice_named(eater: TestClient, id: Str, name: Str) -> Choice {
  plate_of(eater, id).choices.first_where(it => it.dish.name == name)
    else panic("there's no such dish")
}

pub fn dish_named(eater: TestClient, id: Str, name: Str) -> Dish {
  choice_named(eater, id, name).dish
}

pub fn limit_of(eater: TestClient, id: Str) -> Limit? { plate_of(eater, id).limit }

// Her answer to each dish that isn't left out, as in "Curry accepted, Rice unanswered".
pub fn answers_of(eater: TestClient, id: Str) -> Text {
  choices = plate_of(eater, id).choices
  choices.map(it => "{it.dish.name} {it.answer?.name else "unanswered"}").join(", ")
}

// As in "1 Curry, 2 Rice for 31.00".
pub fn order_of(eater: TestClient, id: Str) -> Text {
  shown = eater.send(Server.dinners.one(id)).order
  "{shown.dishes.map(dish => "{dish.quantity} {dish.name}").join(", ")} for {shown.total}"
}
