// "Same as last time": which dinner that is, and what a press brings over from it.
import calls { Edit, Seen }
import time
import server/scenarios { TestClient, kill, start }
import ./account { joined }
import ./choices { Plate }
import ./dinner { Terms }
import ./dinners
import ./finalizing
import ./hosting
import ./main { play }
import ./menu { DishDetails, Name }
import ./party { accept, dish_named, invite_code, seated }
import ./restaurants
import ./seats

with scenarios

const dishes: List<DishDetails> = [
  DishDetails { name: "Curry", price: 15, portions: 3, ingredients: ["chicken"] },
  DishDetails { name: "Rolls", price: 8, portions: 2, ingredients: ["cabbage"] },
  DishDetails { name: "Satay", price: 10, portions: 2, ingredients: ["peanuts"] },
  DishDetails { name: "Tofu", price: 12, portions: 3, ingredients: ["tofu"] },
  DishDetails { name: "Soup", price: 6, portions: 1, ingredients: ["leek"] },
]

// Ann hosts, and isn't eating. `id` is Week two's.
data Weeks { ann: TestClient, bo: TestClient, restaurant_id: Text, week_one: Text, id: Text }

fn march(day: Int) -> time.Date { time.Date.parse("2027-03-{day.zero_pad(2)}") else never }

fn open_on(host: TestClient, restaurant_id: Str, title: Name, day: Int) -> Text {
  terms = Terms { title, day: march(day), budget: 200, tax_and_tip: 0, delivery: 0 }
  host.send(Server.hosting.open(restaurant_id, terms, none))
}

fn refuse(eater: TestClient, id: Str, name: Str) {
  eater.send(Server.choices.answer(id, Seen.of(dish_named(eater, id, name)), :refused))
}

// Week one is final, and Bo has just sat down at Week two.
fn two_weeks() -> Weeks {
  ann = joined("ann")
  restaurant_id = party.add_restaurant(ann, dishes)
  week_one = open_on(ann, restaurant_id, "Week one", 5)
  bo = seated(ann, week_one, "bo", appetite: 3)
  party.set_limit(bo, week_one, 40)
  bo.send(Server.choices.change_avoids(week_one, ["peanuts"], []))
  accept(bo, week_one, ["Curry", "Rolls"])
  refuse(bo, week_one, "Tofu")
  bo.send(Server.choices.finish(week_one))
  party.finalize(ann, week_one)

  id = open_on(ann, restaurant_id, "Week two", 12)
  _ = bo.send(Server.seats.sit_down(invite_code(ann, id), 2))
  Weeks { ann, bo, restaurant_id, week_one, id }
}

// Opens another dinner, at which Bo accepts only the soup.
fn Weeks.add_dinner(self, restaurant_id: Str, title: Name, day: Int) -> Text {
  id = open_on(@ann, restaurant_id, title, day)
  _ = @bo.send(Server.seats.sit_down(invite_code(@ann, id), 2))
  accept(@bo, id, ["Soup"])
  id
}

// Returns the id of Lunch. One later dinner is open, and one is from a restaurant of the same name.
fn Weeks.add_three_more(self) -> Text {
  lunch = @add_dinner(@restaurant_id, "Lunch", 7)
  party.finalize(@ann, lunch)
  _ = @add_dinner(@restaurant_id, "Still open", 9)
  party.finalize(@ann, @add_dinner(party.add_restaurant(@ann, dishes), "Elsewhere", 10))
  lunch
}

fn reopen(host: TestClient, id: Str) {
  host.send(Server.finalizing.reopen(id, party.revision(host, id)))
}

fn plate_of(eater: TestClient, id: Str) -> Plate {
  eater.send(Server.choices.mine(id)) else panic("they have no seat")
}

fn named_for(eater: TestClient, id: Str) -> Text? { plate_of(eater, id).last_time?.title }

// ## Which dinner was last time

test "last time is her latest final dinner from that very restaurant, even after a restart" {
  play(() => {
    weeks = two_weeks()
    Weeks { ann, bo, week_one, id, .. } = weeks
    expect plate_of(bo, id).last_time
      == choices.LastTime { id: week_one, title: "Week one", day: march(5) }

    lunch = weeks.add_three_more()
    kill()
    start([])
    expect named_for(bo, id) == "Lunch"
    reopen(ann, lunch)
    expect named_for(bo, id) == "Week one"
    reopen(ann, week_one)
    expect named_for(bo, id) is none
  })
}

test "last time goes by the day, and then by her list of dinners" {
  play(() => {
    weeks = two_weeks()
    Weeks { ann, bo, restaurant_id, id, .. } = weeks
    ties = ["B", "C", "A"].map(title => weeks.add_dinner(restaurant_id, Name(title), 20))
    earlier = weeks.add_dinner(restaurant_id, "Earlier", 19)
    for dinner_id in [ties[1], ties[2], ties[0], earlier] { party.finalize(ann, dinner_id) }

    listed = bo.send(Server.dinners.list())[..4]
    expect listed.map(overview => overview.terms.day) == [20, 20, 20, 19].map(march)
    for overview in listed {
      expect plate_of(bo, id).last_time?.id == overview.id
      reopen(ann, overview.id)
    }
  })
}

test "there's no last time for a newcomer, for a host who didn't eat, or at a final dinner" {
  play(() => {
    Weeks { ann, bo, week_one, id, .. } = two_weeks()
    _ = ann.send(Server.seats.sit_down(invite_code(ann, id), 1))
    expect named_for(seated(ann, id, "cy"), id) is none and named_for(ann, id) is none
    expect named_for(bo, week_one) is none
  })
}
