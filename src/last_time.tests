// "Same as last time": which dinner that is, and what a press brings over from it.
import calls { Edit, Seen }
import random
import tasks
import test_tabs { css }
import time
import server/scenarios { TestClient, becomes_true, kill, start }
import ../share/ingredient_limits { Ingredient, Ingredients }
import ./account { joined }
import ./choices { Plate }
import ./diner { Answer }
import ./dinner { Terms }
import ./dinners
import ./hosting
import ./main { play }
import ./menu { Dish, DishDetails, Name }
import ./party {
  Party, accept, answers_of, avoid, dish_named, edit_dish, entry_named, order_of, plate_of, refuse,
  reopen, seated, sit_down, spices,
}
import ./restaurants { MenuEntry }

with scenarios

const dishes: List<DishDetails> = [
  DishDetails { name: "Curry", price: 15, portions: 3, ingredients: ["chicken"] },
  DishDetails { name: "Rolls", price: 8, portions: 2, ingredients: ["cabbage"] },
  DishDetails { name: "Satay", price: 10, portions: 2, ingredients: ["peanuts"] },
  DishDetails { name: "Tofu", price: 12, portions: 3, ingredients: ["tofu"] },
  DishDetails { name: "Soup", price: 6, portions: 1, ingredients: ["leek"] },
]

// Ann hosts, and isn't eating. `id` is Week two's.
data Weeks { ann: TestClient, bo: TestClient, restaurant_id: Text, week_one: Text, id: Text }

fn march(day: Int) -> time.Date { time.Date.parse("2027-03-{day.zero_pad(2)}") else never }

fn open_on(host: TestClient, restaurant_id: Str, title: Name, day: Int) -> Text {
  terms = Terms { ..party.no_fees(200), title, day: march(day) }
  host.send(Server.hosting.open(restaurant_id, terms, none))
}

// Week one is final, and Bo has just sat down at Week two.
fn two_weeks() -> Weeks {
  ann = joined("ann")
  restaurant_id = party.add_restaurant(ann, dishes)
  week_one = open_on(ann, restaurant_id, "Week one", 5)
  bo = seated(ann, week_one, "bo", appetite: 3)
  party.set_limit(bo, week_one, 40)
  avoid(bo, week_one, ["peanuts"])
  accept(bo, week_one, ["Curry", "Rolls"])
  refuse(bo, week_one, "Tofu")
  bo.send(Server.choices.finish(week_one))
  party.finalize(ann, week_one)

  id = open_on(ann, restaurant_id, "Week two", 12)
  sit_down(ann, id, bo)
  Weeks { ann, bo, restaurant_id, week_one, id }
}

// Opens another dinner, at which Bo accepts only the soup.
fn Weeks.add_dinner(self, restaurant_id: Str, title: Name, day: Int) -> Text {
  id = open_on(@ann, restaurant_id, title, day)
  sit_down(@ann, id, @bo)
  accept(@bo, id, ["Soup"])
  id
}

// Returns the id of Lunch. One later dinner is open, and one is from a restaurant of the same name.
fn Weeks.add_three_more(self) -> Text {
  lunch = @add_dinner(@restaurant_id, "Lunch", 7)
  party.finalize(@ann, lunch)
  _ = @add_dinner(@restaurant_id, "Still open", 9)
  party.finalize(@ann, @add_dinner(party.add_restaurant(@ann, dishes), "Elsewhere", 10))
  lunch
}

fn named_for(eater: TestClient, id: Str) -> Text? { plate_of(eater, id).last_time?.title }

fn press(eater: TestClient, id: Str) -> Int {
  last = plate_of(eater, id).last_time else panic("they have no button")
  eater.send(Server.choices.repeat_last_time(id, last.id))
}

// ## Which dinner was last time

test "last time is her latest final dinner from that very restaurant, even after a restart" {
  play(() => {
    weeks = two_weeks()
    Weeks { ann, bo, week_one, id, .. } = weeks
    expect plate_of(bo, id).last_time
      == choices.LastTime { id: week_one, title: "Week one", day: march(5) }

    lunch = weeks.add_three_more()
    kill()
    start([])
    expect named_for(bo, id) == "Lunch"
    reopen(ann, lunch)
    expect named_for(bo, id) == "Week one"
    reopen(ann, week_one)
    expect named_for(bo, id) is none
  })
}

test "last time goes by the day, and then by her list of dinners" {
  play(() => {
    weeks = two_weeks()
    Weeks { ann, bo, restaurant_id, id, .. } = weeks
    ties = ["B", "C", "A"].map(title => weeks.add_dinner(restaurant_id, Name(title), 20))
    earlier = weeks.add_dinner(restaurant_id, "Earlier", 19)
    for dinner_id in [ties[1], ties[2], ties[0], earlier] { party.finalize(ann, dinner_id) }

    listed = bo.send(Server.dinners.list())[..4]
    expect listed.map(overview => overview.terms.day) == [20, 20, 20, 19].map(march)
    for overview in listed {
      expect plate_of(bo, id).last_time?.id == overview.id
      reopen(ann, overview.id)
    }
  })
}

test "there's no last time for a newcomer, for a host who didn't eat, or at a final dinner" {
  play(() => {
    Weeks { ann, bo, week_one, id, .. } = two_weeks()
    sit_down(ann, id, ann, appetite: 1)
    expect named_for(seated(ann, id, "cy"), id) is none and named_for(ann, id) is none
    expect named_for(bo, week_one) is none
  })
}

// ## What a press does

const no_answers =
  "Curry unanswered, Rolls unanswered, Satay unanswered, Tofu unanswered, Soup unanswered"

const week_ones_answers =
  "Curry accepted, Rolls accepted, Satay unanswered, Tofu refused, Soup unanswered"

test "a press brings over what she avoided and her answers, and nothing else" {
  play(() => {
    Weeks { bo, id, .. } = two_weeks()
    expect answers_of(bo, id) == no_answers and plate_of(bo, id).avoids.is_empty()
    expect press(bo, id) == 3
    plate = plate_of(bo, id)
    expect plate.avoids == ["peanuts"] and plate.choices[2].avoided == ["peanuts"]
    expect answers_of(bo, id) == week_ones_answers
    expect plate.appetite == 2 and plate.limit is none
    expect not bo.send(Server.dinners.one(id)).seats[0].is_done
    expect order_of(bo, id) == "1 Rolls for 8.00"

    expect press(bo, id) == 0
    expect plate_of(bo, id) == plate
  })
}

test "what she has already said here stays" {
  play(() => {
    Weeks { bo, id, .. } = two_weeks()
    avoid(bo, id, ["Peanuts", "olives"])
    refuse(bo, id, "Rolls")
    accept(bo, id, ["Tofu"])
    party.set_limit(bo, id, 25)
    bo.send(Server.choices.finish(id))
    expect press(bo, id) == 1
    expect plate_of(bo, id).avoids == ["Peanuts", "olives"] and plate_of(bo, id).limit == 25
    expect answers_of(bo, id)
      == "Curry accepted, Rolls refused, Satay unanswered, Tofu accepted, Soup unanswered"
    expect bo.send(Server.dinners.one(id)).seats[0].is_done
    expect order_of(bo, id) == "1 Tofu for 12.00"
  })
}

test "an answer comes over to a left-out dish, but not to a deleted or a new one" {
  play(() => {
    Weeks { ann, bo, restaurant_id, id, .. } = two_weeks()
    party.remove_dish(ann, "Rolls")
    noodles = DishDetails { name: "Noodles", price: 9, portions: 2, ingredients: ["wheat"] }
    ann.send(Server.restaurants.add_dish(restaurant_id, noodles))
    ann.send(Server.hosting.set_left_out(id, entry_named(ann, "Curry").id, true))
    expect press(bo, id) == 2
    expect answers_of(bo, id)
      == "Satay unanswered, Tofu refused, Soup unanswered, Noodles unanswered"
    expect order_of(bo, id) == " for 0.00"

    ann.send(Server.hosting.set_left_out(id, entry_named(ann, "Curry").id, false))
    expect order_of(bo, id) == "1 Curry for 15.00"
  })
}

test "an answer comes over from a dish that was left out then" {
  play(() => {
    Weeks { ann, bo, week_one, id, .. } = two_weeks()
    reopen(ann, week_one)
    for name in ["Curry", "Tofu"] {
      ann.send(Server.hosting.set_left_out(week_one, entry_named(ann, name).id, true))
    }

    party.finalize(ann, week_one)
    expect press(bo, id) == 3 and answers_of(bo, id) == week_ones_answers
  })
}

test "a press brings over only the last dinner's choices" {
  play(() => {
    weeks = two_weeks()
    Weeks { bo, id, .. } = weeks
    _ = weeks.add_three_more()
    expect named_for(bo, id) == "Lunch" and press(bo, id) == 1
    expect plate_of(bo, id).avoids.is_empty() and order_of(bo, id) == "2 Soup for 12.00"
  })
}

test "a press is refused if it names a dinner that's no longer last time" {
  play(() => {
    weeks = two_weeks()
    Weeks { ann, bo, week_one, id, .. } = weeks
    lunch = weeks.add_three_more()
    plate = plate_of(bo, id)
    expect bo.send(Server.choices.repeat_last_time(id, week_one)) fails e
      and e.message.contains("no longer counts as last time")

    reopen(ann, lunch)
    expect bo.send(Server.choices.repeat_last_time(id, lunch)) fails e
      and e.message.contains("no longer counts as last time")
    expect Plate { ..plate_of(bo, id), last_time: plate.last_time } == plate
    expect named_for(bo, id) == "Week one"
  })
}

test "a press is refused if she'd avoid more than 30 ingredients" {
  play(() => {
    Weeks { ann, bo, id, .. } = two_weeks()
    avoid(bo, id, spices(30))
    before = (plate_of(bo, id), party.revision(ann, id).value)
    expect press(bo, id) fails e and e.message.contains("more than 30 ingredients")
    expect (plate_of(bo, id), party.revision(ann, id).value) == before

    bo.send(Server.choices.change_avoids(id, [], ["spice 30"]))
    expect press(bo, id) == 3
    expect plate_of(bo, id).avoids == spices(29) + ["peanuts"]
    expect press(bo, id) == 0  // Peanuts aren't counted twice.
  })
}

test "a press changes only her own seat, and only while the dinner is open" {
  play(() => {
    Weeks { ann, bo, week_one, id, .. } = two_weeks()
    cy = seated(ann, id, "cy", appetite: 1)
    pressing = Server.choices.repeat_last_time(id, week_one)
    before = (plate_of(cy, id), plate_of(bo, week_one), ann.send(Server.dinners.one(week_one)))
    expect named_for(cy, id) is none
    expect cy.send(pressing) fails e and e.message.contains("no longer counts as last time")
    expect ann.send(pressing) fails e and e.message == "Take a seat at the table first."
    expect bo.send(pressing) == 3
    expect (plate_of(cy, id), plate_of(bo, week_one), ann.send(Server.dinners.one(week_one)))
      == before

    accept(cy, id, ["Soup"])
    party.finalize(ann, id)
    expect order_of(bo, id) == "1 Rolls, 1 Soup for 14.00"
    expect named_for(bo, id) is none
    expect bo.send(pressing) fails e and e.message.contains("The order is already final")
  })
}

// ## An answer that no longer stands

test "a dish that has changed in any way has to be accepted again, but stays refused" {
  play(() => {
    Weeks { ann, bo, id, .. } = two_weeks()
    changed = each(
      DishDetails { ..dishes[0], name: "Red curry" },
      DishDetails { ..dishes[0], price: 14 },
      DishDetails { ..dishes[0], portions: 4 },
      DishDetails { ..dishes[0], ingredients: ["chicken", "shrimp"] },
    )

    edit_dish(ann, "Curry", it => { it = changed })
    edit_dish(ann, "Tofu", it => { it.price = 11 })
    expect press(bo, id) == 2
    expect answers_of(bo, id)
      == "{changed.name} unanswered, Rolls accepted, Satay unanswered, Tofu refused, Soup unanswered"
  })
}

test "an acceptance doesn't come over to a dish that's now ruled out, or has a new warning" {
  play(() => {
    Weeks { bo, id, .. } = two_weeks()
    name: Ingredient = each("chicken", "chick")
    avoid(bo, id, [name, "tofu"])
    expect press(bo, id) == 2 and press(bo, id) == 0
    expect answers_of(bo, id)
      == "Curry unanswered, Rolls accepted, Satay unanswered, Tofu refused, Soup unanswered"
  })
}

test "an acceptance comes over with a warning that she was shown then" {
  play(() => {
    Weeks { ann, bo, week_one, id, .. } = two_weeks()
    reopen(ann, week_one)
    avoid(bo, week_one, ["chick"])
    accept(bo, week_one, ["Curry"])
    party.finalize(ann, week_one)

    already: Ingredients = each([], ["Chick"])
    avoid(bo, id, already)
    expect press(bo, id) == 3 and answers_of(bo, id) == week_ones_answers
    expect plate_of(bo, id).choices[0].lookalikes == ["chicken"]
  })
}

test "the names that come over take back acceptances, and no old answer takes their place" {
  play(() => {
    Weeks { ann, bo, week_one, id, .. } = two_weeks()
    reopen(ann, week_one)
    avoid(bo, week_one, ["chick"])
    refuse(bo, week_one, "Curry")
    party.finalize(ann, week_one)

    accept(bo, id, ["Curry", "Satay", "Soup"])
    expect press(bo, id) == 2
    expect answers_of(bo, id)
      == "Curry unanswered, Rolls accepted, Satay unanswered, Tofu refused, Soup accepted"
  })
}

test "a second press brings her old answer to a dish that the first took back" {
  play(() => {
    Party { id: last_id, ann, bo, .. } = party.plain([
      DishDetails { name: "Moussaka", price: 12, portions: 2, ingredients: ["eggplant"] },
      DishDetails { name: "Rice", price: 8, portions: 2, ingredients: ["rice"] },
    ])

    avoid(bo, last_id, ["egg"])
    refuse(bo, last_id, "Moussaka")
    accept(bo, last_id, ["Rice"])
    party.finalize(ann, last_id)

    id = party.open_plain(ann, party.menu_of(ann).id)
    sit_down(ann, id, bo)
    accept(bo, id, ["Moussaka"])
    expect press(bo, id) == 1 and plate_of(bo, id).avoids == ["egg"]
    expect answers_of(bo, id) == "Moussaka unanswered, Rice accepted"
    expect press(bo, id) == 1 and answers_of(bo, id) == "Moussaka refused, Rice accepted"
    expect press(bo, id) == 0
  })
}

test "whichever way a press races, her new choices stand and no changed dish is accepted" {
  play(() => {
    Weeks { ann, bo, restaurant_id, week_one, id } = two_weeks()
    MenuEntry { id: rolls_id, details: rolls } = entry_named(ann, "Rolls")
    correction = Edit.of(rolls, DishDetails { ..rolls, ingredients: ["cabbage", "shrimp"] })
    tofu = Seen.of(dish_named(bo, id, "Tofu"))
    simulate(only: [], () => {
      replies = tasks.map_index(4, i => match i {
        0 => bo.post_call(Server.choices.repeat_last_time(id, week_one))
        1 => bo.post_call(Server.choices.answer(id, tofu, :accepted))
        2 => bo.post_call(Server.choices.change_avoids(id, ["chick"], []))
        else => ann.post_call(Server.restaurants.change_dish(restaurant_id, rolls_id, correction))
      })

      expect replies.all(reply => reply.status() == 200)
      expect plate_of(bo, id).avoids.sorted() == ["chick", "peanuts"]
      expect answers_of(bo, id)
        == "Curry unanswered, Rolls unanswered, Satay unanswered, Tofu accepted, Soup unanswered"
    })
  })
}

// ## A plain model

// Some are whole ingredients, some are parts of one, and some differ only in case.
const worries: List<Ingredient> = ["chicken", "chick", "Chick", "hick", "tofu", "TOFU", "pea"]

fn has_name(names: [Ingredient], name: Str) -> Bool {
  names.any(other => other.equals_no_case_ascii(name))
}

// Every dish here has one ingredient.
fn is_ruled_out(dish: Dish, names: [Ingredient]) -> Bool { has_name(names, dish.ingredients[0]) }

fn has_warning(dish: Dish, names: [Ingredient]) -> Bool {
  names.any(name => dish.ingredients[0].contains(name.lower_ascii()))
}

fn choose_at_random(eater: TestClient, id: Str, edit rng: random.Rng) {
  for _ in 0..rng.below(12) {
    choice = plate_of(eater, id).choices[rng.below(4)]
    match rng.below(4) {
      0 => avoid(eater, id, [worries[rng.below(worries.size)]])
      1 if choice.avoided.is_empty() => refuse(eater, id, choice.dish.name)
      else => if choice.avoided.is_empty() { accept(eater, id, [choice.dish.name]) }
    }
  }
}

// What a press should leave as her answer to the dish at `at`, going by her two plates.
fn answer_due(then: Plate, was: Plate, at: Int) -> Answer? {
  (earlier, choice) = (then.choices[at], was.choices[at])
  added = then.avoids.filter(name => not has_name(was.avoids, name))
  if choice.answer is some(given) {
    is_taken_back =
      is_ruled_out(choice.dish, added) or (given is :accepted and has_warning(choice.dish, added))
    return if is_taken_back { none } else { given }
  }

  unwarned = was.avoids.filter(name => not has_name(then.avoids, name))
  is_in_doubt = earlier.dish != choice.dish or has_warning(choice.dish, unwarned)
  if earlier.answer == :accepted and is_in_doubt { none } else { earlier.answer }
}

test "a press agrees with a plain model, and accepts nothing that she wasn't shown" (seed: u64) {
  set_time_limit(5m)
  play(() => {
    weeks = two_weeks()
    Weeks { ann, bo, restaurant_id, .. } = weeks
    var rng = random.new(seed)
    for day in 13..=24 {
      last_id = weeks.add_dinner(restaurant_id, "Then", day)
      choose_at_random(bo, last_id, edit rng)
      party.finalize(ann, last_id)
      then = plate_of(bo, last_id)
      listed: Ingredient = ["chicken", "tofu", "chickpeas"][rng.below(3)]
      edit_dish(ann, dishes[rng.below(4)].name, it => { it.ingredients = [listed] })

      id = open_on(ann, restaurant_id, "Now", 31)
      sit_down(ann, id, bo)
      choose_at_random(bo, id, edit rng)
      was = plate_of(bo, id)
      count = press(bo, id)
      now = plate_of(bo, id)
      expect now.avoids == was.avoids + then.avoids.filter(name => not has_name(was.avoids, name))
      expect now.choices.map(it => it.answer) == List.filled_by(5, at => answer_due(then, was, at))

      var arrived = 0
      for at, choice in now.choices {
        if choice.answer is none or was.choices[at].answer is not none { continue }
        arrived += 1
        expect choice.answer == :refused
          or (choice == then.choices[at] and choice.avoided.is_empty())
      }

      expect count == arrived and plate_of(bo, last_id) == then
    }
  })
}

// ## The button

const button = "Same as last time"

test "the button names last time, and a press says how many answers came over" with test_tabs {
  play(() => {
    Weeks { bo, id, .. } = two_weeks()
    tab = bo.open_tab("/dinners/{id}")
    expect tab.texts(css("#last-time")) == ["Week one · Mar 5, 2027"]
    tab.click(button)
    expect tab.is_visible("3 answers came over.") and tab.is_visible("Remove: peanuts")
    expect tab.texts(css(".accepted h3")) == ["Curry", "Rolls"]
    expect tab.texts(css(".refused h3")) == ["Tofu"]
    expect tab.texts(css(".ruled-out p")) == ["Satay has peanuts"]

    tab.click("Refuse Rolls")
    tab.click(button)
    expect tab.is_visible("0 answers came over.")
    expect tab.texts(css(".refused h3")) == ["Rolls", "Tofu"]
  })
}

test "a screen that still names Lunch is refused, and then names Week one" with test_tabs {
  play(() => {
    weeks = two_weeks()
    Weeks { ann, bo, id, .. } = weeks
    lunch = weeks.add_three_more()
    (stale, current) = (bo.open_tab("/dinners/{id}"), bo.open_tab("/dinners/{id}"))
    stale.set_network(:offline)
    reopen(ann, lunch)
    expect stale.texts(css("#last-time")) == ["Lunch · Mar 7, 2027"]
    stale.click(button)
    stale.set_network(:ok)
    expect becomes_true(20s, () => stale.has_text(css("body"), "no longer counts as last time"))
    expect answers_of(bo, id) == no_answers
    expect becomes_true(20s, () => stale.is_visible("Week one · Mar 5, 2027"))

    // A screen that has kept up needs just one press.
    current.click(button)
    expect answers_of(bo, id) == week_ones_answers
  })
}

test "she's told why a press is refused, and the count if its reply is lost" with test_tabs {
  play(() => {
    Weeks { bo, id, .. } = two_weeks()
    avoid(bo, id, spices(30))
    accept(bo, id, ["Curry", "Rolls"])
    tab = bo.open_tab("/dinners/{id}")
    tab.click(button)
    expect tab.has_text(css("body"), "you'd avoid more than 30 ingredients")

    tab.click("Remove: spice 1")
    tab.set_network(:lost_reply(1))
    tab.click(button)
    expect becomes_true(20s, () => tab.is_visible("1 answer came over."))
  })
}

test "a newcomer has no button, and nobody has one once the order is final" with test_tabs {
  play(() => {
    Weeks { ann, bo, id, .. } = two_weeks()
    cy = seated(ann, id, "cy", appetite: 1)
    newcomer = cy.open_tab("/dinners/{id}")
    expect not newcomer.is_visible(button)
    newcomer.click("Accept Soup")

    tab = bo.open_tab("/dinners/{id}")
    tab.click(button)
    party.finalize(ann, id)
    expect becomes_true(20s, () => not tab.is_visible(button))
  })
}
