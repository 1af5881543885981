// Whatever a diner types to avoid is saved, or she's told that it isn't.
import test_tabs { BrowserTab, css, role }
import server/scenarios { TestClient, wait }
import ./choices
import ./dinners
import ./main { play }
import ./menu { Ingredient, Ingredients }
import ./party { accept, order_of }

with scenarios

const field = "Ingredients you avoid"
const done = "I'm done choosing"
const too_long = "peanuts and anything cooked in peanut oil"
const length_reason = "“{too_long}” can't be saved. Keep each ingredient to 40 characters."
const count_reason = "“peanuts” can't be saved. List up to 30 ingredients."

// This is what the host sees.
fn avoids_and_done(host: TestClient, id: Str) -> (Text, Bool) {
  seat = host.send(Server.dinners.one(id)).seats[0]
  (seat.avoids.join(","), seat.is_done)
}

fn spices(count: Size) -> Ingredients {
  Ingredients(List.filled_by(count, number => Ingredient("spice {number}")))
}

test "a name that's too long stays, and she isn't done until it's fixed" with test_tabs {
  set_time_limit(2m)
  play(() => {
    (id, ann, bo) = party.for_bo()
    accept(bo, id, ["Satay", "Curry"])
    tab = bo.open_tab("/dinners/{id}")
    tab.type(field, too_long)
    tab.click(done)
    expect tab.is_visible(length_reason) and tab.is_visible(field)
    expect avoids_and_done(ann, id) == ("", false)

    tab.click("The order")
    expect tab.is_visible(length_reason) and tab.is_visible("Who eats what")
    tab.click("Your plate")
    tab.click(too_long)
    tab.type(field, "peanuts")
    tab.click(done)
    expect avoids_and_done(ann, id) == ("peanuts", true)
    expect order_of(bo, id) == "1 Curry for 15.00" and not tab.is_visible(length_reason)
    tab.click("Your plate")
    expect tab.texts(css(".ruled-out p")) == ["Satay has peanuts"]
  })
}

test "a 31st name stays, and is saved when there's room" with test_tabs {
  set_time_limit(2m)
  play(() => {
    (id, ann, bo) = party.for_bo()
    bo.send(Server.choices.change_avoids(id, spices(30), []))
    accept(bo, id, ["Satay", "Curry"])
    tab = bo.open_tab("/dinners/{id}")
    tab.type(field, "peanuts")
    tab.click(done)
    expect tab.is_visible(count_reason) and not avoids_and_done(ann, id).1
    tab.click("The order")
    expect tab.is_visible(count_reason)

    tab.click("Your plate")
    tab.click("Remove: spice 29")
    tab.click(done)
    expect avoids_and_done(ann, id) == ("{spices(29).join(",")},peanuts", true)
  })
}

test "a saved name stays saved while its replacement can't be" with test_tabs {
  set_time_limit(2m)
  play(() => {
    (id, ann, bo) = party.for_bo()
    bo.send(Server.choices.change_avoids(id, ["peanuts"], []))
    tab = bo.open_tab("/dinners/{id}")

    // The second time, the same text is already waiting.
    for _ in 0..2 {
      tab.click("peanuts")
      tab.type(field, too_long)
      tab.click("The order")
      expect avoids_and_done(ann, id).0 == "peanuts" and tab.is_visible(length_reason)
      tab.click("Your plate")
      expect tab.texts(css(".ruled-out p")) == ["Satay has peanuts"]
    }

    tab.click(too_long)
    tab.type(field, "peanut")
    tab.press("enter")
    expect avoids_and_done(ann, id).0 == "peanut" and not tab.is_visible(length_reason)
  })
}

test "a name that she's still typing is quoted after a reload" with test_tabs {
  play(() => {
    (id, _, bo) = party.for_bo()
    tab = bo.open_tab("/dinners/{id}")
    tab.type(field, "chicken")
    expect tab.count(role(:alert)) == 0
    tab.reload()
    expect tab.has_text(role(:alert), "“chicken”")
  })
}
