// The proofs start from what the server is sent. These check that it's sent what was typed.
import test_tabs { BrowserTab }
import server/scenarios { TestClient }
import ./account { joined }
import ./choices
import ./main { play }
import ./menu { Ingredients }
import ./party { open_dinner }
import ./restaurants

with scenarios

fn saved_avoids(eater: TestClient, id: Str) -> Ingredients {
  eater.send(Server.choices.mine(id))?.avoids else panic("they have no seat")
}

// Fills in all of a new dish but its ingredients.
fn begin_dish(host: TestClient, restaurant_id: Str) -> BrowserTab {
  tab = host.open_tab("/restaurants/{restaurant_id}")
  tab.type("Dish", "Noodles")
  tab.type("Price ($)", "9")
  tab.type("Portions in it", "2")
  tab
}

fn saved_ingredients(host: TestClient, restaurant_id: Str) -> Ingredients? {
  entries = host.send(Server.restaurants.one(restaurant_id)).entries
  entries.first_where(entry => entry.details.name == "Noodles")?.details.ingredients
}

// Each name is the start, the middle, the end or the whole of one that the menu suggests.
test "both fields save just what was typed, however it's ended" with test_tabs {
  set_time_limit(5m)
  play(() => {
    ann = joined("ann")
    id = open_dinner(ann)
    lotus = ann.send(Server.restaurants.list())[0].id
    (ending, key) = each(("", "enter"), ("", "tab"), (",", "tab"), (" ", "enter"))
    (plate, form) = (ann.open_tab("/dinners/{id}"), begin_dish(ann, lotus))
    for (tab, label) in [(plate, "Ingredients you avoid"), (form, "What's in it")] {
      for name in ["peanut", "nut", "ice", "egg", "egg"] {
        tab.type(label, "{name}{ending}")
        tab.press(key)
      }

      tab.type(label, "lime,")
      tab.press("enter")  // The field is empty, so this only sends the form.
    }

    expect saved_avoids(ann, id) == ["peanut", "nut", "ice", "egg", "lime"]
    expect saved_ingredients(ann, lotus) == saved_avoids(ann, id)
  })
}

test "a suggestion can be picked with the arrows" with test_tabs {
  play(() => {
    ann = joined("ann")
    id = open_dinner(ann)
    tab = ann.open_tab("/dinners/{id}")
    tab.type("Ingredients you avoid", "chi")
    tab.press("down")
    tab.press("enter")
    expect saved_avoids(ann, id) == ["chicken"]
  })
}
