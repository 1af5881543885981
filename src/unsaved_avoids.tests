// Whatever a diner types to avoid is saved, or she's told that it isn't.
import test_tabs { BrowserTab, css, role }
import server/scenarios { TestClient, wait }
import ./dinners
import ./main { play }
import ./party { Party, accept, avoid, order_of, spices }

with scenarios

const field = "Ingredients you avoid"
const done = "I'm done choosing"
const too_long = "peanuts and anything cooked in peanut oil"
const length_reason = "“{too_long}” can't be saved. Keep each ingredient to 40 characters."
const count_reason = "“peanuts” can't be saved. List up to 30 ingredients."

// This is what the host sees.
fn avoids_and_done(host: TestClient, id: Str) -> (Text, Bool) {
  seat = host.send(Server.dinners.one(id)).seats[0]
  (seat.avoids.join(","), seat.is_done)
}

fn is_quoted(tab: BrowserTab, name: Str) -> Bool {
  tab.count(css("main [role=alert]"), showing: "“{name}”") > 0
}

test "a name that's too long stays, and she isn't done until it's fixed" with test_tabs {
  set_time_limit(2m)
  play(() => {
    Party { id, ann, bo, .. } = party.plain()
    accept(bo, id, ["Satay", "Curry"])
    tab = bo.open_tab("/dinners/{id}")
    tab.type(field, too_long)
    tab.click(done)
    expect tab.is_visible(length_reason) and tab.is_visible(field)
    expect tab.screen()
      .contains("You aren't done until all that you avoid is saved. {length_reason}")
    expect avoids_and_done(ann, id) == ("", false)

    tab.click("The order")
    expect tab.is_visible(length_reason) and tab.is_visible("Who eats what")
    tab.click("Your plate")
    tab.click(too_long)
    tab.type(field, "peanuts")
    tab.click(done)
    expect avoids_and_done(ann, id) == ("peanuts", true)
    expect order_of(bo, id) == "1 Curry for 15.00" and not tab.is_visible(length_reason)
    tab.click("Your plate")
    expect tab.texts(css(".ruled-out p")) == ["Satay has peanuts"]
  })
}

test "a 31st name stays, and is saved when there's room" with test_tabs {
  set_time_limit(2m)
  play(() => {
    Party { id, ann, bo, .. } = party.plain()
    avoid(bo, id, spices(30))
    accept(bo, id, ["Satay", "Curry"])
    tab = bo.open_tab("/dinners/{id}")
    tab.type(field, "peanuts")
    tab.click(done)
    expect tab.is_visible(count_reason) and not avoids_and_done(ann, id).1
    tab.click("The order")
    expect tab.is_visible(count_reason)

    tab.click("Your plate")
    tab.click("Remove: spice 30")
    tab.click(done)
    expect avoids_and_done(ann, id) == ("{spices(29).join(",")},peanuts", true)
  })
}

test "a saved name stays saved while its replacement can't be" with test_tabs {
  set_time_limit(2m)
  play(() => {
    Party { id, ann, bo, .. } = party.plain()
    avoid(bo, id, ["peanuts"])
    tab = bo.open_tab("/dinners/{id}")

    // The second time, the same text is already waiting.
    for _ in 0..2 {
      tab.click("peanuts")
      tab.type(field, too_long)
      tab.click("The order")
      expect avoids_and_done(ann, id).0 == "peanuts" and tab.is_visible(length_reason)
      tab.click("Your plate")
      expect tab.texts(css(".ruled-out p")) == ["Satay has peanuts"]
    }

    tab.click(too_long)
    tab.type(field, "peanut")
    tab.press("enter")
    expect avoids_and_done(ann, id).0 == "peanut" and not tab.is_visible(length_reason)
  })
}

test "a name that she's still typing is quoted after a reload" with test_tabs {
  play(() => {
    Party { id, bo, .. } = party.plain()
    tab = bo.open_tab("/dinners/{id}")
    tab.type(field, "chicken")
    expect tab.count(role(:alert)) == 0
    tab.reload()
    expect is_quoted(tab, "chicken")
  })
}

test "a name that an outage stopped stays, and stops her being done until it's saved"
    with test_tabs {
  play(() => {
    Party { id, ann, bo, .. } = party.plain()
    accept(bo, id, ["Satay", "Curry"])
    avoid(bo, id, ["nuts"])
    tab = bo.open_tab("/dinners/{id}")
    tab.set_network(:offline)
    tab.click("nuts")
    tab.type(field, "peanuts,")
    wait(1m)
    tab.set_network(:ok)
    wait(10s)
    tab.click(done)
    expect is_quoted(tab, "peanuts") and avoids_and_done(ann, id) == ("nuts", false)

    tab.click("Save it now")
    tab.click(done)
    expect not is_quoted(tab, "peanuts") and avoids_and_done(ann, id) == ("peanuts", true)
  })
}

test "on a slow network, she's done once her last name has been saved" with test_tabs {
  play(() => {
    Party { id, ann, bo, .. } = party.plain()
    accept(bo, id, ["Satay", "Curry"])
    tab = bo.open_tab("/dinners/{id}")
    tab.set_network(each(:late_request(1.9s), :late_reply(1.9s), :lost_reply(1), :offline))
    tab.type(field, "peanuts,")
    tab.click(done)
    wait(10s)
    tab.set_network(:ok)
    wait(20s)
    expect avoids_and_done(ann, id) == ("peanuts", true) and tab.count(role(:alert)) == 0
  })
}

test "if her other device fills the list first, her name stays and she isn't done" with test_tabs {
  play(() => {
    Party { id, ann, bo, .. } = party.plain()
    accept(bo, id, ["Satay"])
    tab = bo.open_tab("/dinners/{id}")
    tab.set_network(:late_request(1.5s))
    tab.type(field, "peanuts,")
    tab.click(done)
    avoid(bo, id, spices(30))
    wait(10s)
    expect tab.is_visible(count_reason) and not avoids_and_done(ann, id).1
  })
}

test "she's told of what she was typing when the order became final" with test_tabs {
  play(() => {
    Party { id, ann, bo, .. } = party.plain()
    accept(bo, id, ["Satay"])
    tab = bo.open_tab("/dinners/{id}")
    tab.type(field, "peanuts")
    party.finalize(ann, id)
    wait(2s)
    expect is_quoted(tab, "peanuts")
    expect tab.is_visible("The order was made final without it, so check your food with ann.")
    tab.click("Forget it")
    expect not is_quoted(tab, "peanuts")
  })
}

test "a name that can't be saved outlasts a visit to another screen" with test_tabs {
  play(() => {
    Party { id, bo, .. } = party.plain()
    tab = bo.open_tab("/dinners/{id}")
    tab.type(field, "{too_long},")
    tab.click("Restaurants")
    tab.back()
    expect tab.is_visible(length_reason)
    expect bo.open_tab("/dinners/{id}?pane=order").is_visible(length_reason)
  })
}

// ## Drawn sessions

table Name | text: Str {
  egg      | "egg"
  lime     | "lime"
  long     | "peanuts and anything cooked in peanut oil"
  longer   | "shrimp and anything that was fried beside it"
}

type Step =
  | enter(Name)
  | interrupt(Name)  // She reloads before she has ended it.
  | correct(Name, Name)
  | remove(Name)
  | enter_in_outage(Name)
  | look_at_order
  | reload
  | finish

type Steps = List<Step> where it.size <= 8

// `wanted` has each name that she has typed, and hasn't since corrected or removed.
fn take_step(tab: BrowserTab, step: Step, edit wanted: Set<Name>) {
  match step {
    :enter(name) | :interrupt(name) | :enter_in_outage(name) => {
      wanted.add(name)
      if step is :enter_in_outage(_) { tab.set_network(:offline) }
      tab.paste(field, name.text)
      if step is :interrupt(_) { tab.reload() } else { tab.press("enter") }
      if step is :enter_in_outage(_) { wait(40s) }
      tab.set_network(:ok)
    }
    :correct(was, now) => if wanted.swap_remove(was) {
      wanted.add(now)
      tab.click(was.text)
      tab.type(field, now.text)
      tab.press("enter")
    }
    :remove(name) => if wanted.swap_remove(name) { tab.press_in("Remove: {name.text}", "enter") }
    :look_at_order => tab.press_in("The order", "enter")
    :reload => tab.reload()
    :finish => tab.press_in(done, "enter")
  }

  wait(5s)
}

test "whatever she does, each name is saved or she's told of it" (steps: Steps) with test_tabs {
  set_time_limit(10m)
  play(() => {
    Party { id, ann, bo, .. } = party.plain()
    accept(bo, id, ["Rice"])
    avoid(bo, id, ["egg"])
    tab = bo.open_tab("/dinners/{id}")
    var wanted = Set.of([Name.egg])
    for step in steps {
      before = ann.send(Server.dinners.one(id)).seats[0]
      take_step(tab, step, edit wanted)
      after = ann.send(Server.dinners.one(id)).seats[0]
      unsaved = wanted.into_list().filter(name => not after.avoids.any(it => it == name.text))
      for name in Name.all { expect is_quoted(tab, name.text) == unsaved.has(name) }

      // Only a removal, or a replacement that has been saved, ends a saved name.
      if step is :correct(_, now) and unsaved.has(now) {
        expect before.avoids.all(name => after.avoids.has(name))
      }

      expect after.is_done == (before.is_done or (step is :finish and unsaved.is_empty()))
      tab.press_in("Your plate", "enter")
    }
  })
}
