import test_tabs { css }
import time
import server/scenarios { becomes_true }
import ./account { joined }
import ./choices
import ./hosting
import ./main { play }
import ./menu { DishDetails }
import ./party { Party, add_lotus, avoid, open_dinner, seated, terms_with }

with scenarios

test "everyone sees who eats what, and what they owe" with test_tabs {
  play(() => {
    Party { id, bo, .. } = party.of_three()
    tab = bo.open_tab("/dinners/{id}")
    tab.click("The order")
    expect tab.texts(css(".line h3")) == ["1 × Rice", "2 × Satay"]
    expect tab.texts(css(".cost")) == ["$11.50", "$18.00"]
    expect tab.texts(css(".servings p")) == [
      "ann: 2 portions",
      "bo (you): 2 portions",
      "bo (you): 1 portion",
      "cy: 2 portions",
      "1 spare",
    ]

    for (label, width) in [("bo (you): 1 portion", 1), ("cy: 2 portions", 2), ("1 spare", 1)] {
      expect tab.attribute(css(".servings > div", showing: label), "style") is some(grows)
        and grows.contains("flex-grow: {width}")
    }

    expect tab.texts(css("td b")) == ["ann", "bo (you)", "cy"]
    expect tab.texts(css("td small")) == ["Rice (2)", "Rice (2), Satay (1)", "Satay (2)"]
    expect tab.texts(css(".amount")).chunks(4).map(row => row.join(" "))
      == ["$5.75 $0.58 $1.34 $7.67", "$11.75 $1.17 $1.33 $14.25", "$12.00 $1.20 $1.33 $14.53"]

    expect tab.is_visible("$36.45 of $60.00") and tab.is_visible("$23.55 to spare")
    expect tab.attribute(css(".gauge div"), "style") is some(style) and style.contains("60%")
    expect tab.texts(css(".bill h2")) == ["The whole table", "Your share"]
    expect tab.texts(css(".bill > dl dd")) == ["$29.50", "$2.95", "$4.00"]
    expect tab.texts(css(".mine b, .mine dd")) == ["$14.25", "$11.75", "$1.17", "$1.33"]

    tab.click("How this order was built")
    expect tab.texts(css(".steps li"))
      == ["Rice filled 4 portions", "Satay filled 2 portions", "Satay filled 1 portion"]
  })
}

test "someone who eats ten portions of twelve pays for ten" with test_tabs {
  play(() => {
    ann = joined("ann")
    corner = party.add_restaurant(ann, [DishDetails { name: "Tray", price: 60, portions: 12 }])
    id = ann.send(Server.hosting.open(corner, terms_with(200), 10))
    bo = seated(ann, id, "bo")
    for eater in [copy ann, copy bo] { party.accept(eater, id, ["Tray"]) }
    party.finalize(ann, id)

    tab = bo.open_tab("/dinners/{id}")
    expect tab.is_visible("$70.00 of $200.00")
      and tab.is_visible("The order is final. You owe ann $13.00.")
    expect tab.texts(css(".amount")).chunks(4).map(row => row.join(" "))
      == ["$50.00 $5.00 $2.00 $57.00", "$10.00 $1.00 $2.00 $13.00"]
  })
}

test "the host's screen follows the table, and shows who is still hungry" with test_tabs {
  play(() => {
    Party { id, ann, cy, .. } = party.of_three(budget: 40)
    tab = ann.open_tab("/dinners/{id}")
    _ = seated(ann, id, "di", appetite: 1)
    cy.send(Server.choices.set_appetite(id, 4))  // That takes a third satay.
    expect becomes_true(3s, () => tab.is_visible("$6.35 over budget"))
    expect tab.texts(css(".served"))
      == ["2 of 2 portions", "3 of 3 portions", "4 of 4 portions", "0 of 1 portion"]
    expect tab.count(css(".pip")) == 10 and tab.count(css(".pip.filled")) == 9
  })
}

test "a new dinner's order is empty, and costs nothing" with test_tabs {
  play(() => {
    ann = joined("ann")
    tab = ann.open_tab("/dinners/{open_dinner(ann, appetite: none)}")
    expect tab.is_visible("The order will appear here as soon as someone accepts a dish.")
    expect tab.is_visible("$0.00 of $60.00") and not tab.is_visible("Your plate")
    expect tab.texts(css(".bill h2")) == ["The whole table"]
  })
}

test "the host sees what someone avoids, and another diner doesn't" with test_tabs {
  play(() => {
    Party { id, ann, bo, cy } = party.of_three()
    avoid(cy, id, ["egg", "pork"])
    expect ann.open_tab("/dinners/{id}").is_visible("Avoids egg, pork")
    expect not bo.open_tab("/dinners/{id}").has_text(css("body"), "pork")
  })
}

test "the first screen lists someone's dinners, with the latest first" with test_tabs {
  play(() => {
    Party { id, ann, bo, .. } = party.of_three()
    party.finalize(ann, id)
    for (title, day) in [("Picnic", "2027-03-09"), ("Lunch", "2027-03-02")] {
      terms = Terms { ..terms_with(60), title, day: time.Date.parse(day) else never }
      _ = bo.send(Server.hosting.open(add_lotus(bo), terms, 2))
    }

    tab = bo.open_tab("/")
    expect tab.texts(css(".tiles h2")) == ["Picnic", "Movie night", "Lunch"]
    expect tab.texts(css(".tiles .badge")) == ["Open", "Final", "Open"]
    expect tab.is_visible("ann is hosting · 3 eating")
  })
}
