import test_tabs { css, open_tab }
import server/scenarios
import ./account { join_by_form, joined }
import ./main { play }

test "a newcomer adds a restaurant, which nobody else sees" with scenarios, test_tabs {
  play(() => {
    tab = open_tab("/")
    join_by_form(tab, "ann")
    tab.type("Restaurant's name", "Lotus")
    tab.click("Add restaurant")
    expect tab.texts(css(".tiles h2")) == ["Lotus"]
    expect joined("bo").send(Server.restaurants.list()).is_empty()
  })
}
