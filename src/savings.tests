import test_tabs { css }
import server/scenarios { wait }
import ./account { joined }
import ./dinners
import ./hosting
import ./main { play }
import ./party { Party, accept, dish_named, open_dinner, seated }

with scenarios

test "the host is shown a dish to leave out, and can bring it back" with test_tabs {
  play(() => {
    ann = joined("ann")
    id = open_dinner(ann, budget: 25, appetite: none)
    bo = seated(ann, id, "bo", appetite: 4)
    accept(bo, id, ["Pad thai", "Satay"])

    // Pad thai and a satay are $23 of food, where two satays would be $18.
    host = ann.open_tab("/dinners/{id}")
    expect host.is_visible("$29.30 of $25.00")
    expect host.is_visible("Without Pad thai, it would come to $23.80.")
    host.click("Leave it out")
    expect host.is_visible("$23.80 of $25.00") and host.texts(css(".line h3")) == ["2 × Satay"]
    expect not bo.open_tab("/dinners/{id}").is_visible("Accept Pad thai")

    wait(1s)
    host.click("Bring back Pad thai")
    expect host.is_visible("$29.30 of $25.00")
    wait(1s)
    host.click("Leave out Satay")
    expect host.texts(css(".line h3")) == ["2 × Pad thai"]
  })
}

test "a saving that would leave someone hungry isn't suggested" {
  play(() => {
    Party { id, ann, .. } = party.of_three(budget: 30)
    expect ann.send(Server.dinners.one(id)).for_host is some(details) and details.saving is none
  })
}

test "only the host can leave a dish out" {
  play(() => {
    Party { id, bo, .. } = party.of_three()
    leaving_out = Server.hosting.set_left_out(id, dish_named(bo, id, "Rice").id, true)
    expect bo.send(leaving_out) fails e and e.kind is :forbidden
  })
}
