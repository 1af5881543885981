// On a control that can be set back and forth, the last press is what's saved.
import test_tabs { BrowserTab, css }
import server/scenarios { TestClient, wait }
import ./choices
import ./diner { Answer }
import ./dinners
import ./finalizing
import ./main { play }
import ./party { accept, order_of }

with scenarios

fn answer_to_curry(eater: TestClient, id: Str) -> Answer? {
  (eater.send(Server.choices.mine(id)) else never).choices[0].answer
}

test "her last answer is saved, on a slow network or after an outage" with test_tabs {
  set_time_limit(5m)
  play(() => {
    (id, _, bo) = party.for_bo()
    tab = bo.open_tab("/dinners/{id}")
    (is_offline, ends_accepted) = (each(false, true), each(false, true))
    tab.set_network(if is_offline { :offline } else { :late_reply(1.5s) })
    for is_accepted in [ends_accepted, not ends_accepted, ends_accepted] {
      tab.click(if is_accepted { "Accept Curry" } else { "Refuse Curry" })
      wait(if is_offline { 3s } else { 600ms })
    }

    tab.set_network(:ok)
    wait(30s)
    if ends_accepted {
      expect answer_to_curry(bo, id) == :accepted and order_of(bo, id) == "1 Curry for 15.00"
      expect tab.texts(css(".accepted h3")) == ["Curry"]
    } else {
      expect answer_to_curry(bo, id) == :refused and order_of(bo, id) == " for 0.00"
      expect tab.texts(css(".refused h3")) == ["Curry"]
    }
  })
}

test "someone who is ticked and unticked on a slow network hasn't paid" with test_tabs {
  play(() => {
    (id, ann, bo) = party.for_bo()
    accept(bo, id, ["Satay"])
    party.finalize(ann, id)
    tab = ann.open_tab("/dinners/{id}")
    tab.set_network(:late_request(1.9s))
    tab.click("bo, $10.00")
    wait(700ms)
    tab.click("bo, $10.00")
    wait(30s)
    expect not ann.send(Server.dinners.one(id)).seats[0].has_paid
    expect not tab.is_checked("bo, $10.00")

    tab.click("Reopen the dinner")
    tab.click("Reopen")
    expect not ann.send(Server.dinners.one(id)).overview.is_final
  })
}
