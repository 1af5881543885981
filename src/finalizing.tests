import calls { Edit }
import tasks
import test_tabs { css }
import server/scenarios { becomes_true, kill, start, wait }
import ./account { joined }
import ./choices
import ./diner { Limit }
import ./dinners
import ./hosting
import ./main { play }
import ./menu { DishDetails }
import ./party { Party, accept, avoid, invite_code, open_dinner, revision, seated, terms_with }
import ./seats

with scenarios

test "the host finalizes, everyone's screen shows it, and the host reopens" with test_tabs {
  play(() => {
    Party { id, ann, bo, .. } = party.of_three()
    (host, friend) = (ann.open_tab("/dinners/{id}"), bo.open_tab("/dinners/{id}"))
    expect not friend.is_visible("Finalize the order")
    host.click("Finalize the order")
    expect host.is_visible("Finalize $36.45 for 3 people?")
    host.set_network(each(:ok, :lost_reply(1)))
    host.click("Finalize")
    wait(45s)
    expect friend.is_visible("Final") and friend.is_visible("2 × Satay")
    expect not friend.is_visible("Accept Rice") and not friend.is_visible("Leave the table")

    host.click("Reopen the dinner")
    host.click("Reopen")
    expect becomes_true(3s, () => friend.is_visible("Accept Rice"))
  })
}

test "a change that comes while the host is confirming stops them" with test_tabs {
  play(() => {
    Party { id, ann, cy, .. } = party.of_three()
    host = ann.open_tab("/dinners/{id}")
    host.click("Finalize the order")
    cy.send(Server.choices.set_appetite(id, 4))
    wait(3s)
    host.click("Finalize")
    expect host.has_text(css("body"), missed_change) and not host.is_visible("Final")

    wait(1s)
    host.click("Finalize the order")
    host.click("Finalize")
    expect host.is_visible("Final") and host.is_visible("$46.35 of $60.00")
  })
}

test "any change makes the host's screen stale, even one that leaves the order alone" {
  play(() => {
    Party { id, ann, cy, .. } = party.of_three()
    seen = revision(ann, id)
    match each(0..6) {
      0 => avoid(cy, id, ["pork"])
      1 => accept(ann, id, ["Curry"])
      2 => cy.send(Server.seats.leave(id))
      3 => { _ = seated(ann, id, "di") }
      4 => party.set_limit(cy, id, 100)
      else => {
        cy.send(Server.choices.set_appetite(id, 3))
        cy.send(Server.choices.set_appetite(id, 2))
      }
    }

    expect ann.send(Server.finalizing.finalize(id, seen)) fails e and e.message == missed_change
  })
}

test "when a change races with the host, exactly one of them gets through" {
  play(() => {
    Party { id, ann, cy, .. } = party.of_three()
    finalizing = Server.finalizing.finalize(id, revision(ann, id))
    simulate(only: [], () => {
      replies = tasks.map_index(2, i => {
        if i == 0 {
          ann.post_call(finalizing)
        } else {
          cy.post_call(Server.choices.set_appetite(id, 4))
        }
      })

      shown = ann.send(Server.dinners.one(id))
      is_final = shown.overview.is_final
      expect replies.map(reply => reply.status() == 200) == [is_final, not is_final]
      expect shown.order.total == if is_final { 36.45 } else { 46.35 }
    })
  })
}

test "an order can use the whole budget, but not a cent more" {
  play(() => {
    Party { id, ann, .. } = party.of_three(budget: 36.44)
    expect party.finalize(ann, id) fails e and e.message == "The order is $0.01 over the budget."
    _ = ann.send(Server.hosting.change_terms(id, Edit.of(terms_with(36.44), terms_with(36.45))))
    party.finalize(ann, id)
  })
}

// There's nothing cheaper on its menu, so those who accept it have to share it.
const pie = DishDetails { name: "Pie", price: 20, portions: 4 }

test "a share can use the whole limit, but not a cent more" {
  play(() => {
    Party { id, ann, bo, cy } = party.plain([pie], cy_wants: 2)
    for eater in [copy bo, copy cy] { accept(eater, id, ["Pie"]) }
    party.set_limit(bo, id, 9.99)
    expect party.finalize(ann, id) fails e and e.message == "bo is $0.01 over their limit."
    party.set_limit(bo, id, 10)
    party.finalize(ann, id)
  })
}

test "only the host hears who else is over a limit, or how many are" {
  play(() => {
    Party { id, ann, bo, cy } = party.plain([pie], cy_wants: 2)
    for eater in [copy bo, copy cy] { accept(eater, id, ["Pie"]) }
    di = seated(ann, id, "di", appetite: 4)
    accept(di, id, ["Pie"])
    party.set_limit(bo, id, 9)
    for reader in [copy cy, copy di] {
      expect reader.send(Server.dinners.one(id)).obstacles == ["Someone's share is over a limit."]
    }

    while_bo_is_over = di.send(Server.dinners.one(id))
    party.set_limit(cy, id, 7.50)
    expect di.send(Server.dinners.one(id)) == while_bo_is_over
    expect [ann, bo, cy, di].map(reader => reader.send(Server.dinners.one(id)).obstacles) == [
      ["bo is $1.00 over their limit.", "cy is $2.50 over their limit."],
      ["You're $1.00 over your limit. Accepting cheaper dishes may help."],
      ["You're $2.50 over your limit. Accepting cheaper dishes may help."],
      ["Someone's share is over a limit."],
    ]

    party.set_limit(bo, id, none)
    expect di.send(Server.dinners.one(id)) == while_bo_is_over
  })
}

test "when a new limit races with the host, no final order breaks it" {
  play(() => {
    Party { id, ann, bo, cy } = party.plain([pie], cy_wants: 2)
    for eater in [copy bo, copy cy] { accept(eater, id, ["Pie"]) }
    finalizing = Server.finalizing.finalize(id, revision(ann, id))
    limiting = Server.choices.set_limit(id, Edit<Limit?>.of(none, 9))
    simulate(only: [], () => {
      replies = tasks.map_index(2, i => if i == 0 {
        ann.post_call(finalizing)
      } else {
        bo.post_call(limiting)
      })

      is_final = ann.send(Server.dinners.one(id)).overview.is_final
      expect replies.map(reply => reply.status() == 200) == [is_final, not is_final]
      expect (party.limit_of(bo, id) is none) == is_final
    })
  })
}

test "an order isn't final while someone would go hungry, or if nobody is eating" with test_tabs {
  play(() => {
    Party { id, ann, .. } = party.of_three()
    _ = seated(ann, id, "di")
    (host, reason) = (ann.open_tab("/dinners/{id}"), "di still needs to accept a dish.")
    expect host.texts(css(".obstacles p")) == [reason] and host.is_disabled("Finalize the order")
    expect party.finalize(ann, id) fails e and e.message == reason
    expect party.finalize(ann, open_dinner(ann, appetite: none)) fails e
      and e.message == "Nobody is at the table yet."
  })
}

test "only the host finalizes or reopens, and a final order holds through a restart" {
  play(() => {
    Party { id, ann, bo, .. } = party.of_three()
    expect bo.send(Server.finalizing.finalize(id, revision(ann, id))) fails e
      and e.kind is :forbidden
    proposed = bo.send(Server.dinners.one(id))
    party.finalize(ann, id)
    kill()
    start([])

    expect bo.send(Server.finalizing.reopen(id, revision(ann, id))) fails e and e.kind is :forbidden
    late_replies = [
      bo.post_call(Server.choices.set_appetite(id, 9)),
      bo.post_call(Server.choices.change_avoids(id, ["egg"], [])),
      bo.post_call(Server.seats.leave(id)),
      ann.post_call(Server.seats.remove(id, proposed.seats[1].id)),
      ann.post_call(Server.hosting.change_terms(id, Edit.of(terms_with(60), terms_with(5)))),
      ann.post_call(Server.hosting.cancel(id)),
      ann.post_call(Server.hosting.set_left_out(id, proposed.order.dishes[0].id, true)),
      joined("di").post_call(Server.seats.sit_down(invite_code(ann, id), 2)),
    ]
    expect late_replies.all(reply => reply.contains("The order is already final"))
    expect bo.send(Server.dinners.one(id)).order == proposed.order
  })
}

test "finalizing can be sent again after a crash or a failed disk" {
  play(() => {
    Party { id, ann, bo, .. } = party.of_three()
    finalizing = Server.finalizing.finalize(id, revision(ann, id))
    same_call = ann.with_header("idempotency-key", "finalize")
    _ = simulate(() => same_call.post_call(finalizing))
    same_call.send(finalizing)
    shown = bo.send(Server.dinners.one(id))
    expect shown.overview.is_final and shown.order.total == 36.45
  })
}
