import tasks
import test_tabs
import server/scenarios { becomes_true }
import ./choices
import ./dinners
import ./finalizing
import ./main { play }
import ./party { Party, reopen, revision }

with scenarios

test "the host copies the order, and ticks off those who pay" with test_tabs {
  play(() => {
    Party { id, ann, bo, .. } = party.of_three()
    party.finalize(ann, id)
    (host, friend) = (ann.open_tab("/dinners/{id}"), bo.open_tab("/dinners/{id}"))
    host.click("Copy the order")
    expect host.copied() == "1 × Rice\n2 × Satay"
    expect host.is_visible("$28.78 is still to come.")
    expect friend.is_visible("The order is final. You owe ann $14.25.")

    host.click("bo, $14.25")
    expect host.is_visible("$14.53 is still to come.")
    expect becomes_true(3s, () => friend.is_visible("You've paid ann $14.25. Enjoy!"))
    host.click("cy, $14.53")
    expect host.is_visible("You're all square.")
  })
}

test "only the host records a payment, of a final share, and that keeps the dinner closed" {
  play(() => {
    Party { id, ann, cy, .. } = party.of_three()
    cy_id = ann.send(Server.dinners.one(id)).seats[2].id
    share = Seen.of(Money.units(1453))
    paying = Server.payments.set_paid(id, cy_id, share, true)
    expect ann.send(paying) fails e and e.message == "The order isn't final."
    party.finalize(ann, id)
    expect cy.send(paying) fails e and e.kind is :forbidden

    ann.send(paying)
    expect reopen(ann, id) fails e and e.message.contains("Someone has already paid")
    ann.send(Server.payments.set_paid(id, cy_id, share, false))
    reopen(ann, id)

    cy.send(Server.choices.set_appetite(id, 4))
    party.finalize(ann, id)
    expect ann.send(paying) fails e and e.message == "Their share has changed since you saw it."
  })
}

test "when a payment races with a reopening, exactly one of them gets through" {
  play(() => {
    Party { id, ann, .. } = party.of_three()
    party.finalize(ann, id)
    cy = ann.send(Server.dinners.one(id)).seats[2]
    paying = Server.payments.set_paid(id, cy.id, Seen.of(cy.share), true)
    reopening = Server.finalizing.reopen(id, revision(ann, id))
    simulate(only: [], () => {
      replies = tasks.map_index(2, i => {
        if i == 0 { ann.post_call(paying) } else { ann.post_call(reopening) }
      })

      shown = ann.send(Server.dinners.one(id))
      is_final = shown.overview.is_final
      expect replies.map(reply => reply.status() == 200) == [is_final, not is_final]
      expect shown.seats[2].has_paid == is_final
    })
  })
}
