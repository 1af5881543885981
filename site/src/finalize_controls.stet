// What the order is waiting for, and the host's buttons to finalize it or reopen it.
import calls { Seen }
import widgets/dialog
import ../../src/dinners { DinnerView }
import ../../src/finalizing
import ./wording { dollars }

pub view FinalizeControls(dinner: DinnerView) {
  if not dinner.obstacles.is_empty() {
    <div class="alert warning obstacles">
      <div>
        for i, reason in dinner.obstacles key i { <p>{reason}</p> }
      </div>
    </div>
  }
  if dinner.for_host is some(details) {
    if dinner.overview.is_final {
      <ReopenButton id={dinner.overview.id} revision={details.revision}/>
    } else {
      <FinalizeButton dinner={dinner} revision={details.revision}/>
    }
  } else if not dinner.overview.is_final {
    <small class="muted">"This can change until {dinner.overview.host} finalizes it."</small>
  }
}

view FinalizeButton(dinner: DinnerView, revision: Int) {
  // The order keeps changing as the host watches, even behind the question. So this is given the
  // revision from before that's asked, and the server refuses it if there's been one since.
  action finalize(seen: Seen<Int>) {
    skip if running

    people = dinner.seats.size.with_noun("person", "people")
    question = "Finalize {dollars(dinner.order.total)} for {people}?"
    choosing =
      dinner.seats.filter(seat => not seat.is_done and not seat.is_me).map(seat => seat.name)
    warning = if choosing.is_empty() { "" } else { "Still choosing: {choosing.join(", ")}. " }
    if await dialog.confirm(
      question,
      "{warning}Nobody can change their choices after this.",
      accept: "Finalize",
    ) {
      await Server.finalizing.finalize(dinner.overview.id, seen)
    }
  }

  // allow(unchecked-edit): the question that follows states what this revision comes to.
  <button
    class="primary"
    disabled={not dinner.obstacles.is_empty()}
    on.click={finalize(Seen.of(revision))}
  >
    "Finalize the order"
  </button>
}

view ReopenButton(id: Text, revision: Int) {
  live decision = calls.deciding_on(revision)

  action reopen() {
    skip if running

    detail = "People can then change their choices, so the order and the shares may change too."
    if await dialog.confirm("Reopen the dinner?", detail, accept: "Reopen") {
      await Server.finalizing.reopen(id, @decision.seen)
    }
  }

  <button on.click={reopen()}>"Reopen the dinner"</button>
}
