// Says that a dish in a final order has turned out to be a risk to someone who is served it.
import ../../src/dinners { DinnerView, Seat }
import ../../src/warnings { Warning }

pub view OrderWarnings(dinner: DinnerView) {
  if not dinner.warnings.is_empty() {
    <div class="alert warning unsafe" role="alert">
      <div class="stack tight">
        for i, warning in dinner.warnings key i {
          <Serving warning={warning} eater={dinner.seats[warning.seat]}/>
        }
        if dinner.overview.is_host {
          <p>"Reopen the dinner to change the order."</p>
        } else {
          <p>"Ask {dinner.overview.host}, who has this warning too, to reopen the dinner."</p>
        }
      </div>
    </div>
  }
}

view Serving(warning: Warning, eater: Seat) {
  (subject, avoids, pronoun) = if eater.is_me {
    ("You're", "you avoid", "you")
  } else {
    ("{eater.name} is", "avoids", "they")
  }

  served = "{subject} served {warning.dish}"

  if not warning.avoided.is_empty() {
    <b>"{served}, but {avoids} its {warning.avoided.join(" and ")}."</b>
  }
  if not warning.lookalikes.is_empty() {
    <b>"{served}. Check its {warning.lookalikes.join(" and ")} against what {pronoun} avoid."</b>
  }
}
