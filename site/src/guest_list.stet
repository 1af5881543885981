// Who is at the table, and the link that brings more.
import icons { Icon }
import router
import widgets/dialog
import ../../src/dinners { DinnerView, Overview, Seat }
import ../../src/seats
import ./invite_link { InviteLink }
import ./layout { DinerAvatar }
import ./wording { dollars, name_of, portions }

fn has_guests(dinner: DinnerView) -> Bool { dinner.seats.any(seat => not seat.is_me) }

// Until someone comes, the link is the first thing on the host's screen.
pub view FirstInvitation(dinner: DinnerView) {
  if dinner.for_host is some(details) and not dinner.overview.is_final and not has_guests(dinner) {
    <div class="card stack first-invitation">
      <h2>"Invite your friends"</h2>
      <InviteLink id={dinner.overview.id} code={details.invite_code}/>
    </div>
  }
}

pub view GuestList(dinner: DinnerView) {
  live is_seated = dinner.seats.any(seat => seat.is_me)

  <div class="card stack">
    <h2>"At the table"</h2>
    if dinner.seats.is_empty() { <p class="muted">"Nobody has sat down yet."</p> }
    <ul class="guests">
      for seat in dinner.seats { <Guest overview={dinner.overview} seat={seat}/> }
    </ul>
    if dinner.for_host is some(details) and not dinner.overview.is_final {
      if not @is_seated {
        <a href="/join/{details.invite_code}">"Take a seat yourself"</a>
      }
      if has_guests(dinner) {
        <InviteLink id={dinner.overview.id} code={details.invite_code}/>
      }
    }
  </div>
}

view Guest(overview: Overview, seat: Seat) {
  action leave() {
    skip if running

    if await dialog.confirm(
      "Leave the table?",
      "Your choices will be forgotten.",
      accept: "Leave",
    ) {
      await Server.seats.leave(overview.id)
      if not overview.is_host { router.push("/") }
    }
  }

  action remove() {
    skip if running

    detail = "They can come back by the link, unless you replace it."
    if await dialog.confirm("Remove {seat.name}?", detail, accept: "Remove", is_destructive: true) {
      await Server.seats.remove(overview.id, seat.id)
    }
  }

  <li>
    <DinerAvatar name={seat.name}/>
    <div class="titled">
      <b>{name_of(seat)}</b>
      <div class="fullness">
        for portion in 0..seat.appetite {
          <span class="pip" class.filled={portion < seat.served}></span>
        }
        <small class="served">"{seat.served} of {portions(seat.appetite)}"</small>
        if seat.is_done and not overview.is_final { <span class="badge success">"Done"</span> }
      </div>
      if not seat.avoids.is_empty() { <small>"Avoids {seat.avoids.join(", ")}"</small> }
      if seat.limit is some(most) { <small class="limit">"Pays up to {dollars(most)}"</small> }
    </div>
    if seat.is_me and not overview.is_final {
      <button class="ghost icon small" aria-label="Leave the table" on.click={leave()}>
        <Icon name={icons.log_out}/>
      </button>
    } else if overview.may_arrange {
      <button class="ghost icon small" aria-label="Remove {seat.name}" on.click={remove()}>
        <Icon name={icons.x}/>
      </button>
    }
  </li>
}
