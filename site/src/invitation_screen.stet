// Where an invitation link leads.
import router
import ../../src/seats
import ./dinner_forms { AppetiteOptions }
import ./layout { Shell }
import ./wording

view InvitationScreen(code: Text) at "/join/{code}" in Shell {
  live invitation = await Server.seats.invitation(code)
  live overview = @invitation.overview

  <title>{@overview.terms.title}</title>
  <div class="card stack centered">
    <p class="primary">"{@overview.host} has invited you to"</p>
    <hgroup>
      <h1>{@overview.terms.title}</h1>
      <p>{wording.summary(@overview)}</p>
    </hgroup>
    <p>"{@overview.head_count.with_noun("person is", "people are")} eating so far."</p>
    if @invitation.is_seated {
      <a class="button primary" href="/dinners/{@overview.id}">"Go to your seat"</a>
    } else if @overview.is_final {
      <p class="alert warning">"The order is already final. Ask {@overview.host} to reopen it."</p>
    } else {
      <form
        on.submit={
          id = await Server.seats.sit_down(code, form)
          router.replace("/dinners/{id}")
        }
      >
        <label>
          "How hungry are you?"
          <select name="appetite" value="2"><AppetiteOptions/></select>
        </label>
        <button class="primary">"Take a seat"</button>
      </form>
    }
  </div>
}
