// One dinner, as its host and its diners see it.
import ../../src/choices
import ../../src/dinners { Overview }
import ./dinner_forms { TermsEditor }
import ./guest_list { GuestList }
import ./layout { Shell }
import ./plate { MyPlate }
import ./wording

view DinnerScreen(id: Text) at "/dinners/{id}" in Shell {
  live dinner = await Server.dinners.one(id)
  live my_plate = await Server.choices.mine(id)

  <title>{@dinner.overview.terms.title}</title>
  <DinnerHeader overview={@dinner.overview}/>
  <div class="with-side">
    <div class="stack">
      if @my_plate is some(mine) { <MyPlate id={id} plate={mine}/> }
    </div>
    <GuestList dinner={@dinner}/>
  </div>
}

view DinnerHeader(overview: Overview) {
  var is_editing = false

  <header>
    <hgroup>
      <h1>{overview.terms.title}</h1>
      <p>{wording.summary(overview)}</p>
    </hgroup>
    if overview.is_host {
      <button class="ghost" on.click={@is_editing = true}>"Edit dinner"</button>
    }
  </header>
  if @is_editing {
    <TermsEditor overview={overview} on.close={@is_editing = false}/>
  }
}
