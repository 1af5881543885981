// One dinner, as its host and its diners see it.
import widgets/tabs
import ../../src/choices
import ../../src/dinners { Overview }
import ./bill_card { BillCard }
import ./dinner_forms { TermsEditor }
import ./guest_list { GuestList }
import ./home_screen { StageBadge }
import ./layout { Shell }
import ./order_pane { OrderPane }
import ./plate { MyPlate }
import ./wording

table Pane | label: Str {
  plate    | "Your plate"
  order    | "The order"
}

view DinnerScreen(id: Text, edit pane: Pane = :plate) at "/dinners/{id}" in Shell {
  live dinner = await Server.dinners.one(id)
  live my_plate = await Server.choices.mine(id)

  <title>{@dinner.overview.terms.title}</title>
  <DinnerHeader overview={@dinner.overview}/>
  <div class="with-side">
    <div class="stack">
      if @my_plate is some(mine) and not @dinner.overview.is_final {
        <tabs.Tabs
          id="panes"
          aria-label="Dinner"
          items={Pane.all}
          selected={@pane}
          on.select={@pane = value}
        >
          view label(item) { {item.label} }
        </tabs.Tabs>
        <tabs.Panel id="panes" class="stack">
          match @pane {
            :plate => <MyPlate id={id} plate={mine}/>
            :order => <OrderPane dinner={@dinner}/>
          }
        </tabs.Panel>
      } else {
        <OrderPane dinner={@dinner}/>
      }
    </div>
    <aside class="stack">
      <BillCard dinner={@dinner}/>
      <GuestList dinner={@dinner}/>
    </aside>
  </div>
}

view DinnerHeader(overview: Overview) {
  var is_editing = false

  <header>
    <hgroup>
      <h1>{overview.terms.title}</h1>
      <p class="row"><StageBadge overview={overview}/><span>{wording.summary(overview)}</span></p>
    </hgroup>
    if overview.is_host {
      <button class="ghost" on.click={@is_editing = true}>"Edit dinner"</button>
    }
  </header>
  if @is_editing {
    <TermsEditor overview={overview} on.close={@is_editing = false}/>
  }
}
