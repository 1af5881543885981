// One dinner, as its host and its diners see it.
import router
import widgets/dialog
import widgets/tabs
import ../../src/choices
import ../../src/dinners { DinnerView }
import ../../src/hosting
import ./avoid_list { UnsavedAvoids, avoid_list }
import ./bill_card { BillCard }
import ./dinner_forms { TermsEditor }
import ./guest_list { FirstInvitation, GuestList }
import ./home_screen { StageBadge }
import ./layout { Shell }
import ./order_pane { OrderPane }
import ./order_warnings { OrderWarnings }
import ./plate { MyPlate }
import ./settling { Settling }
import ./wording

table Pane | label: Str {
  plate    | "Your plate"
  order    | "The order"
}

view DinnerScreen(id: Text, edit pane: Pane = :plate) at "/dinners/{id}" in Shell {
  live dinner = await Server.dinners.one(id)
  live my_plate = await Server.choices.mine(id)
  live is_on_plate = @pane == :plate and not @dinner.overview.is_final
  live avoids = avoid_list(id, @my_plate?.avoids else [], has_field: @is_on_plate)

  <title>{@dinner.overview.terms.title}</title>
  <DinnerHeader dinner={@dinner}/>
  <OrderWarnings dinner={@dinner}/>
  <div class="with-side">
    <div class="stack">
      <FirstInvitation dinner={@dinner}/>
      if @my_plate is some(mine) and not @dinner.overview.is_final {
        <tabs.Tabs
          id="panes"
          aria-label="Dinner"
          items={Pane.all}
          selected={@pane}
          on.select={@pane = value}
        >
          view label(item) { {item.label} }
        </tabs.Tabs>
        <tabs.Panel id="panes" class="stack">
          match @pane {
            :plate => <MyPlate id={id} plate={mine} avoids={@avoids} on.finish={@pane = :order}/>
            :order => {
              <UnsavedAvoids list={@avoids}/>
              <OrderPane dinner={@dinner}/>
            }
          }
        </tabs.Panel>
      } else {
        if @dinner.overview.is_final {
          if @my_plate is not none {
            <UnsavedAvoids list={@avoids} final_host={@dinner.overview.host}/>
          }
          <Settling dinner={@dinner}/>
        }
        <OrderPane dinner={@dinner}/>
      }
    </div>
    <aside class="stack">
      <BillCard dinner={@dinner}/>
      <GuestList dinner={@dinner}/>
    </aside>
  </div>
}

view DinnerHeader(dinner: DinnerView) {
  var is_editing = false
  live overview = dinner.overview

  action cancel() {
    skip if running

    detail = "It will be deleted for everyone, along with their choices."
    if await dialog.confirm(
      "Cancel this dinner?",
      detail,
      accept: "Cancel it",
      decline: "Keep it",
      is_destructive: true,
    ) {
      await Server.hosting.cancel(@overview.id)
      router.push("/")
    }
  }

  <header>
    <hgroup>
      <h1>{@overview.terms.title}</h1>
      <p class="row"><StageBadge overview={@overview}/><span>{wording.summary(@overview)}</span></p>
    </hgroup>
    if dinner.for_host is some(details) and not @overview.is_final {
      <button class="ghost" on.click={@is_editing = true}>"Edit dinner"</button>
      if details.restaurant_id is some(restaurant_id) {
        <a class="button ghost" href="/restaurants/{restaurant_id}">"Edit menu"</a>
      }
      <button class="ghost" on.click={cancel()}>"Cancel dinner"</button>
    }
  </header>
  if @is_editing {
    <TermsEditor overview={@overview} on.close={@is_editing = false}/>
  }
}
