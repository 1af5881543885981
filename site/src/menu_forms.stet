// The forms that add to a menu and change it.
import calls
import drafts
import editing { Draft }
import widgets/dialog { Dialog }
import ../../share/ingredient_limits { first_problem }
import ../../src/menu { DishDetails }
import ../../src/restaurants { Menu, MenuEntry }
import ./ingredient_field { IngredientField }
import ./layout { Field, SaveOrCancel }

pub view NewDishForm(restaurant: Menu) {
  var draft = Draft<DishDetails>.blank()

  <form
    class="card"
    edits={edit @draft}
    key={restaurant.id}
    on.submit={
      await Server.restaurants.add_dish(restaurant.id, form)
      form.reset()
      Window.focus("dish-name")
    }
  >
    <h2>"Add a dish"</h2>
    <DishFields dish={edit @draft} restaurant={restaurant}/>
    <drafts.Autosave name="new dish"/>
    <footer><button class="primary">"Add dish"</button></footer>
  </form>
}

pub view DishEditor(restaurant: Menu, entry: MenuEntry, on.close) {
  var draft = Draft.of(entry.details)

  <Dialog aria-label="Edit a dish" on.close={on.close()}>
    <form
      edits={edit @draft}
      key={entry.id}
      on.submit={
        await Server.restaurants.change_dish(restaurant.id, entry.id, form)
        on.close()
      }
    >
      <h2>"Edit a dish"</h2>
      <DishFields dish={edit @draft} restaurant={restaurant}/>
      <small class="muted">
        "Anyone who has accepted it at an open dinner will have to accept it again."
      </small>
      <SaveOrCancel on.cancel={on.close()}/>
    </form>
  </Dialog>
}

view DishFields(edit dish: Draft<DishDetails>, restaurant: Menu) {
  live ingredients = @dish.ingredients.map(part => Text(part.text()))

  // A name that doesn't fit stays in the draft, which stops the form.
  fn set_ingredients(names: [Text]) {
    @dish.ingredients.clear()
    for name in names { editing.enter(edit @dish.ingredients.add(), name) }
  }

  <Field label="Dish" id="dish-name" value={edit @dish.name} required autocomplete="off"/>
  <div class="pair">
    <Field label="Price ($)" inputmode="decimal" value={edit @dish.price} required/>
    <Field label="Portions in it" inputmode="numeric" value={edit @dish.portions} required/>
  </div>
  <IngredientField
    label="What's in it"
    chosen={@ingredients}
    known={restaurant.entries.flat_map(entry => entry.details.ingredients)}
    on.change={set_ingredients(value)}
  >
    if first_problem(@ingredients) is some(problem) {
      <p class="alert warning" role="alert">{problem}</p>
    }
  </IngredientField>
}

pub view ContactEditor(restaurant: Menu, on.close) {
  var draft = Draft.of(restaurant.contact)

  <Dialog aria-label="Edit the restaurant" on.close={on.close()}>
    <form
      edits={edit @draft}
      key={restaurant.id}
      on.submit={
        await Server.restaurants.change_contact(restaurant.id, form)
        on.close()
      }
    >
      <h2>"Edit the restaurant"</h2>
      <Field label="Restaurant's name" value={edit @draft.name} required/>
      <Field label="Phone (optional)" type="tel" value={edit @draft.phone}/>
      <SaveOrCancel on.cancel={on.close()}/>
    </form>
  </Dialog>
}
