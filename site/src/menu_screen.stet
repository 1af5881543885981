// One restaurant's menu, where its owner enters the dishes.
import calls
import fields
import icons { Icon }
import router
import extra/data_table { column }
import widgets/dialog
import ../../share/money { Money }
import ../../src/restaurants { Menu, MenuEntry }
import ./layout { Shell }
import ./menu_forms { ContactEditor, DishEditor, NewDishForm }
import ./wording { dollars }

view MenuScreen(id: Text) at "/restaurants/{id}" in Shell {
  live restaurant = await Server.restaurants.one(id)
  var edited_id: Text? = none
  live edited = @restaurant.entries.first_where(entry => entry.id == @edited_id)

  <title>{@restaurant.contact.name}</title>
  <MenuHeader restaurant={@restaurant}/>
  <div class="with-side">
    <DishTable restaurant={@restaurant} on.pick={@edited_id = value}/>
    if @edited is some(entry) {
      <DishEditor restaurant={@restaurant} entry={entry} on.close={@edited_id = none}/>
    } else {
      <NewDishForm restaurant={@restaurant}/>
    }
  </div>
}

view MenuHeader(restaurant: Menu) {
  live decision = calls.deciding_on(restaurant)
  var is_editing = false

  action delete() {
    skip if running

    question = "Delete {restaurant.contact.name} and its menu?"
    if await dialog.confirm(question, accept: "Delete it", is_destructive: true) {
      await Server.restaurants.delete(@decision.seen)
      router.push("/restaurants")
    }
  }

  <header>
    <hgroup>
      <h1>{restaurant.contact.name}</h1>
      <p>
        {restaurant.entries.size.with_noun("dish", "dishes")}
        if not restaurant.contact.phone.is_blank() { " · {restaurant.contact.phone}" }
      </p>
    </hgroup>
    <button class="ghost" on.click={@is_editing = true}>"Edit details"</button>
    <button class="ghost" on.click={delete()}>"Delete"</button>
    if not restaurant.entries.is_empty() {
      <a class="button" href="/new-dinner?at={restaurant.id}">"Host a dinner"</a>
    }
  </header>
  if @is_editing {
    <ContactEditor restaurant={restaurant} on.close={@is_editing = false}/>
  }
}

data DishRow { id: Text, name: Text, ingredients: Text, portions: Int, price: Money }

DishRow is fields.Fields

fn DishRow.new(entry: MenuEntry) -> DishRow {
  dish = entry.details
  ingredients = dish.ingredients.join(", ")
  DishRow { id: entry.id, name: dish.name, ingredients, portions: dish.portions, price: dish.price }
}

view DishTable(restaurant: Menu, on.pick: Text) {
  live columns = [
    column("name", "Name", cell_class: "wrap", also_shows: ["ingredients"]),
    column("portions", "Portions"),
    column("price", "Price"),
    data_table.actions_column("Actions", width: 96),
  ]
  live rows = restaurant.entries.map(entry => DishRow(entry))
  live table = data_table.table(@rows, row => row.id, @columns)

  <div class="stack">
    <data_table.Search table={@table} label="Search the menu"/>
    <data_table.Table
      table={@table}
      label="Menu"
      empty="There are no dishes yet. Add the first one."
    >
      view cell(row, field) {
        match field {
          "name" => <div class="titled"><b>{row.name}</b><small>{row.ingredients}</small></div>
          "portions" => "{row.portions}"
          "price" => "{dollars(row.price)}"
          else => {
            if restaurant.entries.first_where(entry => entry.id == row.id) is some(entry) {
              <DishButtons restaurant_id={restaurant.id} entry={entry} on.pick={on.pick(row.id)}/>
            }
          }
        }
      }
    </data_table.Table>
    if @table.page_count > 1 { <data_table.Footer table={@table}/> }
  </div>
}

view DishButtons(restaurant_id: Text, entry: MenuEntry, on.pick) {
  live decision = calls.deciding_on(entry)
  live name = entry.details.name

  action remove() {
    skip if running

    if await dialog.confirm("Remove {@name}?", accept: "Remove it", is_destructive: true) {
      await Server.restaurants.remove_dish(restaurant_id, @decision.seen)
    }
  }

  <button class="ghost icon" aria-label="Edit {@name}" on.click={on.pick()}>
    <Icon name={icons.pencil}/>
  </button>
  <button class="ghost icon" aria-label="Remove {@name}" on.click={remove()}>
    <Icon name={icons.trash_2}/>
  </button>
}
