// The screen that opens a dinner, and the dialog that changes its terms.
import editing { Draft }
import locale
import router
import widgets/dialog { Dialog }
import ../../src/dinners { Overview }
import ../../src/hosting
import ../../src/restaurants { ListedRestaurant }
import ./layout { Field, SaveOrCancel, Shell }
import ./wording { portions }

// `at` is the id of the restaurant to offer first.
view NewDinnerScreen(at: Text = "") at "/new-dinner" in Shell {
  live mine = await Server.restaurants.list()
  live with_dishes = @mine.filter(restaurant => not restaurant.dish_names.is_empty())

  <title>"Host a dinner"</title>
  <div class="stack centered">
    <h1>"Host a dinner"</h1>
    if @with_dishes.is_empty() {
      <div class="empty">
        <p>"A dinner starts from a menu, and you haven't entered any dishes yet."</p>
        <div class="row">
          <a class="button primary" href="/restaurants">"Enter a menu"</a>
          <button on.click={_ = await Server.restaurants.add_sample()}>"Use a sample menu"</button>
        </div>
      </div>
    } else {
      <NewDinnerForm choices={@with_dishes.sorted_by(restaurant => restaurant.id != at)}/>
    }
  </div>
}

view NewDinnerForm(choices: [ListedRestaurant]) {
  var today = locale.local_date(Clock.now())

  <form
    class="card"
    on.submit={
      // allow(unchecked-edit): this adds a dinner, and only suggests today's date.
      id = await Server.hosting.open(form)
      router.push("/dinners/{id}")
    }
  >
    <Field label="Occasion" name="title" placeholder="Friday movie night" required/>
    <label>
      "Restaurant"
      <select name="restaurant_id">
        for restaurant in choices { <option value={restaurant.id}>{restaurant.name}</option> }
      </select>
    </label>
    <div class="pair">
      <Field label="Day" name="day" type="date" value={@today} required/>
      <Field label="Total budget ($)" name="budget" inputmode="decimal" required/>
      <Field label="Tax and tip (%)" name="tax_and_tip" inputmode="numeric" value="0" required/>
      <Field label="Delivery fee ($)" name="delivery" inputmode="decimal" value="0" required/>
    </div>
    <label>
      "Your appetite"
      <select name="appetite" value="2">
        <option value="">"I'm not eating"</option>
        <AppetiteOptions/>
      </select>
    </label>
    <footer><button class="primary">"Open the dinner"</button></footer>
  </form>
}

pub view AppetiteOptions() {
  for count in 1..=10 { <option value="{count}">{portions(count)}</option> }
}

pub view TermsEditor(overview: Overview, on.close) {
  var draft = Draft.of(overview.terms)

  <Dialog aria-label="Edit the dinner" on.close={on.close()}>
    <form
      edits={edit @draft}
      key={overview.id}
      on.submit={
        await Server.hosting.change_terms(overview.id, form)
        on.close()
      }
    >
      <h2>"Edit the dinner"</h2>
      <Field label="Occasion" value={edit @draft.title} required/>
      <div class="pair">
        <Field label="Day" type="date" value={edit @draft.day} required/>
        <Field label="Total budget ($)" inputmode="decimal" value={edit @draft.budget} required/>
        <Field
          label="Tax and tip (%)"
          inputmode="numeric"
          value={edit @draft.tax_and_tip}
          required
        />
        <Field label="Delivery fee ($)" inputmode="decimal" value={edit @draft.delivery} required/>
      </div>
      <SaveOrCancel on.cancel={on.close()}/>
    </form>
  </Dialog>
}
