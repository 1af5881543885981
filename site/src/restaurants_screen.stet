// The restaurants that someone has entered.
import router
import ../../src/restaurants
import ./layout { Field, Shell }

view RestaurantsScreen() at "/restaurants" in Shell {
  live mine = await Server.restaurants.list()

  <title>"Your restaurants"</title>
  <header>
    <hgroup>
      <h1>"Your restaurants"</h1>
      <p>"Enter a menu once, and use it for any dinner that you host."</p>
    </hgroup>
  </header>
  <div class="with-side">
    if @mine.is_empty() {
      <p class="empty">"You haven't entered a restaurant yet."</p>
    } else {
      <div class="tiles">
        for restaurant in @mine {
          <a class="card stack" href="/restaurants/{restaurant.id}" aria-label={restaurant.name}>
            <h2>{restaurant.name}</h2>
            <p>{restaurant.dish_names.size.with_noun("dish", "dishes")}</p>
            <small class="muted one-line">{restaurant.dish_names.join(", ")}</small>
          </a>
        }
      </div>
    }
    <NewRestaurantForm/>
  </div>
}

view NewRestaurantForm() {
  <form
    class="card"
    on.submit={
      id = await Server.restaurants.add(form)
      router.push("/restaurants/{id}")
    }
  >
    <h2>"Add a restaurant"</h2>
    <Field label="Restaurant's name" name="name" required autocomplete="off"/>
    <Field label="Phone (optional)" name="phone" type="tel" autocomplete="off"/>
    <footer>
      <button class="primary">"Add restaurant"</button>
      <button type="button" on.click={_ = await Server.restaurants.add_sample()}>
        "Add a sample menu"
      </button>
    </footer>
  </form>
}
