// Where a diner says how much she'll eat and pay, what she avoids, and which dishes she accepts.
import calls
import editing { Draft }
import icons { Icon }
import locale
import widgets/toasts
import ../../src/choices { Choice, LastTime, Plate }
import ../../src/diner { Limit }
import ./avoid_list { AvoidField, avoid_list }
import ./dinner_forms { AppetiteOptions }
import ./layout { Field }
import ./wording { dollars, portions }

pub view MyPlate(id: Text, plate: Plate, avoids: avoid_list, on.finish) {
  live offered = plate.choices.filter(choice => choice.avoided.is_empty())
  live ruled_out = plate.choices.filter(choice => not choice.avoided.is_empty())

  if plate.last_time is some(last) { <SameAsLastTime id={id} last={last}/> }
  <Needs id={id} plate={plate} avoids={avoids}/>
  <LimitForm id={id} limit={plate.limit}/>
  <hgroup>
    <h2>"Which would you eat?"</h2>
    <p>"You'll only be served what you accept. The more you accept, the easier it is to share."</p>
  </hgroup>
  if @offered.is_empty() {
    <p class="empty">"Nothing on this menu suits you. Let the host know."</p>
  }
  <div class="dishes">
    for choice in @offered key choice.dish.id { <DishCard id={id} choice={choice}/> }
  </div>
  <div class="row">
    <button
      on.click={
        await avoids.check_all_saved()
        await Server.choices.finish(id)
        await on.finish()
      }
    >
      "I'm done choosing"
    </button>
    <small class="muted">
      "Your answers are saved as you go. This tells the host not to wait."
    </small>
  </div>
  if not @ruled_out.is_empty() {
    <div class="ruled-out stack tight">
      <h3>"Ruled out for you"</h3>
      <small class="muted">
        "This goes by name alone, so read the other dishes' ingredients too."
      </small>
      for choice in @ruled_out key choice.dish.id {
        <p class="muted"><b>{choice.dish.name}</b>" has {choice.avoided.join(", ")}"</p>
      }
    </div>
  }
}

view SameAsLastTime(id: Text, last: LastTime) {
  <div class="row">
    <button
      aria-describedby="last-time"
      on.click={
        count = await Server.choices.repeat_last_time(id, last.id)
        toasts.show("{count.with_noun("answer", "answers")} came over.", kind: :success)
      }
    >
      <Icon name={icons.history}/>"Same as last time"
    </button>
    <p id="last-time" class="muted">"{last.title} · {locale.date(last.day)}"</p>
  </div>
}

view Needs(id: Text, plate: Plate, avoids: avoid_list) {
  live appetite = Server.choices.set_appetite.pending_for(id)?.appetite else plate.appetite

  <div class="needs">
    <label>
      "Your appetite"
      <select value={@appetite} on.change={Server.choices.set_appetite(id, value)}>
        <AppetiteOptions/>
      </select>
    </label>
    <div class="stack tight">
      <AvoidField list={avoids} known={plate.choices.flat_map(choice => choice.dish.ingredients)}/>
      <small class="muted">"Only you and the host can see these."</small>
    </div>
  </div>
  if not plate.unlisted.is_empty() {
    <p class="alert warning">
      "No dish lists {plate.unlisted.join(" or ")} by that name, so check the ingredients yourself."
    </p>
  }
}

// Leaving the field saves it too, since all else on her plate is saved as she goes.
view LimitForm(id: Text, limit: Limit?) {
  var draft = Draft.of(limit)

  // allow(form-timing): it has just one field, and its Edit can't write over a later save.
  <form
    class="needs limit"
    edits={edit @draft}
    key={id}
    on.change={form.submit()}
    on.submit={await Server.choices.set_limit(id, form)}
  >
    <Field
      label="Most you'll pay ($)"
      inputmode="decimal"
      placeholder="No limit"
      value={edit @draft}
    />
    <small class="muted" role="status">
      if limit is some(most) {
        "You won't pay more than {dollars(most)}, with tax, tip and delivery. Clear this to have no limit. "
      } else {
        "You have no limit. One would cover tax, tip and delivery too. "
      }
      "Only you and the host can see it."
    </small>
  </form>
}

view DishCard(id: Text, choice: Choice) {
  live dish = choice.dish
  live decision = calls.deciding_on(@dish)

  // A button that awaited its save would drop presses, so this shows the last that's on its way.
  live answer = Server.choices.answer.pending
      .last_where(call => call.args.id == id and call.args.seen.value.id == @dish.id)
      .map(call => some(call.args.given))
    else choice.answer

  <div class="card dish" class.accepted={@answer == :accepted} class.refused={@answer == :refused}>
    <h3>{@dish.name}</h3>
    <p class="price">"{dollars(@dish.price)} for {portions(@dish.portions)}"</p>
    <small class="muted">
      if @dish.ingredients.is_empty() {
        "No ingredients are listed."
      } else {
        {@dish.ingredients.join(", ")}
      }
    </small>
    if not choice.lookalikes.is_empty() {
      <p class="alert warning">"Check {choice.lookalikes.join(" and ")} against what you avoid."</p>
    }
    <div class="answers">
      <button
        aria-label="Accept {@dish.name}"
        aria-pressed={@answer == :accepted}
        on.click={Server.choices.answer(id, @decision.seen, :accepted, choice.lookalikes)}
      >
        <Icon name={icons.check}/>"Accept"
      </button>
      <button
        aria-label="Refuse {@dish.name}"
        aria-pressed={@answer == :refused}
        on.click={Server.choices.answer(id, @decision.seen, :refused)}
      >
        <Icon name={icons.x}/>"Refuse"
      </button>
    </div>
  </div>
}
