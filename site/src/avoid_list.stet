// What a diner avoids, as her screen has it. A name is kept on her device from its first letter
// until the server has it, so that nothing can drop it without her being told.
import calls
import json { Json }
import page
import storage
import ../../share/avoids
import ../../share/ingredient_limits { Ingredient, fitting, limit_broken_by }
import ../../src/choices
import ./ingredient_field { IngredientField }

data Entry {
  name: Text,
  replaces: List<Text> = [],  // Saved names that go once this one is saved.
  typed_in: Text? = none,     // The id of the field, if she hasn't ended it.
}

Entry is Json

// Whether `names` has it, or differs from what sending it would give only in case.
fn Entry.is_in(self, names: [Text]) -> Bool {
  names.has(@name) or avoids.changed(names, [@name], @replaces) == names
}

// A name in her field. One that has been sent is saved, or on its way.
data Chip { name: Text, is_sent: Bool }

// The field ignores a name that it already has, so an unsaved one's label ends in a space. Entering
// it again then tries again, and isn't taken for removing the name that she was correcting.
fn Chip.label(self) -> Text {
  if @is_sent { @name } else { "{@name} " }
}

pub helper avoid_list(id: Text, saved: List<Text>, has_field: Bool) {
  live entries = storage.slot("avoids {id}", List<Entry>())
  var field_id = page.uuid()
  live sending = Server.choices.change_avoids.pending.filter(call => call.args.id == id)

  // This has the changes that are on their way, or she couldn't take one back.
  live avoided = {
    var names = copy saved
    for call in @sending {
      names = avoids.changed(names, call.args.added, call.args.removed)
    }

    names
  }

  // These have left the field, and aren't on their way. One comes back here if its call fails.
  live waiting = @entries.value.filter(it => it.typed_in != @field_id and not it.is_in(@avoided))
  pub live unsaved = Set.of(@waiting.map(entry => entry.name)).into_list()

  live chips = @avoided.map(name => Chip { name, is_sent: true })
    + @unsaved.map(name => Chip { name, is_sent: false })

  pub live labels = @chips.map(chip => chip.label())

  // When the field goes, whatever was in it is waiting.
  task renew_field {
    restart on has_field

    @field_id = page.uuid()
  }

  task forget_saved {
    run while @sending.is_empty()
    restart on saved, @entries.value

    done = @entries.value.filter(entry => entry.typed_in != @field_id and entry.is_in(saved))
    if not done.is_empty() {
      @entries.change(it => it.retain(entry => not done.has(entry)))
    }
  }

  // The field now has `names` in it, which she hasn't ended.
  pub fn set_typed(names: [Text]) {
    typed = @entries.value.filter(entry => entry.typed_in == @field_id).map(entry => entry.name)
    var kept = @entries.value.filter(entry => entry.typed_in != @field_id)

    // If she has entered a saved name again, she no longer means to replace it.
    if names.is_empty() { keep_from_replacing(edit kept, typed) }
    @entries.set(kept + names.map(name => Entry { name, typed_in: @field_id }))
  }

  // The field now has `entered` in place of `labels`.
  pub fn set_labels(entered: [Text]) {
    gone = @chips.filter(chip => not entered.has(chip.label())).map(chip => chip.name)
    change(entered.filter(name => not @labels.has(name)), gone)
  }

  // She has entered `added` in place of `gone`. Either may be empty.
  fn change(added: [Text], gone: [Text]) {
    saved_gone = gone.filter(name => @avoided.has(name))
    ended = @waiting.filter(entry => gone.has(entry.name) or added.has(entry.name))
    replaces = saved_gone + ended.flat_map(entry => entry.replaces)
    var kept = @entries.value.filter(it => not gone.has(it.name) and not added.has(it.name))
    keep_from_replacing(edit kept, gone)
    @entries.set(kept + added.map(name => Entry { name, replaces }))
    send(removing: if added.is_empty() { saved_gone } else { [] })
  }

  // Sends each waiting name that fits, along with the removal of what it replaces.
  pub fn send(removing: [Text] = []) {
    names = with_waiting(avoids.changed(@avoided, [], removing), @waiting)
    added = names.filter(name => not @avoided.has(name))
    removed = @avoided.filter(name => not names.has(name))
    if added.is_empty() and removed.is_empty() { return }
    Server.choices.change_avoids(id, fitting(added), fitting(removed))
  }

  // Says why a waiting name can't be saved, or gives none if it only has to be sent.
  pub fn problem_with(name: Str) -> Text? {
    limit_broken_by(name, avoids.changed(with_waiting(@avoided, @waiting), [name], []).size)
  }

  // This counts what's in the field too, which a tap on a button doesn't always end. A query waits
  // for the changes that are on their way.
  pub fn check_all_saved() {
    var names = @avoided
    if not @sending.is_empty() { names = (await Server.choices.mine(id))?.avoids else [] }
    entry = @entries.value.first_where(it => not it.is_in(names)) else return
    count = avoids.changed(names, [entry.name], entry.replaces).size
    reason = limit_broken_by(entry.name, count) else "“{entry.name}” hasn't been saved."
    fail calls.invalid("You aren't done until all that you avoid is saved. {reason}")
  }

  pub fn forget_unsaved() { @entries.set([]) }
}

// `known` has the menu's ingredients, to suggest.
pub view AvoidField(list: avoid_list, known: [Ingredient]) {
  <IngredientField
    label="Ingredients you avoid"
    chosen={list.labels}
    known={known}
    on.type={list.set_typed(value)}
    on.change={list.set_labels(value)}
  >
    <UnsavedAvoids list={list}/>
  </IngredientField>
}

// `final_host` is the host's name if the order is final, when it's too late to save anything.
pub view UnsavedAvoids(list: avoid_list, final_host: Text? = none) {
  if not list.unsaved.is_empty() {
    <div class="alert warning" role="alert">
      <div class="stack tight">
        <b>"Not all that you avoid is saved."</b>
        for name in list.unsaved {
          stopped = "“{name}” hasn't been saved. A reload or the network may have interrupted it."
          <p>{list.problem_with(name) else stopped}</p>
        }
        if final_host is some(host) {
          <p>"The order was made final without it, so check your food with {host}."</p>
          <div><button class="small" on.click={list.forget_unsaved()}>"Forget it"</button></div>
        } else if list.unsaved.any(name => list.problem_with(name) is none) {
          <div><button class="small" on.click={list.send()}>"Save it now"</button></div>
        }
      </div>
    </div>
  }
}

// Adds each of `waiting` that fits. A name goes only when all that replace it have been added.
fn with_waiting(names: [Text], waiting: [Entry]) -> List<Text> {
  var fitted: List<Text> = names, left: List<Entry> = waiting
  for entry in waiting {
    others = left.filter(other => other != entry)
    freed = entry.replaces.filter(name => not others.any(other => other.replaces.has(name)))
    next = avoids.changed(fitted, [entry.name], freed)
    if limit_broken_by(entry.name, next.size) is none { (fitted, left) = (next, others) }
  }

  fitted
}

fn keep_from_replacing(edit entries: List<Entry>, names: [Text]) {
  for edit entry in entries { entry.replaces.retain(name => not names.has(name)) }
}
