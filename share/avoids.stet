// How a change applies to a diner's list of what she avoids. The page shows it before it's saved.
import text_search

// An added name is dropped if the list has it in another case, but kept if it only has it in
// another encoding. What counts as new for her acceptances ignores both: see `new_names` in
// src/ingredients.stet.
pub fn changed(names: [Text], added: [Text], removed: [Text]) -> List<Text> {
  claim every name in names { removed.has(name) or result.has(name) }
  claim every name in result { names.has(name) or added.has(name) }
  claim every name in added {
    any saved in result { saved == name or text_search.equals_no_case(saved, name) }
  }

  var kept = names.filter(name => not removed.has(name))
  for name in added {
    if not kept.any(other => text_search.equals_no_case(other, name)) { kept.push(name) }
  }

  kept
}
