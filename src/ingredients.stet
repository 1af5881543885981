// Compares what a diner avoids with what a dish lists. Different people type the two, so "peanuts"
// has to find "Peanut sauce", though "egg" mustn't find "eggplant".
import text_search
import ./menu { Ingredient }

// Returns those of `listed` that have something from `avoided` in their names.
pub fn clashes(listed: [Ingredient], avoided: [Ingredient]) -> List<Ingredient> {
  phrases = avoided.map(name => phrase(name))
  listed.filter(name => {
    whole = phrase(name)
    phrases.any(part => whole.contains(part))
  })
}

// Gives the stems of a name's words, with a space on both sides of each.
fn phrase(name: Str) -> List<u8> {
  spaced = text_search.fold(name).bytes.map(byte => if is_in_word(byte) { byte } else { ' ' })
  var stems: List<u8> = [' ']
  for word in spaced.words() {
    stems.extend(stem(word))
    stems.push(' ')
  }

  // A name that's all punctuation would otherwise be found in everything.
  if stems.size == 1 { concat([name]) } else { stems }
}

fn is_in_word(byte: u8) -> Bool { byte is 'a'..='z' | '0'..='9' | 128..=255 }

// Makes a regular English plural the same as its singular, as with tomatoes and anchovies.
fn stem(word: [u8]) -> List<u8> {
  without_s = word.strip_suffix("s") else word
  without_e = without_s.strip_suffix("e") else without_s
  if without_e.strip_suffix("y") is some(start) { concat([start, "i"]) } else { without_e }
}
