// When a listed ingredient names an avoided one, in NOTES.md's own terms. This judges
// ingredients.stet, so neither may use the other's code, however alike they look.
import text_search
import unicode
import ../share/ingredient_limits { Ingredient }
import ./menu

pub fn names(listed: Str, avoided: Str) -> Bool { is_among(readings(listed), readings(avoided)) }

pub fn names_any(listed: [Ingredient], avoided: [Ingredient]) -> Bool {
  claim result == any name in listed {
    any other in avoided { names(name, other) }
  }

  others = avoided.map(other => readings(other))
  listed.any(name => {
    wholes = readings(name)
    others.any(parts => is_among(wholes, parts))
  })
}

pub fn is_among(wholes: [List<Text>], parts: [List<Text>]) -> Bool {
  wholes.any(whole => { parts.any(part => has_run(whole, part)) })
}

// Whether all of `part` is somewhere in `whole`, word after word.
pub fn has_run(whole: [Text], part: [Text]) -> Bool {
  part.size > 0 and any start in 0..whole.size - part.size + 1 { is_at(whole, start, part) }
}

pub fn is_at(whole: [Text], start: Int, part: [Text]) -> Bool {
  every at in 0..part.size {
    whole.get(start + at) is some(word) and word_names(word, part[at])
  }
}

// Where no spaces are written, one word may begin or end anywhere.
pub fn word_names(word: Str, avoided: Str) -> Bool {
  is_same_word(word, avoided) or (word.contains(avoided) and is_unspaced(word))
}

pub fn is_unspaced(word: Str) -> Bool {
  for character in word.chars {
    if has_no_spaces(character) { return true }
  }

  false
}

fn has_no_spaces(character: Char) -> Bool {
  match unicode.script(character) {
    :han | :hiragana | :katakana | :thai | :lao | :khmer | :myanmar => true
    else => false
  }
}

// A sign such as Ⓥ or ™ counts both as the letters that it stands for, and as the end of a word.
pub fn readings(name: Str) -> List<List<Text>> { [words(name), words(without_signs(name))] }

pub fn words(name: Str) -> List<Text> {
  split(text_search.fold(unicode.nfkc(name.replace("\u{fe0f}", ""))))
}

pub fn without_signs(name: Str) -> Text {
  var kept = "", is_sign = false
  for character in name.chars {
    is_letter = unicode.is_word_char(character) and not unicode.is_default_ignorable(character)
    is_mark = unicode.mark_category(character) is not none
    is_sign = (is_sign and is_mark) or not (is_letter or has_no_spaces(character))
    kept.push_char(if is_sign { ' ' } else { character })
  }

  kept
}

pub fn split(folded: Str) -> List<Text> {
  var found = List<Text>(), word = ""
  for character in folded.chars {
    invariant found.size + word.size + _rest.size <= folded.size

    if unicode.is_word_char(character) and not unicode.is_default_ignorable(character) {
      word.push_char(character)
    } else if not word.is_empty() {
      found.push(word)
      word = ""
    }
  }

  if not word.is_empty() { found.push(word) }
  found
}

pub fn is_same_word(one: [u8], other: [u8]) -> Bool {
  one == other or is_plural(one, of: other) or is_plural(other, of: one)
}

fn is_plural(word: [u8], of: [u8]) -> Bool {
  if of.ends_with("s") { return swaps(of, "", word, "es") }
  swaps(of, "", word, "s")
    or (not of.ends_with("e") and swaps(of, "", word, "es"))
    or swaps(of, "y", word, "ies")
    or swaps(of, "f", word, "ves")
    or swaps(of, "fe", word, "ves")
}

// Whether the two words have these endings, and are the same before them.
fn swaps(one: [u8], ending: [u8], other: [u8], other_ending: [u8]) -> Bool {
  one.strip_suffix(ending) is some(start) and other.strip_suffix(other_ending) == start
}
