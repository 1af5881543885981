// Compares what a diner avoids with what a dish lists. Different people type the two, so "peanuts"
// has to find "Peanut sauce", though "egg" mustn't find "eggplant".
import text_search
import unicode
import ./menu { Ingredient }
import ./naming

// Returns those of `listed` that have something from `avoided` in their names.
pub fn clashes(listed: [Ingredient], avoided: [Ingredient]) -> List<Ingredient> {
  claim every name in listed {
    every other in avoided {
      if naming.names(name, other) { result.has(name) }
    }
  }

  claim result.is_empty() != any_clash(phrases(listed), phrases(avoided))

  parts = phrases(avoided)
  phrases(listed).filter(whole => parts.any(part => whole.has(part))).map(whole => whole.name)
}

pub fn any_clash(listed: [Phrase], avoided: [Phrase]) -> Bool {
  claim every whole in listed {
    every part in avoided {
      if naming.names(whole.name, part.name) { result }
    }
  }

  listed.any(whole => avoided.any(part => whole.has(part)))
}

// A name that's ready to be compared.
pub type Phrase { pub readonly name: Ingredient, stems: List<List<u8>> }
  claim if naming.words(@name) returns words { are_stems(@stems, words) }

pub fn phrases(names: [Ingredient]) -> List<Phrase> {
  claim are_phrases(result, of: names)

  names.map(name => Phrase(name))
}

pub spec fn are_phrases(ready: [Phrase], of: [Ingredient]) -> Bool {
  ready.size == of.size and every at, name in of { ready[at].name == name }
}

fn Phrase.new(name: Ingredient) -> Phrase {
  Phrase { name, stems: split(text_search.fold(name)).map(word => stem(word)) }
}

pub fn Phrase.has(self, part: Phrase) -> Bool {
  claim if naming.names(@name, part.name) { result }

  // A name that has no words, such as an emoji, is looked for as it was typed.
  if part.stems.is_empty() { return @name.contains(part.name.trim()) }

  proof runs_share_stems(naming.words(@name), naming.words(part.name), @stems, part.stems)
  has_run(@stems, part.stems)
}

fn has_run(whole: [List<u8>], part: [List<u8>]) -> Bool {
  any start in 0..whole.size - part.size + 1 { is_at(whole, start, part) }
}

fn is_at(whole: [List<u8>], start: Int, part: [List<u8>]) -> Bool {
  every at in 0..part.size { whole.get(start + at) == part[at] }
}

// Anything but a letter, a mark or a digit ends a word, and so does what can't be seen.
fn split(folded: Str) -> List<Text> {
  claim same as naming.split

  var found = List<Text>(), word = ""
  for character in folded.chars {
    if unicode.is_word_char(character) and not unicode.is_default_ignorable(character) {
      word.push_char(character)
    } else if not word.is_empty() {
      found.push(word)
      word = ""
    }
  }

  if not word.is_empty() { found.push(word) }
  found
}

// Makes a regular English plural the same as its singular, as with tomatoes, octopuses, anchovies
// and leaves.
fn stem(word: [u8]) -> List<u8> {
  single = without_s(word)
  bare = without_s(single.strip_suffix("e") else single)
  if bare.strip_suffix("y") is some(start) { return concat([start, "i"]) }
  if bare.strip_suffix("v") is some(start) { return concat([start, "f"]) }
  bare
}

// The last letter of "bass" stays, so that it isn't taken for "base".
fn without_s(word: [u8]) -> [u8] {
  if word.ends_with("ss") { word } else { word.strip_suffix("s") else word }
}

proof fn same_words_share_a_stem(one: [u8], other: [u8]) {
  claim if naming.is_same_word(one, other) { stem(one) == stem(other) }
}

spec fn are_stems(stems: [List<u8>], of: [Text]) -> Bool {
  stems.size == of.size and every at in 0..of.size { stems[at] == stem(of[at]) }
}

proof fn runs_share_stems(
  whole: [Text],
  part: [Text],
  whole_stems: [List<u8>],
  part_stems: [List<u8>],
) {
  require are_stems(whole_stems, whole) and are_stems(part_stems, part)
  claim if naming.has_run(whole, part) { has_run(whole_stems, part_stems) }

  prove every start in 0..whole.size - part.size + 1 {
    if naming.is_at(whole, start, part) { is_at(whole_stems, start, part_stems) }
  } by {
    prove every at in 0..part.size { whole_stems[start + at] == part_stems[at] } by {
      same_words_share_a_stem(whole[start + at], part[at])
    }
  }
}

pub proof fn finds_what_is_named(
  listed: [Ingredient],
  avoided: [Ingredient],
  wholes: [Phrase],
  parts: [Phrase],
) {
  require are_phrases(wholes, of: listed) and are_phrases(parts, of: avoided)
  claim if naming.names_any(listed, avoided) returns true { any_clash(wholes, parts) }
}
