// Compares what a diner avoids with what a dish lists. Different people type the two, so "peanuts"
// has to find "Peanut sauce", though "egg" mustn't find "eggplant".
//
// Each name is prepared once, as a Phrase. Three questions are then asked of those:
// - `clashes`: does an ingredient have an avoided name in whole words? That rules its dish out.
// - `lookalikes`: is either anywhere in the other's letters? That only brings a warning.
// - `new_names`: is a name more than a known one in another case or encoding?
import text_search
import unicode
import ../share/ingredient_limits { Ingredient }
import ./match_spec
import ./menu

// ## Preparing a name

// A name that's ready to be compared. It depends on nothing but that name.
pub type Phrase { pub readonly name: Ingredient, plain: Text, readings: List<Reading> }
  claim plain(@name) returns _ and @plain == plain(@name)
  claim prepared(@name, @plain) returns _ and identical(@readings, prepared(@name, @plain))
  claim if match_spec.readings(@name) returns texts { are_ready(@readings, of: texts) }

// One way to read a name. Ruling out goes by its `words`. Lookalikes go by its `letters`, which are
// those words run together, and by the `forms` that those may have as a singular or a plural.
data Reading { words: List<Word>, letters: Text, forms: List<Text> }

data Word { text: Text, stem: List<u8>, is_unspaced: Bool }

pub fn phrases(names: [Ingredient]) -> List<Phrase> {
  claim are_phrases(result, of: names)

  names.map(name => Phrase(name))
}

pub spec fn are_phrases(ready: [Phrase], of: [Ingredient]) -> Bool {
  ready.size == of.size and every at, name in of { ready[at].name == name }
}

fn Phrase.new(name: Ingredient) -> Phrase {
  plain_name = plain(name)
  Phrase { name, readings: prepared(name, plain_name), plain: plain_name }
}

// This takes `plain_name` so that it's only worked out once.
fn prepared(name: Str, plain_name: Str) -> List<Reading> {
  claim if plain(name) returns _ and plain_name == plain(name) {
    if match_spec.readings(name) returns texts { are_ready(result, of: texts) }
  }

  var ready = List<Reading>()
  for texts in take readings(name, plain_name) { ready.push(Reading(texts)) }
  ready
}

spec fn readings_for(name: Ingredient) -> List<Reading> { prepared(name, plain(name)) }

fn Reading.new(take texts: List<Text>) -> Reading {
  claim are_stemmed(result.words, of: texts)

  letters = texts.join("")
  var stemmed = List<Word>()
  for text in take texts { stemmed.push(Word(text)) }
  Reading { words: stemmed, forms: forms_of(letters), letters }
}

fn Word.new(take text: Text) -> Word {
  Word { stem: stem(text), is_unspaced: is_unspaced(text), text }
}

// Gives the same text for all the ways of encoding a name, such as half-width or decorative
// letters.
fn plain(name: Str) -> Text { unicode.nfkc(name.replace("\u{fe0f}", "")) }

// Gives a name's words. Some signs stand for letters, and only a person can tell "ⓔⓖⓖ" from "eggⓋ"
// or "egg™", so a name that has one is read both ways. A name that has no words has no readings.
fn readings(name: Str, plain_name: Str) -> List<List<Text>> {
  claim if plain_name == plain(name) {
    every texts in match_spec.readings(name) { texts.is_empty() or result.has(texts) }
  }

  (spelled, unsigned) = (words(plain_name), without_signs(name))
  var found = List<List<Text>>()
  if not spelled.is_empty() { found.push(spelled) }
  if unsigned != name {
    apart = words(plain(unsigned))
    if not apart.is_empty() and apart != spelled { found.push(apart) }
  }

  found
}

fn words(plain_name: Str) -> List<Text> { split(text_search.fold(plain_name)) }

// Puts a space for each sign and the marks on it. Where no spaces are written, a sign hides no
// name, and is often a letter that came from a PDF, so those stay.
fn without_signs(name: Str) -> Text {
  claim same as match_spec.without_signs

  var kept = "", is_sign = false
  for character in name.chars {
    is_letter = is_in_word(character)
    is_mark = unicode.mark_category(character) is not none
    is_sign = (is_sign and is_mark) or not (is_letter or has_no_spaces(character))
    kept.push_char(if is_sign { ' ' } else { character })
  }

  kept
}

// Anything but a letter, a mark or a digit ends a word, and so does what can't be seen.
fn is_in_word(character: Char) -> Bool {
  unicode.is_word_char(character) and not unicode.is_default_ignorable(character)
}

fn split(folded: Str) -> List<Text> {
  claim same as match_spec.split

  var found = List<Text>(), word = ""
  for character in folded.chars {
    if is_in_word(character) {
      word.push_char(character)
    } else if not word.is_empty() {
      found.push(word)
      word = ""
    }
  }

  if not word.is_empty() { found.push(word) }
  found
}

// These scripts have no spaces, so what looks like one word may be several, as 花生酱 is.
fn is_unspaced(word: Str) -> Bool {
  claim same as match_spec.is_unspaced

  for character in word.chars {
    if has_no_spaces(character) { return true }
  }

  false
}

fn has_no_spaces(character: Char) -> Bool {
  unicode.script(character) is :han | :hiragana | :katakana | :thai | :lao | :khmer | :myanmar
}

// ## Plurals
// Ruling out and lookalikes each have their own endings, and they differ. `stem` knows -ves and
// drops a final e, and `forms_of` does neither. So "loaves" rules out "rye loaf", but doesn't warn
// of "meatloaf".

// For ruling out. This makes a regular English plural the same as its singular, as with tomatoes,
// anchovies and leaves.
fn stem(word: [u8]) -> List<u8> {
  single = without_s(word)
  bare = single.strip_suffix("e") else single
  if bare.strip_suffix("y") is some(start) { return concat([start, "i"]) }
  if bare.strip_suffix("v") is some(start) { return concat([start, "f"]) }
  bare
}

// The last letter of "bass" stays, so that it isn't taken for "base".
fn without_s(word: [u8]) -> [u8] {
  if word.ends_with("ss") { word } else { word.strip_suffix("s") else word }
}

// A stem that joined "octopus" to "octopuses" would also join "roe" to "roses".
fn are_alike(one: Word, other: Word) -> Bool {
  one.stem == other.stem or adds_es(one.text, other.text) or adds_es(other.text, one.text)
}

fn adds_es(single: [u8], plural: [u8]) -> Bool { plural.strip_suffix("es") == single }

// For lookalikes. These are looked for inside other names, so they're spelled out, and not stems.
fn forms_of(letters: Str) -> List<Text> {
  var forms = List<Text>()
  for (ending, other) in [("", ""), ("s", ""), ("es", ""), ("ies", "y"), ("y", "ies")] {
    if letters.strip_suffix(ending) is some(start) and not start.is_empty() {
      forms.push("{start}{other}")
    }
  }

  forms
}

// ## Ruling out

// Returns those of `listed` that have something from `avoided` in their names.
pub fn clashes(listed: [Phrase], avoided: [Phrase]) -> List<Ingredient> {
  claim every whole in listed {
    every part in avoided {
      if match_spec.names(whole.name, part.name) { result.has(whole.name) }
    }
  }

  // So a diner is shown a dish as ruled out just when an order would keep it from her.
  claim result.is_empty() != any_clash(listed, avoided)

  listed.filter_map(whole => if avoided.any(part => whole.has(part)) { whole.name } else { none })
}

pub fn any_clash(listed: [Phrase], avoided: [Phrase]) -> Bool {
  claim every whole in listed {
    every part in avoided {
      if match_spec.names(whole.name, part.name) { result }
    }
  }

  listed.any(whole => avoided.any(part => whole.has(part)))
}

pub fn Phrase.has(self, part: Phrase) -> Bool {
  claim if match_spec.names(@name, part.name) { result }

  // A name that has no words, such as an emoji, is looked for whole.
  if part.readings.is_empty() {
    sought = part.plain.trim()
    return if sought.is_empty() { @plain.trim().is_empty() } else { @plain.contains(sought) }
  }

  proof readings_share_runs(
    match_spec.readings(@name),
    match_spec.readings(part.name),
    @readings,
    part.readings,
  )
  @readings.any(whole => part.readings.any(reading => has_run(whole.words, reading.words)))
}

fn has_run(whole: [Word], part: [Word]) -> Bool {
  any start in 0..whole.size - part.size + 1 { is_at(whole, start, part) }
}

fn is_at(whole: [Word], start: Int, part: [Word]) -> Bool {
  every at in 0..part.size { whole.get(start + at) is some(word) and word.has(part[at]) }
}

fn Word.has(self, part: Word) -> Bool {
  are_alike(self, part) or (@is_unspaced and @text.contains(part.text))
}

// ## Lookalikes

// Returns those of `listed` that have an avoided name anywhere in their letters, or are anywhere in
// one's. Only she can tell "buttermilk" for "milk" from "eggplant" for "egg", so she's warned.
pub fn lookalikes(listed: [Phrase], avoided: [Phrase]) -> List<Ingredient> {
  claim every phrase in listed {
    result.has(phrase.name) == any other in avoided { looks_like(phrase.name, other.name) }
  }

  listed.filter_map(phrase => {
    is_alike = avoided.any(other => {
      are_inside(phrase.readings, other.readings) or are_inside(other.readings, phrase.readings)
    })

    if is_alike { phrase.name } else { none }
  })
}

pub spec fn looks_like(listed: Ingredient, avoided: Ingredient) -> Bool {
  opaque

  are_inside(readings_for(listed), readings_for(avoided))
    or are_inside(readings_for(avoided), readings_for(listed))
}

fn are_inside(parts: [Reading], wholes: [Reading]) -> Bool {
  wholes.any(whole => parts.any(part => part.forms.any(form => whole.letters.contains(form))))
}

// ## New names
// Only a new name can bring a new warning, so this ignores both case and encoding. Her list, in
// share/avoids.stet, ignores only case. So "ｍｉｌｋ" is added beside "milk" there, but isn't new
// here.

// Returns those of `names` that aren't in `known`, even in another case or encoding.
pub fn new_names(names: [Phrase], known: [Phrase]) -> List<Phrase> {
  claim every phrase in result { names.has(phrase) }
  claim every phrase in names {
    result.has(phrase) != any other in known { is_same_name(other.name, phrase.name) }
  }

  names.filter(phrase => not known.any(other => other.is_same(phrase)))
}

pub spec fn is_known(name: Ingredient, known: [Ingredient]) -> Bool {
  any other in known { is_same_name(other, name) }
}

pub spec fn is_same_name(one: Ingredient, other: Ingredient) -> Bool {
  opaque

  readings_for(one) == readings_for(other) and text_search.equals_no_case(plain(one), plain(other))
}

// The readings have to agree too, since "milk¹" looks like more than "milk1" does.
fn Phrase.is_same(self, other: Phrase) -> Bool {
  @readings == other.readings and text_search.equals_no_case(@plain, other.plain)
}

// ## Lemmas

proof fn same_words_are_alike(one: [u8], other: [u8]) {
  claim if match_spec.is_same_word(one, other) {
    stem(one) == stem(other) or adds_es(one, other) or adds_es(other, one)
  }
}

spec fn are_stemmed(words: [Word], of: [Text]) -> Bool {
  words.size == of.size and every at, text in of {
    words[at].text == text
      and words[at].stem == stem(text)
      and words[at].is_unspaced == match_spec.is_unspaced(text)
  }
}

proof fn runs_share_stemmed(whole: [Text], part: [Text], whole_words: [Word], part_words: [Word]) {
  require are_stemmed(whole_words, whole) and are_stemmed(part_words, part)
  claim if match_spec.has_run(whole, part) { has_run(whole_words, part_words) }

  prove every start in 0..whole.size - part.size + 1 {
    if match_spec.is_at(whole, start, part) { is_at(whole_words, start, part_words) }
  } by {
    prove every at in 0..part.size { whole_words[start + at].has(part_words[at]) } by {
      same_words_are_alike(whole[start + at], part[at])
    }
  }
}

spec fn are_ready(ready: [Reading], of: [List<Text>]) -> Bool {
  every texts in of {
    texts.is_empty() or any reading in ready { are_stemmed(reading.words, of: texts) }
  }
}

proof fn readings_share_runs(
  wholes: [List<Text>],
  parts: [List<Text>],
  ready_wholes: [Reading],
  ready_parts: [Reading],
) {
  require are_ready(ready_wholes, of: wholes) and are_ready(ready_parts, of: parts)
  claim if match_spec.is_among(wholes, parts) {
    ready_wholes.any(whole => ready_parts.any(part => has_run(whole.words, part.words)))
  }

  prove every whole in wholes {
    every part in parts {
      every ready_whole in ready_wholes {
        every ready_part in ready_parts {
          not (are_stemmed(ready_whole.words, whole) and are_stemmed(ready_part.words, part))
            or not match_spec.has_run(whole, part)
            or has_run(ready_whole.words, ready_part.words)
        }
      }
    }
  } by {
    if are_stemmed(ready_whole.words, whole) and are_stemmed(ready_part.words, part) {
      runs_share_stemmed(whole, part, ready_whole.words, ready_part.words)
    }
  }
}

pub proof fn finds_what_is_named(
  listed: [Ingredient],
  avoided: [Ingredient],
  wholes: [Phrase],
  parts: [Phrase],
) {
  require are_phrases(wholes, of: listed) and are_phrases(parts, of: avoided)
  claim if match_spec.names_any(listed, avoided) returns true { any_clash(wholes, parts) }
}
