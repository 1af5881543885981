// Compares what a diner avoids with what a dish lists. Different people type the two, so "peanuts"
// has to find "Peanut sauce", though "egg" mustn't find "eggplant".
import text_search
import unicode
import ./match_spec
import ./menu { Ingredient }

// Returns those of `listed` that have something from `avoided` in their names.
pub fn clashes(listed: [Ingredient], avoided: [Ingredient]) -> List<Ingredient> {
  claim every name in listed {
    every other in avoided {
      if match_spec.names(name, other) { result.has(name) }
    }
  }

  // So a diner is shown a dish as ruled out just when an order would keep it from her.
  claim result.is_empty() != any_clash(phrases(listed), phrases(avoided))

  parts = phrases(avoided)
  phrases(listed).filter(whole => parts.any(part => whole.has(part))).map(whole => whole.name)
}

pub fn any_clash(listed: [Phrase], avoided: [Phrase]) -> Bool {
  claim every whole in listed {
    every part in avoided {
      if match_spec.names(whole.name, part.name) { result }
    }
  }

  listed.any(whole => avoided.any(part => whole.has(part)))
}

data Word { text: Text, stem: List<u8>, is_unspaced: Bool }

fn Word.new(text: Str) -> Word {
  Word { text, stem: stem(text), is_unspaced: is_unspaced(text) }
}

// A name that's ready to be compared.
pub type Phrase { pub readonly name: Ingredient, plain: Text, readings: List<List<Word>> }
  claim if match_spec.readings(@name) returns texts { are_ready(@readings, of: texts) }

pub fn phrases(names: [Ingredient]) -> List<Phrase> {
  claim are_phrases(result, of: names)

  names.map(name => Phrase(name))
}

pub spec fn are_phrases(ready: [Phrase], of: [Ingredient]) -> Bool {
  ready.size == of.size and every at, name in of { ready[at].name == name }
}

fn Phrase.new(name: Ingredient) -> Phrase {
  stemmed = readings(name).map(texts => texts.map(text => Word(text)))
  Phrase { name, plain: plain(name).trim(), readings: stemmed }
}

pub fn Phrase.has(self, part: Phrase) -> Bool {
  claim if match_spec.names(@name, part.name) { result }

  // A name that has no words, such as an emoji, is looked for whole.
  if part.readings.is_empty() {
    return if part.plain.is_empty() { @plain.is_empty() } else { @plain.contains(part.plain) }
  }

  proof readings_share_runs(
    match_spec.readings(@name),
    match_spec.readings(part.name),
    @readings,
    part.readings,
  )
  @readings.any(whole => part.readings.any(words => has_run(whole, words)))
}

fn has_run(whole: [Word], part: [Word]) -> Bool {
  any start in 0..whole.size - part.size + 1 { is_at(whole, start, part) }
}

fn is_at(whole: [Word], start: Int, part: [Word]) -> Bool {
  every at in 0..part.size { whole.get(start + at) is some(word) and word.has(part[at]) }
}

fn Word.has(self, part: Word) -> Bool {
  are_alike(self, part) or (@is_unspaced and @text.contains(part.text))
}

// These scripts have no spaces, so what looks like one word may be several, as 花生酱 is.
fn is_unspaced(word: Str) -> Bool {
  claim same as match_spec.is_unspaced

  for character in word.chars {
    if has_no_spaces(character) { return true }
  }

  false
}

fn has_no_spaces(character: Char) -> Bool {
  unicode.script(character) is :han | :hiragana | :katakana | :thai | :lao | :khmer | :myanmar
}

// A stem that joined "octopus" to "octopuses" would also join "roe" to "roses".
fn are_alike(one: Word, other: Word) -> Bool {
  one.stem == other.stem or adds_es(one.text, other.text) or adds_es(other.text, one.text)
}

fn adds_es(single: [u8], plural: [u8]) -> Bool { plural.strip_suffix("es") == single }

// Gives the same text for all the ways of encoding a name, such as half-width or decorative
// letters.
fn plain(name: Str) -> Text { unicode.nfkc(name.replace("\u{fe0f}", "")) }

// Gives a name's words. Some signs stand for letters, and only a person can tell "ⓔⓖⓖ" from "eggⓋ"
// or "egg™", so a name that has one is read both ways. A name that has no words has no readings.
fn readings(name: Str) -> List<List<Text>> {
  claim every texts in match_spec.readings(name) { texts.is_empty() or result.has(texts) }

  (spelled, unsigned) = (words(name), without_signs(name))
  var found = List<List<Text>>()
  if not spelled.is_empty() { found.push(spelled) }
  if unsigned != name {
    apart = words(unsigned)
    if not apart.is_empty() and apart != spelled { found.push(apart) }
  }

  found
}

fn words(name: Str) -> List<Text> { split(text_search.fold(plain(name))) }

// Puts a space for each sign and the marks on it. Where no spaces are written, a sign hides no
// name, and is often a letter that came from a PDF, so those stay.
fn without_signs(name: Str) -> Text {
  claim same as match_spec.without_signs

  var kept = "", is_sign = false
  for character in name.chars {
    is_letter = is_in_word(character)
    is_mark = unicode.mark_category(character) is not none
    is_sign = (is_sign and is_mark) or not (is_letter or has_no_spaces(character))
    kept.push_char(if is_sign { ' ' } else { character })
  }

  kept
}

// Anything but a letter, a mark or a digit ends a word, and so does what can't be seen.
fn is_in_word(character: Char) -> Bool {
  unicode.is_word_char(character) and not unicode.is_default_ignorable(character)
}

fn split(folded: Str) -> List<Text> {
  claim same as match_spec.split

  var found = List<Text>(), word = ""
  for character in folded.chars {
    if is_in_word(character) {
      word.push_char(character)
    } else if not word.is_empty() {
      found.push(word)
      word = ""
    }
  }

  if not word.is_empty() { found.push(word) }
  found
}

// Makes a regular English plural the same as its singular, as with tomatoes, anchovies and leaves.
fn stem(word: [u8]) -> List<u8> {
  single = without_s(word)
  bare = single.strip_suffix("e") else single
  if bare.strip_suffix("y") is some(start) { return concat([start, "i"]) }
  if bare.strip_suffix("v") is some(start) { return concat([start, "f"]) }
  bare
}

// The last letter of "bass" stays, so that it isn't taken for "base".
fn without_s(word: [u8]) -> [u8] {
  if word.ends_with("ss") { word } else { word.strip_suffix("s") else word }
}

// ## Near misses

// Returns those of `listed` that have an avoided name anywhere in their letters, or are anywhere in
// one's. Only she can tell "buttermilk" for "milk" from "eggplant" for "egg", so she's warned.
pub fn lookalikes(listed: [Ingredient], avoided: [Ingredient]) -> List<Ingredient> {
  claim every name in listed {
    result.has(name) == any other in avoided { looks_like(name, other) }
  }

  others = avoided.map(name => Letters(name))
  listed.filter(name => {
    letters = Letters(name)
    others.any(other => letters.has(other) or other.has(letters))
  })
}

pub spec fn looks_like(listed: Ingredient, avoided: Ingredient) -> Bool {
  opaque

  Letters(listed).has(Letters(avoided)) or Letters(avoided).has(Letters(listed))
}

// The words of each of a name's readings run together, and what those may be as a singular or a
// plural.
data Letters { texts: List<Text>, forms: List<Text> }

fn Letters.new(name: Str) -> Letters {
  texts = readings(name).map(reading => reading.join(""))
  var forms = List<Text>()
  for text in texts {
    for (ending, other) in [("", ""), ("s", ""), ("es", ""), ("ies", "y"), ("y", "ies")] {
      if text.strip_suffix(ending) is some(start) and not start.is_empty() {
        forms.push("{start}{other}")
      }
    }
  }

  Letters { texts, forms }
}

fn Letters.has(self, part: Letters) -> Bool {
  @texts.any(text => part.forms.any(form => text.contains(form)))
}

// ## New names

// Returns those of `names` that aren't in `known`, even in another case or encoding.
pub fn new_names(names: [Ingredient], known: [Ingredient]) -> List<Ingredient> {
  claim every name in result { names.has(name) }
  claim every name in names { result.has(name) != is_known(name, known) }

  others = known.map(name => Spelling(name))
  names.filter(name => {
    spelling = Spelling(name)
    not others.any(other => other.is_same(spelling))
  })
}

pub spec fn is_known(name: Ingredient, known: [Ingredient]) -> Bool {
  opaque

  any other in known { Spelling(other).is_same(Spelling(name)) }
}

// The readings have to agree too, since "milk¹" looks like more than "milk1" does.
data Spelling { plain: Text, readings: List<List<Text>> }

fn Spelling.new(name: Str) -> Spelling { Spelling { plain: plain(name), readings: readings(name) } }

fn Spelling.is_same(self, other: Spelling) -> Bool {
  @readings == other.readings and text_search.equals_no_case(@plain, other.plain)
}

// ## Lemmas

proof fn same_words_are_alike(one: [u8], other: [u8]) {
  claim if match_spec.is_same_word(one, other) {
    stem(one) == stem(other) or adds_es(one, other) or adds_es(other, one)
  }
}

spec fn are_stemmed(words: [Word], of: [Text]) -> Bool {
  words.size == of.size and every at, text in of {
    words[at].text == text
      and words[at].stem == stem(text)
      and words[at].is_unspaced == match_spec.is_unspaced(text)
  }
}

proof fn runs_share_stemmed(whole: [Text], part: [Text], whole_words: [Word], part_words: [Word]) {
  require are_stemmed(whole_words, whole) and are_stemmed(part_words, part)
  claim if match_spec.has_run(whole, part) { has_run(whole_words, part_words) }

  prove every start in 0..whole.size - part.size + 1 {
    if match_spec.is_at(whole, start, part) { is_at(whole_words, start, part_words) }
  } by {
    prove every at in 0..part.size { whole_words[start + at].has(part_words[at]) } by {
      same_words_are_alike(whole[start + at], part[at])
    }
  }
}

spec fn are_ready(ready: [List<Word>], of: [List<Text>]) -> Bool {
  every texts in of {
    texts.is_empty() or any stemmed in ready { are_stemmed(stemmed, of: texts) }
  }
}

proof fn readings_share_runs(
  wholes: [List<Text>],
  parts: [List<Text>],
  ready_wholes: [List<Word>],
  ready_parts: [List<Word>],
) {
  require are_ready(ready_wholes, of: wholes) and are_ready(ready_parts, of: parts)
  claim if match_spec.is_among(wholes, parts) {
    ready_wholes.any(whole => ready_parts.any(part => has_run(whole, part)))
  }

  prove every whole in wholes {
    every part in parts {
      every whole_words in ready_wholes {
        every part_words in ready_parts {
          not (are_stemmed(whole_words, whole) and are_stemmed(part_words, part))
            or not match_spec.has_run(whole, part)
            or has_run(whole_words, part_words)
        }
      }
    }
  } by {
    if are_stemmed(whole_words, whole) and are_stemmed(part_words, part) {
      runs_share_stemmed(whole, part, whole_words, part_words)
    }
  }
}

pub proof fn finds_what_is_named(
  listed: [Ingredient],
  avoided: [Ingredient],
  wholes: [Phrase],
  parts: [Phrase],
) {
  require are_phrases(wholes, of: listed) and are_phrases(parts, of: avoided)
  claim if match_spec.names_any(listed, avoided) returns true { any_clash(wholes, parts) }
}
