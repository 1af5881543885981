// Compares what a diner avoids with what a dish lists. Different people type the two, so "peanuts"
// has to find "Peanut sauce", though "egg" mustn't find "eggplant".
import text_search
import unicode
import ./menu { Ingredient }
import ./naming

// Returns those of `listed` that have something from `avoided` in their names.
pub fn clashes(listed: [Ingredient], avoided: [Ingredient]) -> List<Ingredient> {
  claim every name in listed {
    every other in avoided {
      if naming.names(name, other) { result.has(name) }
    }
  }

  // So a diner is shown a dish as ruled out just when an order would keep it from her.
  claim result.is_empty() != any_clash(phrases(listed), phrases(avoided))

  parts = phrases(avoided)
  phrases(listed).filter(whole => parts.any(part => whole.has(part))).map(whole => whole.name)
}

pub fn any_clash(listed: [Phrase], avoided: [Phrase]) -> Bool {
  claim every whole in listed {
    every part in avoided {
      if naming.names(whole.name, part.name) { result }
    }
  }

  listed.any(whole => avoided.any(part => whole.has(part)))
}

data Word { text: Text, stem: List<u8>, is_unspaced: Bool }

fn Word.new(text: Str) -> Word {
  Word { text, stem: stem(text), is_unspaced: is_unspaced(text) }
}

// A name that's ready to be compared.
pub type Phrase { pub readonly name: Ingredient, words: List<Word> }
  claim if naming.words(@name) returns plain { are_stemmed(@words, of: plain) }

pub fn phrases(names: [Ingredient]) -> List<Phrase> {
  claim are_phrases(result, of: names)

  names.map(name => Phrase(name))
}

pub spec fn are_phrases(ready: [Phrase], of: [Ingredient]) -> Bool {
  ready.size == of.size and every at, name in of { ready[at].name == name }
}

fn Phrase.new(name: Ingredient) -> Phrase {
  Phrase { name, words: split(text_search.fold(name)).map(text => Word(text)) }
}

pub fn Phrase.has(self, part: Phrase) -> Bool {
  claim if naming.names(@name, part.name) { result }

  // A name that has no words, such as an emoji, is looked for as it was typed.
  if part.words.is_empty() { return @name.contains(part.name.trim()) }

  proof runs_share_stemmed(naming.words(@name), naming.words(part.name), @words, part.words)
  has_run(@words, part.words)
}

fn has_run(whole: [Word], part: [Word]) -> Bool {
  any start in 0..whole.size - part.size + 1 { is_at(whole, start, part) }
}

fn is_at(whole: [Word], start: Int, part: [Word]) -> Bool {
  every at in 0..part.size { whole.get(start + at) is some(word) and word.has(part[at]) }
}

fn Word.has(self, part: Word) -> Bool {
  are_alike(self, part) or (@is_unspaced and @text.contains(part.text))
}

// These scripts have no spaces, so what looks like one word may be several, as 花生酱 is.
fn is_unspaced(word: Str) -> Bool {
  claim same as naming.is_unspaced

  for character in word.chars {
    if unicode.script(character) is :han | :hiragana | :katakana | :thai | :lao | :khmer
        | :myanmar {
      return true
    }
  }

  false
}

// A stem that joined "octopus" to "octopuses" would also join "roe" to "roses".
fn are_alike(one: Word, other: Word) -> Bool {
  one.stem == other.stem or adds_es(one.text, other.text) or adds_es(other.text, one.text)
}

fn adds_es(single: [u8], plural: [u8]) -> Bool { plural.strip_suffix("es") == single }

// Anything but a letter, a mark or a digit ends a word, and so does what can't be seen.
fn split(folded: Str) -> List<Text> {
  claim same as naming.split

  var found = List<Text>(), word = ""
  for character in folded.chars {
    if unicode.is_word_char(character) and not unicode.is_default_ignorable(character) {
      word.push_char(character)
    } else if not word.is_empty() {
      found.push(word)
      word = ""
    }
  }

  if not word.is_empty() { found.push(word) }
  found
}

// Makes a regular English plural the same as its singular, as with tomatoes, anchovies and leaves.
fn stem(word: [u8]) -> List<u8> {
  single = without_s(word)
  bare = single.strip_suffix("e") else single
  if bare.strip_suffix("y") is some(start) { return concat([start, "i"]) }
  if bare.strip_suffix("v") is some(start) { return concat([start, "f"]) }
  bare
}

// The last letter of "bass" stays, so that it isn't taken for "base".
fn without_s(word: [u8]) -> [u8] {
  if word.ends_with("ss") { word } else { word.strip_suffix("s") else word }
}

// ## Near misses

// Returns those of `listed` that have an avoided name anywhere in their letters, or are anywhere in
// one's. Only she can tell "buttermilk" for "milk" from "eggplant" for "egg", so she's warned.
pub fn lookalikes(listed: [Ingredient], avoided: [Ingredient]) -> List<Ingredient> {
  claim every name in listed {
    result.has(name) == any other in avoided { looks_like(name, other) }
  }

  others = avoided.map(name => Letters(name))
  listed.filter(name => {
    letters = Letters(name)
    others.any(other => letters.has(other) or other.has(letters))
  })
}

pub spec fn looks_like(listed: Ingredient, avoided: Ingredient) -> Bool {
  opaque

  Letters(listed).has(Letters(avoided)) or Letters(avoided).has(Letters(listed))
}

// A name's words run together, and what that may be as a singular or a plural.
data Letters { text: Text, forms: List<Text> }

fn Letters.new(name: Str) -> Letters {
  text = split(text_search.fold(name)).join("")
  var forms = List<Text>()
  for (ending, other) in [("", ""), ("s", ""), ("es", ""), ("ies", "y"), ("y", "ies")] {
    if text.strip_suffix(ending) is some(start) and not start.is_empty() {
      forms.push("{start}{other}")
    }
  }

  Letters { text, forms }
}

fn Letters.has(self, part: Letters) -> Bool { part.forms.any(form => @text.contains(form)) }

// ## Lemmas

proof fn same_words_are_alike(one: [u8], other: [u8]) {
  claim if naming.is_same_word(one, other) {
    stem(one) == stem(other) or adds_es(one, other) or adds_es(other, one)
  }
}

spec fn are_stemmed(words: [Word], of: [Text]) -> Bool {
  words.size == of.size and every at, text in of {
    words[at].text == text
      and words[at].stem == stem(text)
      and words[at].is_unspaced == naming.is_unspaced(text)
  }
}

proof fn runs_share_stemmed(whole: [Text], part: [Text], whole_words: [Word], part_words: [Word]) {
  require are_stemmed(whole_words, whole) and are_stemmed(part_words, part)
  claim if naming.has_run(whole, part) { has_run(whole_words, part_words) }

  prove every start in 0..whole.size - part.size + 1 {
    if naming.is_at(whole, start, part) { is_at(whole_words, start, part_words) }
  } by {
    prove every at in 0..part.size { whole_words[start + at].has(part_words[at]) } by {
      same_words_are_alike(whole[start + at], part[at])
    }
  }
}

pub proof fn finds_what_is_named(
  listed: [Ingredient],
  avoided: [Ingredient],
  wholes: [Phrase],
  parts: [Phrase],
) {
  require are_phrases(wholes, of: listed) and are_phrases(parts, of: avoided)
  claim if naming.names_any(listed, avoided) returns true { any_clash(wholes, parts) }
}
