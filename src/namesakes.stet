// Tells apart the diners at one table who have the same name.
import unicode

// Two names that give the same text here can be taken for each other on a screen. A screen runs
// spaces together, draws nothing for some characters, and puts "(you)" after its reader's name.
pub fn look_of(name: Str) -> Text {
  var visible = ""
  for character in unicode.nfkd(name).chars {
    if not unicode.is_default_ignorable(character) { visible.push_char(character) }
  }

  folded = unicode.nfc(unicode.fold_full(visible))
  unicode.words(folded).filter(word => word != "(you)").join(" ")
}

pub spec fn are_told_apart(names: [Text]) -> Bool {
  every seat, name in names {
    every earlier in names[..seat] { look_of(earlier) != look_of(name) }
  }
}
