// Tells apart the diners at one table who have the same name.
import unicode
import ./account
import ./dinner { Dinner }
import ./state { State }

// What the dinner calls each of its diners, by seat.
pub fn names_at(db: State, dinner: Dinner) -> List<Text> {
  numbered(dinner.diners.map(diner => account.name_of(db, diner.id)))
}

// Numbers those who share a name, in order. A number is skipped if that's someone's real name.
fn numbered(names: [Text]) -> List<Text> {
  claim result.size == names.size and are_told_apart(result)
  claim every seat, name in names {
    if every other, other_name in names { other == seat or look_of(other_name) != look_of(name) } {
      result[seat] == name
    }
  }

  looks = names.map(name => look_of(name))
  var taken = Set.of(looks), shown = List<Text>()
  for seat, name in names {
    invariant shown.size == seat and are_told_apart(shown)
    invariant every look in looks { taken.has(look) }
    invariant every at, given in shown {
      if is_alone(looks, at) {
        given == names[at]
      } else {
        taken.has(look_of(given)) and not looks.has(look_of(given))
      }
    }

    if is_alone(looks, seat) {
      shown.push(name)
      continue
    }

    var number = looks[..seat].count(look => look == looks[seat]) + 1
    while taken.has(look_of("{name} #{number}")) { number += 1 }
    taken.add(look_of("{name} #{number}"))
    shown.push("{name} #{number}")
  }

  shown
}

fn is_alone(looks: [Text], seat: Size) -> Bool {
  every other, look in looks { other == seat or look != looks[seat] }
}

// Two names that give the same text here can be taken for each other on a screen. A screen runs
// spaces together, draws nothing for some characters, and puts "(you)" after its reader's name.
fn look_of(name: Str) -> Text {
  var visible = ""
  for character in unicode.nfkd(name).chars {
    if not unicode.is_default_ignorable(character) { visible.push_char(character) }
  }

  folded = unicode.nfc(unicode.fold_full(visible))
  unicode.words(folded).filter(word => word != "(you)").join(" ")
}

pub spec fn are_told_apart(names: [Text]) -> Bool {
  every seat, name in names {
    every earlier in names[..seat] { look_of(earlier) != look_of(name) }
  }
}
