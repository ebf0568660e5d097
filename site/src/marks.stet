// The marks that tell a menu's dinners apart, without the help of color.
import unicode
import ./names { isolated }
import ./pantry { is_seen, picture_of }
import ./party { Party }

// A dinner has a number only if another's picture looks like its own.
pub data Mark { picture: Text, number: Int? }

pub fn Mark.text(self) -> Text {
  if @number is some(number) { "{isolated(@picture)}{number}" } else { isolated(@picture) }
}

// The marks are in the menu's order. A number comes from the dinner's color, so it doesn't pass
// from one dinner to another when a third is removed.
pub fn marks_of(party: Party) -> List<Mark> {
  claim result.size == party.menu.size
  claim every i, mark in result {
    mark.picture == picture_of(party.menu[i], kept: party.profiles[i].kept_picture)
      and (mark.number is not none)
        == any j, other in result { j != i and shape_of(other.picture) == shape_of(mark.picture) }
  }

  // No two dinners look alike.
  claim every i, mark in result {
    every j, other in result {
      i == j or shape_of(mark.picture) != shape_of(other.picture) or mark.number != other.number
    }
  }

  pictures =
    party.menu.map(dinner => picture_of(dinner, kept: party.profile_of(dinner).kept_picture))
  shapes = pictures.map(shape_of)
  List.filled_by(pictures.size, i => Mark {
    picture: pictures[i],
    number: if shapes[..i].has(shapes[i]) or shapes[i + 1..].has(shapes[i]) {
      party.profiles[i].id.color + 1
    } else {
      none
    },
  })
}

// Greek and Cyrillic capitals, each with the letter that it's drawn like.
const twins: List<(Text, Text)> = [
  ("ΑА", "A"), ("ΒВ", "B"), ("С", "C"), ("ΕЕ", "E"), ("ΗН", "H"), ("ΙІӀ", "I"), ("Ј", "J"),
  ("ΚК", "K"), ("ΜМ", "M"), ("Ν", "N"), ("ΟО", "O"), ("ΡР", "P"), ("Ԛ", "Q"), ("Ѕ", "S"),
  ("ΤТ", "T"), ("Ԝ", "W"), ("ΧХ", "X"), ("ΥҮ", "Y"), ("Ζ", "Z"), ("Г", "Γ"), ("П", "Π"), ("Ф", "Φ"),
]

// This is the same for pictures that are spelled differently, but drawn alike.
fn shape_of(picture: Str) -> Text {
  var shape = ""
  for letter in unicode.nfkd(picture).chars {
    if not is_seen(letter) { continue }
    shape.add(twins.first_where(twin => twin.0.contains("{letter}"))?.1 else "{letter}")
  }

  shape
}
