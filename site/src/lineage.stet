// What a dinner keeps from the names that it has had.
import json { Json }
import ./names { max_length }
import ./pantry { own_picture }

// `origin` is a number that's drawn when the dinner comes onto this browser's menu, by itself or
// with an example or a link. A picture is only kept while the name has none of its own. So a dinner
// that's renamed from Pizza and back is just as it was.
pub data Lineage { origin: u32, picture: Text? = none }

pub Lineage is Json

// The origin of a dinner for which none has been drawn, as in the party that the page starts with.
pub const no_origin: u32 = 0

pub fn Lineage.after_rename(self, from: Str, to: Str) -> Lineage {
  // The new name's picture is shown, or else the one from before. With neither, it's the initial.
  claim (own_picture(to) else result.picture)
    == (own_picture(to) else own_picture(from) else @picture)

  picture = if own_picture(to) is none { own_picture(from) else @picture } else { none }
  Lineage { ..self, picture }
}

// Whether a name could have left this picture. Any other, such as "T1", might pass for another
// dinner's mark.
pub fn Lineage.has_good_picture(self) -> Bool {
  picture = @picture else return true
  picture.char_count() <= max_length and own_picture(picture) == picture
}
