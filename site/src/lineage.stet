// What a dinner keeps from the names that it has had.
import json { Json }
import ./names { max_length }
import ./pantry { own_picture }

// A picture is only kept while the name has none of its own. So a dinner that's renamed from Pizza
// and back is just as it was.
pub data Lineage { picture: Text? = none }

pub Lineage is Json

pub fn Lineage.after_rename(self, from: Str, to: Str) -> Lineage {
  Lineage { picture: if own_picture(to) is none { own_picture(from) else @picture } else { none } }
}

// Whether a name could have left this picture. Any other, such as "T1", might pass for another
// dinner's mark.
pub fn Lineage.has_good_picture(self) -> Bool {
  picture = @picture else return true
  picture.char_count() <= max_length and own_picture(picture) == picture
}
