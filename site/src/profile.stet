// What a dinner carries besides its name.
import ./names { max_length }
import ./pantry { own_picture }

// No change alters a dinner's id. Its color tells it from the rest of its menu, and its origin from
// every dinner that has that color at another time, whatever they're called. The origin is drawn
// when the dinner comes onto this browser's menu, by itself or with an example or a link.
pub data DinnerId { color: Int, origin: u32 }

// The origin of a dinner for which none has been drawn, as in the party that the page starts with.
pub const no_origin: u32 = 0

// A picture from an earlier name is only kept while the name has none of its own. So a dinner
// that's renamed from Pizza and back is just as it was.
pub data Profile { id: DinnerId, kept_picture: Text? = none }

pub fn Profile.new(color: Int, origin: u32 = no_origin) -> Profile {
  Profile { id: DinnerId { color, origin } }
}

pub fn Profile.after_rename(self, from: Str, to: Str) -> Profile {
  // The new name's picture is shown, or else the one from before. With neither, it's the initial.
  claim (own_picture(to) else result.kept_picture)
    == (own_picture(to) else own_picture(from) else @kept_picture)

  kept_picture = if own_picture(to) is none { own_picture(from) else @kept_picture } else { none }
  Profile { ..self, kept_picture }
}

// Whether a name could have left this picture. Any other, such as "T1", might pass for another
// dinner's mark.
pub fn Profile.has_good_picture(self) -> Bool {
  picture = @kept_picture else return true
  picture.char_count() <= max_length and own_picture(picture) == picture
}
