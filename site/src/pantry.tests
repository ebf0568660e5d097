// Text that may follow a dish, and whether the dish still counts.
const endings: List<(Text, Bool)> = [
  ("", true), (" night", true), ("!", true), ("'s", true), ("-time", true), ("2", true),
  ("🦑", true), ("\u{200b}", true), ("\u{301}", true),
  ("t", false), ("Y", false), ("é", false), ("ж", false), ("寿", false), ("ss", false),
  ("\u{ad}t", false), ("\u{301}t", false),
]

test "every dish counts just if no letter follows it, apart from a plural's" {
  for (dish, picture) in dishes.map(it => (copy it.name, copy it.picture)) + [("Omelette", "🍳")] {
    singular = dish.strip_suffix("s") else dish
    for plural in ["", "s", "ES"] {
      for (ending, counts) in endings {
        name = "{singular}{plural}{ending}"
        expect (own_picture(name) == picture) == counts
        expect own_picture("{name} and {dish}") == picture
      }
    }
  }
}

test "a word that only starts like a dish hides no other dish" {
  for dish in dishes {
    for other in dishes {
      expect own_picture("{dish.name}ville {other.name}") == other.picture
    }
  }
}
