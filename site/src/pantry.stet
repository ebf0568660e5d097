// The dishes that the page knows, and their pictures.
import unicode

// Dishes come before ingredients, so that a chicken curry is drawn as a curry.
const pictures: List<(Text, Text)> = [
  ("Pizza", "🍕"), ("Curry", "🍛"), ("Noodles", "🍜"), ("Tacos", "🌮"), ("Salad", "🥗"),
  ("Sushi", "🍣"), ("Burgers", "🍔"), ("Dumplings", "🥟"), ("Pasta", "🍝"), ("Falafel", "🧆"),
  ("Omelet", "🍳"), ("Fondue", "🫕"), ("Burritos", "🌯"), ("Kebabs", "🥙"), ("Paella", "🥘"),
  ("Pancakes", "🥞"), ("Waffles", "🧇"), ("Ramen", "🍜"), ("Pho", "🍜"), ("Spaghetti", "🍝"),
  ("Soup", "🥣"), ("Stew", "🍲"), ("Hot pot", "🍲"), ("Hot dogs", "🌭"), ("Sandwich", "🥪"),
  ("Barbecue", "🍖"), ("Pie", "🥧"), ("Cake", "🍰"), ("Ice cream", "🍨"), ("Leftovers", "🥡"),
  ("Steak", "🥩"), ("Chicken", "🍗"), ("Lobster", "🦞"), ("Shrimp", "🍤"), ("Fish", "🐟"),
  ("Rice", "🍚"), ("Fries", "🍟"), ("Potato", "🥔"), ("Cheese", "🧀"), ("Broccoli", "🥦"),
]

// An emoji if the name has a dish that's known, and otherwise the first character that can be
// seen.
pub fn picture_of(dinner: Str) -> Text {
  words = " {unicode.lower(dinner)}"
  for (dish, picture) in pictures {
    singular = unicode.lower(dish.strip_suffix("s") else dish)
    if words.contains(" {singular}") { return picture }
  }

  for character in unicode.graphemes(dinner) {
    for letter in character.chars {
      if is_seen(letter) { return unicode.upper(character) }
    }
  }

  "?"
}

// U+2800 is the blank in Braille.
pub fn is_seen(letter: Char) -> Bool {
  unicode.is_printable(letter)
    and not unicode.is_default_ignorable(letter)
    and letter is not ' ' | '\u{2800}'
}

// A few known dishes that start with what's been typed, and aren't on the menu yet.
pub fn suggest_dishes(typed: Str, menu: [Text]) -> List<Text> {
  var dishes = pictures.map(entry => copy entry.0)
  dishes.retain(dish => unicode.lower(dish).starts_with(unicode.lower(unicode.trim(typed))))
  dishes.retain(dish => not menu.any(dinner => unicode.equals_no_case(dinner, dish)))
  dishes.truncate(6)
  dishes
}

expect suggest_dishes(" pa", ["pasta"]) == ["Paella", "Pancakes"]
expect picture_of("Chicken CURRY") == "🍛"
expect picture_of("One big taco") == "🌮"
expect picture_of("licorice") == "L"
expect picture_of("🦑 Squid") == "🦑"
expect picture_of("\u{200b} thai") == "T" and picture_of("\u{2800}") == "?"
