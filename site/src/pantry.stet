// Finds a picture for a dinner from its name.
import unicode

// Dishes come before ingredients, so that a chicken curry is drawn as a curry.
const pictures: List<(Text, Text)> = [
  ("Pizza", "🍕"), ("Curry", "🍛"), ("Noodles", "🍜"), ("Tacos", "🌮"), ("Salad", "🥗"),
  ("Sushi", "🍣"), ("Burgers", "🍔"), ("Dumplings", "🥟"), ("Pasta", "🍝"), ("Falafel", "🧆"),
  ("Omelet", "🍳"), ("Fondue", "🫕"), ("Burritos", "🌯"), ("Kebabs", "🥙"), ("Paella", "🥘"),
  ("Pancakes", "🥞"), ("Waffles", "🧇"), ("Ramen", "🍜"), ("Pho", "🍜"), ("Spaghetti", "🍝"),
  ("Soup", "🥣"), ("Stew", "🍲"), ("Hot pot", "🍲"), ("Hot dogs", "🌭"), ("Sandwich", "🥪"),
  ("Barbecue", "🍖"), ("Pie", "🥧"), ("Cake", "🍰"), ("Ice cream", "🍨"), ("Leftovers", "🥡"),
  ("Steak", "🥩"), ("Chicken", "🍗"), ("Lobster", "🦞"), ("Shrimp", "🍤"), ("Fish", "🐟"),
  ("Rice", "🍚"), ("Fries", "🍟"), ("Potato", "🥔"), ("Cheese", "🧀"), ("Broccoli", "🥦"),
]

// An emoji if the name has a dish that's known, and otherwise the name's first character.
pub fn picture_of(dinner: Str) -> Text {
  words = " {unicode.lower(dinner)}"
  for (dish, picture) in pictures {
    singular = unicode.lower(dish.strip_suffix("s") else dish)
    if words.contains(" {singular}") { return picture }
  }

  unicode.upper(unicode.first_graphemes(dinner, 1))
}

expect picture_of("Chicken CURRY") == "🍛"
expect picture_of("One big taco") == "🌮"
expect picture_of("licorice") == "L"
expect picture_of("🦑 Squid") == "🦑"
