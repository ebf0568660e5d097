// The dishes that the page knows, and their pictures.
import unicode

// `name` is the one that's suggested. `spellings` are looked for, and are singular and in lower
// case.
data Dish { name: Text, picture: Text, spellings: List<Text> }

fn Dish.new(name: Str, picture: Str, also_spelled: Str? = none) -> Dish {
  var spellings: List<Text> = [unicode.lower(name.strip_suffix("s") else name)]
  if also_spelled is some(other) { spellings.push(unicode.lower(other)) }
  Dish { name, picture, spellings }
}

// Dishes come before ingredients, so that a chicken curry is drawn as a curry.
const dishes: List<Dish> = [
  Dish("Pizza", "🍕"),
  Dish("Curry", "🍛"),
  Dish("Noodles", "🍜"),
  Dish("Tacos", "🌮"),
  Dish("Salad", "🥗"),
  Dish("Sushi", "🍣"),
  Dish("Burgers", "🍔"),
  Dish("Dumplings", "🥟"),
  Dish("Pasta", "🍝"),
  Dish("Falafel", "🧆"),
  Dish("Omelet", "🍳", also_spelled: "Omelette"),
  Dish("Fondue", "🫕"),
  Dish("Burritos", "🌯"),
  Dish("Kebabs", "🥙"),
  Dish("Paella", "🥘"),
  Dish("Pancakes", "🥞"),
  Dish("Waffles", "🧇"),
  Dish("Ramen", "🍜"),
  Dish("Pho", "🍜"),
  Dish("Spaghetti", "🍝"),
  Dish("Soup", "🥣"),
  Dish("Stew", "🍲"),
  Dish("Hot pot", "🍲"),
  Dish("Hot dogs", "🌭"),
  Dish("Sandwich", "🥪"),
  Dish("Barbecue", "🍖"),
  Dish("Pie", "🥧"),
  Dish("Cake", "🍰"),
  Dish("Ice cream", "🍨"),
  Dish("Leftovers", "🥡"),
  Dish("Steak", "🥩"),
  Dish("Chicken", "🍗"),
  Dish("Lobster", "🦞"),
  Dish("Shrimp", "🍤"),
  Dish("Fish", "🐟"),
  Dish("Rice", "🍚"),
  Dish("Fries", "🍟"),
  Dish("Potato", "🥔"),
  Dish("Cheese", "🧀"),
  Dish("Broccoli", "🥦"),
]

// The name's own picture, or else one that's kept from an earlier name, or else its initial.
pub fn picture_of(dinner: Str, kept: Text? = none) -> Text {
  unicode.upper(own_picture(dinner) else kept else first_seen(dinner) else "?")
}

// The emoji of a known dish that's in the name, or else the symbol that it starts with.
pub fn own_picture(name: Str) -> Text? {
  words = " {unicode.lower(name)}"
  for dish in dishes {
    for spelling in dish.spellings {
      if words.split_text(" {spelling}").list()[1..].any(ends_a_dish) { return dish.picture }
    }
  }

  first = try first_seen(name)
  for letter in first.chars {
    if is_symbol(letter) { return first }
  }

  none
}

// No letter may follow a dish, apart from a plural's.
fn ends_a_dish(rest: Str) -> Bool {
  ["", "s", "es"].any(
    plural => rest.strip_prefix(plural) is some(after) and not starts_with_letter(after)
  )
}

// An accent or a character that can't be seen, such as a soft hyphen, doesn't end a word.
fn starts_with_letter(text: Str) -> Bool {
  for character in text.chars {
    if unicode.mark_category(character) is none and not unicode.is_default_ignorable(character) {
      return unicode.is_letter(character)
    }
  }

  false
}

fn first_seen(name: Str) -> Text? {
  for character in unicode.graphemes(name) {
    for letter in character.chars {
      if is_seen(letter) { return character }
    }
  }

  none
}

// Unicode files a few everyday symbols and emoji elsewhere. U+20E3 makes a keycap of a digit.
fn is_symbol(letter: Char) -> Bool {
  unicode.category(letter) is :math_symbol | :currency_symbol | :modifier_symbol | :other_symbol
    or letter is '#' | '%' | '&' | '*' | '@' | '‼' | '⁉' | 'ℹ' | '〰' | '〽' | '\u{20e3}'
}

// U+2800 is the blank in Braille.
pub fn is_seen(letter: Char) -> Bool {
  unicode.is_printable(letter)
    and not unicode.is_default_ignorable(letter)
    and letter is not ' ' | '\u{2800}'
}

// A few known dishes that start with what's been typed, and aren't on the menu yet.
pub fn suggest_dishes(typed: Str, menu: [Text]) -> List<Text> {
  var names = dishes.map(dish => copy dish.name)
  names.retain(name => unicode.lower(name).starts_with(unicode.lower(unicode.trim(typed))))
  names.retain(name => not menu.any(dinner => unicode.equals_no_case(dinner, name)))
  names.truncate(6)
  names
}

expect suggest_dishes(" pa", ["pasta"]) == ["Paella", "Pancakes"]
expect picture_of("Chicken CURRY") == "🍛"
expect picture_of("One big taco") == "🌮"
expect picture_of("licorice") == "L"
expect picture_of(each("Omelette", "Two OMELETTES")) == "🍳" and picture_of("Omeletted") == "O"
expect picture_of("🦑 Squid") == "🦑"
expect picture_of("\u{200b} thai") == "T" and picture_of("\u{2800}") == "?"
expect picture_of("Luigi's", kept: "🍕") == "🍕" and picture_of("Fish soup", kept: "🍕") == "🥣"
expect own_picture(each("'Nduja", "¡Olé!", "\"Joe's\"", "5 Guys", "寿司", "Squid 🦑")) is none

test "an emoji or another symbol that starts a name is its own picture" {
  symbol = each("🦑", "🇮🇹", "👩🏽‍🍳", "1️⃣", "‼️", "★", "$", "+", "#")
  expect own_picture("{symbol} night") == symbol and own_picture("\u{200b}{symbol}") == symbol
}

// Otherwise a save in which one of these is kept would be refused.
expect dishes.all(dish => own_picture(dish.picture) == dish.picture)
