import ./fixtures { party_with_menu }
import ./names { check_name }
import ./party { max_dinners }

fn written(party: Party) -> List<Text> {
  marks_of(party).map(mark => "{mark.picture}{mark.number.map(number => "{number}") else ""}")
}

test "only dinners that share a picture or an initial get numbers" {
  party = party_with_menu(["Thai", "Tapas", "Pizza", "Noodles", "Gumbo", "Pho", "Turkish"])
  expect written(party) == ["T1", "T2", "🍕", "🍜4", "G", "🍜6", "T7"]
  expect written(party.without_dinners(["Thai", "Noodles"])) == ["T2", "🍕", "G", "🍜", "T7"]
}

test "pictures that are drawn alike count as shared, however they're spelled" {
  (dinner, twin) = each(
    ("Thai", "Thai\u{200b}"),
    ("Thai", "\u{200b}Thai"),
    ("Thai", "T\u{200d}hai"),
    ("\u{2060}Thai", "\u{200b}Thai"),
    ("Pizza", "🍕\u{fe0f} night"),
    ("Éclair", "e\u{301}toufée"),
    ("Thai", "Ｔapas"),
    ("Kimchi", "Каша"),
    ("\u{2800}", "\u{2800}\u{2800}"),
  )
  expect marks_of(party_with_menu([dinner, twin])).map(mark => mark.number) == [some(1), some(2)]
}

// Each key, and how it looks at the start of a name.
const keys: List<(Text, Text)> = [
  ("t", "T"), ("T", "T"), ("\u{422}", "T"), ("1", "1"), ("2", "2"), ("?", "?"), ("🍜", "🍜"),
  (" pho", "🍜"), ("\u{200b}", ""), ("\u{200d}", ""), ("\u{fe0f}", ""), ("\u{2800}", ""),
]

type Presses = List<u8> where it.size <= 3

test "whatever is typed, every mark can be seen, and no two read alike" (
  entries: List<(Presses, u8?)>,
) {
  var party = party_with_menu(["Gumbo", "Pizza"])
  for (presses, renaming) in entries {
    typed = presses.map(press => keys[press % keys.size].0).join("")
    name = check_name(typed, party.menu) catch _ { continue }
    if renaming is some(place) {
      party = party.with_dinner_renamed(party.menu[place % party.menu.size], name)
    } else {
      if party.menu.size == max_dinners { party = party.without_dinner(party.menu[0]) }
      party = party.with_dinner(name, 1)
    }

    var seen = written(party)
    for edit mark in seen {
      for (key, look) in keys { mark = mark.replace(key, look) }
    }

    expect not seen.has("") and Set.of(seen).size == party.menu.size
  }
}

test "a renamed dinner keeps its picture, unless its new name has one or it had only an initial" {
  var party = party_with_menu(["Goulash", "Pizza"])
  for (name, mark) in [
    ("Moussaka", "M"), ("'Nduja", "'"), ("5 Guys", "5"), ("Fish soup", "🥣"), ("Grandma's", "🥣"),
    ("Nana's", "🥣"), ("🦑 Squid", "🦑"), ("Calamari", "🦑"), ("★ Stew", "🍲"), ("★ Special", "★"),
    ("Goulash", "★"),
  ] {
    party = party.with_dinner_renamed(party.menu[0], name)
    expect written(party) == [mark, "🍕"]
  }
}

test "a kept picture is numbered like any other, and goes with its dinner" {
  party = party_with_menu(["Gumbo", "Pizza", "Thai"]).with_dinner_renamed("Pizza", "Luigi's")
  expect written(party.with_dinner("Pizza", 1)) == ["G", "🍕2", "T", "🍕4"]
  expect written(party.without_dinner("Gumbo")) == ["🍕", "T"]
  expect written(party.without_dinner("Luigi's").with_dinner("Luigi's", 1)) == ["G", "T", "L"]
}
