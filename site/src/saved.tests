import ./fixtures { AnyParty, party_with_menu }
import ./samples { Sample }

test "a party reads back as it was" (any_party: AnyParty) {
  party = any_party.build()
  expect json.decode<SavedParty>(json.encode(SavedParty(party))).restore() == party
}

fn blank_lineages(count: Int) -> List<Lineage> { List.filled(count, Lineage { origin: no_origin }) }

test "a party that breaks a rule isn't restored" {
  good = SavedParty { menu: ["a", "b"], ties: [0, 1], friends: [("Ada", [1, 0])] }
  expect good.restore() is not none
  bad = each(
    SavedParty { ..good, menu: ["a", "A"] },
    SavedParty { ..good, ties: [0, 2] },
    SavedParty { ..good, colors: some([3, 3]) },
    SavedParty { ..good, colors: some([0, 7]) },
    SavedParty { ..good, colors: some([-1, 0]) },
    SavedParty { ..good, colors: some([0]) },
    SavedParty { ..good, colors: some([0, 1, 2]) },
    SavedParty { ..good, lineages: blank_lineages(1) },
    SavedParty { ..good, lineages: blank_lineages(3) },
    SavedParty { ..good, colors: some([0, 1, 2]), lineages: blank_lineages(3) },
    SavedParty { ..good, out: some([true]) },
    SavedParty { ..good, out: some([]) },
    SavedParty { ..good, out: some([false, false]) },
    SavedParty { ..good, friends: [("Ada", [1, 1])] },
    SavedParty { ..good, friends: [("Ada", [1, 0, -1])] },
    SavedParty { ..good, friends: [("", [1, 0])] },
  )
  expect bad.restore() is none
}

// Comparing every pair of these names once froze the page.
test "a party that's far too large is refused at once" {
  names = List.filled_by(20_000, i => "é{i}")
  expect SavedParty { menu: names, ties: [], friends: [] }.restore() is none
  crowd: List<(Text, List<Int>)> = names.map(name => (copy name, [0, 1]))
  expect SavedParty { menu: ["a", "b"], ties: [0, 1], friends: crowd }.restore() is none
}

expect Sample.all.all(sample => has_good_names(sample.party()))

const awkward_keys: List<Text> = [
  "a", "A", "é", "e\u{301}", "\u{301}", "ß", "SS", "İ", " ", "\u{a0}", "\n", "\u{200b}", "\u{feff}",
  "\u{0}", "\"", "\\", "🦑",
]

type Keys = List<u8> where it.size <= 4

test "names that were accepted one by one are good in any order" (entries: List<Keys>) {
  var names = List<Text>()
  for keys in entries {
    typed = keys.map(key => awkward_keys[key % awkward_keys.size]).join("")
    name = check_name(typed, names) catch _ { continue }
    names.push(name)
  }

  expect are_good_names(names) and are_good_names(names.reversed())
}

test "a kept picture that no name could have left is refused" {
  var lineages = blank_lineages(2)
  picture: Text = each("🍕", "", "T", "🍕1", "Pizza", "\u{200b}", "★{"\u{301}".repeat(24)}")
  lineages[0].picture = picture
  saved = SavedParty { menu: ["a", "b"], ties: [0, 1], friends: [("Ada", [1, 0])], lineages }
  expect (saved.restore() is not none) == (picture == "🍕")
}

// These join their neighbors into one character, or change when they're put in capitals.
const picture_keys: List<Text> = [
  "a",
  " ",
  " pho",
  "★",
  "ⓐ",
  "🦑",
  "🇮",
  "🏽",
  "\u{200b}",
  "\u{200d}",
  "\u{20e3}",
  "\u{345}",
  "\u{600}",
]

test "a party reads back after any renames" (entries: List<Keys>) {
  var party = party_with_menu(["Gumbo", "Pizza"])
  for keys in entries {
    typed = keys.map(key => picture_keys[key % picture_keys.size]).join("")
    name = check_name(typed, party.menu) catch _ { continue }
    party = party.with_dinner_renamed(party.menu[0], name)
    expect SavedParty.read(json.encode(SavedParty(party)))?.restore() == party
  }
}
