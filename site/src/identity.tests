import ./fixtures { dinners, party_of }
import ./party { max_dinners, min_dinners }
import ./samples { Sample }

const abc = party_of("abc", ["abc"])

test "dinners that swap names are followed, and not their names" {
  swapped =
    abc.with_dinner_renamed("a", "z").with_dinner_renamed("b", "a").with_dinner_renamed("z", "b")
  expect follow_order(abc, swapped, dinners("acb")) == dinners("bca")
}

test "a dinner that takes a removed one's color and places, or is renamed as it, isn't that one" {
  smaller = abc.without_dinner("c")
  later = each(smaller.with_dinner("z", 1), smaller.with_dinner_renamed("a", "c"))
  expect follow(abc, later, "c") is none and follow_order(abc, later, abc.menu) is none
}

test "from one example to another, a dinner is followed by its name" {
  (friday, compromise) = (Sample.friday.party(), Sample.compromise.party().with_origin(1))
  expect friday.menu.map(dinner => follow(friday, compromise, dinner) else "gone")
    == ["Pizza", "Curry", "gone", "Tacos", "gone"]
}

type Change = add | remove(u8) | rename(u8, u8)
type Changes = List<Change> where it.size <= 12

test "after any changes, each dinner is where watching them one by one left it" (changes: Changes) {
  var later = abc
  var watched: List<Dinner?> = abc.menu.map(dinner => some(copy dinner))
  for number, change in changes {
    match change {
      :add => if later.menu.size < max_dinners {
        later = later.with_dinner("New {number}", u32(number + 1))
      }
      :remove(place) => {
        if later.menu.size == min_dinners { continue }
        dinner = copy later.menu[place % later.menu.size]
        later = later.without_dinner(dinner)
        if watched.find(dinner) is some(i) { watched[i] = none }
      }
      :rename(place, letter) => {
        (dinner, name) = (copy later.menu[place % later.menu.size], dinners("abcde")[letter % 5])
        i = watched.find(dinner) else continue
        if later.menu.has(name) { continue }
        later = later.with_dinner_renamed(dinner, name)
        watched[i] = name
      }
    }

    expect abc.menu.map(dinner => follow(abc, later, dinner)) == watched
    expect (follow_order(abc, later, abc.menu) is none)
      == (watched.has(none) or later.menu.size > 3)
  }
}
