import ./fixtures { dinners, friends_who_rank }

fn is_accepted(menu: Str, tie_order: Str, rankings: [Str]) -> Bool {
  Party.from_parts(dinners(menu), dinners(tie_order), friends_who_rank(rankings)) is not none
}

test "every ranking has each dinner exactly once" {
  expect is_accepted("abc", "cab", ["abc", "bca"])
  broken = each("ab", "abb", "abd", "abca", "")
  expect not is_accepted("abc", "cab", ["abc", broken])
  expect not is_accepted("abc", broken, ["abc"])
}

test "a party has 2 to 7 different dinners, and 1 to 12 friends" {
  expect not is_accepted("a", "a", ["a"])
  expect not is_accepted("aab", "ab", ["ab"])
  expect is_accepted("abcdefg", "abcdefg", ["abcdefg"])
  expect not is_accepted("abcdefgh", "abcdefgh", ["abcdefgh"])
  expect not is_accepted("ab", "ab", [])
  expect is_accepted("ab", "ab", ["ab"; 12])
  expect not is_accepted("ab", "ab", ["ab"; 13])
}
