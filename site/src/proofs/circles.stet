// Camion's theorem: connected dinners make a circle, since any shorter one can be made longer.
part of circles

spec fn is_circle_among(party: Party, circle: [Dinner], dinners: [Dinner]) -> Bool {
  is_circle(party, circle) and circle.all(dinner => dinners.has(dinner)) and circle[0] == dinners[0]
}

proof fn some_circle_has_them_all(party: Party, dinners: [Dinner], circle: [Dinner]) {
  require has_no_repeats(dinners) and dinners.all(dinner => party.menu.has(dinner))
  require are_connected(party, dinners) and is_circle_among(party, circle, dinners)
  require circle.size <= dinners.size
  claim any whole: List<Dinner> { completes(party, whole, dinners[..1], dinners[1..]) }
  decreases dinners.size - circle.size

  pigeonhole(dinners, dinner => dinner, party.menu)
  if dinners.all(dinner => circle.has(dinner)) {
    prove completes(party, circle, dinners[..1], dinners[1..])
  } else {
    spec longer = widened(party, dinners, circle)
    pigeonhole(longer, dinner => dinner, dinners)
    some_circle_has_them_all(party, dinners, longer)
  }
}

// The `champions` beat the whole circle. If there are any, some other outsider beats one of them,
// and the two join together. Otherwise any outsider that beats a member can join alone.
spec fn widened(party: Party, dinners: [Dinner], circle: [Dinner]) -> [Dinner] {
  opaque

  require dinners.size <= party.menu.size and dinners.all(dinner => party.menu.has(dinner))
  require are_connected(party, dinners) and is_circle_among(party, circle, dinners)
  require not dinners.all(dinner => circle.has(dinner))
  claim is_circle_among(party, result, dinners) and result.size > circle.size

  within_reach =
    dinners.filter(dinner => circle.has(dinner) or circle.any(it => beats(party, it, dinner)))
  if splits(within_reach, dinners) {
    (outsider, champion) = way_out(party, within_reach, dinners)
    prove every member in circle { beats(party, champion, member) } by {
      one_beats_the_other(party, champion, member)
    }

    place = circle.find_where(it => beats(party, it, outsider)) else never
    return spliced(party, circle, place + 1, [outsider, champion])
  }

  (outsider, _) = way_out(party, dinners.filter(dinner => not circle.has(dinner)), dinners)
  prove every member in circle {
    beats(party, member, outsider) != beats(party, outsider, member)
  } by {
    one_beats_the_other(party, outsider, member)
  }

  spliced(party, circle, gap_for(party, circle, outsider), [outsider])
}

spec fn way_out(party: Party, group: [Dinner], dinners: [Dinner]) -> (Dinner, Dinner) {
  opaque

  require has_way_out(party, group, dinners)
  claim dinners.has(result.0) and group.has(result.0)
  claim dinners.has(result.1) and not group.has(result.1)
  claim beats(party, result.0, result.1)

  inside = dinners.first_where(
    it => group.has(it) and dinners.any(other => not group.has(other) and beats(party, it, other))
  ) else never
  (
    inside,
    dinners.first_where(other => not group.has(other) and beats(party, inside, other)) else never,
  )
}

// An outsider that beats some members and loses to others fits between two of them.
spec fn gap_for(party: Party, circle: [Dinner], outsider: Dinner) -> Int {
  opaque

  require circle.all(it => beats(party, it, outsider) != beats(party, outsider, it))
  require circle.any(it => beats(party, it, outsider))
    and circle.any(it => beats(party, outsider, it))
  claim 0 < result <= circle.size and beats(party, circle[result - 1], outsider)
  claim beats(party, outsider, circle.get(result) else circle[0])

  if beats(party, circle[0], outsider) {
    circle.find_where(it => beats(party, outsider, it)) else never
  } else {
    (circle.find_last_where(it => beats(party, it, outsider)) else never) + 1
  }
}

spec fn spliced(party: Party, circle: [Dinner], place: Int, path: [Dinner]) -> [Dinner] {
  opaque

  require is_circle(party, circle) and is_path(party, path) and path.all(it => not circle.has(it))
  require 0 < place <= circle.size and beats(party, circle[place - 1], path[0])
  require beats(party, path[path.size - 1], circle.get(place) else circle[0])
  claim result.size == circle.size + path.size and result[0] == circle[0]
  claim result.all(dinner => circle.has(dinner) or path.has(dinner))
  claim is_circle(party, result)

  circle[..place] + path + circle[place..]
}
