// Puts the dinners of a whirlpool in a circle, in which each beats the next.
import ./party { Party }
import ./ranking { Dinner, has_no_repeats, is_order_of }
import ./voting { beats, one_beats_the_other }

part proofs/circles

// Each dinner beats the next, and the last beats the first, unless it's alone.
pub spec fn is_circle(party: Party, dinners: [Dinner]) -> Bool {
  is_path(party, dinners)
    and (dinners.size == 1 or beats(party, dinners[dinners.size - 1], dinners[0]))
}

spec fn is_path(party: Party, dinners: [Dinner]) -> Bool {
  dinners.size > 0
    and dinners.all_distinct(dinner => dinner)
    and every i in 1..dinners.size { beats(party, dinners[i - 1], dinners[i]) }
}

// However the dinners are split in two, an arrow leads from each part to the other.
pub spec fn are_connected(party: Party, dinners: [Dinner]) -> Bool {
  every group: List<Dinner> {
    if splits(group, dinners) { has_way_out(party, group, dinners) }
  }
}

pub spec fn splits(group: [Dinner], dinners: [Dinner]) -> Bool {
  dinners.any(dinner => group.has(dinner)) and dinners.any(dinner => not group.has(dinner))
}

pub spec fn has_way_out(party: Party, group: [Dinner], dinners: [Dinner]) -> Bool {
  any inside in dinners {
    any outside in dinners {
      group.has(inside) and not group.has(outside) and beats(party, inside, outside)
    }
  }
}

pub fn circle_of(party: Party, dinners: [Dinner]) -> List<Dinner> {
  proved require dinners.size > 0 and has_no_repeats(dinners)
  proved require dinners.all(dinner => party.menu.has(dinner)) and are_connected(party, dinners)
  claim terminates
  claim never panics except ["deep recursion"]
  claim is_circle(party, result) and is_order_of(result, dinners)

  proof some_circle_has_them_all(party, dinners, dinners[..1])
  close_circle(party, dinners[..1], dinners[1..]) else panic("connected dinners have no circle")
}

// Tries every way to lead `path` through the `rest` and back to its start.
fn close_circle(party: Party, path: [Dinner], rest: [Dinner]) -> List<Dinner>? {
  proved require is_path(party, path) and rest.all(dinner => not path.has(dinner))
  claim terminates
  claim never panics except ["deep recursion"]
  claim if result is some(circle) { completes(party, circle, path, rest) }
  claim if result is none {
    every circle: List<Dinner> { not completes(party, circle, path, rest) }
  }

  decreases rest.size

  end = path[path.size - 1]
  if rest.is_empty() and (path.size == 1 or beats(party, end, path[0])) { return path }
  for tried, next in rest {
    invariant every circle: List<Dinner> {
      if completes(party, circle, path, rest) and circle.size > path.size {
        not rest[..tried].has(circle[path.size])
      }
    }

    if not beats(party, end, next) { continue }
    others = rest.filter(dinner => dinner != next)
    if close_circle(party, path + [next], others) is some(circle) { return circle }
  }

  none
}

spec fn completes(party: Party, circle: [Dinner], path: [Dinner], rest: [Dinner]) -> Bool {
  is_circle(party, circle)
    and path.is_prefix_of(circle)
    and rest.all(dinner => circle.has(dinner))
    and every i in path.size..circle.size { rest.has(circle[i]) }
}
