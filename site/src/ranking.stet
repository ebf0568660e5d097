// Lists of dinners in some order. A friend's ranking, the order that breaks ties and an agenda are
// all such lists.

// Within one party, a dinner is known by its name.
pub type Dinner = Text

pub fn has_no_repeats(dinners: [Dinner]) -> Bool {
  every later in 0..dinners.size {
    every earlier in 0..later { dinners[earlier] != dinners[later] }
  }
}

// Whether `order` has every dinner on the menu exactly once, and nothing else.
pub fn is_order_of(order: [Dinner], menu: [Dinner]) -> Bool {
  // Strangers are ruled out first, since comparing thousands of them would freeze the page.
  order.all(dinner => menu.has(dinner))
    and has_no_repeats(order)
    and menu.all(dinner => order.has(dinner))
}

pub fn ranks_above(ranking: [Dinner], dinner: Dinner, rival: Dinner) -> Bool {
  claim if result { ranking.has(dinner) and ranking.has(rival) }
  claim if has_no_repeats(ranking) {
    every i in 0..ranking.size {
      every j in 0..ranking.size {
        if ranking[i] == dinner and ranking[j] == rival { result == (i < j) }
      }
    }
  }

  place = ranking.find(dinner) else return false
  rival_place = ranking.find(rival) else return false
  place < rival_place
}

// Whether the two orders put every pair of these dinners the same way round.
pub spec fn agree_on(dinners: [Dinner], order: [Dinner], other: [Dinner]) -> Bool {
  every dinner in dinners {
    every rival in dinners {
      ranks_above(order, dinner, rival) == ranks_above(other, dinner, rival)
    }
  }
}

pub fn with_dinner_at(order: [Dinner], place: Int, dinner: Dinner) -> List<Dinner> {
  require 0 <= place <= order.size
  proved require has_no_repeats(order) and not order.has(dinner)
  claim result.size == order.size + 1 and result[place] == dinner
  claim every i in 0..place { result[i] == order[i] }
  claim every i in place + 1..result.size { result[i] == order[i - 1] }
  claim has_no_repeats(result)

  var longer: List<Dinner> = order
  longer.insert(place, dinner)
  longer
}

pub fn appended(order: [Dinner], dinner: Dinner) -> List<Dinner> {
  claim agree_on(order, result, order)
  claim if has_no_repeats(order) and not order.has(dinner) { has_no_repeats(result) }
  claim every other: Dinner { result.has(other) == (order.has(other) or other == dinner) }

  order + [dinner]
}

pub fn struck_out(order: [Dinner], dinner: Dinner) -> List<Dinner> {
  claim result.size == order.size - 1
  claim if has_no_repeats(order) {
    has_no_repeats(result)
      and every other: Dinner { result.has(other) == (order.has(other) and other != dinner) }
  }

  claim if has_no_repeats(order) { agree_on(result, result, order) }

  var shorter: List<Dinner> = order
  _ = shorter.remove(order.find(dinner) else panic("{dinner} isn't in the list"))
  shorter
}

// What `dinner` is called once `from` has been renamed `to`.
pub fn renamed(dinner: Dinner, from: Dinner, to: Dinner) -> Dinner {
  if dinner == from { to } else { dinner }
}

pub fn renamed_in(order: [Dinner], from: Dinner, to: Dinner) -> List<Dinner> {
  claim result.size == order.size
  claim every i, dinner in order {
    result[i] == if dinner == from { to } else { dinner }
  }

  order.map(dinner => renamed(dinner, from, to))
}

pub proof fn a_rename_keeps_preferences(
  order: [Dinner],
  from: Dinner,
  to: Dinner,
  dinner: Dinner,
  rival: Dinner,
) {
  require has_no_repeats(order) and not order.has(to) and order.has(dinner) and order.has(rival)
  claim ranks_above(
    renamed_in(order, from, to),
    renamed(dinner, from, to),
    renamed(rival, from, to),
  ) == ranks_above(order, dinner, rival)
}

pub proof fn orders_are_as_long(order: [Dinner], menu: [Dinner]) {
  require has_no_repeats(menu) and is_order_of(order, menu)
  claim order.size == menu.size

  pigeonhole(order, dinner => dinner, menu)
  pigeonhole(menu, dinner => dinner, order)
}
