// Dinners that can be put in order by dragging, tapping or the keyboard.
import extra/sortable { Flow, Move, Sortable }
import ./dishes { Tag }
import ./ranking { Dinner }
import ./voting { Vote }

// If there's a `vote`, its two dinners stand out from the rest.
pub view DinnerList(
  dinners: List<Dinner>,
  label: Str,
  flow: Flow = :across,
  vote: Vote? = none,
  on.reorder: List<Dinner>,
) {
  fn reorder(move: Move<Dinner>) {
    var order = copy dinners
    move.apply(edit order, dinner => dinner)
    on.reorder(order)
  }

  <Sortable
    class="dinner-list {flow.name}"
    items={dinners}
    id={dinner => dinner}
    name={dinner => "{dinner} in {label}"}
    label={label}
    flow={flow}
    on.move={reorder(value)}
  >
    view row(dinner) {
      <Tag
        dinner={dinner}
        is_dimmed={vote is some(held) and dinner != held.winner and dinner != held.loser}
      />
    }
  </Sortable>
}
