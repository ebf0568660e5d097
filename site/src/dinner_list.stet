// Dinners that can be put in order by dragging, tapping or the keyboard.
import extra/sortable { Flow, Move, Sortable }
import ./dishes { Tag }
import ./ranking { Dinner }

pub view DinnerList(
  dinners: List<Dinner>,
  label: Str,
  flow: Flow = :across,
  on.reorder: List<Dinner>,
) {
  fn reorder(move: Move<Dinner>) {
    var order = copy dinners
    move.apply(edit order, dinner => dinner)
    on.reorder(order)
  }

  <Sortable
    class="dinner-list {flow.name}"
    items={dinners}
    id={dinner => dinner}
    name={dinner => "{dinner} in {label}"}
    label={label}
    flow={flow}
    on.move={reorder(value)}
  >
    view row(dinner) { <Tag dinner={dinner}/> }
  </Sortable>
}
