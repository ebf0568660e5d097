// How a dinner looks, wherever it's drawn.
import unicode
import ./evening
import ./marks { Mark, marks_of }
import ./ranking { Dinner }

live menu_marks: List<Mark> = marks_of(evening.party)
pub live has_numbered_marks = @menu_marks.any(mark => mark.number is not none)

fn mark_of(dinner: Dinner) -> Mark { @menu_marks[evening.party.place_of(dinner)] }

// The number in the dinner's `dish-` class, which gives it a color of its own.
pub fn color_of(dinner: Dinner) -> Int { evening.party.color_of(dinner) }

// A plate for an SVG drawing, centered on the origin.
pub view Plate(dinner: Dinner) {
  live name = unicode.truncate(dinner, 14)

  <g class="plate dish-{color_of(dinner)}">
    <circle class="shadow" cy="4" r="45"/>
    <circle class="china" r="43"/>
    <circle class="well" r="33"/>
    <text class="food" y="7"><DrawnMark dinner={dinner}/></text>
    <rect class="ribbon" x="-45" y="19" width="90" height="23" rx="11.5"/>
    <text
      class="name"
      y="36"
      textLength={if unicode.display_width(@name) > 8 { 78 }}
      lengthAdjust="spacingAndGlyphs"
    >
      {@name}
    </text>
  </g>
}

// A dinner's name in its color, for use outside a drawing.
pub view Tag(dinner: Dinner, is_dimmed: Bool = false) {
  <span class="tag dish-{color_of(dinner)}" class.dimmed={is_dimmed} title={dinner}>
    <Saucer dinner={dinner}/>
    <span class="tag-name">{dinner}</span>
  </span>
}

// A dinner's mark, to go inside an SVG text.
pub view DrawnMark(dinner: Dinner) {
  live mark = mark_of(dinner)

  <tspan class.numbered={@mark.number is not none}>{@mark.text()}</tspan>
}

// A dinner's mark, for use outside a drawing.
pub view Saucer(dinner: Dinner) {
  live mark = mark_of(dinner)

  <span
    class="saucer dish-{color_of(dinner)}"
    class.numbered={@mark.number is not none}
    aria-hidden="true"
  >
    {@mark.text()}
  </span>
}
