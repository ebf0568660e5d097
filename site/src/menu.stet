// The panel for adding, renaming and removing dinners, and for declaring the order that breaks
// ties.
import browser
import icons { Icon }
import ./changes
import ./currents { majorities }
import ./dinner_list { DinnerList }
import ./dishes { Tag, color_of }
import ./evening
import ./name_fields { DinnerName, NewDinner }
import ./party { max_dinners, min_dinners }
import ./ranking { Dinner }
import ./scrolling

pub view MenuPanel() {
  <section class="panel" tabindex="-1">
    <hgroup>
      <h2>"The menu"</h2>
      <p>"A new dinner starts at the bottom of everyone's ranking."</p>
    </hgroup>
    <ul class="dinners">
      for dinner in evening.party.menu key evening.party.id_of(dinner) {
        <MenuEntry dinner={dinner} button_id="rename-{color_of(dinner)}"/>
      }
    </ul>
    if evening.party.menu.size < max_dinners {
      <NewDinner/>
    } else {
      <p class="muted">"The table is full. Remove a dinner to add another."</p>
    }
    <TieOrder/>
  </section>
}

// The cross is at the far end from the button that renames. It's hidden beside the field, where it
// would look like a way to cancel.
view MenuEntry(dinner: Dinner, button_id: HtmlName) {
  var is_renaming = false

  <li>
    if @is_renaming {
      // A long name makes every card taller, which would move the menu, or the button that's being
      // pressed to leave the field.
      <DinnerName
        dinner={dinner}
        on.enter={scrolling.hold_still(document.element("ul.dinners"), shows_focus: true)}
        on.leave={
          @is_renaming = false
          if value is some(next_focus) { scrolling.hold_still(next_focus) }
        }
        on.finish={
          @is_renaming = false
          Window.focus(button_id)
        }
      />
    } else {
      <label class="rename">
        <Tag dinner={dinner}/>
        <button
          id={button_id}
          class="ghost small"
          aria-label="Rename {dinner}"
          on.click={@is_renaming = true}
        >
          <Icon name={icons.pencil}/>"Rename"
        </button>
      </label>
      <button
        class="ghost icon small"
        aria-label="Remove {dinner}"
        disabled={evening.party.menu.size == min_dinners}
        on.click={changes.set_party(evening.party.without_dinner(dinner))}
      >
        <Icon name={icons.x}/>
      </button>
    }
  </li>
}

view TieOrder() {
  live ties = majorities(evening.party).count(vote => vote.is_tied())

  <hgroup>
    <h3>"The tie order"</h3>
    <p class="tie-note">
      "A tied vote goes to the dinner that comes first here. "
      if @ties == 0 {
        "Nothing is tied just now."
      } else {
        "That settles {@ties.with_noun("dashed arrow", "dashed arrows")}."
      }
    </p>
  </hgroup>
  <div class="tie-order">
    <DinnerList
      dinners={evening.party.tie_order}
      label="the tie order"
      on.reorder={changes.change_party(party => party.set_tie_order(value))}
    />
  </div>
}
