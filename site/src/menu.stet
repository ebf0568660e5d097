// The panel for adding, renaming and removing dinners, and for declaring the order that breaks
// ties.
import browser
import icons { Icon }
import widgets/combobox { Combobox }
import widgets/toasts
import ./changes
import ./currents { majorities }
import ./dinner_list { DinnerList }
import ./dishes { Saucer, Tag, color_of }
import ./evening
import ./names { NameProblem, check_name }
import ./pantry { picture_of, suggest_dishes }
import ./party { max_dinners, min_dinners }
import ./ranking { Dinner }
import ./scrolling

pub view MenuPanel() {
  <section class="panel" tabindex="-1">
    <hgroup>
      <h2>"The menu"</h2>
      <p>"A new dinner starts at the bottom of everyone's ranking."</p>
    </hgroup>
    <ul class="dinners">
      for dinner in evening.party.menu key evening.party.id_of(dinner) {
        <MenuEntry dinner={dinner} button_id="rename-{color_of(dinner)}"/>
      }
    </ul>
    if evening.party.menu.size < max_dinners {
      <NewDinner/>
    } else {
      <p class="muted">"The table is full. Remove a dinner to add another."</p>
    }
    <TieOrder/>
  </section>
}

// The cross is at the far end from the button that renames. It's hidden beside the field, where it
// would look like a way to cancel.
view MenuEntry(dinner: Dinner, button_id: HtmlName) {
  var is_renaming = false

  <li>
    if @is_renaming {
      <NameField
        dinner={dinner}
        on.leave={@is_renaming = false}
        on.finish={
          @is_renaming = false
          Window.focus(button_id)
        }
      />
    } else {
      <label class="rename">
        <Tag dinner={dinner}/>
        <button
          id={button_id}
          class="ghost small"
          aria-label="Rename {dinner}"
          on.click={@is_renaming = true}
        >
          <Icon name={icons.pencil}/>"Rename"
        </button>
      </label>
      <button
        class="ghost icon small"
        aria-label="Remove {dinner}"
        disabled={evening.party.menu.size == min_dinners}
        on.click={changes.set_party(evening.party.without_dinner(dinner))}
      >
        <Icon name={icons.x}/>
      </button>
    }
  </li>
}

// `on.finish` is for Enter and Escape, after which the focus needs somewhere to go.
view NameField(dinner: Dinner, on.leave, on.finish) {
  // Until something is typed the field follows the dinner, so it can't undo another tab's rename.
  var typed: Text? = none
  var problem: NameProblem? = none

  fn submit() {
    scrolling.hold_still(document.element("ul.dinners"), shows_focus: true)
    rename(dinner, @typed else dinner) catch refusal {
      @problem = refusal
      return
    }

    on.finish()
  }

  fn leave() {
    rename(dinner, @typed else dinner) catch refusal {
      toasts.show(refusal.message, kind: :warning)
    }

    on.leave()
  }

  // A field isn't left when its page is closed, and a hidden page may be closed unannounced.
  task keep_typed_name {
    await Window.wait_for(["visibilitychange", "pagehide"])
    leave()
  }

  // A press just beside the field, such as the second half of a double click, doesn't leave it.
  <form
    class="renaming"
    on.submit={submit()}
    on.mousedown={if event.target_is_self { event.prevent_default() }}
  >
    <span class="field-mark"><Saucer dinner={dinner}/></span>
    <input
      id="new-name"
      aria-label="New name for {dinner}"
      aria-invalid={@problem is not none}
      autocomplete="off"
      enterkeyhint="done"
      autofocus
      value={@typed else dinner}
      on.focus={document.element("input#new-name").select()}
      on.input={
        @typed = value
        @problem = none
      }
      on.blur={
        // A long name makes every card taller, which would move the button that's being pressed.
        if scrolling.next_focus(event) is some(next) { scrolling.hold_still(next) }
        leave()
      }
      on.keydown.escape={on.finish()}
    />
    if @problem is some(refusal) {
      <p class="refusal danger" role="alert">{refusal.message}</p>
    }
  </form>
}

fn rename(dinner: Dinner, typed: Str) {
  name = check_name(typed, evening.party.menu.filter(other => other != dinner))
  if name != dinner {
    changes.set_party(evening.party.with_dinner_renamed(dinner, name))
  }
}

view NewDinner() {
  var draft = ""
  var problem = ""

  fn add(typed: Text) {
    dinner = check_name(typed, evening.party.menu) catch refusal {
      @problem = refusal.message
      return
    }

    changes.add_dinner(dinner)
    edit_draft("")
  }

  fn edit_draft(text: Str) {
    @draft = text
    @problem = ""
  }

  <form on.submit={add(copy @draft)}>
    <div>
      <Combobox
        aria-label="New dinner"
        placeholder="Sushi, stew, anything…"
        no_options=""
        text={@draft}
        options={suggest_dishes(@draft, evening.party.menu)}
        on.input={edit_draft(value)}
        on.pick={add(value)}
      >
        view row(dish) { "{picture_of(dish)} {dish}" }
      </Combobox>
    </div>
    <button>"Add dinner"</button>
  </form>
  <p class="problem danger" role="alert">{@problem}</p>
}

view TieOrder() {
  live ties = majorities(evening.party).count(vote => vote.is_tied())

  <hgroup>
    <h3>"The tie order"</h3>
    <p class="tie-note">
      "A tied vote goes to the dinner that comes first here. "
      if @ties == 0 {
        "Nothing is tied just now."
      } else {
        "That settles {@ties.with_noun("dashed arrow", "dashed arrows")}."
      }
    </p>
  </hgroup>
  <div class="tie-order">
    <DinnerList
      dinners={evening.party.tie_order}
      label="the tie order"
      on.reorder={changes.change_party(party => party.set_tie_order(value))}
    />
  </div>
}
