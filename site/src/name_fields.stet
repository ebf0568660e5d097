// The three fields for a name. They have one rule for names, and differ in what ends the typing:
//
//   Field       Enter, with a bad name   Leaving the field or the page   Escape
//   FriendName  drops it, with a notice  accepts the name, or drops it   does nothing
//   DinnerName  keeps it, and says why   accepts the name, or drops it   gives the name up
//   NewDinner   keeps it, and says why   adds nothing                    closes the suggestions
import browser
import widgets/combobox { Combobox }
import widgets/toasts
import ./changes
import ./dishes { Saucer }
import ./evening
import ./names { NameProblem, check_name }
import ./pantry { picture_of, suggest_dishes }
import ./ranking { Dinner }
import ./scrolling

// What has been typed in a field, and why it was refused. Until something is typed a field follows
// the party, so it can't undo another tab's rename.
helper name_draft() {
  pub var typed: Text? = none
  pub var problem: NameProblem? = none

  pub fn set(text: Text?) {
    @typed = text
    @problem = none
  }

  pub fn refuse(refusal: NameProblem) { @problem = refusal }
}

// A field isn't left when its page is closed, and a hidden page may be closed unannounced.
helper page_exit(is_editing: Bool, on.exit) {
  task wait_for_exit {
    run while is_editing

    await Window.wait_for(["visibilitychange", "pagehide"])
    on.exit()
  }
}

fn report_dropped(refusal: NameProblem) { toasts.show(refusal.message, kind: :warning) }

pub view FriendName(name: Text, index: Int, on.rename: Text) {
  live draft = name_draft()
  live exit = page_exit(@draft.typed is not none, on.exit: accept(@draft.typed else name))

  fn accept(typed: Text) {
    @draft.set(none)
    var others = evening.party.friends.map(friend => copy friend.name)
    _ = others.remove(index)
    new_name = check_name(typed, others) catch refusal {
      report_dropped(refusal)
      return
    }

    on.rename(new_name)
  }

  <input
    id="friend-{index}"
    class="friend-name"
    aria-label="Name of friend {index + 1}"
    autocomplete="off"
    value={@draft.typed else name}
    on.input={@draft.set(value)}
    on.change={accept(value)}
    on.blur={@draft.set(none)}
  />
}

// `on.enter` is for each Enter, whatever comes of it. `on.finish` is for a name that Enter accepts
// or Escape gives up, after which the focus needs somewhere to go. `on.leave` has the element that
// the focus has gone to, if there is one.
pub view DinnerName(dinner: Dinner, on.enter, on.finish, on.leave: Element?) {
  live draft = name_draft()
  live exit = page_exit(true, on.exit: leave(none))

  fn rename() {
    name = check_name(@draft.typed else dinner, evening.party.menu.filter(other => other != dinner))
    if name != dinner {
      changes.set_party(evening.party.with_dinner_renamed(dinner, name))
    }
  }

  fn submit() {
    on.enter()
    rename() catch refusal {
      @draft.refuse(refusal)
      return
    }

    on.finish()
  }

  fn leave(next_focus: Element?) {
    rename() catch refusal { report_dropped(refusal) }
    on.leave(next_focus)
  }

  // A press just beside the field, such as the second half of a double click, doesn't leave it.
  <form
    class="renaming"
    on.submit={submit()}
    on.mousedown={if event.target_is_self { event.prevent_default() }}
  >
    <span class="field-mark"><Saucer dinner={dinner}/></span>
    <input
      id="new-name"
      aria-label="New name for {dinner}"
      aria-invalid={@draft.problem is not none}
      autocomplete="off"
      enterkeyhint="done"
      autofocus
      value={@draft.typed else dinner}
      on.focus={document.element("input#new-name").select()}
      on.input={@draft.set(value)}
      on.blur={leave(scrolling.next_focus(event))}
      on.keydown.escape={on.finish()}
    />
    if @draft.problem is some(refusal) {
      <p class="refusal danger" role="alert">{refusal.message}</p>
    }
  </form>
}

pub view NewDinner() {
  live draft = name_draft()
  live text: Text = @draft.typed else ""

  fn add(typed: Text) {
    dinner = check_name(typed, evening.party.menu) catch refusal {
      @draft.refuse(refusal)
      return
    }

    changes.add_dinner(dinner)
    @draft.set(none)
  }

  <form on.submit={add(copy @text)}>
    <div>
      <Combobox
        aria-label="New dinner"
        placeholder="Sushi, stew, anything…"
        no_options=""
        text={@text}
        options={suggest_dishes(@text, evening.party.menu)}
        on.input={@draft.set(value)}
        on.pick={add(value)}
      >
        view row(dish) { "{picture_of(dish)} {dish}" }
      </Combobox>
    </div>
    <button>"Add dinner"</button>
  </form>
  <p class="problem danger" role="alert">{@draft.problem?.message else ""}</p>
}
