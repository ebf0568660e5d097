// The panel for adding and removing dinners, and for declaring the order that breaks ties.
import icons { Icon }
import widgets/combobox { Combobox }
import ./currents { majorities }
import ./dinner_list { DinnerList }
import ./dishes { Tag }
import ./evening
import ./names { check_name }
import ./pantry { picture_of, suggest_dishes }
import ./party { max_dinners, min_dinners }
import ./ranking { Dinner }

pub view MenuPanel() {
  <section class="panel" tabindex="-1">
    <hgroup>
      <h2>"The menu"</h2>
      <p>"A new dinner starts at the bottom of everyone's ranking."</p>
    </hgroup>
    <ul class="dinners">
      for dinner in evening.party.menu { <MenuEntry dinner={dinner}/> }
    </ul>
    if evening.party.menu.size < max_dinners {
      <NewDinner/>
    } else {
      <p class="muted">"The table is full. Remove a dinner to add another."</p>
    }
    <TieOrder/>
  </section>
}

view MenuEntry(dinner: Dinner) {
  <li>
    <Tag dinner={dinner}/>
    <button
      class="ghost icon small"
      aria-label="Remove {dinner}"
      disabled={evening.party.menu.size == min_dinners}
      on.click={evening.set_party(evening.party.without_dinner(dinner))}
    >
      <Icon name={icons.x}/>
    </button>
  </li>
}

view NewDinner() {
  var draft = ""
  var problem = ""

  fn add(typed: Text) {
    dinner = check_name(typed, evening.party.menu) catch refusal {
      @problem = refusal.message
      return
    }

    evening.set_party(evening.party.with_dinner(dinner))
    edit_draft("")
  }

  fn edit_draft(text: Str) {
    @draft = text
    @problem = ""
  }

  <form on.submit={add(copy @draft)}>
    <div>
      <Combobox
        aria-label="New dinner"
        placeholder="Sushi, stew, anything…"
        no_options=""
        text={@draft}
        options={suggest_dishes(@draft, evening.party.menu)}
        on.input={edit_draft(value)}
        on.pick={add(value)}
      >
        view row(dish) { "{picture_of(dish)} {dish}" }
      </Combobox>
    </div>
    <button>"Add dinner"</button>
  </form>
  <p class="problem danger" role="alert">{@problem}</p>
}

view TieOrder() {
  live ties = majorities(evening.party).count(vote => vote.is_tied())

  <hgroup>
    <h3>"The tie order"</h3>
    <p class="tie-note">
      "A tied vote goes to the dinner that comes first here. "
      if @ties == 0 {
        "Nothing is tied just now."
      } else {
        "That settles {@ties.with_noun("dashed arrow", "dashed arrows")}."
      }
    </p>
  </hgroup>
  <div class="tie-order">
    <DinnerList
      dinners={evening.party.tie_order}
      label="the tie order"
      on.reorder={evening.change_party(party => party.set_tie_order(value))}
    />
  </div>
}
