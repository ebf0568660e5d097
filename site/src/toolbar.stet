// The buttons that act on the whole party.
import icons { Icon }
import widgets/menus
import ./asking
import ./invitation { Invitation }
import ./samples { Sample }
import ./sharing
import ./undoing

pub view Toolbar() {
  <div class="row toolbar">
    <menus.Menu>
      view label() { "Examples" <Icon name={icons.chevron_down}/> }
      for sample in Sample.all {
        <menus.MenuItem on.click={offer_example(sample)}>{sample.title}</menus.MenuItem>
      }
    </menus.Menu>
    <button data-tip="Give everyone a random ranking" on.click={asking.offer_shuffle()}>
      <Icon name={icons.shuffle}/>"Shuffle"
    </button>
    <button
      class="icon"
      aria-label="Undo"
      data-tip="Undo"
      data-tip-keys="Ctrl/⌘+Z"
      disabled={not undoing.history.can_undo()}
      on.click={undoing.undo_change()}
    >
      <Icon name={icons.undo_2}/>
    </button>
    <button
      class="icon"
      aria-label="Redo"
      data-tip="Redo"
      data-tip-keys="Ctrl/⌘+Shift+Z"
      disabled={not undoing.history.can_redo()}
      on.click={undoing.redo_change()}
    >
      <Icon name={icons.redo_2}/>
    </button>
    <button on.click={sharing.copy_link()}><Icon name={icons.link}/>"Share"</button>
  </div>
}

fn offer_example(sample: Sample) {
  asking.offer("this example", Invitation { party: sample.party(), favorite: none })
}
