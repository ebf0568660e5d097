// Asks before a link, an example or Shuffle replaces someone's own rankings.
import widgets/dialog
import ./changes
import ./evening
import ./invitation { Invitation }
import ./party { Party }
import ./samples { Sample }

type Question = open(what: Text, invitation: Invitation) | shuffle

var unanswered: Question? = none
var last_shuffled: Party? = none

pub fn offer(what: Str, invitation: Invitation) {
  if is_an_example(evening.party) or evening.party.looks_like(invitation.party) {
    accept(invitation)
  } else {
    @unanswered = :open(what, invitation)
  }
}

pub fn offer_shuffle() {
  if is_an_example(evening.party)
      or (@last_shuffled is some(last) and last.looks_like(evening.party)) {
    shuffle()
  } else {
    @unanswered = :shuffle
  }
}

fn is_an_example(party: Party) -> Bool {
  Sample.all.any(sample => sample.party().looks_like(party))
}

fn accept(invitation: Invitation) {
  @unanswered = none
  changes.open_party(invitation)
}

fn shuffle() {
  @unanswered = none
  var shuffled = copy evening.party
  shuffled.shuffle_rankings(Random.below(1 << 32))
  if changes.set_party(shuffled) is :as_wanted { @last_shuffled = shuffled }
}

pub view QuestionDialog() {
  question = @unanswered else return

  match question {
    :open(what, invitation) => <Confirm
      title="Open {what}?"
      yes="Open it"
      on.agree={accept(invitation)}
    />
    :shuffle => <Confirm
      title="Shuffle everyone's rankings?"
      yes="Shuffle them"
      on.agree={shuffle()}
    />
  }
}

// This isn't `dialog.confirm`, which takes a link that's pasted into an open tab as a refusal.
view Confirm(title: Str, yes: Str, on.agree) {
  <dialog.AlertDialog class="confirm" aria-label={title} on.close={@unanswered = none}>
    <h2>{title}</h2>
    <p>"It replaces the rankings that you have here."</p>
    <div class="confirm-buttons">
      <button on.click={@unanswered = none}>"Keep mine"</button>
      <button class="primary" on.click={on.agree()}>{yes}</button>
    </div>
  </dialog.AlertDialog>
}
