// Copies a link to the party, and opens a link or an example. A link's party is in the fragment, so
// no server sees it.
import browser
import router
import widgets/dialog
import widgets/toasts
import ./evening
import ./invitation { Invitation }
import ./samples { Sample }

data Question { title: Text, invitation: Invitation }

var unanswered: Question? = none

pub action copy_link() {
  skip if running

  invitation = Invitation { party: evening.party, favorite: evening.favorite }
  if await Clipboard.write("{window.origin}/#{invitation.write()}") {
    toasts.show("The link is copied. Send it to your friends!", kind: :success)
  } else {
    toasts.show("This browser wouldn't copy the link.", kind: :error)
  }
}

task open_link {
  restart on router.fragment()

  if router.fragment().is_empty() { return }
  if Invitation.read(router.fragment()) is some(invitation) {
    offer("the shared party", invitation)
  } else {
    toasts.show("That link is damaged, so it wasn't opened.", kind: :error)
  }

  // Otherwise a reload would open the link again, over any later changes.
  router.replace("/")
}

pub fn offer(what: Str, invitation: Invitation) {
  if would_lose_work(invitation) {
    @unanswered = Question { title: "Open {what}?", invitation }
  } else {
    accept(invitation)
  }
}

fn would_lose_work(invitation: Invitation) -> Bool {
  evening.party != invitation.party
    and not Sample.all.any(sample => sample.party() == evening.party)
}

fn accept(invitation: Invitation) {
  @unanswered = none
  evening.open_party(invitation.party, invitation.favorite)
}

// This isn't `dialog.confirm`, which takes a link that's pasted into an open tab as a refusal.
pub view InvitationDialog() {
  question = @unanswered else return

  <dialog.AlertDialog class="confirm" aria-label={question.title} on.close={@unanswered = none}>
    <h2>{question.title}</h2>
    <p>"It replaces the rankings that you have here."</p>
    <div class="confirm-buttons">
      <button on.click={@unanswered = none}>"Keep mine"</button>
      <button class="primary" on.click={accept(question.invitation)}>"Open it"</button>
    </div>
  </dialog.AlertDialog>
}
