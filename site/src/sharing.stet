// Copies a link to the party, and opens one. The party is in the fragment, so no server sees it.
import browser
import router
import widgets/dialog
import widgets/toasts
import ./evening
import ./invitation { Invitation }
import ./samples { Sample }

var unanswered: Invitation? = none

pub action copy_link() {
  skip if running

  invitation = Invitation { party: evening.party, favorite: evening.favorite }
  if await Clipboard.write("{window.origin}/#{invitation.write()}") {
    toasts.show("The link is copied. Send it to your friends!", kind: :success)
  } else {
    toasts.show("This browser wouldn't copy the link.", kind: :error)
  }
}

task open_link {
  restart on router.fragment()

  if router.fragment().is_empty() { return }
  if Invitation.read(router.fragment()) is some(invitation) {
    offer(invitation)
  } else {
    toasts.show("That link is damaged, so it wasn't opened.", kind: :error)
  }

  // Otherwise a reload would open the link again, over any later changes.
  router.replace("/")
}

pub fn offer(invitation: Invitation) {
  if would_lose_work(invitation) { @unanswered = invitation } else { accept(invitation) }
}

fn would_lose_work(invitation: Invitation) -> Bool {
  evening.party != invitation.party
    and not Sample.all.any(sample => sample.party() == evening.party)
}

fn accept(invitation: Invitation) {
  @unanswered = none
  evening.open_party(invitation.party, wanted: invitation.favorite)
}

// This isn't `dialog.confirm`, which takes a link that's pasted into an open tab as a refusal.
pub view InvitationDialog() {
  invitation = @unanswered else return

  <dialog.AlertDialog
    class="confirm"
    aria-label="Open the shared party?"
    on.close={@unanswered = none}
  >
    <h2>"Open the shared party?"</h2>
    <p>"It replaces the rankings that you have here."</p>
    <div class="confirm-buttons">
      <button on.click={@unanswered = none}>"Keep mine"</button>
      <button class="primary" on.click={accept(invitation)}>"Open it"</button>
    </div>
  </dialog.AlertDialog>
}
