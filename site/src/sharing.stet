// Copies a link to the party, and opens one. The party is in the fragment, so no server sees it.
import browser
import router
import widgets/toasts
import ./asking
import ./evening
import ./invitation { Invitation }

pub action copy_link() {
  skip if running

  invitation = Invitation.to(evening.sitting)
  if await Clipboard.write("{window.origin}/#{invitation.write()}") {
    toasts.show("The link is copied. Send it to your friends!", kind: :success)
  } else {
    toasts.show("This browser wouldn't copy the link.", kind: :error)
  }
}

task open_link {
  restart on router.fragment()

  if router.fragment().is_empty() { return }
  if Invitation.read(router.fragment()) is some(invitation) {
    asking.offer("the shared party", invitation)
  } else {
    toasts.show("That link is damaged, so it wasn't opened.", kind: :error)
  }

  // The link leaves the address, or a reload would open it again, over any later changes. If it
  // left before the draw, the router would put the scroll back as it does after Back, and so hide
  // the answer.
  await next_draw()
  router.replace("/")
}
