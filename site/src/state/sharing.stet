// Sends a finished quarrel to a friend as a link, and opens one that a friend has sent.
import browser
import router
import widgets/toasts
import ../rules/link
import ./game

pub action copy_link() {
  skip if running

  code = link.encode(game.so_far)
  if await Clipboard.write("{window.origin}{router.url.cut('#').0}#{code}") {
    toasts.show("Copied. Whoever opens the link can watch this quarrel.", kind: :success)
  } else {
    router.replace("#{code}")
    toasts.show("This browser wouldn't copy the link, so it's in the address bar.")
  }
}

task open_link {
  restart on router.fragment()

  if router.fragment().is_empty() { return }
  sent = link.decode(router.fragment()) else {
    toasts.show("That link doesn't hold a whole quarrel. It may have been cut short.", kind: :error)
    return
  }

  if sent != game.so_far { game.invite_to(sent) }

  // Once they've moved on, a reload shouldn't bring it back.
  await until game.so_far.ending is none
  router.replace("#")
}
