// Sends a finished quarrel to a friend as a link, and opens one that a friend has sent.
import browser
import router
import widgets/toasts
import ../rules/link
import ./game
import ./leaving

pub action copy_link() {
  skip if running

  code = link.encode(game.so_far)
  if await Clipboard.write("{window.origin}{router.url.cut('#').0}#{code}") {
    toasts.show("Copied. Whoever opens the link can watch this quarrel.", kind: :success)
  } else {
    router.replace("#{code}")
    toasts.show("This browser wouldn't copy the link, so it's in the address bar.")
  }
}

task open_link {
  restart on router.fragment()

  if router.fragment().is_empty() { return }
  sent = link.decode(router.fragment()) else {
    toasts.show("That link doesn't hold a whole quarrel. It may have been cut short.", kind: :error)
    return
  }

  // If "New quarrel" is still asking, this change of address would decline both questions.
  leaving.start_afresh.stop()
  if await leaving.may_leave("Open the link") {
    if sent != game.so_far { game.invite_to(sent) }
    await until game.so_far.ending is none
  }

  // They've declined or moved on, so a reload shouldn't bring it back. Opening it again should.
  router.replace("#")
}
