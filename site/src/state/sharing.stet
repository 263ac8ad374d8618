// Sends a finished quarrel, or a week's finished nights, to a friend as a link, and opens one that
// a friend has sent.
import browser
import router
import widgets/toasts
import ../rules/link
import ./game { Bill }
import ./leaving

// What this page has itself put in the address bar, which isn't a link that someone has opened.
var offered: Text? = none

pub action copy_link() {
  skip if running

  (code, noun) = if game.week is some(week) {
    (link.encode_week(week.finished_nights()), "the finished nights")
  } else {
    (link.encode(game.quarrel), "this quarrel")
  }

  if await Clipboard.write("{window.origin}{router.url.cut('#').0}#{code}") {
    toasts.show("Copied. Whoever opens the link can watch {noun}.", kind: :success)
  } else {
    @offered = code
    router.replace("#{code}")
    toasts.show("This browser wouldn't copy the link, so it's in the address bar.")
  }
}

fn bill_in(code: Str) -> Bill? {
  if link.decode_finished_nights(code) is some(week) { return :sent_week(week) }
  :sent_quarrel(try link.decode(code))
}

// A link to the player's own quarrel leaves it theirs.
fn is_on_the_stage(sent: Bill) -> Bool {
  sent == game.bill or (sent is :sent_quarrel(whole) and game.bill == :own_quarrel(whole))
}

task open_link {
  restart on router.fragment()

  if @offered != router.fragment() { @offered = none }
  if router.fragment().is_empty() { return }
  sent = bill_in(router.fragment()) else {
    toasts.show("That link doesn't hold a whole quarrel. It may have been cut short.", kind: :error)
    return
  }

  // If "New quarrel" is still asking, this change of address would decline both questions.
  leaving.start_afresh.stop()
  if @offered is not none {
    await until game.quarrel.ending is none
  } else if await leaving.may_take(:open_a_link) {
    if not is_on_the_stage(sent) { game.invite_to(sent) }
    await until game.quarrel.ending is none
  }

  // They've declined or moved on, so a reload shouldn't bring it back. Opening it again should.
  router.replace("#")
}
