// Sends a finished quarrel, or a week's finished nights, to a friend as a link, and opens one that
// a friend has sent.
import browser
import router
import widgets/toasts
import ../rules/link
import ./game { Bill }
import ./leaving

// The code of a link that the browser wouldn't copy, on its way to the address bar.
var uncopied: Text? = none

pub action copy_link() {
  skip if running

  (code, noun) = if game.week is some(week) {
    (link.encode_week(week.finished_nights()), "the finished nights")
  } else {
    (link.encode(game.quarrel), "this quarrel")
  }

  if await Clipboard.write("{window.origin}{router.url.cut('#').0}#{code}") {
    toasts.show("Copied. Whoever opens the link can watch {noun}.", kind: :success)
  } else {
    @uncopied = code
    router.replace("#{code}")
    toasts.show("This browser wouldn't copy the link, so it's in the address bar.")
  }
}

fn bill_in(code: Str) -> Bill? {
  if link.decode_finished_nights(code) is some(week) { return :sent_week(week) }
  :sent_quarrel(try link.decode(code))
}

// A link to the player's own quarrel leaves it theirs.
fn is_on_the_stage(sent: Bill) -> Bool {
  sent == game.bill or (sent is :sent_quarrel(whole) and game.bill == :own_quarrel(whole))
}

// Returns false if the player would rather keep what they have.
fn open(sent: Bill) -> Bool {
  if not await leaving.may_take(:open_a_link) { return false }
  if not is_on_the_stage(sent) { game.invite_to(sent) }
  true
}

// A link stays in the address bar for as long as its quarrel is on the stage.
task follow_the_address {
  restart on router.fragment()

  code = router.fragment()
  was_put_here = @uncopied.take() == code
  if code.is_empty() { return }
  sent = bill_in(code) else {
    toasts.show("That link doesn't hold a whole quarrel. It may have been cut short.", kind: :error)
    return
  }

  // If "New quarrel" is still asking, this change of address would decline both questions.
  leaving.start_afresh.stop()
  is_showing = was_put_here or await open(sent)
  if is_showing { await until game.quarrel.ending is none }

  // They've declined or moved on, so a reload shouldn't bring it back. Opening it again should.
  router.replace("#")
}
