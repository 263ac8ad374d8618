// Asks before a quarrel or a week is thrown away.
import router
import widgets/dialog
import ../rules/topics { Topic }
import ./game
import ./own_week
import ./pen
import ./saving

pub action start_afresh() {
  skip if running

  if await may_leave("Start a new one") { game.leave() }
}

// On a phone the button may be a scroll away, and the stage has to come back into view.
pub action begin(topic: Topic) {
  skip if running

  if not await may_replace_the_quarrel() { return }
  game.begin(topic)
  Window.scroll_into_view("top")
}

// `accept` is the label of the button that agrees.
pub fn may_leave(accept: Str) -> Bool {
  // A line that was left under the question would run out of breath, and be said.
  pen.drop()
  if not game.is_at_risk { return true }
  (noun, detail) = if game.week is none {
    ("quarrel", "It isn't over, and it won't be saved.")
  } else {
    ("week", "It isn't being saved, so you won't be able to continue from here.")
  }

  await dialog.confirm(
    "Leave this {noun}?",
    detail: detail,
    accept: accept,
    decline: "Keep this {noun}",
    is_destructive: true,
  )
}

// A quarrel that was sent is still in its link, so only the player's own is asked about.
fn may_replace_the_quarrel() -> Bool {
  :own_quarrel(own) = game.bill else return true
  if own.turns.is_empty() { return true }
  await dialog.confirm(
    "Try this quarrel again?",
    detail: "Your replies and their script will be gone, unless you've copied a link.",
    accept: "Start over",
    decline: "Keep this quarrel",
    is_destructive: true,
  )
}

pub fn may_replace_the_week() -> Bool {
  _ = saving.read_again()
  if not saving.is_worth_keeping { return true }
  await dialog.confirm(
    "Start another week?",
    detail: "A new one will replace the one that's saved.",
    accept: "Start another",
    decline: "Keep that week",
    is_destructive: true,
  )
}

// Only the browser can ask before a reload, or before the tab is closed.
task guard_an_unsaved_week {
  run while own_week.is_unsaved and game.is_at_risk

  await router.ask_before_leaving("This week isn't being saved. Leave it?")
}
