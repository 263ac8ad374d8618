// Asks before a quarrel that's under way, or a week, is thrown away.
import router
import widgets/dialog
import ./game
import ./pen
import ./saving

pub action start_afresh() {
  skip if running

  if await may_leave("Start a new one") { game.leave() }
}

// `accept` is the label of the button that agrees.
pub fn may_leave(accept: Str) -> Bool {
  // A line that was left under the question would run out of breath, and be said.
  pen.drop()
  if not game.is_at_risk { return true }
  (noun, detail) = if game.week is none {
    ("quarrel", "It isn't over, and it won't be saved.")
  } else {
    ("week", "It isn't being saved, so you won't be able to continue from here.")
  }

  await dialog.confirm(
    "Leave this {noun}?",
    detail: detail,
    accept: accept,
    decline: "Keep this {noun}",
    is_destructive: true,
  )
}

pub fn may_replace_the_week() -> Bool {
  _ = saving.read_again()
  if not saving.is_worth_keeping { return true }
  await dialog.confirm(
    "Start another week?",
    detail: "A new one will replace the one that's saved.",
    accept: "Start another",
    decline: "Keep that week",
    is_destructive: true,
  )
}

// Only the browser can ask before a reload, or before the tab is closed.
task guard_an_unsaved_week {
  run while game.is_unsaved and game.is_at_risk

  await router.ask_before_leaving("This week isn't being saved. Leave it?")
}
