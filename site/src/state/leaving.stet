// Asks before a quarrel that's under way is thrown away.
import widgets/dialog
import ./game
import ./pen

pub action start_afresh() {
  skip if running

  if await may_leave("Start a new one") { game.leave() }
}

// `accept` is the label of the button that agrees.
pub fn may_leave(accept: Str) -> Bool {
  // A line that was left under the question would run out of breath, and be said.
  pen.drop()
  if not game.is_under_way { return true }
  await dialog.confirm(
    "Leave this quarrel?",
    detail: "It isn't over, and it won't be saved.",
    accept: accept,
    decline: "Keep this quarrel",
    is_destructive: true,
  )
}
