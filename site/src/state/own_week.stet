// Takes the player's own week from night to night, and keeps it in step with the save.
import ../rules/week { Week }
import ./beginning
import ./game
import ./leaving
import ./pen
import ./saving

pub live is_unsaved = game.bill is :own_week(own) and saving.saved != own

pub fn begin() {
  leaving.insist_that_nothing_has_to_be_left()
  saving.give_up()
  saving.save(Week())
  game.take_up(Week())
}

pub fn resume() {
  leaving.insist_that_nothing_has_to_be_left()
  _ = saving.read_again()
  if saving.saved is some(own) { game.take_up(own) }
}

pub fn begin_next_night() {
  if catch_up() { return }
  :own_week(own) = game.bill else return
  var later = copy own
  later.begin_next_night()
  saving.save(later)
  game.take_up(later)
}

// Follows another tab, unless that would undo a reply that only this one has. Returns true if it
// did.
pub fn catch_up() -> Bool {
  was_saved = not @is_unsaved
  if not saving.read_again() or not @is_unsaved { return false }
  (some(own), some(theirs)) = (game.week, saving.saved) else return false
  if not was_saved and not theirs.continues(own) { return false }
  pen.drop()
  game.take_up(theirs)
  if theirs.tonight().turns.is_empty() { beginning.show_the_stage() }
  true
}
