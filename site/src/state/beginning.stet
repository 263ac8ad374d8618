// Every control that begins a quarrel, a night or a replay goes through here.
import ../rules/topics { Night, Topic }
import ./game
import ./leaving
import ./own_week
import ./replay

// `replay` is of the quarrel that's on the stage.
pub type Start = quarrel(Topic) | new_week | saved_week | next_night | replay | replay_of(Night)

pub action begin(start: Start) {
  skip if running

  if start is :quarrel(_) and not await leaving.may_take(:begin_a_quarrel) { return }
  if start == :new_week and not await leaving.may_take(:begin_a_week) { return }
  match start {
    :quarrel(topic) => game.begin(topic)
    :new_week => own_week.begin()
    :saved_week => own_week.resume()
    :next_night => own_week.begin_next_night()
    :replay => replay.play_from(0)
    :replay_of(night) => replay.play_night(night)
  }

  show_the_stage()
}

// On a phone, the stage may be a scroll away from the control that was pressed.
pub fn show_the_stage() { Window.scroll_into_view("top") }
