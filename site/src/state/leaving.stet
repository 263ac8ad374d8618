// What the player could lose by moving on, and the question that comes first.
import router
import widgets/dialog
import ./game
import ./pen
import ./saving
import ./shown

// The steps that can lose something. `accept` is the label of the button that agrees to one.
pub table Step    | accept: Str {
  start_afresh    | "Start a new one"
  open_a_link     | "Open the link"
  begin_a_quarrel | "Start over"
  begin_a_week    | "Start another"
}

pub table Loss      | question: Str             | keep: Str {
  quarrel_under_way | "Leave this quarrel?"     | "Keep this quarrel"
  unsaved_week      | "Leave this week?"        | "Keep this week"
  played_quarrel    | "Try this quarrel again?" | "Keep this quarrel"
  saved_week        | "Start another week?"     | "Keep that week"
}

table warning(loss: Loss) -> Str {
  :quarrel_under_way => "It isn't over, and it won't be saved."
  :unsaved_week      => "It isn't being saved, so you won't be able to continue from here."
  :played_quarrel    => "Your replies and their script will be gone, unless you've copied a link."
  :saved_week        => "A new one will replace the one that's saved."
}

// A quarrel's last reply settles its ending, but it's under way until the player has seen that.
// Nothing that was sent is ever lost, since its link still holds it.
pub live lost_by_leaving: Loss? = match game.bill {
  :own_quarrel(own)
    if game.screen == :quarreling and not own.turns.is_empty() and shown.ending is none =>
      :quarrel_under_way
  :own_week(own) if own.has_a_reply() and saving.saved != own => :unsaved_week
  else => none
}

fn lost_by(step: Step) -> Loss? {
  match step {
    :start_afresh | :open_a_link => @lost_by_leaving
    :begin_a_quarrel if game.bill is :own_quarrel(own) and not own.turns.is_empty() =>
      :played_quarrel
    :begin_a_week if saving.saved is some(kept) and kept.has_a_reply() => :saved_week
    :begin_a_quarrel | :begin_a_week => none
  }
}

// It asks only if there's something to lose.
pub fn may_take(step: Step) -> Bool {
  // A line that was left under the question would run out of breath, and be said.
  if step is :start_afresh | :open_a_link { pen.drop() }

  // Another tab may have replied without this one hearing of it.
  if step == :begin_a_week { _ = saving.read_again() }

  loss = lost_by(step) else return true
  await dialog.confirm(
    loss.question,
    detail: warning(loss),
    accept: step.accept,
    decline: loss.keep,
    is_destructive: true,
  )
}

pub action start_afresh() {
  skip if running

  if await may_take(:start_afresh) { game.leave() }
}

pub fn insist_that_nothing_has_to_be_left() {
  if @lost_by_leaving is not none {
    panic("a quarrel that's under way, or an unsaved week, has to be left first")
  }
}

// Only the browser can ask before a reload, or before the tab is closed.
task guard_an_unsaved_week {
  run while @lost_by_leaving == :unsaved_week

  await router.ask_before_leaving("This week isn't being saved. Leave it?")
}
