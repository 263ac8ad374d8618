// The quarrel that's being played, and any week that it's a night of.
import widgets/toasts
import ../rules/examples { example_of }
import ../rules/quarrel { Quarrel, Remark }
import ../rules/reading { Reading }
import ../rules/topics { Night, Topic }
import ../rules/week { Week }
import ../show/scenes { scenes_of }
import ./pen
import ./playback
import ./saving
import ./shown

pub type Screen = choosing | quarreling | invited | replaying

pub type Bill = own_quarrel(Quarrel) | sent_quarrel(Quarrel) | own_week(Week) | sent_week(Week)

pub var screen = Screen.choosing
pub var bill = Bill.own_quarrel(Quarrel(:dishes))

// In a week, this is the night that's on the stage.
pub var night = Night.tuesday

pub live week: Week? = match @bill {
  :own_quarrel(_) | :sent_quarrel(_) => none
  :own_week(whole) | :sent_week(whole) => whole
}

pub live so_far: Quarrel = match @bill {
  :own_quarrel(only) | :sent_quarrel(only) => only
  :own_week(whole) | :sent_week(whole) => whole.nights[Int(@night)]
}

// A night goes into the diary when its ending is shown, and not when its last reply settles that.
pub live diary: List<Quarrel> = if @week is some(whole) {
  whole.nights[..@endings_shown]
} else {
  []
}

var endings_shown: Size = 0

task write_up_the_diary {
  run while @week is not none and shown.ending is not none
  restart on @night

  @endings_shown = max(@endings_shown, Int(@night) + 1)
}

// The trumpet can cut in, but can't answer a phrase that he hasn't begun.
pub live can_reply =
  @screen == :quarreling and @so_far.ending is none and shown.his_line is not none

pub live would_cut_in = shown.his_line?.played != 1.0

// Whether leaving would lose anything. A quarrel's last reply settles its ending, but the player
// has yet to see that. A replay has been seen or was sent, so there's nothing in it to lose.
pub live is_at_risk = match @bill {
  :own_quarrel(only) =>
    @screen == :quarreling and not only.turns.is_empty() and shown.ending is none
  :own_week(own) => own.has_a_reply() and saving.saved != own
  :sent_quarrel(_) | :sent_week(_) => false
}

pub live is_unsaved = @bill is :own_week(own) and saving.saved != own

pub fn begin(topic: Topic) {
  insist_that_nothing_is_at_risk()
  @bill = :own_quarrel(Quarrel(topic))
  @screen = :quarreling
  playback.perform(scenes_of(@so_far))
}

pub fn begin_week() {
  insist_that_nothing_is_at_risk()
  saving.give_up()
  saving.save(Week())
  take_up(Week())
}

pub fn continue_week() {
  insist_that_nothing_is_at_risk()
  _ = saving.read_again()
  if saving.saved is some(own) { take_up(own) }
}

fn insist_that_nothing_is_at_risk() {
  if @is_at_risk {
    panic("a quarrel that's under way, or an unsaved week, has to be left first")
  }
}

// Follows another tab, unless that would undo a reply that only this one has. Returns true if it
// did.
pub fn catch_up() -> Bool {
  was_saved = not @is_unsaved
  if not saving.read_again() or not @is_unsaved { return false }
  (some(own), some(theirs)) = (@week, saving.saved) else return false
  if not was_saved and not theirs.continues(own) { return false }
  pen.drop()
  take_up(theirs)
  if theirs.tonight().turns.is_empty() { Window.scroll_into_view("top") }
  true
}

pub fn next_night() {
  if catch_up() { return }
  :own_week(own) = @bill else return
  var later = copy own
  later.begin_next_night()
  saving.save(later)
  take_up(later)
}

// Goes to where the player's week has got to, which is his last phrase or tonight's ending.
fn take_up(own: Week) {
  @bill = :own_week(own)
  @night = own.night()
  @endings_shown = own.finished_nights().size
  if @so_far.ending is not none { return show_ending() }
  @screen = :quarreling
  scenes = scenes_of(@so_far)
  playback.perform(scenes[scenes.size - 1..])
}

pub fn leave() {
  playback.rest_on(none)
  @bill = :own_quarrel(Quarrel(@so_far.topic))
  @screen = :choosing
}

pub fn invite_to(sent: Bill) {
  playback.rest_on(none)
  @bill = sent
  @night = :tuesday
  @endings_shown = 0
  @screen = :invited
}

pub fn watch() { @screen = :replaying }

pub fn turn_to(finished: Night) { @night = finished }

pub fn stop_watching() {
  if @bill is :own_week(own) { take_up(own) } else { show_ending() }
}

fn show_ending() {
  playback.rest_on(scenes_of(@so_far).last())
  @screen = :quarreling
}

// A drawn line was heard as it was drawn, so only what follows it is performed.
pub fn say_drawn(remark: Remark) { say(remark, scenes_to_skip: 1) }

pub fn say_example(kind: Reading) {
  say(Remark { phrase: example_of(kind, @so_far), cuts_in: @would_cut_in })
}

fn say(remark: Remark, scenes_to_skip: Size = 0) {
  if not @can_reply { return }
  if catch_up() {
    return toasts.show("Another tab had got further, so that wasn't said. This one has caught up.")
  }

  performed = scenes_of(@so_far).size
  match edit @bill {
    :own_quarrel(only) => only.say(remark)
    :own_week(own) => own.say(remark)
    :sent_quarrel(_) | :sent_week(_) => panic("whatever was sent is over")
  }

  if @bill is :own_week(own) { saving.save(own) }
  playback.perform(scenes_of(@so_far)[performed + scenes_to_skip..])
}
