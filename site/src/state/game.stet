// The quarrel that's being played, and any week that it's a night of.
import widgets/toasts
import ../rules/examples { example_of }
import ../rules/quarrel { Ending, Hearing, Quarrel, Remark, Turn }
import ../rules/reading { Reading }
import ../rules/topics { Night, Topic }
import ../rules/week { Outcome, Week }
import ../show/scenes { scenes_of }
import ./pen
import ./playback
import ./saving

pub type Screen = choosing | quarreling | invited | replaying

pub type Bill = own_quarrel(Quarrel) | sent_quarrel(Quarrel) | own_week(Week) | sent_week(Week)

pub var screen = Screen.choosing
pub var bill = Bill.own_quarrel(Quarrel(:dishes))

// In a week, this is the night that's on the stage.
pub var night = Night.tuesday

pub live week: Week? = match @bill {
  :own_quarrel(_) | :sent_quarrel(_) => none
  :own_week(whole) | :sent_week(whole) => whole
}

pub live so_far: Quarrel = match @bill {
  :own_quarrel(only) | :sent_quarrel(only) => only
  :own_week(whole) | :sent_week(whole) => whole.nights[Int(@night)]
}

// A night goes into the diary when its ending is shown, and not when its last reply settles that.
pub live diary: List<Quarrel> = if @week is some(whole) {
  whole.nights[..@endings_shown]
} else {
  []
}

var endings_shown: Size = 0

task write_up_the_diary {
  run while @week is not none and @ending is not none
  restart on @night

  @endings_shown = max(@endings_shown, Int(@night) + 1)
}

// The quarrel up to the latest reply that he has taken in, which is just before he answers it.
pub live shown = @so_far.rewound(@replies_shown)
live replies_shown: Size = playback.scene?.replies else 0

// This is none until the last scene begins.
pub live ending: Ending? = if playback.scene?.event is some(:ending(how)) { how } else { none }

// How the week ends is told with Friday's ending, and shown once Friday's music is over.
pub live outcome: Outcome? = if @screen == :quarreling
    and @night == :friday
    and @ending is not none {
  @week?.outcome()
} else {
  none
}

pub live epilogue: Outcome? = if playback.is_over { @outcome } else { none }

// A replay shows a sulk one scene early, in the direction on his last line.
pub live is_sulking = (if @screen == :replaying { @shown.ending } else { @ending }) == :sulk

// The trumpet's latest turn counts from when he begins to play it.
live latest_turn: Turn? = if @is_remarking {
  @so_far.turns.get(@replies_shown)
} else {
  @shown.turns.last()
}

live is_remarking = playback.scene?.event == :remark
pub live latest_heard: Hearing? = @latest_turn?.heard

// The trumpet's latest phrase, and how much of it he has played.
pub live trumpet_line = @latest_turn.map(turn => {
  (turn.remark.phrase, if @is_remarking { playback.share_played } else { 1.0 })
})

// How much of his latest phrase the trombone has played, from 0 to 1.
pub live his_share = if @is_remarking or @ending is not none { 0.0 } else { playback.share_played }

// The quarrel up to the latest phrase that he has begun. Anything that depends on his phrase would
// give the next one away, if it read `so_far` or `shown`.
pub live begun = @so_far.rewound(@replies_answered)
live replies_answered: Size = @replies_shown - (if @is_drawing_breath { 1 } else { 0 })
live is_drawing_breath = playback.scene?.event == :answer and @his_share == 0.0

// The trumpet can cut in, but can't answer a phrase that he hasn't begun.
pub live can_reply = @screen == :quarreling and @so_far.ending is none and @his_share > 0.0
pub live would_cut_in = @his_share < 1.0

// Whether leaving would lose anything. A quarrel's last reply settles its ending, but the player
// has yet to see that. A replay has been seen or was sent, so there's nothing in it to lose.
pub live is_at_risk = match @bill {
  :own_quarrel(only) => @screen == :quarreling and not only.turns.is_empty() and @ending is none
  :own_week(own) => own.has_a_reply() and saving.saved != own
  :sent_quarrel(_) | :sent_week(_) => false
}

pub live is_unsaved = @bill is :own_week(own) and saving.saved != own

pub fn begin(topic: Topic) {
  insist_that_nothing_is_at_risk()
  @bill = :own_quarrel(Quarrel(topic))
  @screen = :quarreling
  playback.perform(scenes_of(@so_far))
}

pub fn begin_week() {
  insist_that_nothing_is_at_risk()
  saving.give_up()
  saving.save(Week())
  take_up(Week())
}

pub fn continue_week() {
  insist_that_nothing_is_at_risk()
  _ = saving.read_again()
  if saving.saved is some(own) { take_up(own) }
}

fn insist_that_nothing_is_at_risk() {
  if @is_at_risk {
    panic("a quarrel that's under way, or an unsaved week, has to be left first")
  }
}

// Follows another tab, unless that would undo a reply that only this one has. Returns true if it
// did.
pub fn catch_up() -> Bool {
  was_saved = not @is_unsaved
  if not saving.read_again() or not @is_unsaved { return false }
  (some(own), some(theirs)) = (@week, saving.saved) else return false
  if not was_saved and not theirs.continues(own) { return false }
  pen.drop()
  take_up(theirs)
  if theirs.tonight().turns.is_empty() { Window.scroll_into_view("top") }
  true
}

pub fn next_night() {
  if catch_up() { return }
  :own_week(own) = @bill else return
  var later = copy own
  later.begin_next_night()
  saving.save(later)
  take_up(later)
}

// Goes to where the player's week has got to, which is his last phrase or tonight's ending.
fn take_up(own: Week) {
  @bill = :own_week(own)
  @night = own.night()
  @endings_shown = own.finished_nights().size
  if @so_far.ending is not none { return show_ending() }
  @screen = :quarreling
  scenes = scenes_of(@so_far)
  playback.perform(scenes[scenes.size - 1..])
}

pub fn leave() {
  playback.rest_on(none)
  @bill = :own_quarrel(Quarrel(@so_far.topic))
  @screen = :choosing
}

pub fn invite_to(sent: Bill) {
  playback.rest_on(none)
  @bill = sent
  @night = :tuesday
  @endings_shown = 0
  @screen = :invited
}

pub fn watch() { @screen = :replaying }

pub fn turn_to(finished: Night) { @night = finished }

pub fn stop_watching() {
  if @bill is :own_week(own) { take_up(own) } else { show_ending() }
}

fn show_ending() {
  playback.rest_on(scenes_of(@so_far).last())
  @screen = :quarreling
}

// A drawn line was heard as it was drawn, so only what follows it is performed.
pub fn say_drawn(remark: Remark) { say(remark, scenes_to_skip: 1) }

pub fn say_example(kind: Reading) {
  say(Remark { phrase: example_of(kind, @so_far), cuts_in: @would_cut_in })
}

fn say(remark: Remark, scenes_to_skip: Size = 0) {
  if not @can_reply { return }
  if catch_up() {
    return toasts.show("Another tab had got further, so that wasn't said. This one has caught up.")
  }

  performed = scenes_of(@so_far).size
  match edit @bill {
    :own_quarrel(only) => only.say(remark)
    :own_week(own) => own.say(remark)
    :sent_quarrel(_) | :sent_week(_) => panic("whatever was sent is over")
  }

  if @bill is :own_week(own) { saving.save(own) }
  playback.perform(scenes_of(@so_far)[performed + scenes_to_skip..])
}
