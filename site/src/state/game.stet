// Which screen is up, and which quarrel is on the stage.
import ../rules/quarrel { Quarrel, Remark }
import ../rules/topics { Night, Topic }
import ../rules/week { Week }
import ../show/scenes { scenes_of }
import ./diary
import ./leaving
import ./playback

pub type Screen = choosing | quarreling | invited | replaying

pub type Bill = own_quarrel(Quarrel) | sent_quarrel(Quarrel) | own_week(Week) | sent_week(Week)

pub var screen = Screen.choosing
pub var bill = Bill.own_quarrel(Quarrel(:dishes))

// In a week, this is the night that's on the stage.
pub var night = Night.tuesday

pub live week: Week? = match @bill {
  :own_quarrel(_) | :sent_quarrel(_) => none
  :own_week(whole) | :sent_week(whole) => whole
}

// This runs ahead of the stage. For what the player has seen of it, read shown.stet.
pub live quarrel: Quarrel = match @bill {
  :own_quarrel(only) | :sent_quarrel(only) => only
  :own_week(whole) | :sent_week(whole) => whole.nights[Int(@night)]
}

pub fn begin(topic: Topic) {
  leaving.insist_that_nothing_has_to_be_left()
  @bill = :own_quarrel(Quarrel(topic))
  @screen = :quarreling
  playback.perform(scenes_of(@quarrel))
}

// Goes to where the player's week has got to, which is his last phrase or tonight's ending.
pub fn take_up(own: Week) {
  @bill = :own_week(own)
  @night = own.night()
  diary.begin_with(own.finished_nights().size)
  if @quarrel.ending is not none { return show_ending() }
  @screen = :quarreling
  scenes = scenes_of(@quarrel)
  playback.perform(scenes[scenes.size - 1..])
}

pub fn leave() {
  playback.rest_on(none)
  @bill = :own_quarrel(Quarrel(@quarrel.topic))
  @screen = :choosing
}

pub fn invite_to(sent: Bill) {
  playback.rest_on(none)
  @bill = sent
  @night = :tuesday
  diary.begin_with(0)
  @screen = :invited
}

pub fn watch() { @screen = :replaying }

pub fn turn_to(finished: Night) { @night = finished }

pub fn stop_watching() {
  if @bill is :own_week(own) { take_up(own) } else { show_ending() }
}

fn show_ending() {
  playback.rest_on(scenes_of(@quarrel).last())
  @screen = :quarreling
}

pub fn say(remark: Remark) {
  match edit @bill {
    :own_quarrel(only) => only.say(remark)
    :own_week(own) => own.say(remark)
    :sent_quarrel(_) | :sent_week(_) => panic("whatever was sent is over")
  }
}
