// Gives the trumpet's reply, whether it's drawn or ready-made.
import widgets/toasts
import ../rules/examples { example_of }
import ../rules/quarrel { Remark }
import ../rules/reading { Reading }
import ../show/scenes { scenes_of }
import ./game
import ./own_week
import ./playback
import ./saving
import ./shown

// The trumpet can cut in, but can't answer a phrase that he hasn't begun.
pub live can_reply =
  game.screen == :quarreling and game.quarrel.ending is none and shown.his_line is not none

pub live would_cut_in = shown.his_line?.played != 1.0

// A drawn line was heard as it was drawn, so only what follows it is performed.
pub fn say_drawn(remark: Remark) { say(remark, scenes_to_skip: 1) }

pub fn say_example(kind: Reading) {
  say(Remark { phrase: example_of(kind, game.quarrel), cuts_in: @would_cut_in })
}

fn say(remark: Remark, scenes_to_skip: Size = 0) {
  if not @can_reply { return }
  if own_week.catch_up() {
    return toasts.show("Another tab had got further, so that wasn't said. This one has caught up.")
  }

  performed = scenes_of(game.quarrel).size
  game.say(remark)
  if game.bill is :own_week(own) { saving.save(own) }
  playback.perform(scenes_of(game.quarrel)[performed + scenes_to_skip..])
}
