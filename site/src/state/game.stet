// The quarrel that's being played.
import ../rules/examples { example_of }
import ../rules/quarrel { Quarrel, Remark }
import ../rules/reading { Reading }
import ../rules/topics { Topic }

pub type Screen = choosing | quarreling

pub var screen = Screen.choosing
pub var so_far = Quarrel(:dishes)

pub live can_reply = @screen == :quarreling and @so_far.ending is none

pub fn begin(topic: Topic) {
  @so_far = Quarrel(topic)
  @screen = :quarreling
}

pub fn leave() {
  @so_far = Quarrel(@so_far.topic)
  @screen = :choosing
}

pub fn say(remark: Remark) {
  if @can_reply { @so_far.say(remark) }
}

pub fn say_example(kind: Reading) { say(Remark { phrase: example_of(kind, @so_far) }) }
