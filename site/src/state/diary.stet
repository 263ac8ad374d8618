// The nights of the week whose endings have been shown.
import ../rules/quarrel { Quarrel }
import ./game
import ./shown

var night_count: Size = 0

pub live nights: List<Quarrel> = if game.week is some(whole) {
  whole.nights[..@night_count]
} else {
  []
}

pub fn begin_with(count: Size) { @night_count = count }

// A night goes in when its ending is shown, and not when its last reply settles that.
task write_up {
  run while game.week is not none and shown.ending is not none
  restart on game.night

  @night_count = max(@night_count, Int(game.night) + 1)
}
