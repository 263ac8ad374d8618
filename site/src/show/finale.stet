// What's heard when the quarrel ends badly, and when. Times are in milliseconds.
import ../rules/phrase { through }
import ./part { Part }

// A footstep or a door. Its `weight` is at most 1.
pub data Thud { start: Int, weight: F64 }

pub const turns_away = 500
pub const reaches_door = 2100
pub const door_slams = 2600

pub fn storming_out() -> List<Thud> {
  var thuds = List<Thud>()
  for start in turns_away..reaches_door by 270 { thuds.push(Thud { start, weight: 0.25 }) }
  thuds.push(Thud { start: door_slams, weight: 1.0 })
  thuds
}

// Left alone, the trumpet has one small thing to add.
pub fn afterthought() -> Part {
  Part {
    player: :trumpet,
    start: door_slams + 1400,
    shape: through([11, 12, 7], 600),
    manner: :sighing,
  }
}

// Wah, wah, wah, waaah.
pub fn sulking() -> List<Part> {
  List.filled_by(4, i => Part {
    player: :trombone,
    start: 1200 + 620 * i,
    shape: through([9 - i, 10 - i, 10 - i, 10 - i], if i == 3 { 2200 } else { 560 }),
    manner: if i == 3 { :sobbing } else { :sighing },
  })
}
