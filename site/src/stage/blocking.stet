// Where each roommate stands at a moment of a scene, and how he looks.
import ../rules/feelings { Mood, Sense }
import ../rules/quarrel { Ending }
import ../show/finale { door_slams, reaches_door, turns_away }
import ./cast { Face }

pub data Pose { x: F64, faces_left: Bool, face: Face, lift: F64 = 0.0, opacity: F64 = 1.0 }

const trumpet_x = 226.0
const trombone_x = 676.0

// In both of these, `millis` is how far into the ending they are.
pub fn trumpet_pose(sense: Sense?, ending: Ending?, millis: F64) -> Pose {
  usual = Pose { x: trumpet_x, faces_left: false, face: sense.map(face_for) else :plain }
  match ending {
    none => usual
    some(:duet) => dancing(usual, 50.0, millis)
    some(:slam) => Pose {
      ..usual,
      face: if millis < F64(door_slams) { :curious } else { :tearful },
    }
    some(:sulk) => Pose { ..usual, face: :sad }
  }
}

pub fn trombone_pose(mood: Mood, ending: Ending?, millis: F64) -> Pose {
  usual = Pose { x: trombone_x, faces_left: true, face: face_in(mood) }
  walked = progress(millis, turns_away, reaches_door)
  faces_left = walked == 0.0
  match ending {
    none => usual
    some(:duet) => dancing(usual, -70.0, millis)
    some(:sulk) => Pose { x: trombone_x + 50.0 * walked, faces_left, face: :sad }
    some(:slam) => Pose {
      x: trombone_x + 210.0 * walked,
      faces_left,
      face: :furious,
      lift: 38.0 * walked + 10.0 * (walked * 19.0).sin().abs(),
      opacity: 1.0 - progress(millis, reaches_door - 300, reaches_door),
    }
  }
}

fn dancing(usual: Pose, closer: F64, millis: F64) -> Pose {
  x = usual.x + closer * progress(millis, 0, 900) + 16.0 * (millis / 487.0).sin()
  Pose { ..usual, x, face: :beaming, lift: 6.0 * (millis / 162.0).sin().abs() }
}

// How wide the door stands, from 0 to 1, as he storms out.
pub fn door_opening(millis: F64) -> F64 {
  progress(millis, turns_away, turns_away + 500) - progress(millis, door_slams - 90, door_slams)
}

fn progress(millis: F64, from: Int, to: Int) -> F64 {
  ((millis - F64(from)) / F64(to - from)).clamp(0.0, 1.0)
}

table face_for(sense: Sense) -> Face {
  :question => :curious
  :protest  => :furious
  :plea     => :tearful
  :joke     => :beaming
  :sympathy => :sad
  :mockery  => :sly
}

table face_in(mood: Mood) -> Face {
  :furious => :furious
  :cross   => :cross
  :wounded => :tearful
  :glum    => :sad
  :thawing => :plain
  :fond    => :beaming
}
