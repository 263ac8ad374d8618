// Where each roommate stands at a moment of a scene, and how he looks.
import ../rules/feelings { Mood, Sense }
import ./cast { Face }

pub data Pose { x: F64, faces_left: Bool, face: Face }

pub fn trumpet_pose(sense: Sense?) -> Pose {
  Pose { x: 232.0, faces_left: false, face: sense.map(face_for) else :plain }
}

pub fn trombone_pose(mood: Mood) -> Pose {
  Pose { x: 672.0, faces_left: true, face: face_in(mood) }
}

table face_for(sense: Sense) -> Face {
  :question => :curious
  :protest  => :furious
  :plea     => :tearful
  :joke     => :beaming
  :sympathy => :sad
  :mockery  => :sly
}

table face_in(mood: Mood) -> Face {
  :furious => :furious
  :cross   => :cross
  :wounded => :tearful
  :glum    => :sad
  :thawing => :plain
  :fond    => :beaming
}
