import ../rules/phrase { Millis, Pitch, through }
import ../show/part { Part }

fn hertz(player: Player, pitch: Int) -> F64 {
  setting_for(player, :talking, Breath { pitch: F64(pitch), loudness: 1.0, openness: 0.5 }).hertz
}

expect hertz(:trumpet, 14).is_near(440.0, 0.1)

test "the trombone sounds an octave below the trumpet, so intervals carry over" (pitch: Pitch) {
  expect (2.0 * hertz(:trombone, pitch)).is_near(hertz(:trumpet, pitch), 0.001)
  expect (hertz(:trombone, pitch + 7) / hertz(:trombone, pitch)).is_near(1.4983, 0.0001)
}

test "each note sounds in its turn, give or take the vibrato" (
  notes: [Pitch; 25],
  millis: Millis,
  player: Player,
  manner: Manner,
) {
  whole = Part { player, start: 0, shape: through(notes, millis), manner }
  bottom = if player == :trumpet { 196.0 } else { 98.0 }
  leeway = if manner == :snapping { 0.001 } else if manner == :sobbing { 0.56 } else { 0.21 }
  for i, note in notes {
    sounded = setting_for(player, manner, whole.breath_at(F64(i) / 24.0)).hertz
    expect (12.0 * (sounded / bottom).log2()).is_near(F64(note), leeway)
  }
}

test "a wiggle of octaves sounds as octaves" {
  shape = through([4, 16, 4, 16, 4, 16, 4, 16, 4], 1500)
  whole = Part { player: :trombone, start: 0, shape, manner: :snapping }
  expect (whole.breath_at(0.125).pitch - whole.breath_at(0.25).pitch).is_near(12.0, 0.001)
}
