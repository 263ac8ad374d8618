import ../rules/phrase { Pitch }

fn hertz(player: Player, pitch: Int) -> F64 {
  setting_for(player, :talking, Breath { pitch: F64(pitch), loudness: 1.0, openness: 0.5 }).hertz
}

expect hertz(:trumpet, 14).is_near(440.0, 0.1)

test "the trombone sounds an octave below the trumpet, so intervals carry over" (pitch: Pitch) {
  expect (2.0 * hertz(:trombone, pitch)).is_near(hertz(:trumpet, pitch), 0.001)
  expect (hertz(:trombone, pitch + 7) / hertz(:trombone, pitch)).is_near(1.4983, 0.0001)
}
