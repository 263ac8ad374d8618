// The numbers that make a sawtooth wave sound like a brass instrument that's talking.
import ../show/part { Breath, Manner, Player }

// The trumpet's bottom note is the G below middle C, and the trombone's is an octave under that. A
// mute takes away everything below `thinness`, and has a resonance that sweeps up from `shut` as it
// opens. These are all in hertz.
pub data Build { bottom: F64, thinness: F64, shut: F64, pan: F64, volume: F64 }

pub table build_of(player: Player) -> Build {
  :trumpet  => Build { bottom: 196.0, thinness: 520.0, shut: 760.0, pan: -0.35, volume: 0.24 }
  :trombone => Build { bottom: 98.0, thinness: 70.0, shut: 330.0, pan: 0.35, volume: 0.24 }
}

// What the synthesizer is set to at one instant.
pub data Setting { hertz: F64, cutoff: F64, gain: F64 }

pub fn setting_for(player: Player, manner: Manner, breath: Breath) -> Setting {
  build = build_of(player)
  hertz = build.bottom * (breath.pitch / 12.0).exp2()

  // Brass gets brighter as it's blown harder, and no mute is shut so far that it hides the note.
  octaves_open = breath.openness * (1.1 + 1.3 * manner.bite)
  Setting {
    hertz,
    cutoff: max(build.shut, 1.4 * hertz) * octaves_open.exp2(),
    gain: build.volume * breath.loudness * (0.65 + 0.5 * manner.bite),
  }
}
