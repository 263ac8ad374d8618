// One sounding instrument, made of Web Audio nodes.
import browser
import ../rules/pace { Pace }
import ../show/part { Breath, Part, Player }
import ./timbre { build_of, setting_for }

const millis_between_settings = 8

pub type Horn { lips: OscillatorNode, mute: BiquadFilterNode, air: GainNode }

fn Horn.new(player: Player, output: AudioNode) -> Horn {
  context = output.context
  build = build_of(player)
  lips = OscillatorNode(context, type: :sawtooth, frequency: build.bottom)
  mute = BiquadFilterNode(context, type: :lowpass, q: 9, frequency: build.shut)
  air = GainNode(context, gain: 0)
  thin = BiquadFilterNode(context, type: :highpass, frequency: build.thinness)
  side = StereoPannerNode(context, pan: build.pan)
  lips.connect(mute).connect(thin).connect(air).connect(side).connect(output)
  Horn { lips, mute, air }
}

// Plays a part of a scene that begins at `scene_time`, in the audio clock's seconds.
pub fn play(whole: Part, scene_time: F64, output: AudioNode) {
  // The lips go through the part's pitches once, from first to last, in the time that it takes.
  claim glide.calls.size == 1
  claim before glide(_, pitches, _, duration) {
    duration == F64(whole.shape.millis) / 1000.0 and follows(pitches, whole)
  }

  steps = whole.shape.millis / millis_between_settings
  settings = List.filled_by(steps + 1, i => {
    setting_for(whole.player, whole.manner, whole.breath_at(F64(i) / F64(steps)))
  })

  start = scene_time + F64(whole.start) / 1000.0
  seconds = F64(whole.shape.millis) / 1000.0
  Horn { lips, mute, air } = Horn(whole.player, output)
  glide(lips, settings.map(one => one.hertz), start, seconds)
  mute.frequency.set_value_curve_at_time(settings.map(one => one.cutoff), start, seconds)
  air.gain.set_value_curve_at_time(settings.map(one => one.gain), start, seconds)
  lips.start(start)
  lips.stop(start + seconds)
}

// The frequencies are evenly spaced along the part, and there are at least a hundred a second.
spec fn follows(frequencies: [F64], whole: Part) -> Bool {
  10 * frequencies.size > whole.shape.millis and every i, hertz in frequencies {
    breath = whole.breath_at(F64(i) / F64(frequencies.size - 1))
    identical(hertz, setting_for(whole.player, whole.manner, breath).hertz)
  }
}

// This is a function so that a claim can name it.
fn glide(lips: OscillatorNode, frequencies: [F64], start: F64, seconds: F64) {
  lips.frequency.set_value_curve_at_time(frequencies, start, seconds)
}

// Starts a trumpet that follows the pointer. If nobody lets go of it, it stops by itself once the
// longest line at any pace would be over.
pub fn raise_trumpet(output: AudioNode) -> Horn {
  trumpet = Horn(:trumpet, output)
  now = output.context.current_time
  trumpet.lips.start(now)
  trumpet.lips.stop(now + F64(Pace.more_time.longest_line_millis()) / 1000.0 + 0.5)
  trumpet
}

pub fn Horn.follow(self, breath: Breath) {
  now = @air.context.current_time
  setting = setting_for(:trumpet, :talking, breath)
  @lips.frequency.set_target_at_time(setting.hertz, now, 0.015)
  @mute.frequency.set_target_at_time(setting.cutoff, now, 0.015)
  @air.gain.set_target_at_time(setting.gain, now, 0.015)
}

pub fn Horn.let_go(self) {
  now = @air.context.current_time
  @air.gain.set_target_at_time(0, now, 0.025)
  @lips.stop(now + 0.2)
}
