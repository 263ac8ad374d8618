// The page's loudspeaker. It's a port, so that a test can listen in.
import browser
import random
import ../show/finale { Thud }
import ../show/part { Breath }
import ../show/scenes { Scene }
import ./horn { Horn }

pub port Speaker {
  // Plays a scene from now, and `hush` cuts off every scene that's playing.
  play(scene: Scene)
  hush()

  // Sounds the trumpet as a line is drawn, until `release`.
  hold(breath: Breath)
  release()

  set_muted(is_muted: Bool)
}

// Everything goes through `room`, and scenes go through `scene_level` first.
data Mixer { context: AudioContext, room: GainNode, scene_level: GainNode }

var mixer: Mixer? = none
var held_trumpet: Horn? = none

pub data WebAudio {}

pub WebAudio is Speaker {
  fn play(self, scene: Scene) {
    ready = switch_on() else return
    now = ready.context.current_time
    for one in scene.parts { horn.play(one, now, ready.scene_level) }
    for one in scene.thuds { bang(one, now, ready.scene_level) }
  }

  // Every performance begins with this, while its click is still being handled. Some browsers won't
  // switch the sound on any later.
  fn hush(self) {
    ready = switch_on() else return
    ready.scene_level.gain.set_target_at_time(0, ready.context.current_time, 0.02)
    speaker.mixer = Mixer { ..ready, scene_level: fader_into(ready.room) }
  }

  fn hold(self, breath: Breath) {
    ready = switch_on() else return
    trumpet = speaker.held_trumpet else horn.raise_trumpet(ready.room)
    trumpet.follow(breath)
    speaker.held_trumpet = trumpet
  }

  fn release(self) {
    if speaker.held_trumpet.take() is some(trumpet) { trumpet.let_go() }
  }

  fn set_muted(self, is_muted: Bool) {
    ready = switch_on() else return
    ready.room.gain.set_target_at_time(
      if is_muted { 0 } else { 1 },
      ready.context.current_time,
      0.01,
    )
  }
}

// A browser allows sound only after a click or a key press, so the mixer is made when it's first
// needed. Without Web Audio, the quarrel goes on in silence.
fn switch_on() -> Mixer? {
  if @mixer is none and window.supports("AudioContext") { @mixer = build_mixer(AudioContext()) }
  if @mixer is some(ready) and ready.context.state != :running { wake(ready.context) }
  @mixer
}

// A phone suspends the sound when the page is left for a while.
action wake(context: AudioContext) {
  restart if running

  await context.resume() catch _ { return }
}

fn build_mixer(context: AudioContext) -> Mixer {
  limiter = DynamicsCompressorNode(context, threshold: -12, ratio: 8)
  limiter.connect(context.destination)
  room = fader_into(limiter)
  echoes = ConvolverNode(context, buffer: dying_noise(context, 0.7))
  room.connect(echoes).connect(GainNode(context, gain: 0.35)).connect(limiter)
  Mixer { context, room, scene_level: fader_into(room) }
}

fn fader_into(output: AudioNode) -> GainNode {
  fader = GainNode(output.context)
  fader.connect(output)
  fader
}

// A thud is a burst of dull noise. A heavier one is louder, brighter and longer.
fn bang(thud: Thud, scene_time: F64, output: AudioNode) {
  context = output.context
  burst = AudioBufferSourceNode(context, buffer: dying_noise(context, 0.8 * thud.weight))
  wood = BiquadFilterNode(context, type: :lowpass, q: 4, frequency: 150.0 + 500.0 * thud.weight)
  burst.connect(wood).connect(GainNode(context, gain: 0.7 + 0.4 * thud.weight)).connect(output)
  burst.start(scene_time + F64(thud.start) / 1000.0)
}

// Noise that dies away is what a small room does to a click.
fn dying_noise(context: BaseAudioContext, seconds: F64) -> AudioBuffer {
  length = (context.sample_rate * seconds).to_int_clamped(1, 1_000_000)
  var generator = random.new(1), samples = List<F32>()
  for i in 0..length {
    samples.push(F32((2.0 * generator.float() - 1.0) * (1.0 - F64(i) / F64(length)).powi(4)))
  }

  buffer = context.create_buffer(1, length, context.sample_rate)
  buffer.copy_to_channel(samples, 0)
  buffer
}
