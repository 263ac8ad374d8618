// Performs scenes in time.
import ../show/scenes { Scene }
import ../sound/speaker { Speaker }

// The last scene stays on the stage once it's over.
pub var scene: Scene? = none
pub var millis = 0.0

pub live is_running = perform.running
pub live is_over = @scene is some(current) and @millis >= F64(current.millis)

// How much of the phrase in this scene has been played, from 0 to 1.
pub live share_played = if @scene is some(current) and current.parts.first() is some(first) {
  first.share_played(@millis)
} else {
  0.0
}

pub action perform(queue: List<Scene>) {
  restart if running

  Speaker.hush()
  for next in queue {
    @scene = next
    @millis = 0.0
    began = await Window.next_frame()
    Speaker.play(next)
    while @millis < F64(next.millis) {
      now = await Window.next_frame()
      @millis = min(now - began, F64(next.millis))
    }
  }
}

// Stops performing, and leaves the stage as it is at the end of this scene, or bare.
pub fn rest_on(last: Scene?) {
  pause()
  @scene = last
  @millis = F64(last?.millis else 0)
}

pub fn pause() {
  perform.stop()
  Speaker.hush()
}
