// Draws a phrase as a line.
import ../rules/phrase { Phrase, top_pitch }

const steps = 72

// The rectangle that a phrase fills. Its height stands for the whole two octaves.
pub data Frame { x: F64, y: F64, width: F64, height: F64 }

pub fn Frame.point(self, across: F64, pitch: F64) -> Text {
  x = @x + @width * across
  y = @y + @height * (1.0 - pitch / F64(top_pitch))
  "{x.to_fixed(1)},{y.to_fixed(1)}"
}

// `played` is the share of the phrase to draw, from 0 to 1.
pub view Curve(shape: Phrase, frame: Frame, played: F64 = 1.0) {
  live points = List.filled_by(steps + 1, i => {
    share = played * F64(i) / F64(steps)
    frame.point(share, shape.pitch_at(share))
  })

  <polyline class="curve" points={@points.join(" ")}/>
}

const in_a_thumbnail = Frame { x: 3.0, y: 3.0, width: 50.0, height: 24.0 }

pub view Thumbnail(shape: Phrase, played: F64 = 1.0) {
  <svg class="thumbnail" viewBox="0 0 56 30" aria-hidden="true">
    if played > 0.0 {
      <Curve shape={shape} frame={in_a_thumbnail} played={played}/>
    }
  </svg>
}
