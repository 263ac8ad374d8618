// The sheet of music paper that the player draws on.
import ../rules/phrase { top_pitch }
import ../rules/stroke { Dot }
import ../state/pen { Sketch }
import ../state/replying
import ../state/shown
import ./curve { Curve, Frame }
import ./words

const width = 1000.0
const height = 280.0
const paper = Frame { x: 0.0, y: 20.0, width, height: 240.0 }

// His phrase is drawn to the same scale as the player's line, so that tracing it copies it.
const his_place = Frame { ..paper, x: 200.0, width: 600.0 }

fn dot_under(event: PointerEvent) -> Dot {
  y = event.y * height / event.height
  Dot {
    across: event.x / event.width,
    pitch: (1.0 - (y - paper.y) / paper.height) * F64(top_pitch),
  }
}

fn prompt() -> Text {
  if not replying.can_reply { return "Listen…" }
  if replying.would_cut_in {
    return "He's still playing. You can cut in, but he won't like it."
  }

  if shown.raised_sore is some(sore) {
    whose = if sore is :turn(_) { "your own " } else { "" }
    return "That was {whose}{sore.title()}, thrown back at you."
  }

  "Your turn. Draw a line: higher up is a higher note."
}

pub view Stave() {
  <div class="paper">
    <svg
      id="stave"
      viewBox="0 0 {width} {height}"
      preserveAspectRatio="none"
      role="img"
      aria-label="A stave to draw the trumpet's reply on"
      on.pointerdown={
        if event.button == 0 { pen.press(event.id, dot_under(event), event.time_stamp) }
      }
      on.pointermove={pen.move(event.id, dot_under(event))}
      on.pointerup={pen.lift(event.id)}
      on.pointercancel={pen.cancel(event.id)}
    >
      <path class="rules" d="M0 60H1000M0 100H1000M0 140H1000M0 180H1000M0 220H1000"/>
      if shown.his_line is some(line) {
        <g class="his" class.thrown={shown.raised_sore is not none}>
          <Curve shape={line.shape} frame={his_place} played={line.played}/>
        </g>
      }
      if pen.sketch is some(sketch) { <Ink sketch={sketch}/> }
    </svg>
    if pen.sketch is some(sketch) {
      spent = sketch.millis / F64(pen.pace.longest_line_millis())
      <div class="breath" style.width="{100.0 - 100.0 * spent}%"></div>
    }
    <div class="margin">
      if pen.sketch is none { <p class="prompt">{prompt()}</p> }
      <p class="advice" role="status">
        if shown.advice is some(advice) { {words.how_to_mend(advice, pen.pace)} }
      </p>
    </div>
  </div>
}

// The ink takes the color of whatever the line would be heard as.
view Ink(sketch: Sketch) {
  <polyline
    class="curve ink"
    data-tone={pen.forming?.sense.name}
    points={sketch.line.dots.map(dot => paper.point(dot.across, dot.pitch)).join(" ")}
  />
}
