// Where the player speaks for the trumpet, and is told how it came across.
import ../rules/advice { contour_of }
import ../rules/feelings { sense_of }
import ../rules/phrase { Phrase }
import ../rules/reading { Reading }
import ../state/pen
import ../state/replying
import ../state/shown
import ./curve { Thumbnail }
import ./stave { Stave }
import ./words

fn recipe(kind: Reading, example: Phrase) -> (Text, Text) {
  match kind {
    :question => ("Question", "end going up")
    :protest => ("Protest", "a quick {plain_shape(example)}")
    :plea => ("Plea", "a slow {plain_shape(example)}")
    :joke => ("Joke", "a quick wiggle")
    :imitation => ("Imitation", "trace his line")
  }
}

fn plain_shape(example: Phrase) -> Text {
  words.shape_of(contour_of(example) else panic("a ready-made plea or protest has a plain shape"))
}

pub view Desk() {
  <section class="desk" aria-label="Your reply">
    <Verdict/>
    <Stave/>
    <div class="examples" role="group" aria-label="Ready-made replies">
      for kind in Reading.all { <Example kind={kind}/> }
    </div>
  </section>
}

view Verdict() {
  live heard = pen.forming else shown.latest_heard

  <p class="verdict" role="status">
    if @heard is some(heard) {
      <span>
        if pen.forming is none { "He heard " } else { "So far " }
      </span>
      <strong data-tone={heard.sense.name}>
        {words.name_of(heard.sense)}
        if shown.worn.has(heard.sense) { " (worn)" }
      </strong>
      <span>" because {words.reason_for(heard)}."</span>
    } else {
      <span>"Draw the trumpet's reply on the stave, or pick a ready-made one below."</span>
    }
  </p>
}

// A button that waits is only `aria-disabled`, so that it keeps the keyboard's focus.
view Example(kind: Reading) {
  live example = shown.example_of(kind)
  live played = if kind == :imitation { shown.his_line?.played else 0.0 } else { 1.0 }

  // An imitation is only worn as sympathy, which is how he takes it once he has warmed.
  live is_worn = shown.worn.has(sense_of(kind, :fond))

  (title, how) = recipe(kind, @example)

  <button
    class="plain"
    class.lit={pen.forming?.feature.reading == kind}
    data-tone={kind.name}
    aria-label={title}
    aria-describedby={if @is_worn { "worn-{kind.name}" } else { none }}
    aria-disabled={not replying.can_reply}
    on.click={if pen.sketch is none { replying.say_example(kind) }}
  >
    <Thumbnail shape={@example} played={@played}/>
    <span><b>{title}</b><small>{how}</small></span>
    if @is_worn {
      <mark id="worn-{kind.name}">
        if kind == :imitation { "sympathy worn" } else { "worn" }
      </mark>
    }
  </button>
}
