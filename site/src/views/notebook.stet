// What the trombone feels and remembers, and a record of what's been said.
import ../rules/feelings { Feeling, Feelings, Sense, full }
import ../rules/quarrel { Quarrel, Turn, most_turns, what_was_said }
import ./curve { Thumbnail }
import ./words

// `begun` is a turn behind `so_far` until the first note of his answer, and whatever he throws back
// waits for that.
pub view Notebook(so_far: Quarrel, begun: Quarrel, is_sulking: Bool) {
  <aside class="notebook" class.over={so_far.ending is not none}>
    <Temperament felt={so_far.feelings()} worn={so_far.baggage.worn} is_sulking={is_sulking}/>
    <Sores so_far={so_far} begun={begun}/>
    <Record turns={so_far.turns} answered={begun.turns.size}/>
  </aside>
}

table leads_to(feeling: Feeling) -> Str {
  :temper => "slam"
  :hurt   => "sulk"
  :warmth => "duet"
}

view Temperament(felt: Feelings, worn: List<Sense>, is_sulking: Bool) {
  live mood = felt.mood()

  <section id="mood">
    <h2>
      "Trombone is "
      if is_sulking {
        <em data-tone="hurt">"sulking"</em>
      } else {
        <em data-tone={@mood.feeling.name}>{@mood.name}</em>
      }
    </h2>
    <p class="hint">{words.hint_for(@mood.feeling, worn)}</p>
    for feeling in Feeling.all {
      <div class="gauge" data-tone={feeling.name}>
        <span>{feeling.name}</span>
        <div
          role="meter"
          aria-label={feeling.name}
          aria-valuemin="0"
          aria-valuemax={full}
          aria-valuenow={felt.level(feeling)}
        >
          <div style.width="{felt.level(feeling) * 100 / full}%"></div>
        </div>
        <small>{leads_to(feeling)}</small>
      </div>
    }
    if not worn.is_empty() {
      <p id="worn">
        <b>"Worn out: {worn.map(tone => words.tone_name(tone)).join(" and ")}."</b>
        " A worn tone warms him only by mending."
      </p>
    }
  </section>
}

view Sores(so_far: Quarrel, begun: Quarrel) {
  live raised = if begun.turns.size == so_far.turns.size { so_far.raised_sore() } else { none }

  // A subject that he's about to dredge up is neither sore already nor the reply that has just
  // stung.
  live listed = so_far.oldest_sores_first()
    .filter(sore => begun.sores.has(sore) or sore == :turn(begun.turns.size))

  <section id="sores">
    <h3>"Sore subjects"</h3>
    if @listed.is_empty() {
      <p>"None at the moment. But he forgets nothing."</p>
    } else {
      <ul>
        for sore in @listed key sore.title() {
          (phrase, heard) = what_was_said(sore, so_far.turns)
          <li data-tone={heard.sense.name} class.raised={@raised == sore}>
            {sore.title()}
            <Thumbnail shape={phrase}/>
          </li>
        }
      </ul>
      <p class="hint">
        "No duet until these are mended. When he throws one back, the stave says how."
      </p>
    }
  </section>
}

view Record(turns: List<Turn>, answered: Size) {
  <section id="record">
    <h3>"Your replies " <small>"{most_turns - turns.size} left before midnight"</small></h3>
    if turns.is_empty() { <p>"You haven't made a sound yet."</p> }
    <ol>
      for i, turn in reverse turns key i {
        <li data-tone={turn.heard.sense.name}>
          <Thumbnail shape={turn.remark.phrase}/>
          <div>
            <b>"{i + 1}. {words.name_of(turn.heard.sense)}"</b>
            <small>{words.consequences(turn)}</small>
            if i < answered and turn.recalls is some(sore) {
              <i>"He threw back {sore.title()} ({words.outline(turn.reply)})"</i>
            }
          </div>
        </li>
      }
    </ol>
  </section>
}
