// What the trombone feels and remembers, and a record of what's been said.
import ../rules/feelings { Feeling, Feelings, Sense, full }
import ../rules/quarrel { Sore, Turn, most_turns, what_was_said }
import ../state/shown
import ./curve { Thumbnail }
import ./words

pub view Notebook() {
  <aside class="notebook" class.over={shown.has_had_the_last_reply}>
    <Temperament felt={shown.feelings} worn={shown.worn} is_sulking={shown.is_sulking}/>
    <Sores sores={shown.sores} raised={shown.raised_sore} turns={shown.turns}/>
    <Record turns={shown.turns}/>
  </aside>
}

table leads_to(feeling: Feeling) -> Str {
  :temper => "slam"
  :hurt   => "sulk"
  :warmth => "duet"
}

view Temperament(felt: Feelings, worn: List<Sense>, is_sulking: Bool) {
  live mood = felt.mood()

  <section id="mood">
    <h2>
      "Trombone is "
      if is_sulking {
        <em data-tone="hurt">"sulking"</em>
      } else {
        <em data-tone={@mood.feeling.name}>{@mood.name}</em>
      }
    </h2>
    <p class="hint">{words.hint_for(@mood.feeling, worn)}</p>
    for feeling in Feeling.all {
      <div class="gauge" data-tone={feeling.name}>
        <span>{feeling.name}</span>
        <div
          role="meter"
          aria-label={feeling.name}
          aria-valuemin="0"
          aria-valuemax={full}
          aria-valuenow={felt.level(feeling)}
        >
          <div style.width="{felt.level(feeling) * 100 / full}%"></div>
        </div>
        <small>{leads_to(feeling)}</small>
      </div>
    }
    if not worn.is_empty() {
      <p id="worn">
        <b>"Worn out: {worn.map(tone => words.tone_name(tone)).join(" and ")}."</b>
        " A worn tone warms him only by mending."
      </p>
    }
  </section>
}

view Sores(sores: List<Sore>, raised: Sore?, turns: List<Turn>) {
  <section id="sores">
    <h3>"Sore subjects"</h3>
    if sores.is_empty() {
      <p>"None at the moment. But he forgets nothing."</p>
    } else {
      <ul>
        for sore in sores key sore.title() {
          (phrase, heard) = what_was_said(sore, turns)
          <li data-tone={heard.sense.name} class.raised={raised == sore}>
            {sore.title()}
            <Thumbnail shape={phrase}/>
          </li>
        }
      </ul>
      <p class="hint">
        "No duet until these are mended. When he throws one back, the stave says how."
      </p>
    }
  </section>
}

view Record(turns: List<Turn>) {
  <section id="record">
    <h3>"Your replies " <small>"{most_turns - turns.size} left before midnight"</small></h3>
    if turns.is_empty() { <p>"You haven't made a sound yet."</p> }
    <ol>
      for i, turn in reverse turns key i {
        <li data-tone={turn.heard.sense.name}>
          <Thumbnail shape={turn.remark.phrase}/>
          <div>
            <b>"{i + 1}. {words.name_of(turn.heard.sense)}"</b>
            <small>{words.consequences(turn)}</small>
            if turn.recalls is some(sore) {
              <i>"He threw back {sore.title()} ({words.outline(turn.reply)})"</i>
            }
          </div>
        </li>
      }
    </ol>
  </section>
}
