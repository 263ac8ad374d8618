// What takes the stave's place once the quarrel is over.
import icons { Icon }
import ../rules/feelings { Feeling, Sense, full }
import ../rules/quarrel { Ending, Quarrel }
import ../rules/topics { Night }
import ../rules/week { Outcome, night_after }
import ../script/trombone_lines
import ../state/beginning
import ../state/game
import ../state/own_week
import ../state/replay
import ../state/sharing
import ../state/shown
import ./cinema { Script }
import ./words

fn summary(ending: Ending, whole: Quarrel) -> (Text, Text) {
  story: Text = match ending {
    :duet => "They've made up, and the tune is made of what you said to each other."
    :slam => "His temper boiled over. He's staying with the tuba tonight."
    :sulk => why_he_sulks(whole)
  }

  (words.title_of(ending), story)
}

fn why_he_sulks(whole: Quarrel) -> Text {
  felt = whole.feelings()
  if felt.hurt == full {
    return "That hurt too much. He'll be facing the wall until further notice."
  }

  var missing = List<Text>()
  if felt.warmth < full {
    missing.push("his warmth was {full - felt.warmth} short of a duet")
  }

  var sores = whole.oldest_sores_first().map(sore => sore.title())
  if sores.pop() is some(last) {
    subject = if sores.is_empty() { "{last} was" } else { "{sores.join(", ")} and {last} were" }
    missing.push("{subject} still sore")
  }

  "Midnight came, and {missing.join(", and ")}. He says that it's fine."
}

pub view Curtain(ending: Ending) {
  var is_reading = false

  live next = if game.week is none { none } else { night_after(game.night, game.quarrel) }
  live is_last_sent = game.bill is :sent_week(sent) and sent.night() == game.night
  live can_go_on = @next is not none and not @is_last_sent

  (title, story) = summary(ending, game.quarrel)

  <section class="curtain">
    <div role="status">
      <small>"After {game.quarrel.turns.size.with_noun("reply", "replies")}, it ends in"</small>
      <h2>{title}</h2>
      <p>{story}</p>
    </div>
    if @next is some(next) { <Forecast next={next} ended={game.quarrel}/> }
    if @next is not none and @is_last_sent { <p>"That's as far as this link goes."</p> }
    if shown.outcome is some(outcome) and game.week is some(week) {
      <Epilogue outcome={outcome} duets={week.duets()}/>
    }
    <div class="row">
      if @can_go_on {
        <button class="primary" on.click={go_on()}>"Next night"</button>
      }
      <button class.primary={not @can_go_on} on.click={beginning.begin(:replay)}>
        <Icon name={icons.captions}/>
        "Replay with subtitles"
      </button>
      <button on.click={@is_reading = true}>"Read the script"</button>
      <button on.click={sharing.copy_link()}>"Copy a link"</button>
      if game.week is none {
        <button on.click={beginning.begin(:quarrel(game.quarrel.topic))}>"Try it again"</button>
      }
    </div>
  </section>
  if @is_reading {
    <Script title={game.quarrel.topic.title} lines={replay.script} on.close={@is_reading = false}/>
  }
}

// A week that was sent has been played already, so its next night is only watched.
fn go_on() {
  beginning.begin(
    if game.bill is :sent_week(_) {
      :replay_of(Night.all[Int(game.night) + 1])
    } else {
      :next_night
    }
  )
}

view Forecast(next: Quarrel, ended: Quarrel) {
  <div id="forecast">
    <small>"What he'll bring to {Night.all[Int(game.night) + 1].title}"</small>
    <ul>
      for item in what_he_brings(next, ended.baggage.worn) { <li>{item}</li> }
    </ul>
  </div>
}

fn what_he_brings(next: Quarrel, worn_before: [Sense]) -> List<Text> {
  var items = List<Text>()
  for feeling in Feeling.all {
    extra = next.first_feelings().level(feeling) - topics.first_feelings(next.topic).level(feeling)
    if extra > 0 { items.push("{extra} more {feeling.name}") }
  }

  for grudge in next.sores { items.push("A grudge: {grudge.title()}") }
  for tone in next.baggage.worn { items.push("Worn out: {words.tone_name(tone)}") }
  for tone in worn_before {
    if not next.baggage.worn.has(tone) { items.push("Fresh again: {words.tone_name(tone)}") }
  }

  items
}

table headline(outcome: Outcome) -> Str {
  :renews_the_lease       => "He renews the lease"
  :moves_in_with_the_tuba => "He moves in with the tuba"
}

view Epilogue(outcome: Outcome, duets: Int) {
  <div id="epilogue" role="status">
    <small>"And on Saturday, after {duets.with_noun("duet", "duets")} in four nights"</small>
    <h2>{headline(outcome)}</h2>
    <p>"“{trombone_lines.closing_line(outcome)}”"</p>
  </div>
}

// What someone sees first when they open a link. It doesn't give the ending away.
pub view Invitation() {
  <section class="curtain">
    <div>
      if game.week is some(week) {
        <small>"Someone has sent you {week.nights.size.with_noun("night", "nights")} of"</small>
        <h2>"A week in the flat"</h2>
      } else {
        <small>"Someone has sent you a quarrel"</small>
        <h2>{game.quarrel.topic.title}</h2>
      }
      <p>{game.quarrel.topic.premise}</p>
    </div>
    <div class="row">
      <button class="primary" on.click={beginning.begin(:replay)}>
        <Icon name={icons.captions}/>
        "Watch with subtitles"
      </button>
    </div>
  </section>
}
