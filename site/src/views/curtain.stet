// What takes the stave's place once the quarrel is over.
import icons { Icon }
import ../rules/feelings { full }
import ../rules/quarrel { Ending, Quarrel }
import ../state/game
import ../state/replay
import ../state/sharing
import ./cinema { Script }

fn summary(ending: Ending, whole: Quarrel) -> (Text, Text) {
  match ending {
    :duet => ("A duet", "They've made up, and the tune is made of what you said to each other.")
    :slam => ("A slammed door", "His temper boiled over. He's staying with the tuba tonight.")
    :sulk => ("A sulk", why_he_sulks(whole))
  }
}

fn why_he_sulks(whole: Quarrel) -> Text {
  felt = whole.feelings()
  if felt.hurt == full {
    return "That hurt too much. He'll be facing the wall until further notice."
  }

  var missing = List<Text>()
  if felt.warmth < full {
    missing.push("his warmth was {full - felt.warmth} short of a duet")
  }

  var sores = whole.oldest_sores_first().map(sore => sore.title())
  if sores.pop() is some(last) {
    subject = if sores.is_empty() { "{last} was" } else { "{sores.join(", ")} and {last} were" }
    missing.push("{subject} still sore")
  }

  "Midnight came, and {missing.join(", and ")}. He says that it's fine."
}

pub view Curtain(ending: Ending) {
  var is_reading = false

  (title, story) = summary(ending, game.so_far)

  <section class="curtain">
    <div role="status">
      <small>"After {game.so_far.turns.size.with_noun("reply", "replies")}, it ends in"</small>
      <h2>{title}</h2>
      <p>{story}</p>
    </div>
    <div class="row">
      <button class="primary" on.click={replay.play_from(0)}>
        <Icon name={icons.captions}/>
        "Replay with subtitles"
      </button>
      <button on.click={@is_reading = true}>"Read the script"</button>
      <button on.click={sharing.copy_link()}>"Copy a link"</button>
      <button on.click={game.begin(game.so_far.topic)}>"Try it again"</button>
    </div>
  </section>
  if @is_reading { <Script on.close={@is_reading = false}/> }
}

// What someone sees first when they open a link. It doesn't give the ending away.
pub view Invitation() {
  <section class="curtain">
    <div>
      <small>"Someone has sent you a quarrel"</small>
      <h2>{game.so_far.topic.title}</h2>
      <p>{game.so_far.topic.premise}</p>
    </div>
    <div class="row">
      <button class="primary" on.click={replay.play_from(0)}>
        <Icon name={icons.captions}/>
        "Watch with subtitles"
      </button>
    </div>
  </section>
}
