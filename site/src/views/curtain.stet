// What takes the stave's place once the quarrel is over.
import icons { Icon }
import ../rules/feelings { full }
import ../rules/quarrel { Ending }
import ../state/game
import ../state/replay
import ../state/sharing
import ./cinema { Script }

table summary(ending: Ending, is_heartbroken: Bool) -> (Str, Str) {
  :duet | _     => ("A duet", "They've made up, and the tune is made of what you said to each other.")
  :slam | _     => ("A slammed door", "His temper boiled over. He's staying with the tuba tonight.")
  :sulk | true  => ("A sulk", "That hurt too much. He'll be facing the wall until further notice.")
  :sulk | false => ("A sulk", "Midnight came with nothing settled. He says that it's fine.")
}

pub view Curtain(ending: Ending) {
  var is_reading = false

  (title, story) = summary(ending, game.so_far.feelings().hurt == full)

  <section class="curtain">
    <div role="status">
      <small>"After {game.so_far.turns.size.with_noun("reply", "replies")}, it ends in"</small>
      <h2>{title}</h2>
      <p>{story}</p>
    </div>
    <div class="row">
      <button class="primary" on.click={replay.play_from(0)}>
        <Icon name={icons.captions}/>
        "Replay with subtitles"
      </button>
      <button on.click={@is_reading = true}>"Read the script"</button>
      <button on.click={sharing.copy_link()}>"Copy a link"</button>
      <button on.click={game.begin(game.so_far.topic)}>"Try it again"</button>
    </div>
  </section>
  if @is_reading { <Script on.close={@is_reading = false}/> }
}

// What someone sees first when they open a link. It doesn't give the ending away.
pub view Invitation() {
  <section class="curtain">
    <div>
      <small>"Someone has sent you a quarrel"</small>
      <h2>{game.so_far.topic.title}</h2>
      <p>{game.so_far.topic.premise}</p>
    </div>
    <div class="row">
      <button class="primary" on.click={replay.play_from(0)}>
        <Icon name={icons.captions}/>
        "Watch with subtitles"
      </button>
    </div>
  </section>
}
