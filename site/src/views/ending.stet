// How the quarrel ended, and what the player can do next.
import icons { Icon }
import ../rules/quarrel { Ending }
import ../rules/topics { Night }
import ../rules/week { night_after }
import ../state/beginning
import ../state/game
import ../state/replay
import ../state/sharing
import ../state/shown
import ./cinema { Script }
import ./curtain { Curtain }
import ./epilogue { Epilogue }
import ./forecast { Forecast }
import ./words

pub view TheEnd(ending: Ending) {
  var is_reading = false

  live next = if game.week is none { none } else { night_after(game.night, game.quarrel) }
  live is_last_sent = game.bill is :sent_week(sent) and sent.night() == game.night
  live can_go_on = @next is not none and not @is_last_sent

  <Curtain>
    <div role="status">
      <small>"After {game.quarrel.turns.size.with_noun("reply", "replies")}, it ends in"</small>
      <h2>{words.title_of(ending)}</h2>
      <p>{words.story_of(ending, game.quarrel)}</p>
    </div>
    if @next is some(next) { <Forecast next={next} ended={game.quarrel}/> }
    if @next is not none and @is_last_sent { <p>"That's as far as this link goes."</p> }
    if shown.outcome is some(outcome) and game.week is some(week) {
      <Epilogue outcome={outcome} duets={week.duets()}/>
    }
    <div class="row">
      if @can_go_on and @next is some(next) {
        <button class="primary" on.click={go_on_to(next.night)}>"Next night"</button>
      }
      <button class.primary={not @can_go_on} on.click={beginning.begin(:replay)}>
        <Icon name={icons.captions}/>
        "Replay with subtitles"
      </button>
      <button on.click={@is_reading = true}>"Read the script"</button>
      <button on.click={sharing.copy_link()}>"Copy a link"</button>
      if game.week is none {
        <button on.click={beginning.begin(:quarrel(game.quarrel.topic))}>"Try it again"</button>
      }
    </div>
  </Curtain>
  if @is_reading {
    <Script title={game.quarrel.topic.title} lines={replay.script} on.close={@is_reading = false}/>
  }
}

// A week that was sent has been played already, so its next night is only watched.
fn go_on_to(next: Night) {
  beginning.begin(if game.bill is :sent_week(_) { :replay_of(next) } else { :next_night })
}
