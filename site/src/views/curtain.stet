// What takes the stave's place once the quarrel is over.
import icons { Icon }
import ../rules/quarrel { Ending, Quarrel }
import ../rules/topics { Night }
import ../rules/week { NextNight, Outcome, night_after }
import ../script/trombone_lines
import ../state/beginning
import ../state/game
import ../state/own_week
import ../state/replay
import ../state/sharing
import ../state/shown
import ./cinema { Script }
import ./words

pub view Curtain(ending: Ending) {
  var is_reading = false

  live next = if game.week is none { none } else { night_after(game.night, game.quarrel) }
  live is_last_sent = game.bill is :sent_week(sent) and sent.night() == game.night
  live can_go_on = @next is not none and not @is_last_sent

  <section class="curtain">
    <div role="status">
      <small>"After {game.quarrel.turns.size.with_noun("reply", "replies")}, it ends in"</small>
      <h2>{words.title_of(ending)}</h2>
      <p>{words.story_of(ending, game.quarrel)}</p>
    </div>
    if @next is some(next) { <Forecast next={next} ended={game.quarrel}/> }
    if @next is not none and @is_last_sent { <p>"That's as far as this link goes."</p> }
    if shown.outcome is some(outcome) and game.week is some(week) {
      <Epilogue outcome={outcome} duets={week.duets()}/>
    }
    <div class="row">
      if @can_go_on and @next is some(next) {
        <button class="primary" on.click={go_on_to(next.night)}>"Next night"</button>
      }
      <button class.primary={not @can_go_on} on.click={beginning.begin(:replay)}>
        <Icon name={icons.captions}/>
        "Replay with subtitles"
      </button>
      <button on.click={@is_reading = true}>"Read the script"</button>
      <button on.click={sharing.copy_link()}>"Copy a link"</button>
      if game.week is none {
        <button on.click={beginning.begin(:quarrel(game.quarrel.topic))}>"Try it again"</button>
      }
    </div>
  </section>
  if @is_reading {
    <Script title={game.quarrel.topic.title} lines={replay.script} on.close={@is_reading = false}/>
  }
}

// A week that was sent has been played already, so its next night is only watched.
fn go_on_to(next: Night) {
  beginning.begin(if game.bill is :sent_week(_) { :replay_of(next) } else { :next_night })
}

view Forecast(next: NextNight, ended: Quarrel) {
  <div id="forecast">
    <small>"What he'll bring to {next.night.title}"</small>
    <ul>
      for item in words.what_he_brings(next.start, ended.baggage.worn) { <li>{item}</li> }
    </ul>
  </div>
}

view Epilogue(outcome: Outcome, duets: Int) {
  <div id="epilogue" role="status">
    <small>"And on Saturday, after {duets.with_noun("duet", "duets")} in four nights"</small>
    <h2>{words.headline(outcome)}</h2>
    <p>"“{trombone_lines.closing_line(outcome)}”"</p>
  </div>
}

// What someone sees first when they open a link. It doesn't give the ending away.
pub view Invitation() {
  <section class="curtain">
    <div>
      if game.week is some(week) {
        <small>"Someone has sent you {week.nights.size.with_noun("night", "nights")} of"</small>
        <h2>"A week in the flat"</h2>
      } else {
        <small>"Someone has sent you a quarrel"</small>
        <h2>{game.quarrel.topic.title}</h2>
      }
      <p>{game.quarrel.topic.premise}</p>
    </div>
    <div class="row">
      <button class="primary" on.click={beginning.begin(:replay)}>
        <Icon name={icons.captions}/>
        "Watch with subtitles"
      </button>
    </div>
  </section>
}
