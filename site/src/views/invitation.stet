// What someone sees first when they open a link. It doesn't give the ending away.
import icons { Icon }
import ../state/beginning
import ../state/game
import ./curtain { Curtain }

pub view Invitation() {
  <Curtain>
    <div>
      if game.week is some(week) {
        <small>"Someone has sent you {week.nights.size.with_noun("night", "nights")} of"</small>
        <h2>"A week in the flat"</h2>
      } else {
        <small>"Someone has sent you a quarrel"</small>
        <h2>{game.quarrel.topic.title}</h2>
      }
      <p>{game.quarrel.topic.premise}</p>
    </div>
    <div class="row">
      <button class="primary" on.click={beginning.begin(:replay)}>
        <Icon name={icons.captions}/>
        "Watch with subtitles"
      </button>
    </div>
  </Curtain>
}
