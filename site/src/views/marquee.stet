// Says which night of the week it is, and if the week isn't being saved.
import ../state/game
import ../state/own_week
import ../state/shown

pub view Marquee() {
  <div class="marquee">
    if own_week.is_unsaved {
      <p id="unsaved" role="alert">"This week isn't being saved."</p>
    }
    <p id="night" role="status">
      if shown.epilogue is none {
        <b>{game.night.title}</b>": {game.night.topic.title}"
      } else {
        <b>"Saturday morning"</b>
      }
    </p>
  </div>
}
