// Says which night of the week it is.
import ../state/game

pub view Marquee() {
  <div class="marquee">
    <p id="night" role="status">
      if game.epilogue is none {
        <b>{game.night.title}</b>": {game.night.topic.title}"
      } else {
        <b>"Saturday morning"</b>
      }
    </p>
  </div>
}
