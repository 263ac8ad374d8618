// Says which night of the week it is.
import ../state/game

pub view Marquee() {
  <div class="marquee">
    <p id="night" role="status"><b>{game.night.title}</b>": {game.night.topic.title}"</p>
  </div>
}
