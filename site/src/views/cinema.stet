// The replay's subtitles and its controls, and the whole script to read.
import icons { Icon }
import widgets/dialog
import ../script/subtitles { Subtitle }
import ../state/game
import ../state/playback
import ../state/replay

pub view Cinema() {
  <section class="cinema" aria-label="Replay">
    <div class="subtitle" role="status">
      if replay.script.get(replay.position) is some(line) { <Line line={line}/> }
    </div>
    <div class="row">
      <button
        class="icon"
        aria-label="Previous line"
        on.click={replay.play_from(replay.position - 1)}
      >
        <Icon name={icons.skip_back}/>
      </button>
      <button class="primary" autofocus on.click={pause_or_play()}>
        <Icon name={if playback.is_running { icons.pause } else { icons.play }}/>
        if playback.is_running { "Pause" } else { "Play" }
      </button>
      <button class="icon" aria-label="Next line" on.click={replay.play_from(replay.position + 1)}>
        <Icon name={icons.skip_forward}/>
      </button>
      <span class="position">"{replay.position + 1} of {replay.script.size}"</span>
      <button class="end" on.click={game.stop_watching()}>"Stop"</button>
    </div>
  </section>
}

fn pause_or_play() {
  if playback.is_running { playback.pause() } else { replay.play_from(replay.position) }
}

pub view Script(title: Str, lines: List<Subtitle>, on.close) {
  <dialog.Dialog aria-label="The script" on.close={on.close()}>
    <div class="row">
      <h2>{title}</h2>
      <button class="end" on.click={on.close()}>"Close"</button>
    </div>
    <div class="script">
      for i, line in lines key i { <Line line={line}/> }
    </div>
  </dialog.Dialog>
}

view Line(line: Subtitle) {
  <div class="line" data-speaker={line.speaker?.name}>
    if line.speaker is some(speaker) { <small><b>{speaker.name}</b>" ({line.direction})"</small> }
    <p>{line.text}</p>
  </div>
}
