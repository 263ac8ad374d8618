// Performs a finished quarrel again, with subtitles.
import ../rules/topics { Night }
import ../script/subtitles { Subtitle, subtitles_of }
import ../show/scenes { Scene, scenes_of }
import ./game
import ./pen
import ./playback
import ./shown

pub live script: List<Subtitle> =
  subtitles_of(game.quarrel, earlier_nights: game.week?.nights else [])

pub live position: Int = playback.scene.map(scene => scene.position()) else 0

pub fn play_from(wanted: Int) {
  var queue = scenes_of(game.quarrel)
  for i, line in @script { queue[i].millis = time_to_read(queue[i], line) }
  game.watch()
  playback.perform(queue[wanted.clamp(0, queue.size - 1)..])
}

pub fn play_night(finished: Night) {
  pen.drop()
  game.turn_to(finished)
  play_from(0)
}

fn time_to_read(scene: Scene, line: Subtitle) -> Int {
  max(scene.millis + 400, 1000 + 45 * line.text.char_count())
}

task return_to_the_ending {
  run while game.screen == :replaying

  await until shown.ending is not none and playback.is_over
  game.stop_watching()
}
