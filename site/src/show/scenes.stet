// Cuts a quarrel into scenes, which are performed one after another.
import ../rules/feelings { Mood, Sense }
import ../rules/phrase { Phrase }
import ../rules/quarrel { Ending, Quarrel, Turn }
import ../rules/topics
import ./duet
import ./finale { Thud }
import ./part { Breath, Manner, Part, Player }

pub type Event = complaint | remark | answer | ending(Ending)

// `replies` is how many of the trumpet's replies he has taken in when the scene begins.
pub data Scene {
  event: Event,
  replies: Size,
  parts: List<Part>,
  thuds: List<Thud> = [],
  millis: Int,
}

// He draws breath before he speaks, and the trumpet hardly does.
const his_pause_millis = 550
const trumpet_pause_millis = 60

pub fn scenes_of(whole: Quarrel) -> List<Scene> {
  // Each phrase is performed in full, just as it's recorded, by whoever said it, and in order.
  claim result.size == 2 * whole.turns.size + (if whole.ending is none { 1 } else { 2 })
  claim is_solo(result[0], :trombone, topics.grievance(whole.topic))
  claim every i, turn in whole.turns {
    is_solo(result[2 * i + 1], :trumpet, turn.remark.phrase)
      and is_solo(result[2 * i + 2], :trombone, turn.reply)
  }

  claim if whole.ending is some(ending) { result[result.size - 1].event == :ending(ending) }

  first_mood = whole.first_feelings().mood()
  var scenes: List<Scene> = [
    solo(:complaint, 0, his_part(topics.grievance(whole.topic), first_mood)),
  ]
  for i, turn in whole.turns {
    scenes.push(solo(:remark, i, trumpet_part(turn.remark.phrase, turn.heard.sense)))
    scenes.push(solo(:answer, i + 1, his_part(turn.reply, turn.after.mood())))
  }

  if whole.ending is some(ending) { scenes.push(last_scene(ending, whole.turns)) }
  scenes
}

spec fn is_solo(scene: Scene, player: Player, said: Phrase) -> Bool {
  scene.parts.size == 1
    and scene.parts[0].player == player
    and scene.parts[0].shape == said
    and 0 <= scene.parts[0].start <= scene.millis - said.millis
}

fn last_scene(ending: Ending, turns: [Turn]) -> Scene {
  parts: List<Part> = match ending {
    :duet => duet.compose(turns, 2 * his_pause_millis)
    :slam => [finale.afterthought()]
    :sulk => finale.sulking()
  }

  thuds: List<Thud> = if ending == :slam { finale.storming_out() } else { [] }
  millis = parts.map(one => one.end()).max() else panic("every ending has a part")
  Scene { event: :ending(ending), replies: turns.size, parts, thuds, millis }
}

fn solo(event: Event, replies: Size, only: Part) -> Scene {
  Scene { event, replies, parts: [only], millis: only.end() }
}

fn his_part(shape: Phrase, mood: Mood) -> Part {
  Part { player: :trombone, start: his_pause_millis, shape, manner: manner_in(mood) }
}

fn trumpet_part(shape: Phrase, sense: Sense) -> Part {
  Part { player: :trumpet, start: trumpet_pause_millis, shape, manner: manner_for(sense) }
}

table manner_in(mood: Mood) -> Manner {
  :furious => :roaring
  :cross   => :snapping
  :wounded => :sobbing
  :glum    => :sighing
  :thawing => :talking
  :fond    => :laughing
}

table manner_for(sense: Sense) -> Manner {
  :question         => :talking
  :protest          => :snapping
  :plea             => :sobbing
  :sympathy         => :sighing
  :joke or :mockery => :laughing
}

// Where it comes among its quarrel's scenes, counting from 0.
pub fn Scene.position(self) -> Int {
  2 * @replies + (if @event is :complaint | :answer { 0 } else { 1 })
}

// What a player is playing at this time in the scene, if anything.
pub fn Scene.breath_of(self, player: Player, millis: F64) -> Breath? {
  sounding = try @parts.first_where(one => one.player == player and one.is_sounding(millis))
  sounding.breath_at(sounding.share_played(millis))
}
