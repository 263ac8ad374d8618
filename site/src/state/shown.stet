// What the player has been shown of the quarrel. A reply settles his answer at once, and perhaps
// the ending, but each has to wait its turn on the stage. So until the ending, views read the
// quarrel only from here, where nothing runs ahead.
import ../rules/advice { Advice, advice_on }
import ../rules/examples
import ../rules/feelings { Feelings, Sense }
import ../rules/phrase { Phrase }
import ../rules/quarrel { Ending, Hearing, Sore, Turn }
import ../rules/reading { Reading }
import ../rules/topics { Topic }
import ../rules/week { Outcome }
import ./game
import ./playback

// A turn goes by in three steps: the trumpet plays, he takes that in as he draws breath, and he
// answers.
live is_remarking = playback.scene?.event == :remark
live is_drawing_breath = playback.scene?.event == :answer and not @has_begun
live has_begun = not @is_remarking and @ending is none and playback.share_played > 0.0

live replies_taken_in: Size = playback.scene?.replies else 0
live replies_answered: Size = @replies_taken_in - (if @is_drawing_breath { 1 } else { 0 })

// These two are private, since `taken_in` already holds the answer that he's about to give.
live taken_in = game.quarrel.rewound(@replies_taken_in)
live answered = game.quarrel.rewound(@replies_answered)

// A phrase, and the share of it that has been played, from 0 to 1.
pub data Line { shape: Phrase, played: F64 }

// The trumpet's latest turn counts from when he begins to play it.
live latest_turn: Turn? = if @is_remarking {
  game.quarrel.turns.get(@replies_taken_in)
} else {
  @taken_in.turns.last()
}

pub live latest_heard: Hearing? = @latest_turn?.heard

pub live trumpet_line: Line? = @latest_turn.map(turn => Line {
  shape: turn.remark.phrase,
  played: if @is_remarking { playback.share_played } else { 1.0 },
})

pub live topic: Topic = @taken_in.topic
pub live worn: List<Sense> = @taken_in.baggage.worn

// What a reply does to him shows as soon as he has taken it in.
pub live feelings: Feelings = @taken_in.feelings()
pub live has_had_the_last_reply = @taken_in.ending is not none

// Anything that depends on his answer waits for its first note.
pub live his_line: Line? = if @has_begun {
  Line { shape: @taken_in.his_phrase(), played: playback.share_played }
} else {
  none
}

pub live raised_sore: Sore? = if @is_drawing_breath { none } else { @taken_in.raised_sore() }
pub live advice: Advice? = if @has_begun { advice_on(@taken_in) } else { none }

pub fn example_of(kind: Reading) -> Phrase { examples.example_of(kind, @answered) }

// The turns that he has taken in, less a throwback that he hasn't begun.
pub live turns: List<Turn> = @answered.turns
  + @taken_in.turns[@answered.turns.size..].map(turn => Turn { ..turn, recalls: none })

// A subject that he's about to dredge up is neither sore already nor the reply that has just stung.
pub live sores: List<Sore> = @taken_in.oldest_sores_first()
  .filter(sore => @answered.sores.has(sore) or sore == :turn(@replies_answered))

// This is none until the last scene begins.
pub live ending: Ending? = if playback.scene?.event is some(:ending(how)) { how } else { none }

// A replay shows a sulk one scene early, in the direction on his last line.
pub live is_sulking = (if game.screen == :replaying { @taken_in.ending } else { @ending }) == :sulk

// How the week ends is told with Friday's ending, and pictured once Friday's music is over.
pub live outcome: Outcome? = if game.screen == :quarreling
    and game.night == :friday
    and @ending is not none {
  game.week?.outcome()
} else {
  none
}

pub live epilogue: Outcome? = if playback.is_over { @outcome } else { none }
