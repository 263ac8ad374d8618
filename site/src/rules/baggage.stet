// What the trombone brings to a night from the earlier ones. He brings nothing to a single quarrel.
import ./feelings { Sense, Shift }
import ./phrase { Phrase }
import ./quarrel { Ending, Hearing }
import ./topics { Night }

// A reply from an earlier night that he's still sore about. `turn` counts from 0 in that night.
pub data Grudge { night: Night, turn: Size, phrase: Phrase, heard: Hearing }

// `worn` has the tones that no longer warm him. In both lists the oldest comes first.
pub data Baggage { last_night: Ending? = none, grudges: List<Grudge> = [], worn: List<Sense> = [] }

// What a night's ending adds to the feelings that he starts the next one with.
pub table hangover(last_night: Ending?) -> Shift {
  some(:duet) => Shift { warmth: 2 }
  some(:slam) => Shift { temper: 2 }
  some(:sulk) => Shift { hurt: 2 }
  none        => Shift {}
}
