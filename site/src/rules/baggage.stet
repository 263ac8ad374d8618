// What the trombone brings to a night from the earlier ones. He brings nothing to a single quarrel.
import ./phrase { Phrase }
import ./quarrel { Hearing }
import ./topics { Night }

// A reply from an earlier night that he's still sore about. `turn` counts from 0 in that night.
pub data Grudge { night: Night, turn: Size, phrase: Phrase, heard: Hearing }

// The oldest grudge comes first.
pub data Baggage { grudges: List<Grudge> = [] }
