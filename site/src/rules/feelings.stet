// What the trombone feels, and what each kind of remark does to him.
import ./reading { Reading }

pub const full = 12

// From here up, his strongest feeling is overwhelming him.
const intense = 8

pub type Level = Int where 0 <= it <= full
pub type Feeling = temper | hurt | warmth
pub data Feelings { temper: Level = 0, hurt: Level = 0, warmth: Level = 0 }

pub table Mood | feeling: Feeling {
  furious      | :temper
  cross        | :temper
  wounded      | :hurt
  glum         | :hurt
  thawing      | :warmth
  fond         | :warmth
}

// What he takes a remark to mean. An imitation can mean either of two things.
pub type Sense = question | protest | plea | joke | sympathy | mockery

pub data Shift { temper: i8 = 0, hurt: i8 = 0, warmth: i8 = 0 }

pub fn Feelings.level(self, feeling: Feeling) -> Level {
  match feeling {
    :temper => @temper
    :hurt => @hurt
    :warmth => @warmth
  }
}

// His strongest feeling sets his mood, and in a tie he thinks the worst.
pub fn Feelings.mood(self) -> Mood {
  claim every other: Feeling { @level(other) <= @level(result.feeling) }

  if @temper >= max(@hurt, @warmth) {
    return if @temper >= intense { :furious } else { :cross }
  }

  if @hurt >= @warmth {
    return if @hurt >= intense { :wounded } else { :glum }
  }

  if @warmth >= intense { :fond } else { :thawing }
}

pub table sense_of(reading: Reading, mood: Mood) -> Sense {
  :question  | _                  => :question
  :protest   | _                  => :protest
  :plea      | _                  => :plea
  :joke      | _                  => :joke
  :imitation | :furious or :cross => :mockery
  :imitation | _                  => :sympathy
}

// Anger wants to be asked about, hurt wants company, and only then is it safe to joke.
pub table effect_of(strongest: Feeling, sense: Sense) -> Shift {
  _       | :mockery  => Shift { temper: 3, warmth: -1 }
  _       | :sympathy => Shift { hurt: -2, warmth: 2 }
  :temper | :question => Shift { temper: -3, hurt: 1, warmth: 1 }
  :temper | :protest  => Shift { temper: 2 }
  :temper | :plea     => Shift { temper: -1, warmth: 1 }
  :temper | :joke     => Shift { temper: 2, hurt: 1 }
  :hurt   | :question => Shift { hurt: 1 }
  :hurt   | :protest  => Shift { temper: 1, hurt: 2, warmth: -1 }
  :hurt   | :plea     => Shift { hurt: -1, warmth: 1 }
  :hurt   | :joke     => Shift { hurt: 3, warmth: -1 }
  :warmth | :question => Shift { temper: -1, warmth: 1 }
  :warmth | :protest  => Shift { temper: 3, hurt: 1, warmth: -2 }
  :warmth | :plea     => Shift { hurt: -1, warmth: 2 }
  :warmth | :joke     => Shift { temper: -1, warmth: 3 }
}

// A remark stings if it does him more than a little harm.
pub fn Shift.stings(self) -> Bool { Int(@temper) + @hurt >= 2 }

pub fn Feelings.shifted(self, shift: Shift) -> Feelings {
  Feelings {
    temper: (@temper + shift.temper).clamp(0, full),
    hurt: (@hurt + shift.hurt).clamp(0, full),
    warmth: (@warmth + shift.warmth).clamp(0, full),
  }
}
