// Ready-made phrases of each kind, for someone who can't draw or wants to be shown how.
import ./phrase { Phrase, through }
import ./quarrel { Quarrel }
import ./reading { Reading }

// Gives a phrase that he would hear as `wanted` now. The choice varies as the turns pass, and skips
// any that happens to resemble what he has just played.
pub fn example_of(wanted: Reading, so_far: Quarrel) -> Phrase {
  choices = choices_for(wanted, so_far.his_phrase())
  fitting = choices.filter(choice => so_far.hear(choice).feature.reading == wanted)
  fitting[so_far.turns.size % fitting.size]
}

// The choices of one kind differ in their number of swings, so he can't resemble them all.
fn choices_for(wanted: Reading, his: Phrase) -> List<Phrase> {
  match wanted {
    :question => [
      through([7, 7, 8, 12, 21], 900),
      through([14, 8, 7, 11, 22], 1000),
      through([10, 9, 9, 10, 13, 19], 1100),
    ]
    :protest => [
      through([22, 20, 6], 450),
      through([11, 23, 19, 5], 600),
      through([23, 12, 9], 400),
    ]
    :plea => [
      through([19, 19, 17, 12, 8, 7], 1800),
      through([10, 19, 19, 15, 10, 8], 2000),
      through([21, 15, 14, 14, 7, 6], 2100),
    ]
    :joke => [
      through([10, 18, 10, 18, 10, 18, 10], 1100),
      through([21, 15, 20, 12, 17, 9, 14, 6, 11], 1300),
      through([6, 14, 8, 18, 11, 22, 14], 1000),
    ]
    :imitation => [his]
  }
}
