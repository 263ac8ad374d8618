// A quarrel, from the first complaint to its ending. Nothing in it is left to chance.
import ./feelings { Feelings, Sense, Shift, effect_of, full, sense_of }
import ./phrase { Phrase }
import ./reading { Feature, feature_of }
import ./repertoire
import ./topics { Topic }

// The clock strikes midnight after this many replies.
pub const most_turns = 12

pub type Ending = duet | slam | sulk

// `cuts_in` says that the trumpet began while the trombone was still playing.
pub data Remark { phrase: Phrase, cuts_in: Bool = false }

pub data Hearing { feature: Feature, sense: Sense }

// One remark of the trumpet's, and all that came of it.
pub data Turn {
  remark: Remark,
  heard: Hearing,
  is_stale: Bool,
  before: Feelings,
  after: Feelings,
  reply: Phrase,
}

pub type Quarrel {
  pub readonly topic: Topic,
  pub readonly turns: List<Turn> = [],
  pub readonly ending: Ending? = none,
}
  // Every quarrel is over by midnight.
  claim @turns.size < most_turns or (@turns.size == most_turns and @ending is not none)

pub fn Quarrel.new(topic: Topic) -> Quarrel { Quarrel { topic } }

pub fn Quarrel.feelings(self) -> Feelings {
  @turns.last()?.after else topics.first_feelings(@topic)
}

// The phrase that the trumpet has to answer.
pub fn Quarrel.his_phrase(self) -> Phrase {
  latest = @turns.last() else return topics.grievance(@topic)
  latest.reply
}

// How he would take this phrase, if it were played now.
pub fn Quarrel.hear(self, said: Phrase) -> Hearing {
  feature = feature_of(said, @his_phrase())
  Hearing { feature, sense: sense_of(feature.reading, @feelings().mood()) }
}

// A curve's whole context is his mood and his last phrase, however the quarrel got there.
pub proof fn same_curve_same_context(one: Quarrel, other: Quarrel, said: Phrase) {
  require one.his_phrase() == other.his_phrase()
  require one.feelings().mood() == other.feelings().mood()
  claim one.hear(said) == other.hear(said)
}

pub fn Quarrel.say(edit self, remark: Remark) {
  spec turn = old @turns.size
  claim if old @ending is not none { identical(self, old self) }
  claim if old @ending is none {
    @turns.size == turn + 1
      and @turns[turn].remark == remark
      and @turns[turn].heard == (old self).hear(remark.phrase)
  }

  claim every i in 0..turn { @turns[i] == (old @turns)[i] }

  if @ending is not none { return }
  heard = @hear(remark.phrase)
  before = @feelings()
  is_stale = @turns.last() is some(latest) and latest.heard.sense == heard.sense
  after =
    before.shifted(with_manners(effect_of(before.mood().feeling, heard.sense), remark, is_stale))
  reply = repertoire.line_for(after.mood(), @turns.size)
  @turns.push(Turn { remark, heard, is_stale, before, after, reply })
  @ending = ending_for(after, @turns.size)
}

// He minds being interrupted, and the same tone twice running moves him less.
fn with_manners(effect: Shift, remark: Remark, is_stale: Bool) -> Shift {
  var shift = effect
  if remark.cuts_in { shift.temper += 1 }
  if is_stale and shift.warmth > 0 { shift.warmth /= 2 }
  shift
}

fn ending_for(felt: Feelings, turn_count: Int) -> Ending? {
  if felt.temper == full { return :slam }
  if felt.hurt == full { return :sulk }
  if felt.warmth == full { return :duet }
  if turn_count == most_turns { :sulk } else { none }
}
