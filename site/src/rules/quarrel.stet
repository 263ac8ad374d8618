// A quarrel, from the first complaint to its ending. Nothing in it is left to chance.
import ./baggage { Baggage, Grudge, hangover }
import ./feelings { Feelings, Sense, Shift, effect_of, full, sense_of }
import ./phrase { Phrase, same_intervals }
import ./reading { Feature, feature_of }
import ./repertoire
import ./topics { Night, Topic }

// The clock strikes midnight after this many replies.
pub const most_turns = 12

// If nothing has stung by this reply, he takes the first one the wrong way.
const dredging_turn = 4

pub type Ending = duet | slam | sulk

// `cuts_in` says that the trumpet began while the trombone was still playing.
pub data Remark { phrase: Phrase, cuts_in: Bool = false }

pub data Hearing { feature: Feature, sense: Sense }

// A sore subject is a grudge from an earlier night, or one of this quarrel's turns.
pub type Sore = grudge(Grudge) | turn(Size)

// One remark of the trumpet's, and all that came of it. `mends` is the sore subject that it made
// up for, and `recalls` is the one whose phrase he throws back as his reply.
pub data Turn {
  remark: Remark,
  heard: Hearing,
  is_stale: Bool,
  is_worn: Bool,
  before: Feelings,
  after: Feelings,
  mends: Sore?,
  recalls: Sore?,
  reply: Phrase,
}

pub type Quarrel {
  pub readonly topic: Topic,
  pub readonly baggage: Baggage,
  pub readonly turns: List<Turn> = [],
  // What he's still sore about, in the order that he'll bring them up.
  pub readonly sores: List<Sore>,
  pub readonly ending: Ending? = none,
}
  // Every quarrel is over by midnight.
  claim @turns.size < 12 or (@turns.size == 12 and @ending is not none)
  // He's only sore about things that were said, and he never plays a duet while he's sore.
  claim every sore in @sores {
    match sore {
      :grudge(grudge) => @baggage.grudges.has(grudge)
      :turn(index) => index < @turns.size
    }
  }
  claim if @ending == :duet { @sores.is_empty() }
  // A phrase that he throws back is an earlier one of the trumpet's, with the same intervals.
  claim every i, turn in @turns {
    match turn.recalls {
      some(:grudge(grudge)) =>
        @baggage.grudges.has(grudge) and same_intervals(turn.reply, grudge.phrase)
      some(:turn(earlier)) =>
        earlier < i and same_intervals(turn.reply, @turns[earlier].remark.phrase)
      none => true
    }
  }
  // A plea or sympathy mends the sore subject that he has just thrown back, and nothing else mends.
  claim every i, turn in @turns {
    if i > 0 and turn.heard.sense is :plea | :sympathy {
      turn.mends == @turns[i - 1].recalls
    } else {
      turn.mends is none
    }
  }
  // Each grudge, and whatever stung, is still sore unless a later turn mended it.
  claim every grudge in @baggage.grudges {
    @sores.has(:grudge(grudge)) or any later in @turns { later.mends == :grudge(grudge) }
  }
  claim every i, turn in @turns {
    if turn.stings() {
      @sores.has(:turn(i)) or any later in @turns { later.mends == :turn(i) }
    }
  }
  // He only minds a turn that stung, except that from the fourth reply on he may mind the first,
  // if he came without a grudge.
  claim every sore in @sores {
    if sore is :turn(index) {
      @turns[index].stings() or (index == 0 and @turns.size >= 4 and @baggage.grudges.is_empty())
    }
  }
  claim every i, turn in @turns {
    if turn.recalls is some(:turn(index)) {
      @turns[index].stings() or (index == 0 and i >= 3 and @baggage.grudges.is_empty())
    }
  }
  // What he has forgiven is never held against the trumpet again.
  claim every i, turn in @turns {
    if turn.mends is some(mended) {
      not @sores.has(mended) and every later in i..@turns.size { @turns[later].recalls != mended }
    }
  }

pub fn Quarrel.new(topic: Topic, baggage: Baggage = Baggage {}) -> Quarrel {
  Quarrel { topic, baggage, sores: baggage.grudges.map(grudge => Sore.grudge(grudge)) }
}

pub fn Quarrel.first_feelings(self) -> Feelings {
  spec own = topics.first_feelings(@topic)
  claim result.warmth == own.warmth + (if @baggage.last_night == :duet { 2 } else { 0 })
  claim result.temper == own.temper + (if @baggage.last_night == :slam { 2 } else { 0 })
  claim result.hurt == own.hurt + (if @baggage.last_night == :sulk { 2 } else { 0 })

  topics.first_feelings(@topic).shifted(hangover(@baggage.last_night))
}

pub fn Quarrel.feelings(self) -> Feelings {
  claim if @turns.is_empty() { result == @first_feelings() }
  claim if @turns.size > 0 { result == @turns[@turns.size - 1].after }

  @turns.last()?.after else @first_feelings()
}

// The phrase that the trumpet has to answer.
pub fn Quarrel.his_phrase(self) -> Phrase {
  claim if @turns.is_empty() { result == topics.grievance(@topic) }
  claim if @turns.size > 0 { result == @turns[@turns.size - 1].reply }

  latest = @turns.last() else return topics.grievance(@topic)
  latest.reply
}

// The quarrel as it stood after its first few replies.
pub fn Quarrel.rewound(self, replies: Size) -> Quarrel {
  var earlier = Quarrel(@topic, baggage: @baggage)
  for turn in @turns[..min(replies, @turns.size)] { earlier.say(turn.remark) }
  earlier
}

// How he would take this phrase, if it were played now.
pub fn Quarrel.hear(self, said: Phrase) -> Hearing {
  spec felt = @feelings()
  spec is_angry = felt.temper >= felt.hurt and felt.temper >= felt.warmth
  spec kind = result.feature.reading
  claim result.feature == feature_of(said, @his_phrase())

  // His mood decides what an imitation means, and anything else is taken for what it is.
  claim (result.sense == :mockery) == (kind == :imitation and is_angry)
  claim (result.sense == :sympathy) == (kind == :imitation and not is_angry)
  claim (result.sense == :question) == (kind == :question)
  claim (result.sense == :protest) == (kind == :protest)
  claim (result.sense == :plea) == (kind == :plea)
  claim (result.sense == :joke) == (kind == :joke)

  feature = feature_of(said, @his_phrase())
  Hearing { feature, sense: sense_of(feature.reading, @feelings().mood()) }
}

// A curve's whole context is his mood and his last phrase, however the quarrel got there.
pub proof fn same_curve_same_context(one: Quarrel, other: Quarrel, said: Phrase) {
  require one.his_phrase() == other.his_phrase()
  require one.feelings().mood() == other.feelings().mood()
  claim one.hear(said) == other.hear(said)
}

// He takes a phrase the same way, however high or low it's played.
pub proof fn height_changes_nothing(so_far: Quarrel, said: Phrase, moved: Phrase) {
  require same_intervals(said, moved) and said.millis == moved.millis
  claim so_far.hear(said) == so_far.hear(moved)
}

pub proof fn he_knows_his_own_phrase(so_far: Quarrel, said: Phrase) {
  require same_intervals(said, so_far.his_phrase()) and said.millis == so_far.his_phrase().millis
  claim so_far.hear(said).feature.reading == :imitation
}

pub fn Quarrel.say(edit self, remark: Remark) {
  spec next = old @turns.size
  spec may_dredge = next == 3
    and (old @baggage).grudges.is_empty()
    and every turn in old @turns { not turn.stings() }
  claim if old @ending is not none { identical(self, old self) }
  claim if old @ending is none {
    @turns.size == next + 1
      and @turns[next].remark == remark
      and @turns[next].heard == (old self).hear(remark.phrase)
  }

  claim every i in 0..next { @turns[i] == (old @turns)[i] }
  claim @topic == old @topic and @baggage == old @baggage

  // His feelings carry over from turn to turn, and he answers from the mood that he's left in.
  claim if old @ending is none { @turns[next].before == (old self).feelings() }
  claim if old @ending is none and @turns[next].recalls is none {
    @turns[next].reply == repertoire.line_for(@feelings().mood(), next)
  }

  // It ends as soon as an ending is earned, and no sooner.
  claim if old @ending is none { has_earned_its_ending(self) }

  // He doesn't forget. What stings becomes a sore subject, and stays one until it's mended.
  claim if old @ending is none and @turns[next].stings() { @sores.has(:turn(next)) }
  claim every sore in old @sores { @sores.has(sore) or @turns[next].mends == sore }

  // Nothing else becomes one, unless he dredges up the first reply in answer to the fourth.
  claim every sore in @sores {
    (old @sores).has(sore)
      or (sore == :turn(next) and @turns[next].stings())
      or (sore == :turn(0) and may_dredge)
  }

  // While the quarrel goes on, he throws one back in every second reply, if he has one to throw.
  claim if old @ending is none {
    (@turns[next].recalls is not none)
      == (@ending is none and next % 2 == 1 and any sore in @sores { sore != :turn(next) })
  }

  claim if old @ending is none and @turns[next].recalls is some(sore) { @sores.has(sore) }
  claim if @ending is none and may_dredge { @turns[next].recalls == :turn(0) }

  // Someone who waits their turn, and pleads or sympathizes, never makes things worse.
  claim if old @ending is none
      and not remark.cuts_in
      and @turns[next].heard.sense is :plea | :sympathy {
    is_no_worse(@feelings(), (old self).feelings())
  }

  // A worn tone adds no warmth, except the 1 for mending.
  claim if old @ending is none {
    @turns[next].is_worn == @baggage.worn.has(@turns[next].heard.sense)
  }

  claim if old @ending is none and @turns[next].is_worn {
    warmth = (old self).feelings().warmth
    if @turns[next].mends is none {
      @feelings().warmth <= warmth
    } else {
      @feelings().warmth == min(warmth + 1, 12)
    }
  }

  // What stings never makes things better.
  claim if old @ending is none and @turns[next].stings() {
    is_no_worse((old self).feelings(), @feelings())
  }

  if @ending is not none { return }
  var turn = @take_in(remark)
  if turn.mends is some(mended) { @sores.retain(sore => sore != mended) }
  ending = ending_for(turn.after, @turns.size + 1, turn.stings() or not @sores.is_empty())
  if ending is none and sore_to_recall(@turns, @sores) is some(sore) {
    turn.recalls = sore
    turn.reply = what_was_said(sore, @turns).0.transposed(repertoire.lift(turn.after.mood()))
    @sores.retain(other => other != sore)
    @sores.push(sore)
  }

  if turn.stings() { @sores.push(:turn(@turns.size)) }
  @turns.push(turn)
  @ending = ending
}

spec fn has_earned_its_ending(so_far: Quarrel) -> Bool {
  felt = so_far.feelings()
  is_bearable = felt.temper < 12 and felt.hurt < 12
  have_made_up = is_bearable and felt.warmth == 12 and so_far.sores.is_empty()
  is_midnight = so_far.turns.size == 12
  match so_far.ending {
    some(:slam) => felt.temper == 12
    some(:sulk) => felt.temper < 12 and (felt.hurt == 12 or (is_midnight and not have_made_up))
    some(:duet) => have_made_up
    none => is_bearable and not have_made_up and not is_midnight
  }
}

spec fn is_no_worse(now: Feelings, before: Feelings) -> Bool {
  now.temper <= before.temper and now.hurt <= before.hurt and now.warmth >= before.warmth
}

// What the remark does to him, and what he'd answer if he had nothing to bring up.
fn Quarrel.take_in(self, remark: Remark) -> Turn {
  heard = @hear(remark.phrase)
  before = @feelings()
  is_stale = @turns.last() is some(latest) and latest.heard.sense == heard.sense
  is_worn = @baggage.worn.has(heard.sense)
  mends = if heard.sense is :plea | :sympathy { @raised_sore() } else { none }

  // He minds being interrupted, and the same tone twice running moves him less.
  var shift = effect_of(before.mood().feeling, heard.sense)
  if remark.cuts_in { shift.temper += 1 }
  if is_stale and shift.warmth > 0 { shift.warmth /= 2 }
  if is_worn and shift.warmth > 0 { shift.warmth = 0 }
  if mends is not none { shift.warmth += 1 }

  after = before.shifted(shift)
  reply = repertoire.line_for(after.mood(), @turns.size)
  Turn { remark, heard, is_stale, is_worn, before, after, mends, recalls: none, reply }
}

// The sore subject that he has just thrown back, if any.
pub fn Quarrel.raised_sore(self) -> Sore? { (try @turns.last()).recalls }

// What the page and the subtitles call it.
pub fn Sore.title(self) -> Text {
  match self {
    :grudge(grudge) => "{grudge.night.title}'s no. {grudge.turn + 1}"
    :turn(index) => "no. {index + 1}"
  }
}

// The sore subjects, in the order that they were said.
pub fn Quarrel.oldest_sores_first(self) -> List<Sore> {
  @sores.sorted_by(sore => match sore {
    :grudge(grudge) => (Int(grudge.night), grudge.turn)
    :turn(index) => (Night.all.size, index)
  })
}

// The phrase that he's sore about, and how he took it.
pub fn what_was_said(sore: Sore, turns: [Turn]) -> (Phrase, Hearing) {
  match sore {
    :grudge(grudge) => (grudge.phrase, grudge.heard)
    :turn(index) => (turns[index].remark.phrase, turns[index].heard)
  }
}

// He brings up a sore subject in every second reply. If he came with a grudge, he has thrown it
// back before the turn for dredging.
fn sore_to_recall(turns: [Turn], sores: [Sore]) -> Sore? {
  number = turns.size + 1
  if number % 2 == 1 { return none }
  if sores.first() is some(sore) { return sore }
  if number == dredging_turn and turns.all(turn => turn.recalls is none) { :turn(0) } else { none }
}

pub fn Turn.stings(self) -> Bool {
  spec has_warmed = @before.warmth > @before.temper and @before.warmth > @before.hurt
  claim result
    == (@heard.sense is :protest | :mockery or (@heard.sense == :joke and not has_warmed))

  effect_of(@before.mood().feeling, @heard.sense).stings()
}

fn ending_for(felt: Feelings, turn_count: Int, is_sore: Bool) -> Ending? {
  if felt.temper == full { return :slam }
  if felt.hurt == full { return :sulk }
  if felt.warmth == full and not is_sore { return :duet }
  if turn_count == most_turns { :sulk } else { none }
}
