// A week in the flat: four quarrels, each shaped by the ones before it.
import ./baggage { baggage_after }
import ./quarrel { Quarrel, Remark }
import ./topics { Night }

const duets_for_the_lease = 3

pub type Outcome = renews_the_lease | moves_in_with_the_tuba

// The nights so far. Only the last can be unfinished.
pub type Week { pub readonly nights: List<Quarrel> }

pub fn Week.new() -> Week { Week { nights: [Quarrel(Night.tuesday.topic)] } }

pub fn Week.night(self) -> Night { Night.all[@nights.size - 1] }

pub fn Week.tonight(self) -> read Quarrel { @nights[@nights.size - 1] }

pub fn Week.say(edit self, remark: Remark) { @nights[@nights.size - 1].say(remark) }

// How the next night will start, once this one has ended.
pub fn night_after(night: Night, whole: Quarrel) -> Quarrel? {
  if whole.ending is none { return none }
  next = try Night.all.get(Int(night) + 1)
  Quarrel(next.topic, baggage: baggage_after(night, whole))
}

// This does nothing until tonight has ended, or after Friday.
pub fn Week.begin_next_night(edit self) {
  if night_after(@night(), @tonight()) is some(next) { @nights.push(next) }
}

pub fn Week.finished_nights(self) -> [Quarrel] {
  @nights[..@nights.size - (if @tonight().ending is none { 1 } else { 0 })]
}

pub fn Week.duets(self) -> Int { @nights.count(night => night.ending == :duet) }

pub fn Week.outcome(self) -> Outcome? {
  if @finished_nights().size < Night.all.size { return none }
  if @duets() >= duets_for_the_lease { :renews_the_lease } else { :moves_in_with_the_tuba }
}

pub fn Week.has_a_reply(self) -> Bool { not @nights[0].turns.is_empty() }

// Whether this is the other week, at the same point or a later one.
pub fn Week.continues(self, earlier: Week) -> Bool {
  if earlier.nights.size > @nights.size { return false }
  for i, night in earlier.nights {
    if not @nights[i].turns.starts_with(night.turns) { return false }
  }

  true
}
