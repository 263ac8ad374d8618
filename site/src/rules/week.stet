// A week in the flat: four quarrels, each shaped by the ones before it.
import ./baggage { Baggage, baggage_after }
import ./quarrel { Quarrel, Remark, Sore }
import ./topics { Night }

const duets_for_the_lease = 3

pub type Outcome = renews_the_lease | moves_in_with_the_tuba

pub type Week { pub readonly nights: List<Quarrel> }
  // The nights come in order, and only the last can be unfinished.
  claim 1 <= @nights.size <= 4
  claim every i, night in @nights { night.topic == Night.all[i].topic }
  claim every i in 1..@nights.size { @nights[i - 1].ending is not none }
  // He brings nothing to Tuesday, and to each later night just what he took from the one before.
  claim @nights[0].baggage == Baggage {}
  claim every i in 1..@nights.size {
    @nights[i].baggage == baggage_after(Night.all[i - 1], @nights[i - 1])
  }
  // A grudge is a reply from an earlier night, note for note, that nothing has mended since.
  claim every i, night in @nights {
    every grudge in night.baggage.grudges {
      Int(grudge.night) < i
        and grudge.turn < @nights[Int(grudge.night)].turns.size
        and grudge.phrase == @nights[Int(grudge.night)].turns[grudge.turn].remark.phrase
        and not mends(@nights[Int(grudge.night)], :turn(grudge.turn))
        and every between in Int(grudge.night) + 1..i {
          not mends(@nights[between], :grudge(grudge))
        }
    }
  }
  // These bound the ways that a night can start, and a test finds a duet from each.
  claim every night in @nights {
    night.baggage.grudges.size <= 2 and night.baggage.worn.size <= 2
  }
  claim every night in @nights {
    if night.baggage.last_night == :duet { night.baggage.grudges.is_empty() }
  }

spec fn mends(night: Quarrel, sore: Sore) -> Bool {
  any turn in night.turns { turn.mends == sore }
}

pub fn Week.new() -> Week { Week { nights: [Quarrel(Night.tuesday.topic)] } }

pub fn Week.night(self) -> Night { Night.all[@nights.size - 1] }

pub fn Week.tonight(self) -> read Quarrel { @nights[@nights.size - 1] }

pub fn Week.say(edit self, remark: Remark) {
  claim @continues(old self) and @nights.size == old @nights.size

  @nights[@nights.size - 1].say(remark)
}

pub data NextNight { night: Night, start: Quarrel }

// Which night is next and how it will start, once this one has ended.
pub fn night_after(night: Night, whole: Quarrel) -> NextNight? {
  if whole.ending is none { return none }
  next = try Night.all.get(Int(night) + 1)
  NextNight { night: next, start: Quarrel(next.topic, baggage: baggage_after(night, whole)) }
}

// This does nothing until tonight has ended, or after Friday.
pub fn Week.begin_next_night(edit self) {
  spec is_due = (old self).tonight().ending is not none and old @nights.size < 4
  claim if is_due {
    @nights.size == old @nights.size + 1 and @tonight().turns.is_empty()
  } else {
    identical(self, old self)
  }

  claim every i, night in old @nights { @nights[i] == night }

  if night_after(@night(), @tonight()) is some(next) { @nights.push(next.start) }
}

pub fn Week.finished_nights(self) -> [Quarrel] {
  @nights[..@nights.size - (if @tonight().ending is none { 1 } else { 0 })]
}

pub fn Week.duets(self) -> Int { @nights.count(night => night.ending == :duet) }

pub fn Week.outcome(self) -> Outcome? {
  spec is_over = @nights.size == 4 and @nights[3].ending is not none
  claim (result is not none) == is_over
  claim (result == :renews_the_lease)
    == (is_over and @nights.count(night => night.ending == :duet) >= 3)

  if @finished_nights().size < Night.all.size { return none }
  if @duets() >= duets_for_the_lease { :renews_the_lease } else { :moves_in_with_the_tuba }
}

pub fn Week.has_a_reply(self) -> Bool { @nights.any(night => not night.turns.is_empty()) }

// Whether this is the other week, at the same point or a later one.
pub fn Week.continues(self, earlier: Week) -> Bool {
  claim result
    == (earlier.nights.size <= @nights.size and every i, night in earlier.nights {
      night.turns.size <= @nights[i].turns.size
        and every j, turn in night.turns { @nights[i].turns[j] == turn }
    })

  if earlier.nights.size > @nights.size { return false }
  for i, night in earlier.nights {
    if not @nights[i].turns.starts_with(night.turns) { return false }
  }

  true
}
