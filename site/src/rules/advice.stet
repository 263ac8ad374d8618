// What would mend the sore subject that he has just thrown back.
import ./pace { Pace }
import ./phrase { Phrase, same_intervals }
import ./quarrel { Quarrel, Remark, Sore }
import ./reading { feature_alone, feature_of }

// The two plain shapes that a plea or a protest can have. Neither is ever a copy of the other.
pub type Contour = fall | rise_then_fall

pub type Advice = plead_or_copy | plead_without_copying | plead_with_another(Contour)

pub fn contour_of(said: Phrase) -> Contour? {
  match said.swings() {
    [only] if only < 0 => :fall
    [first, last] if first > 0 and last < 0 => :rise_then_fall
    else => none
  }
}

pub fn advice_on(so_far: Quarrel) -> Advice? {
  spec felt = so_far.feelings()
  spec is_waiting = so_far.raised_sore() is not none
  spec is_angry = felt.temper >= felt.hurt and felt.temper >= felt.warmth
  spec he_pleads = feature_alone(so_far.his_phrase()).reading == :plea
  claim (result is not none) == is_waiting
  claim (result == :plead_or_copy) == (is_waiting and not is_angry)
  claim (result is some(:plead_with_another(_))) == (is_waiting and is_angry and he_pleads)

  if so_far.raised_sore() is none { return none }
  his = so_far.his_phrase()
  if so_far.hear(his).sense == :sympathy { return :plead_or_copy }
  if feature_alone(his).reading != :plea { return :plead_without_copying }
  :plead_with_another(if contour_of(his) == :fall { :rise_then_fall } else { :fall })
}

// Someone who's told a shape needn't know what counts as a copy, so any slow line of it will do.
spec fn follows(advice: Advice, said: Phrase, his: Phrase) -> Bool {
  pleads = feature_alone(said).reading == :plea
  copies = feature_of(said, his).reading == :imitation
  is_slow = said.millis > 900
  (pleads and not copies) or match advice {
    :plead_or_copy => copies or (is_slow and contour_of(said) is not none)
    :plead_without_copying => is_slow and contour_of(said) is not none
    :plead_with_another(contour) => is_slow and contour_of(said) == contour
  }
}

pub proof fn following_the_advice_mends(so_far: Quarrel, remark: Remark, sore: Sore) {
  require so_far.ending is none and so_far.raised_sore() == sore
  require advice_on(so_far) is some(advice) and follows(advice, remark.phrase, so_far.his_phrase())

  spec next = after_saying(so_far, remark)
  claim next.turns[so_far.turns.size].mends == sore and not next.sores.has(sore)

  // Doing as the page says never insults him.
  claim not next.turns[so_far.turns.size].stings()
}

// What counts as following it, in the time that the player really takes to draw the line.
pub proof fn it_can_be_followed_at_either_pace(
  advice: Advice,
  said: Phrase,
  his: Phrase,
  pace: Pace,
  drawn_millis: Int,
) {
  require said.millis == pace.phrase_millis(drawn_millis)

  spec is_slow = drawn_millis > (if pace == :more_time { 1800 } else { 900 })
  spec is_copy = same_intervals(said, his)
    and drawn_millis == (if pace == :more_time { 2 * his.millis } else { his.millis })
  claim if advice == :plead_or_copy and is_copy { follows(advice, said, his) }
  claim if is_slow and contour_of(said) is some(drawn) {
    follows(advice, said, his) or (advice is :plead_with_another(named) and named != drawn)
  }
}

spec fn after_saying(so_far: Quarrel, remark: Remark) -> Quarrel {
  var next = so_far
  next.say(remark)
  next
}
