// How long the player has to draw a line. Only the pen knows this. It shortens a line's time before
// he hears it, so the rules, saves and links are the same at either pace.
import ./phrase { Millis, Phrase, breath_millis, shortest_millis }
import ./reading { feature_alone, feature_of }

// `stretch` multiplies every limit on the time that a line takes.
pub table Pace | stretch: Int {
  usual        | 1
  more_time    | 2
}

pub fn Pace.longest_line_millis(self) -> Int {
  claim result == (if self == :usual { 4000 } else { 8000 })

  @stretch * breath_millis
}

// The time of the phrase that a line makes. It's rounded up, so that a line that's a millisecond
// over a limit is still over it.
pub fn Pace.phrase_millis(self, drawn_millis: Int) -> Millis {
  claim if self == :usual { result == drawn_millis.clamp(100, 4000) }

  // Wherever the rules put a limit, there's twice as long before a line is over it.
  claim if self == :more_time {
    every limit in 100..4000 { (result > limit) == (drawn_millis > 2 * limit) }
  }

  drawn_millis.ceil_div(@stretch).clamp(shortest_millis, breath_millis)
}

// These are README.md's limits, in the time that the player really took.
pub proof fn more_time_doubles_each_limit(said: Phrase, drawn_millis: Int, his: Phrase) {
  require said.millis == Pace.more_time.phrase_millis(drawn_millis)

  spec outline = said.swings()
  spec ends_up = outline.size > 0 and outline[outline.size - 1] > 0
  spec is_quick = drawn_millis <= 1800
  claim if outline.size < 4 and not ends_up {
    feature_alone(said) == (if is_quick { :snaps } else { :lingers })
  }

  claim if outline.size >= 4 {
    feature_alone(said) == (if drawn_millis <= 5000 { :wiggles } else { :wails })
  }

  spec is_copy = feature_of(said, his) == :copies
  spec is_alike = has_the_shape_of(outline, his.swings())
  claim if not is_copy { feature_of(said, his) == feature_alone(said) }
  claim if outline.size < 3 { is_copy == (is_alike and is_quick == (his.millis <= 900)) }
  claim if outline.size >= 3 and is_alike and 3 * drawn_millis >= 2 * his.millis { is_copy }

  // Rounding can let a copy off a millisecond, and no line counts as quicker than 200.
  claim if outline.size >= 3 and is_copy {
    is_alike and 3 * max(drawn_millis + 1, 200) >= 2 * his.millis
  }
}

spec fn has_the_shape_of(mine: [Int], his: [Int]) -> Bool {
  mine.size == his.size and every i in 0..mine.size {
    (mine[i] > 0) == (his[i] > 0) and his[i].abs() <= 2 * mine[i].abs() <= 4 * his[i].abs()
  }
}
