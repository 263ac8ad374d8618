// How long the player has to draw a line. Only the pen knows this. It shortens a line's time before
// he hears it, so the rules, saves and links are the same at either pace.
import ./phrase { Millis, breath_millis, shortest_millis }

// `stretch` multiplies every limit on the time that a line takes.
pub table Pace | stretch: Int {
  usual        | 1
  more_time    | 2
}

pub fn Pace.longest_line_millis(self) -> Int { @stretch * breath_millis }

// The time of the phrase that a line makes. It's rounded up, so that a line that's a millisecond
// over a limit is still over it.
pub fn Pace.phrase_millis(self, drawn_millis: Int) -> Millis {
  drawn_millis.ceil_div(@stretch).clamp(shortest_millis, breath_millis)
}
