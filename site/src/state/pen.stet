// The line that's being drawn, from the press to the release.
import ../rules/pace { Pace }
import ../rules/phrase { Phrase }
import ../rules/quarrel { Hearing, Remark }
import ../rules/stroke { Dot, Stroke }
import ../show/part { Breath, improvised }
import ../sound/speaker { Speaker }
import ./game
import ./replying

pub data Sketch { pointer: Int, line: Stroke, cuts_in: Bool, began: F64, millis: F64 = 0.0 }

pub var sketch: Sketch? = none
pub var pace = Pace.usual

// What he would hear if the pointer were lifted now. Lifting it says this very phrase, so the
// reading can't differ from the one that was showing.
pub live drawn: Phrase? = if @sketch is some(held) and held.line.is_a_line() {
  held.line.as_phrase(held.millis, pace: @pace)
} else {
  none
}

pub live forming: Hearing? = @drawn.map(said => game.quarrel.hear(said))
pub live breath: Breath? = @sketch.map(held => improvised(held.line.tip().pitch, held.millis))

pub fn press(pointer: Int, dot: Dot, time: F64) {
  if @sketch is not none or not replying.can_reply { return }
  @sketch = Sketch { pointer, line: Stroke(dot), cuts_in: replying.would_cut_in, began: time }
}

pub fn move(pointer: Int, dot: Dot) {
  if edit @sketch is some(held) and held.pointer == pointer { held.line.add(dot) }
}

pub fn lift(pointer: Int) {
  held = @sketch else return
  if held.pointer != pointer { return }
  if @drawn is some(said) {
    replying.say_drawn(Remark { phrase: said, cuts_in: held.cuts_in })
  }

  drop()
}

pub fn cancel(pointer: Int) {
  if @sketch?.pointer == pointer { drop() }
}

pub fn drop() {
  @sketch = none
  Speaker.release()
}

// A line is timed at one pace from start to finish.
pub fn flip_pace() {
  drop()
  @pace = if @pace == :usual { :more_time } else { :usual }
}

// A button that's let go in another window may never be reported.
task drop_on_leaving {
  loop {
    await Window.wait_for(["blur"])
    drop()
  }
}

// This times and sounds the line, and ends it when the trumpet runs out of breath.
task breathe {
  run while @sketch is not none

  loop {
    now = await Window.next_frame()
    if edit @sketch is some(held) { held.millis = max(now - held.began, 0.0) }
    if @breath is some(blown) { Speaker.hold(blown) }
    if @sketch is some(held) and held.millis >= F64(@pace.longest_line_millis()) {
      lift(held.pointer)
    }
  }
}
