import ./feelings { Mood }
import ./helpers { plain_swings }
import ./phrase { Millis, through }
import ./reading { Feature, feature_of }
import ./repertoire
import ./topics { Topic }

fn line(points: [(F64, F64)]) -> Stroke {
  var stroke = Stroke(Dot { across: points[0].0, pitch: points[0].1 })
  for (across, pitch) in points[1..] { stroke.add(Dot { across, pitch }) }
  stroke
}

test "a line keeps its shape wherever it's drawn, and in whichever direction" {
  arch = through([4, 16, 4], 700)
  expect line([(0.0, 4.0), (0.5, 16.0), (1.0, 4.0)]).as_phrase(700.0) == arch
  expect line([(0.6, 4.0), (0.7, 16.0), (0.8, 4.0)]).as_phrase(700.0) == arch
  expect line([(0.9, 4.0), (0.5, 16.0), (0.1, 4.0)]).as_phrase(700.0) == arch
  expect line([(0.5, 4.0), (0.5, 16.0), (0.5, 4.0)]).as_phrase(700.0) == arch
}

test "resting partway doesn't change the shape" {
  rested = line([(0.0, 4.0), (0.0, 4.0), (0.5, 16.0), (0.5, 16.0), (0.5, 16.0), (1.0, 4.0)])
  expect rested.as_phrase(700.0) == through([4, 16, 4], 700)
}

test "a tap is one short note" {
  expect line([(0.3, 9.2)]).as_phrase(0.0) == through([9, 9], 100)
}

test "a line can't leave the stave or outlast a breath" {
  expect line([(-3.0, -50.0), (7.0, 90.0)]).as_phrase(60000.0) == through([0, 24], 4000)
}

test "any of his own lines is an imitation when it's traced by a shaky hand" {
  var lines = Topic.all.map(topics.grievance)
  for mood in Mood.all {
    lines += List.filled_by(3, turn => repertoire.line_for(mood, turn))
  }

  for his in lines {
    shares = List.filled_by(101, i => F64(i) / 100.0)
    traced = line(shares.map(share => (share, his.pitch_at(share) + 0.8 * (share * 50.0).sin())))
    expect feature_of(traced.as_phrase(2500.0), his).reading == :imitation
  }
}

test "a wiggle is a joke, from four strokes up to two dozen" {
  legs = each(4..=24)
  zigzag = line(List.filled_by(legs + 1, i => (F64(i) / 30.0, F64(8 + i % 2 * 8))))
  expect feature_of(zigzag.as_phrase(1500.0), topics.grievance(:dishes)).reading == :joke
}

test "a slight rise is read the same way when it's drawn a little higher" {
  his = topics.grievance(:dishes)
  low = line([(0.2, 8.0), (0.8, 10.4)]).as_phrase(500.0)
  high = line([(0.2, 8.2), (0.8, 10.6)]).as_phrase(500.0)
  expect feature_of(low, his).reading == :protest
  expect feature_of(high, his).reading == :protest
}

type Pixel = Int where 0 <= it <= 120

// A pointer moves by whole pixels, so it often lands exactly between two semitones.
fn line_in_pixels(points: [(Pixel, Pixel)], right: Int = 0, up: Int = 0) -> Stroke {
  line(points.map(((x, y)) => (F64(x + right) / 300.0, F64(y + up) / 10.0)))
}

test "any line has the same intervals, wherever on the stave it's drawn" (
  points: [(Pixel, Pixel); 8],
  right: Pixel,
  up: Pixel,
) {
  for size in 1..=8 {
    here = line_in_pixels(points[..size]).as_phrase(700.0)
    there = line_in_pixels(points[..size], right: right, up: up).as_phrase(700.0)
    expect here.intervals() == there.intervals()
  }
}

test "a wiggle is recorded at the size that it was drawn" {
  zigzag = line(List.filled_by(8, i => (F64(i) / 10.0, F64(6 + i % 2 * 12))))
  expect zigzag.as_phrase(1500.0).swings() == [12, -12, 12, -12, 12, -12, 12]
}

test "a tight wiggle is a joke, even if a long tail follows it" {
  tailed = line([(0.05, 14.0), (0.06, 6.0), (0.07, 14.0), (0.08, 6.0), (0.09, 14.0), (0.9, 14.0)])
  expect feature_of(tailed.as_phrase(800.0), topics.grievance(:dishes)).reading == :joke
}

test "a long line that ends in a tick is a question" {
  ticked = line([(0.1, 14.0), (0.87, 14.0), (0.88, 8.0), (0.89, 14.0)])
  expect feature_of(ticked.as_phrase(800.0), topics.grievance(:dishes)).reading == :question
}

test "a phrase has every rise and fall of its line, at full size" (points: [(Pixel, Pixel); 25]) {
  for size in 1..=25 {
    lowest = points[..size].map(point => point.1).min() else panic("no points")
    sounded: List<Pitch> = points[..size].map(point => Pitch((point.1 - lowest + 5) / 10))
    expect line_in_pixels(points[..size]).as_phrase(700.0).swings() == plain_swings(sounded)
  }
}

test "it does when the line has many more dots than a phrase has notes" (
  points: [(Pixel, Pitch); 12],
) {
  for size in 2..=12 {
    dense = line(List.filled_by(20 * (size - 1) + 1, i => {
      (from, to, share) = (points[i / 20], points[i.ceil_div(20)], F64(i % 20) / 20.0)
      ((F64(from.0) + F64(to.0 - from.0) * share) / 120.0, F64(from.1) + F64(to.1 - from.1) * share)
    }))

    expect dense.as_phrase(700.0).swings() == plain_swings(points[..size].map(point => point.1))
  }
}

test "a scribble with more turns than a phrase has notes is still a joke" {
  legs = each(25..=100)
  zigzag = line(List.filled_by(legs + 1, i => (F64(i) / 100.0, F64(8 + i % 2 * 8))))
  expect feature_of(zigzag.as_phrase(2500.0), topics.grievance(:dishes)).reading == :joke
}

// The stave shows a phrase by its `pitch_at`, at 73 points.
fn tracing_of(his: Phrase) -> Phrase {
  shares = List.filled_by(73, i => F64(i) / 72.0)
  line(shares.map(share => (0.2 + 0.6 * share, his.pitch_at(share)))).as_phrase(F64(his.millis))
}

test "tracing a small, quick wiggle that he has thrown back is an imitation" {
  his = through([8, 11, 8, 11, 8, 11, 8, 11, 8, 11, 8, 11, 8], 1500)
  expect feature_of(tracing_of(his), his).reading == :imitation
}

test "so is tracing any phrase at all" (notes: [Pitch; 25], millis: Millis) {
  for size in 2..=25 {
    his = through(notes[..size], millis)
    expect tracing_of(his).swings() == his.swings()
    expect feature_of(tracing_of(his), his).reading == :imitation
  }
}

// What he notices about a line that's drawn with more time, in answer to this phrase.
fn unhurried(pitches: [Pitch], millis: Int, his: Phrase) -> Feature {
  drawn = line(List.filled_by(pitches.size, i => (F64(i) / 10.0, F64(pitches[i]))))
  feature_of(drawn.as_phrase(F64(millis), pace: :more_time), his)
}

test "with more time, a line is quick for 1.8 seconds, and a wiggle is a joke for 5" {
  his = topics.grievance(:dishes)
  expect unhurried([18, 6], each(0, 901, 1800), his) == :snaps
  expect unhurried([18, 6], each(1801, 8000), his) == :lingers
  expect unhurried([10, 18, 10, 18, 10], each(2501, 5000), his) == :wiggles
  expect unhurried([10, 18, 10, 18, 10], each(5001, 8000), his) == :wails
}

test "with more time, a copy of a winding line takes at least two thirds as long as his" {
  his = through([7, 18, 7, 19], 1600)
  expect unhurried([7, 18, 7, 19], each(1067, 8000), his) == :copies
  expect unhurried([7, 18, 7, 19], each(534, 1066), his) == :rises
}

test "with more time, a copy of a plain line goes by the player's limit, and his line by his own" {
  (quick, slow) = (through([22, 4], 900), through([22, 4], 901))
  expect unhurried([22, 4], 1800, quick) == :copies and unhurried([22, 4], 1801, quick) == :lingers
  expect unhurried([22, 4], 1800, slow) == :snaps and unhurried([22, 4], 1801, slow) == :copies
}

test "any line that takes twice as long with more time makes the very same phrase" (
  points: [(Pixel, Pixel); 8],
  millis: u16,
) {
  drawn = line_in_pixels(points)
  for time in [F64(millis), F64(millis % 4100)] {
    expect drawn.as_phrase(2.0 * time, pace: :more_time) == drawn.as_phrase(time)
  }
}
