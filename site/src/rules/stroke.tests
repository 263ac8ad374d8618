import ./phrase { through }

fn line(points: [(F64, F64)]) -> Stroke {
  var stroke = Stroke(Dot { across: points[0].0, pitch: points[0].1 })
  for (across, pitch) in points[1..] { stroke.add(Dot { across, pitch }) }
  stroke
}

test "a line keeps its shape wherever it's drawn, and in whichever direction" {
  arch = through([4, 16, 4], 700)
  expect line([(0.0, 4.0), (0.5, 16.0), (1.0, 4.0)]).as_phrase(700.0) == arch
  expect line([(0.6, 4.0), (0.7, 16.0), (0.8, 4.0)]).as_phrase(700.0) == arch
  expect line([(0.9, 4.0), (0.5, 16.0), (0.1, 4.0)]).as_phrase(700.0) == arch
  expect line([(0.5, 4.0), (0.5, 16.0), (0.5, 4.0)]).as_phrase(700.0) == arch
}

test "resting partway doesn't change the shape" {
  rested = line([(0.0, 4.0), (0.0, 4.0), (0.5, 16.0), (0.5, 16.0), (0.5, 16.0), (1.0, 4.0)])
  expect rested.as_phrase(700.0) == through([4, 16, 4], 700)
}

test "a tap is one short note" {
  expect line([(0.3, 9.2)]).as_phrase(0.0) == through([9, 9], 100)
}

test "a line can't leave the stave or outlast a breath" {
  expect line([(-3.0, -50.0), (7.0, 90.0)]).as_phrase(60000.0) == through([0, 24], 4000)
}
