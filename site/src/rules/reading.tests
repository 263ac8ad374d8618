import ./phrase { Millis, Pitch, through }

// His phrase goes up 8, down 6 and up 10, in 1.5 seconds.
fn hear(pitches: [Pitch], millis: Millis) -> Reading {
  feature_of(through(pitches, millis), through([4, 12, 6, 16], 1500)).reading
}

test "a phrase that ends on the way up is a question, at any speed" {
  expect hear([8, 11], each(100, 900, 4000)) == :question
  expect hear([20, 4, 10], 700) == :question
  expect hear([8, 10], 700) == :protest
}

test "a level or falling phrase is a protest if it's quick, and a plea if it's slow" {
  shapes: List<List<Pitch>> = [[20, 6], [12, 12], [6, 20, 10]]
  for pitches in shapes {
    expect hear(pitches, 900) == :protest
    expect hear(pitches, 901) == :plea
  }
}

test "a wiggle is a joke until it drags on" {
  expect hear([10, 14, 10, 14, 10], 2500) == :joke
  expect hear([10, 14, 10, 14, 10], 2501) == :plea
  expect hear([14, 10, 14, 10], 800) == :protest
}

test "a rough copy is an imitation, even if it would otherwise be a question" {
  expect hear([10, 14, 11, 16], 1500) == :imitation
  expect hear([0, 16, 4, 24], 4000) == :imitation
  expect hear([4, 12, 6, 16], 500) == :imitation
}

test "a copy can't be far too small, too large, too quick or upside down" {
  expect hear([10, 13, 10, 16], 1500) == :question
  expect hear([0, 17, 6, 24], 1500) == :question
  expect hear([4, 12, 6, 16], 499) == :question
  expect hear([16, 8, 14, 4], 1500) == :plea
}

test "a slow fall in answer to a quick one is a plea, and not a copy" {
  snap = through([20, 6], 800)
  expect feature_of(through([20, 6], 1200), snap).reading == :plea
  expect feature_of(through([20, 6], 300), snap).reading == :imitation
}
