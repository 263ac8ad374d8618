import ./phrase { through }

const fall = "400_yxwvutsrqponmlkjihgfedcba"
const wiggle = "900~aeiaeiaeiaeiaeiaeiaeiaeia"

expect decode("plunger-{fall}-{wiggle}")?.ending == :slam

test "a link that's cut short anywhere is refused" {
  whole = "plunger-{fall}-{wiggle}"
  for size in 0..whole.size { expect decode(whole.first_bytes(size)) is none }
}

test "a damaged link is refused" {
  expect decode("tuba-{fall}-{wiggle}") is none
  expect decode("plunger-{fall}-{wiggle}-{fall}") is none
  expect decode("plunger-{fall.replace("y", each("z", "A", "é"))}-{wiggle}") is none
  expect decode("plunger-{fall.replace("400", each("99", "4001", ""))}-{wiggle}") is none
}

test "any quarrel comes back from its link" (
  topic: Topic,
  lines: [([Pitch; 5], Millis, Bool); 12],
) {
  var whole = Quarrel(topic)
  for (pitches, millis, cuts_in) in lines {
    whole.say(Remark { phrase: through(pitches, millis), cuts_in })
  }

  expect decode(encode(whole)) == whole
}
