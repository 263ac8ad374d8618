test "his strongest feeling sets his mood" {
  expect Feelings { temper: 8, hurt: 7 }.mood() == :furious
  expect Feelings { temper: 7, hurt: 7, warmth: 7 }.mood() == :cross
  expect Feelings { temper: 7, hurt: 8, warmth: 8 }.mood() == :wounded
  expect Feelings { hurt: 7 }.mood() == :glum
  expect Feelings { hurt: 6, warmth: 7 }.mood() == :thawing
  expect Feelings { warmth: 8 }.mood() == :fond
}

test "protests and mockery always sting, and jokes do until he has warmed" {
  for feeling in Feeling.all {
    stinging = Sense.all.filter(sense => effect_of(feeling, sense).stings())
    if feeling == :warmth {
      expect stinging == [:protest, :mockery]
    } else {
      expect stinging == [:protest, :joke, :mockery]
    }
  }
}

test "a feeling stops at empty and at full" {
  shifted = Feelings { temper: 11, hurt: 4, warmth: 1 }.shifted(effect_of(:warmth, :protest))
  expect shifted == Feelings { temper: 12, hurt: 5, warmth: 0 }
}
