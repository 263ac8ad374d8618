import ./examples { example_of }
import ./helpers { played }

test "copying him is mockery while he's cross, and sympathy once he's glum" {
  mocked = played(:dishes, [:imitation])
  expect mocked.turns[0].heard.sense == :mockery
  expect mocked.feelings() == Feelings { temper: 7, hurt: 2 }

  consoled = played(:dishes, [:question, :imitation])
  expect consoled.turns[1].heard.sense == :sympathy
  expect consoled.feelings() == Feelings { temper: 2, hurt: 1, warmth: 2 }
}

test "he answers from the mood that the remark left him in" {
  expect played(:dishes, [:question]).his_phrase() == repertoire.line_for(:glum, 0)
}

test "cutting in costs a point of temper" {
  var so_far = Quarrel(:dishes)
  so_far.say(Remark { phrase: example_of(:question, so_far), cuts_in: true })
  expect so_far.feelings() == Feelings { temper: 3, hurt: 3 }
}

test "the same tone twice running warms him half as much" {
  expect played(:solo, [:imitation, :imitation]).turns.map(turn => Int(turn.after.warmth)) == [2, 3]
}

test "a full temper slams the door, and nothing can be said after that" {
  expect played(:dishes, [:protest; 3]).ending is none
  slammed = played(:dishes, [:protest; 6])
  expect slammed.ending == :slam and slammed.turns.size == 4
}

test "joking while he's hurt ends in a sulk" {
  expect played(:solo, [:joke, :joke]).ending == :sulk
}

test "a quarrel that's still going at midnight ends in a sulk" {
  dragged = played(:plunger, [:plea; 20])
  expect dragged.ending == :sulk and dragged.turns.size == 12
}
