import ./baggage { Grudge }
import ./examples { example_of }
import ./helpers { Move, played }
import ./phrase
import ./reading { Reading }

test "copying him is mockery while he's cross, and sympathy once he's glum" {
  mocked = played(:dishes, [:imitation])
  expect mocked.turns[0].heard.sense == :mockery
  expect mocked.feelings() == Feelings { temper: 7, hurt: 2 }

  consoled = played(:dishes, [:question, :imitation])
  expect consoled.turns[1].heard.sense == :sympathy
  expect consoled.feelings() == Feelings { temper: 1, hurt: 1, warmth: 3 }
}

test "a wail is a plea in any mood, wherever it starts and however long it lasts" {
  low = each(0..=16)
  wail = phrase.through([low, low + 8, low, low + 8, low], each(2501, 3001, 4000))
  for topic in Topic.all {
    expect Quarrel(topic).hear(wail) == Hearing { feature: :wails, sense: :plea }
  }
}

test "a slow rise is a question, wherever it starts" {
  low = each(0..=16)
  expect Quarrel(:dishes).hear(phrase.through([low, low + 8], 4000)).sense == :question
}

test "he answers from the mood that the remark left him in" {
  expect played(:dishes, [:question]).his_phrase() == repertoire.line_for(:glum, 0)
}

test "cutting in costs a point of temper" {
  var so_far = Quarrel(:dishes)
  so_far.say(Remark { phrase: example_of(:question, so_far), cuts_in: true })
  expect so_far.feelings() == Feelings { temper: 2, hurt: 3, warmth: 1 }
}

test "the same tone twice running warms him half as much" {
  expect played(:solo, [:imitation, :imitation]).turns.map(turn => Int(turn.after.warmth)) == [2, 3]
}

test "a full temper slams the door, and nothing can be said after that" {
  expect played(:dishes, [:protest; 3]).ending is none
  slammed = played(:dishes, [:protest; 6])
  expect slammed.ending == :slam and slammed.turns.size == 4
}

test "joking while he's hurt ends in a sulk" {
  expect played(:solo, [:joke, :joke]).ending == :sulk
}

test "a quarrel that's still going at midnight ends in a sulk" {
  dragged = played(:plunger, [:plea; 20])
  expect dragged.ending == :sulk and dragged.turns.size == 12
}

test "what stung comes back in every second reply, each sore subject in its turn" {
  so_far = played(:dishes, [:protest, :question, :joke, :question, :question, :question])
  expect so_far.turns.map(turn => turn.recalls) == [none, :turn(0), none, :turn(0), none, :turn(2)]
  expect so_far.sores == [:turn(0), :turn(2)]
}

test "his mood moves a phrase that he throws back, and leaves its shape alone" {
  so_far = played(:dishes, [:protest, :question])
  expect so_far.turns[0].remark.phrase == phrase.through([22, 20, 6], 450)
  expect so_far.his_phrase() == phrase.through([24, 22, 8], 450)
  expect played(:solo, [:protest, :question]).his_phrase() == phrase.through([17, 15, 1], 450)
}

test "a plea or sympathy mends a sore subject, but only when he has just raised it" {
  expect played(:solo, [:protest, :plea]).sores == [:turn(0)]
  expect played(:solo, [:protest, :plea, :question]).sores == [:turn(0)]
  mended = played(:solo, [:protest, :plea, each(Reading.plea, Reading.imitation)])
  expect mended.sores == [] and mended.turns[2].mends == :turn(0)
}

test "cutting in makes no difference to what mends a sore subject" {
  kind = each(Reading.question, Reading.protest, Reading.plea, Reading.joke, Reading.imitation)
  var so_far = played(:solo, [:protest, :plea])
  so_far.say(Remark { phrase: example_of(kind, so_far), cuts_in: each(false, true) })
  expect so_far.sores.has(:turn(0)) == (kind is :question | :protest | :joke)
}

test "copying a sore subject while he's cross makes a second one" {
  expect played(:dishes, [:protest, :plea, :imitation]).sores == [:turn(0), :turn(2)]
}

test "if nothing has stung, he dredges up the first remark" {
  expect played(:solo, [:imitation, :plea, :imitation, :joke]).raised_sore() == :turn(0)
}

fn tuesdays(turn: Size) -> Grudge {
  heard = Hearing { feature: :snaps, sense: :protest }
  Grudge { night: :tuesday, turn, phrase: phrase.through([22, 4 + turn % 9], 500), heard }
}

fn with_two_grudges(kinds: [Reading]) -> Quarrel {
  played(:solo, kinds, baggage: Baggage { grudges: [tuesdays(0), tuesdays(5)] })
}

fn throwbacks(so_far: Quarrel) -> List<Text> {
  so_far.turns.filter_map(turn => turn.recalls?.title())
}

test "grudges come first in his round, oldest first, and are listed first wherever it has got to" {
  so_far = with_two_grudges([:protest, :plea, :question, :plea, :question, :plea, :question, :plea])
  expect throwbacks(so_far) == ["Tuesday's no. 1", "Tuesday's no. 6", "no. 1", "Tuesday's no. 1"]
  expect so_far.oldest_sores_first().map(sore => sore.title())
    == ["Tuesday's no. 1", "Tuesday's no. 6", "no. 1"]
  expect so_far.turns[3].reply == phrase.through([17, 4], 500)
}

test "grudges are mended like any other, and then the first reply isn't dredged up" {
  so_far = with_two_grudges([:imitation, :imitation, :plea, :imitation, :plea, :question])
  expect so_far.turns[2].mends == :grudge(tuesdays(0)) and so_far.sores == []
  one = Baggage { grudges: [tuesdays(0)] }
  expect throwbacks(played(:solo, [:imitation, :imitation, :plea, :imitation], baggage: one))
    == ["Tuesday's no. 1"]
}

test "however warm he is, the duet waits until the last sore subject is mended" {
  warm: List<Reading> = [:imitation, :plea, :imitation, :joke, :question, :joke]
  expect played(:solo, warm).feelings().warmth == 12 and played(:solo, warm).ending is none
  expect played(:solo, warm + [Reading.plea]).ending == :duet
}

// The endings that can be reached in this many more replies.
fn endings_within(so_far: Quarrel, replies: Int) -> List<Ending> {
  if so_far.ending is some(ending) { return [ending] }
  var found = List<Ending>()
  if replies == 0 { return found }
  for kind in Reading.all {
    var next = so_far
    next.say(Remark { phrase: example_of(kind, so_far) })
    found += endings_within(next, replies - 1).filter(ending => not found.has(ending))
    if found.size == Ending.all.size { break }
  }

  found
}

test "every topic can end in each of the three ways, well before midnight" {
  for topic in Topic.all { expect endings_within(Quarrel(topic), 7).size == 3 }
}

// How far each sense moves his temper, hurt and warmth: when he's angry, when he's hurt, and when
// he's warm. It's written apart from `effect_of`, so that a slip in either shows.
table plain_effects(sense: Sense) -> [(Int, Int, Int); 3] {
  :question => [(-3, 1, 1), (0, 1, 0), (-1, 0, 1)]
  :protest  => [(2, 0, 0), (1, 2, -1), (3, 1, -2)]
  :plea     => [(-1, 0, 1), (0, -1, 1), (0, -1, 2)]
  :joke     => [(2, 1, 0), (0, 3, -1), (-1, 0, 3)]
  :sympathy => [(0, -2, 2); 3]
  :mockery  => [(3, 0, -1); 3]
}

fn plain_feelings_after(so_far: Quarrel, remark: Remark) -> Feelings {
  Feelings { temper, hurt, warmth } = so_far.feelings()
  sense = so_far.hear(remark.phrase).sense
  column = if warmth > max(temper, hurt) { 2 } else if hurt > temper { 1 } else { 0 }
  (angered, saddened, warmed) = plain_effects(sense)[column]
  is_repeated = so_far.turns.last()?.heard.sense == sense
  is_amends = sense is :plea | :sympathy and so_far.raised_sore() is not none
  is_worn = so_far.baggage.worn.has(sense)
  thaw = if is_worn {
    min(warmed, 0)
  } else if is_repeated and warmed > 0 {
    warmed / 2
  } else {
    warmed
  }

  Feelings {
    temper: (temper + angered + (if remark.cuts_in { 1 } else { 0 })).clamp(0, 12),
    hurt: (hurt + saddened).clamp(0, 12),
    warmth: (warmth + thaw + (if is_amends { 1 } else { 0 })).clamp(0, 12),
  }
}

test "at each point of a quarrel, every kind of reply moves him as a plain model says" (
  topic: Topic,
  moves: [Move; 12],
) {
  var so_far = Quarrel(topic)
  for made in moves {
    expect_replies_follow_the_model(so_far)
    so_far.say(made.remark_in(so_far))
  }
}

test "the plain model holds once he has warmed, which a random quarrel seldom gets to" {
  kinds: List<Reading> = [:question, :imitation, :plea, :imitation, :plea, :joke]
  expect played(:saxophone, kinds[..4]).feelings().mood() == :thawing
  expect_replies_follow_the_model(played(:saxophone, kinds[..each(4..=6)]))
}

test "the plain model holds with worn tones, which change nothing else about how a reply is heard" (
  topic: Topic,
  last_night: Ending?,
  worn: [Sense; 2],
  moves: [Move; 12],
) {
  var so_far = Quarrel(topic, baggage: Baggage { last_night, grudges: [tuesdays(0)], worn })
  for made in moves {
    expect_replies_follow_the_model(so_far)
    so_far.say(made.remark_in(so_far))
  }
}

fn expect_replies_follow_the_model(so_far: Quarrel) {
  if so_far.ending is not none { return }
  for kind in Reading.all {
    for cuts_in in [false, true] {
      remark = Remark { phrase: example_of(kind, so_far), cuts_in }
      var next = so_far
      next.say(remark)
      expect next.feelings() == plain_feelings_after(so_far, remark)
    }
  }
}

test "a worn tone calms him, and warms him only by mending" {
  baggage = Baggage { last_night: :duet, grudges: [tuesdays(0)], worn: [:question, :plea] }
  so_far = played(:plunger, [:question, :question, :plea], baggage: baggage)
  expect so_far.first_feelings() == Feelings { temper: 8, hurt: 1, warmth: 2 }
  expect so_far.turns[0].after == Feelings { temper: 5, hurt: 2, warmth: 2 }
  expect so_far.turns[2].after == Feelings { temper: 2, hurt: 2, warmth: 3 }
}

// The page shows a rewound quarrel, and not the one that was played.
test "rewinding gives the quarrel just as it stood" (topic: Topic, moves: [Move; 12]) {
  var whole = Quarrel(topic)
  var stages: List<Quarrel> = [whole]
  for made in moves {
    whole.say(made.remark_in(whole))
    stages.push(whole)
  }

  for replies, stage in stages { expect whole.rewound(replies) == stage }
}
