import test_tabs { BrowserTab, becomes_true, css, wait }
import ../helpers {
  Silence, draw, effects, gauges, mood, open_quarrel, open_week, press, record, reply, sores,
}
import ../rules/helpers as quarrels { button, week_of }
import ../rules/quarrel { Quarrel }
import ../sound/speaker { Speaker }

with test_tabs, Speaker = Silence {}

test "the gauges and the record follow each reply" {
  tab = open_quarrel("The Dishes")
  expect mood(tab) == "Trombone is cross" and gauges(tab) == "4 2 0"
  expect tab.is_visible("You haven't made a sound yet.")
  expect tab.has_text(css("#mood"), "Copy him now, and it's mockery.")
  track = tab.bounding_box(css("[aria-label=temper]"))
  expect tab.bounding_box(css("[aria-label=temper] div")).width.is_near(track.width / 3.0, 1.0)
  reply(tab, ["Question", "Imitation", "Imitation"])
  expect mood(tab) == "Trombone is thawing" and gauges(tab) == "1 0 4"
  expect tab.has_text(css("#mood"), "Copy him now, and it's sympathy.")
  expect tab.texts(css("#record h3 small")) == ["9 left before midnight"]
  expect record(tab) == ["3. Imitation, as sympathy", "2. Imitation, as sympathy", "1. A question"]
  expect effects(tab) == [
    "hurt −1, warmth +1, same tone again",
    "hurt −2, warmth +2",
    "temper −3, hurt +1, warmth +1",
  ]
}

test "a drawn protest becomes a sore subject, comes back with its intervals, and can be mended" {
  tab = open_quarrel("The Solo")
  draw(tab, [10, 21, 7], 400ms)
  expect sores(tab) == ["no. 1"] and tab.count(css(".raised")) == 0
  reply(tab, ["Question"])
  expect tab.texts(css("#record i")) == ["He threw back no. 1 (+11 −14)"]
  expect tab.texts(css(".raised")) == ["no. 1"]
  expect tab.is_visible("That was your own no. 1, thrown back at you.")
  drawn = tab.attribute(css("#record li:last-child polyline"), "points")
  expect drawn is not none and tab.attribute(css("#sores polyline"), "points") == drawn
  draw(tab, [18, 6], 1500ms)
  expect tab.count(css("#sores li")) == 0
  expect effects(tab)[0] == "hurt −1, warmth +2, mended no. 1"
}

test "a protest that cuts in on a sore subject leaves it sore, and adds another" {
  set_time_limit(120s)
  tab = open_quarrel("The Dishes")
  reply(tab, ["Joke"])
  tab.click("Plea")
  expect becomes_true(5s, () => tab.count(css("#stave .thrown")) == 1)
  reply(tab, ["Protest"])
  expect effects(tab)[0] == "temper +3, you cut in"
  expect sores(tab) == ["no. 1", "no. 3"]
}

fn has_begun(tab: BrowserTab) -> Bool { tab.count(css("#stave .his")) == 1 }

test "a throwback isn't marked or recorded until its first note" {
  set_time_limit(120s)
  tab = open_quarrel("The Dishes")
  reply(tab, ["Protest"])
  tab.click("Plea")
  while not has_begun(tab) {
    expect sores(tab) == ["no. 1"] and tab.count(css(".raised")) == 0
    expect not tab.has_text(css("#record"), "He threw back")
    wait(100ms)
  }

  expect tab.texts(css(".raised")) == ["no. 1"] and tab.has_text(css("#record"), "He threw back")
}

test "a subject that he dredges up isn't listed until its first note" {
  set_time_limit(120s)
  tab = open_quarrel("The Solo")
  reply(tab, ["Plea"; 3])
  tab.click("Plea")
  while not has_begun(tab) {
    expect tab.count(css("#sores li")) == 0
    wait(100ms)
  }

  expect sores(tab) == ["no. 1"]
}

// Watches until he begins this answer, or just after. Before then the notes may say what a reply
// did to him, but nothing that comes of his answering it.
fn watch_for_answer(tab: BrowserTab, whole: Quarrel, number: Size) {
  loop {
    taken_in = whole.rewound(tab.count(css("#record li")))
    has_answered = taken_in.turns.size == number and tab.count(css("#trombone-balloon")) == 1
    answered = whole.rewound(if has_answered { number } else { number - 1 })
    thrown = answered.turns.filter_map(turn => turn.recalls)
    listed = taken_in.oldest_sores_first()
      .filter(sore => sore is not :turn(index) or whole.turns[index].stings() or thrown.has(sore))
    marked = if answered == taken_in { answered.raised_sore() } else { none }
    expect tab.count(css("#record i")) == thrown.size
    expect sores(tab) == listed.map(sore => sore.title())
    expect tab.texts(css(".raised")).first() == marked?.title()
    if has_answered { return }
    wait(250ms)
  }
}

// Among them, these nights have grudges, a subject that's dredged up beside one that has just
// stung, one that's mended, and one that's thrown back again and again.
test "at every frame of a night and of its replay, the notes have just the throwbacks that he has begun" {
  set_time_limit(5m)
  (earlier, presses) =
    each(("", "PPPXPPXXXXXX"), ("", "QIJPIQ"), ("", "XPXPXXX"), ("XXXX ", "IPIXPXJJ"))
  whole = week_of(earlier + presses).tonight()
  tab = open_week(earlier)
  for i, letter in presses.chars.list()[..whole.turns.size] {
    tab.click(css(".examples [data-tone={button(letter).name}]"))
    watch_for_answer(tab, whole, i + 1)
    wait(4s)
  }

  tab.click("Replay with subtitles")
  for number in 1..=whole.turns.size { watch_for_answer(tab, whole, number) }
}

test "once jokes are worn, the hint doesn't invite one" {
  set_time_limit(120s)
  tab = open_week("QIJJPJ II")
  expect gauges(tab) == "1 3 5"
  expect tab.texts(css("#mood .hint"))
    == ["He's softening, but he has heard all your jokes. Copy him now, and it's sympathy."]
  press(tab, "J")
  expect gauges(tab) == "0 3 5"
}

test "no hint recommends a tone that's worn" (strongest: Feeling, worn: List<Sense>) {
  hint = words.hint_for(strongest, worn)
  expect hint.contains("wants to be asked") == (strongest == :temper and not worn.has(:question))
  expect hint.contains("laugh") == (strongest == :warmth and not worn.has(:joke))
  expect hint.ends_with("it's sympathy.") == (strongest != :temper and not worn.has(:sympathy))
  expect hint.contains("wants company")
    == (strongest == :hurt and not worn.has(:plea) and not worn.has(:sympathy))
  if worn.has(:plea) { expect not hint.contains("sorry") }
}

test "a reply is read as it's played, taken in when it's over, and answered after that" {
  set_time_limit(120s)
  tab = open_quarrel("The Dishes")
  reply(tab, ["Protest"])
  tab.click("Plea")
  wait(1s)
  expect tab.texts(css(".verdict strong")) == ["A plea"] and tab.is_visible("Listen…")
  expect gauges(tab) == "6 2 0" and tab.count(css("#record li")) == 1
  expect tab.is_visible("11 left before midnight")
  wait(1300ms)
  expect gauges(tab) == "5 2 1" and tab.count(css("#record li")) == 2
  expect tab.is_visible("10 left before midnight")
  expect tab.is_visible("Listen…") and not has_begun(tab)
}
