import crc
import random { Rng }
import ../show/scenes { scenes_of }
import ./frozen { Model, Opening, Tune }
import ./frozen_week { WeekModel }
import ./helpers { Evening, good_week, stages_of, week_of }
import ./phrase { through }
import ./quarrel { Sore }

const fall = "400_yxwvutsrqponmlkjihgfedcba"
const wiggle = "900~aeiaeiaeiaeiaeiaeiaeiaeia"

expect decode("plunger-{fall}-{wiggle}")?.ending == :slam

test "a link that's cut short anywhere is refused" {
  whole = "plunger-{fall}-{wiggle}"
  for size in 0..whole.size { expect decode(whole.first_bytes(size)) is none }
}

test "a damaged link is refused" {
  expect decode("tuba-{fall}-{wiggle}") is none
  expect decode("plunger-{fall}-{wiggle}-{fall}") is none
  expect decode("plunger-{fall.replace("y", each("z", "A", "é"))}-{wiggle}") is none
  expect decode("plunger-{fall.replace("400", each("99", "4001", ""))}-{wiggle}") is none
}

test "any quarrel comes back from its link" (
  topic: Topic,
  lines: [([Pitch; 5], Millis, Bool); 12],
) {
  var whole = Quarrel(topic)
  for (pitches, millis, cuts_in) in lines {
    whole.say(Remark { phrase: through(pitches, millis), cuts_in })
  }

  expect decode(encode(whole)) == whole
}

// These links have been sent, each with what it played. If one stops playing that, mend the code,
// and never this file.
const sent_links: [u8] = embed "sent_links.txt"

// All that a quarrel plays, with a line for each turn.
fn transcript(whole: Quarrel) -> List<Text> {
  start = whole.rewound(0)
  var lines: List<Text> = ["{whole.topic.title} | {his_side(start)}"]
  for i, turn in whole.turns {
    var line = "{spelled(turn.remark.phrase)} {turn.heard.feature.name} {turn.heard.sense.name}"
    if turn.remark.cuts_in { line.add(", cuts in") }
    if turn.is_stale { line.add(", stale") }
    if turn.is_worn { line.add(", worn") }
    if turn.mends is some(sore) { line.add(", mends {number(sore)}") }
    lines.push("{line} | {his_side(whole.rewound(i + 1))}")
  }

  if whole.ending is some(ending) { lines.push(ending.name) }
  lines
}

fn his_side(so_far: Quarrel) -> Text {
  felt = so_far.feelings()
  var line =
    "{felt.temper} {felt.hurt} {felt.warmth} {felt.mood().name} {spelled(so_far.his_phrase())}"
  if so_far.raised_sore() is some(sore) { line.add(", throws back {number(sore)}") }
  "{line}, sore [{so_far.oldest_sores_first().map(number).join(" ")}]"
}

fn number(sore: Sore) -> Text { sore.title().replace("no. ", "") }

fn spelled(said: Phrase) -> Text {
  "{said.millis}:{said.notes.map(note => "{Char(u8('a' + note))}").join("")}"
}

// A duet has up to fifty notes, so a checksum stands for an ending's.
fn closing_music(whole: Quarrel) -> Text {
  scenes = scenes_of(whole)
  parts =
    scenes[scenes.size - 1].parts.map(one => "{one.player.name} {one.start} {spelled(one.shape)}")
  "music {crc.crc32(0, parts.join(" "))}"
}

test "each link that has been sent plays what it did, and is written the same way again" {
  var outcomes = Set<Text>()
  for recording in sent_links.utf8_lossy().trim().split_text("\n\n") {
    lines = recording.lines()
    whole = decode(lines[0]) else panic("{lines[0]} no longer opens")
    expect transcript(whole).join("\n") == lines[1..lines.size - 1].join("\n")
    expect closing_music(whole) == lines[lines.size - 1]
    expect encode(whole) == lines[0]
    outcomes.add("{whole.topic.name} {lines[lines.size - 2]} {whole.feelings().hurt == 12}")
  }

  // Every topic has a duet, a slam, a sulk from hurt and a sulk at midnight.
  expect outcomes.size == 4 * Topic.all.size
}

test "thousands of links play as they did under the frozen rules, for every topic and ending" {
  set_time_limit(120s)
  opening = each(Opening.all)
  var rng = random.new(Int(opening)), outcomes = Set<(Text?, Bool)>()
  for _ in 0..1000 {
    model = random_quarrel(opening, edit rng)
    whole = decode(model.link) else panic("{model.link} no longer opens")
    expect transcript(whole).join("\n") == model.transcript.join("\n")
    expect encode(whole) == model.link
    outcomes.add((model.ending(), model.replies.size == 12))
  }

  // Each ending came both before midnight and on the stroke of it.
  expect outcomes.size == 6
}

// Each quarrel favors some tones, since an even mix seldom gets as far as a duet.
fn random_quarrel(opening: Opening, edit rng: Rng) -> Model {
  senses = ["question", "protest", "plea", "joke", "sympathy", "mockery"]
  favored = rng.sample(senses, Size(rng.between(1, 6)))
  rudeness = rng.float().powi(3)
  var model = Model(opening)
  while model.ending() is none {
    said = random_tune(model.his, edit rng)
    if favored.has(model.hear(said).1) or rng.chance(0.05) { model.say(said, rng.chance(rudeness)) }
  }

  model
}

// Its sizes and its time lean toward the edges between one reading and another.
fn random_tune(his: Tune, edit rng: Rng) -> Tune {
  edges = [100, 900, 2500, 4000, his.millis, his.millis / 3, rng.between(100, 4000)]
  millis = (edges[rng.below(edges.size)] + rng.between(-1, 1)).clamp(100, 4000)
  steps: List<Int> = match rng.below(5) {
    0 => return Tune { notes: his.notes, millis }
    1 => his.swings()
      .map(swing => [swing / 2, swing, swing, swing * 2][rng.below(4)] + rng.between(-1, 1))
    2 => List.filled_by(rng.between(0, 24), _ => rng.between(-3, 3))
    else => List.filled_by(rng.between(0, 7), _ => rng.between(-16, 16))
  }

  var notes: List<Int> = List.filled(rng.between(1, 25 - steps.size), rng.between(0, 24))
  for step in steps { notes.push((notes[notes.size - 1] + step).clamp(0, 24)) }
  notes.grow_by(25 - notes.size, notes[notes.size - 1])
  Tune { notes, millis }
}

test "a week comes back from its save at every point, and its finished nights from their link" (
  evenings: [Evening; 4],
) {
  set_time_limit(120s)
  for week in stages_of(evenings) {
    expect decode_week(encode_week(week.nights)) == week
    sent = decode_finished_nights(encode_week(week.finished_nights()))
    expect (sent?.nights else []) == week.finished_nights()
  }
}

test "a week's link that's cut short anywhere is refused, even between two nights" {
  whole = encode_week(week_of(good_week).nights)
  expect decode_finished_nights(whole) == week_of(good_week) and decode(whole) is none
  for size in 0..whole.size {
    expect decode_finished_nights(whole.first_bytes(size)) is none
  }
}

test "a damaged week is refused" {
  whole = encode_week(week_of("XXXX JJ XX XX").nights)
  (from, to) = each(
    ("week1", "week2"),
    (".4.", ".3."),
    ("solo", "plunger"),
    (".solo", "-{fall}.solo"),
    ("450_", "45_"),
  )
  expect decode_week(whole) is not none and decode_week(whole.replace(from, to)) is none
  expect decode_week("{whole.replace(".4.", ".5.")}.dishes-") is none
  expect decode_week("week1.2.dishes-{fall}.solo-") is none and decode_week("week1.0.") is none
}

fn week_transcript(week: Week) -> List<Text> {
  var lines = week.nights.flat_map(transcript)
  if week.outcome() is some(outcome) { lines.push(outcome.name) }
  lines
}

// These are like sent_links.txt, and the same goes for them.
const sent_weeks: [u8] = embed "sent_weeks.txt"

test "each week that has been sent plays what it did, and is written the same way again" {
  var outcomes = Set<Text>()
  for recording in sent_weeks.utf8_lossy().trim().split_text("\n\n") {
    lines = recording.lines()
    week = decode_finished_nights(lines[0]) else panic("{lines[0]} no longer opens")
    expect week_transcript(week).join("\n") == lines[1..lines.size - 1].join("\n")
    expect week.nights.map(closing_music).join(", ") == lines[lines.size - 1]
    expect encode_week(week.nights) == lines[0]
    outcomes.add(week.outcome()?.name else "unfinished")
  }

  expect outcomes.size == 3
}

test "a thousand weeks play as they did under the frozen rules, with any number of duets" {
  set_time_limit(120s)
  var rng = random.new(each(0..4)), duets = Set<Int>()
  for _ in 0..250 {
    model = random_week(edit rng)
    week = decode_finished_nights(model.link()) else panic("{model.link()} no longer opens")
    expect week_transcript(week).join("\n") == model.transcript.join("\n")
    duets.add(model.duets)
  }

  expect duets.size == 5
}

// Random replies seldom make up with him, so each week has its own share of tactful ones.
fn random_week(edit rng: Rng) -> WeekModel {
  tact = rng.float().sqrt()
  var model = WeekModel()
  for night in 0..4 {
    if night > 0 { model.sleep() }
    while model.ending() is none {
      tries = if rng.chance(tact) { 10 } else { 1 }
      var choices = List<WeekModel>()
      for _ in 0..tries {
        var next = copy model
        next.say(random_tune(model.tonight.his, edit rng), rng.chance(0.1))
        choices.push(next)
      }

      model = choices.min_by(
        next => max(next.tonight.temper, next.tonight.hurt)
          + 2 * next.sores.size
          - 2 * next.tonight.warmth
      ) else panic("no choice")
    }
  }

  model
}
