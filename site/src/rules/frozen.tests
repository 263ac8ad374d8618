// The rules under which links without a version were sent. This shares no code with the page, so
// that no edit there can change it. If the two disagree, mend the page, and never this file.

pub data Tune { notes: List<Int>, millis: Int }

// `link` and `transcript` grow with each reply. Sore subjects go by their numbers, from 1.
pub data Model {
  link: Text,
  transcript: List<Text> = [],
  temper: Int,
  hurt: Int,
  warmth: Int = 0,
  his: Tune,
  replies: List<Tune> = [],
  last_sense: Text = "",
  has_stung: Bool = false,
  sores: List<Int> = [],
  thrown: Int? = none,
}

pub table Opening | title: Str      | temper: Int | hurt: Int | millis: Int | letters: Str {
  dishes          | "The Dishes"    | 4           | 2         | 1600        | "hjmoqsssrrqomkihhiiikmort"
  solo            | "The Solo"      | 1           | 7         | 2100        | "trpnmkkkjjklnpqqponlkihfe"
  plunger         | "The Plunger"   | 8           | 1         | 1300        | "fiknqsvtrqomkkkkkkkmoqsuw"
  saxophone       | "The Saxophone" | 7           | 7         | 1800        | "qomkiggghhiloqtuutttrpnlj"
}

table Mood | lift: Int {
  furious  | 5
  cross    | 2
  wounded  | -5
  glum     | -3
  thawing  | -1
  fond     | -1
}

table answer(mood: Mood, choice: Int) -> Tune {
  :furious | 0 => tune(950, "ywusqomoqstvxxxxwwwtroljg")
  :furious | 1 => tune(1150, "mortvxvsqooqtvxyyxxxurokh")
  :furious | _ => tune(1000, "wwwwvvvtrpnljlortwywuspnl")
  :cross   | 0 => tune(1300, "srponlkmnpqsttttsssqonljh")
  :cross   | 1 => tune(1250, "jlmoqrttttsssqpnlkijlmnpq")
  :cross   | _ => tune(1400, "ttttsssrpomljkmnoqrpnljhf")
  :wounded | 0 => tune(2400, "pnljigijklmkjihgfedcccbbb")
  :wounded | 1 => tune(2300, "lllkkkjhgffghikjhgeccbbaa")
  :wounded | _ => tune(2200, "egikmonlkjhgfedcccccdefgh")
  :glum    | 0 => tune(2000, "qpnmljijkmnoponmlkjihhgfe")
  :glum    | 1 => tune(1900, "gijlmoponnmlkjihgfefgijkl")
  :glum    | _ => tune(2100, "ooonnnlkihhiklmmlkjihgfed")
  :thawing | 0 => tune(1600, "ijlmnpqponlkjjjkkkklmopqr")
  :thawing | 1 => tune(1700, "ponmkjijlmnpqqqrrrrqpomlk")
  :thawing | _ => tune(1600, "hijlmnooopppponmkjijkmnop")
  :fond    | 0 => tune(1500, "kmnpqstsrqonmnoppqrsstuuv")
  :fond    | 1 => tune(1400, "utrqonpqrssrpnmmnoqrqonlk")
  :fond    | _ => tune(1600, "rqpomlkmnpqsttuuuvvusrqon")
}

// His temper, hurt and warmth change by these when he's angry, when he's hurt, and when he's warm.
table effects(sense: Str) -> [(Int, Int, Int); 3] {
  "question" => [(-3, 1, 1), (0, 1, 0), (-1, 0, 1)]
  "protest"  => [(2, 0, 0), (1, 2, -1), (3, 1, -2)]
  "plea"     => [(-1, 0, 1), (0, -1, 1), (0, -1, 2)]
  "joke"     => [(2, 1, 0), (0, 3, -1), (-1, 0, 3)]
  "sympathy" => [(0, -2, 2); 3]
  else       => [(3, 0, -1); 3]
}

fn tune(millis: Int, letters: Str) -> Tune {
  Tune { notes: letters.bytes.map(letter => Int(letter) - 'a'), millis }
}

fn Tune.letters(self) -> Text { @notes.map(note => "{Char(u8('a' + note))}").join("") }

pub fn Tune.swings(self) -> List<Int> {
  var found = List<Int>(), low = @notes[0], high = @notes[0], tip = 0
  for note in @notes {
    (low, high) = (min(low, note), max(high, note))
    if found.is_empty() {
      if high - low < 3 { continue }
      found.push(if note == high { high - low } else { low - high })
    } else if (note - tip) * found[found.size - 1] > 0 {
      found[found.size - 1] += note - tip
    } else if (note - tip).abs() >= 3 {
      found.push(note - tip)
    } else {
      continue
    }

    tip = note
  }

  found
}

pub fn Model.new(opening: Opening) -> Model {
  his = tune(opening.millis, opening.letters)
  var model = Model { link: opening.name, temper: opening.temper, hurt: opening.hurt, his }
  model.transcript.push("{opening.title} | {model.his_side()}")
  model
}

fn Model.mood(self) -> Mood {
  if @warmth > max(@temper, @hurt) {
    return if @warmth < 8 { :thawing } else { :fond }
  }

  if @hurt > @temper {
    return if @hurt < 8 { :glum } else { :wounded }
  }

  if @temper < 8 { :cross } else { :furious }
}

pub fn Model.ending(self) -> Text? {
  if @temper == 12 { return "slam" }
  if @hurt < 12 and @warmth == 12 and @sores.is_empty() { return "duet" }
  if @hurt == 12 or @replies.size == 12 { "sulk" } else { none }
}

// Gives what he notices, and what he takes it to mean.
pub fn Model.hear(self, said: Tune) -> (Text, Text) {
  (mine, his) = (said.swings(), @his.swings())
  var copies = mine.size == his.size
    and if mine.size < 3 {
      (said.millis > 900) == (@his.millis > 900)
    } else {
      3 * said.millis >= @his.millis
    }

  for i, swing in mine {
    copies = copies and swing * his[i] > 0 and his[i].abs() <= 2 * swing.abs() <= 4 * his[i].abs()
  }

  if copies {
    return ("copies", if @mood() is :cross | :furious { "mockery" } else { "sympathy" })
  }

  if mine.size > 3 {
    return if said.millis > 2500 { ("wails", "plea") } else { ("wiggles", "joke") }
  }

  if mine.last() is some(last) and last > 0 { return ("rises", "question") }
  if said.millis > 900 { ("lingers", "plea") } else { ("snaps", "protest") }
}

pub fn Model.say(edit self, said: Tune, cuts_in: Bool) {
  (feature, sense) = @hear(said)
  column = match @mood() {
    :cross | :furious => 0
    :glum | :wounded => 1
    else => 2
  }

  var change = effects(sense)[column]
  var line = "{said.millis}:{said.letters()} {feature} {sense}"
  if cuts_in {
    line.add(", cuts in")
    change.0 += 1
  }

  if sense == @last_sense {
    line.add(", stale")
    if change.2 > 0 { change.2 /= 2 }
  }

  if @thrown.take() is some(mended) and sense is "plea" | "sympathy" {
    line.add(", mends {mended}")
    change.2 += 1
    @sores.retain(sore => sore != mended)
  }

  @temper = (@temper + change.0).clamp(0, 12)
  @hurt = (@hurt + change.1).clamp(0, 12)
  @warmth = (@warmth + change.2).clamp(0, 12)
  @last_sense = sense
  @replies.push(said)
  @respond(sense is "protest" | "mockery" or (sense == "joke" and column < 2))
  @link.add("-{said.millis}{if cuts_in { "~" } else { "_" }}{said.letters()}")
  @transcript.push("{line} | {@his_side()}")
  if @ending() is some(ending) { @transcript.push(ending) }
}

fn Model.respond(edit self, stings: Bool) {
  number = @replies.size
  var older = copy @sores
  if number == 4 and not @has_stung { older.push(1) }
  fresh: List<Int> = if stings { [number] } else { [] }
  @has_stung = @has_stung or stings
  @sores += fresh
  @his = answer(@mood(), (number - 1) % 3)
  if @ending() is not none or number % 2 == 1 or older.is_empty() { return }

  @thrown = older[0]
  @sores = older[1..] + older[..1] + fresh
  said = @replies[older[0] - 1]
  var lift = @mood().lift
  while said.notes.any(note => note + lift > 24) { lift -= 1 }
  while said.notes.any(note => note + lift < 0) { lift += 1 }
  @his = Tune { notes: said.notes.map(note => note + lift), millis: said.millis }
}

fn Model.his_side(self) -> Text {
  var line = "{@temper} {@hurt} {@warmth} {@mood().name} {@his.millis}:{@his.letters()}"
  if @thrown is some(sore) { line.add(", throws back {sore}") }
  "{line}, sore [{@sores.sorted().map(sore => "{sore}").join(" ")}]"
}
