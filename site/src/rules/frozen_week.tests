// The rules under which "week1" links were sent. It hears a phrase as frozen.tests does, and shares
// no code with the page. If the two disagree, mend the page, and never this file.
import ./frozen { Model, Opening, Tune }

const days = ["Tuesday", "Wednesday", "Thursday", "Friday"]

// `night` counts from 0, and `number` from 1.
pub data Subject { night: Int, number: Int, said: Tune }

// Of `tonight`, only the feelings, his phrase and the last sense are used.
pub data WeekModel {
  tonight: Model,
  night: Int = 0,
  links: List<Text> = ["dishes"],
  transcript: List<Text> = [],
  said: List<Subject> = [],
  senses: List<Text> = [],
  sores: List<Subject> = [],
  thrown: Subject? = none,
  may_dredge: Bool = true,
  worn: List<Text> = [],
  duets: Int = 0,
}

table Mood | lift: Int {
  furious  | 5
  cross    | 2
  wounded  | -5
  glum     | -3
  thawing  | -1
  fond     | -1
}

table answer(mood: Mood, choice: Int) -> Tune {
  :furious | 0 => tune(950, "ywusqomoqstvxxxxwwwtroljg")
  :furious | 1 => tune(1150, "mortvxvsqooqtvxyyxxxurokh")
  :furious | _ => tune(1000, "wwwwvvvtrpnljlortwywuspnl")
  :cross   | 0 => tune(1300, "srponlkmnpqsttttsssqonljh")
  :cross   | 1 => tune(1250, "jlmoqrttttsssqpnlkijlmnpq")
  :cross   | _ => tune(1400, "ttttsssrpomljkmnoqrpnljhf")
  :wounded | 0 => tune(2400, "pnljigijklmkjihgfedcccbbb")
  :wounded | 1 => tune(2300, "lllkkkjhgffghikjhgeccbbaa")
  :wounded | _ => tune(2200, "egikmonlkjhgfedcccccdefgh")
  :glum    | 0 => tune(2000, "qpnmljijkmnoponmlkjihhgfe")
  :glum    | 1 => tune(1900, "gijlmoponnmlkjihgfefgijkl")
  :glum    | _ => tune(2100, "ooonnnlkihhiklmmlkjihgfed")
  :thawing | 0 => tune(1600, "ijlmnpqponlkjjjkkkklmopqr")
  :thawing | 1 => tune(1700, "ponmkjijlmnpqqqrrrrqpomlk")
  :thawing | _ => tune(1600, "hijlmnooopppponmkjijkmnop")
  :fond    | 0 => tune(1500, "kmnpqstsrqonmnoppqrsstuuv")
  :fond    | 1 => tune(1400, "utrqonpqrssrpnmmnoqrqonlk")
  :fond    | _ => tune(1600, "rqpomlkmnpqsttuuuvvusrqon")
}

// His temper, hurt and warmth change by these when he's angry, when he's hurt, and when he's warm.
table effects(sense: Str) -> [(Int, Int, Int); 3] {
  "question" => [(-3, 1, 1), (0, 1, 0), (-1, 0, 1)]
  "protest"  => [(2, 0, 0), (1, 2, -1), (3, 1, -2)]
  "plea"     => [(-1, 0, 1), (0, -1, 1), (0, -1, 2)]
  "joke"     => [(2, 1, 0), (0, 3, -1), (-1, 0, 3)]
  "sympathy" => [(0, -2, 2); 3]
  else       => [(3, 0, -1); 3]
}

fn tune(millis: Int, letters: Str) -> Tune {
  Tune { notes: letters.bytes.map(letter => Int(letter) - 'a'), millis }
}

fn letters(said: Tune) -> Text { said.notes.map(note => "{Char(u8('a' + note))}").join("") }

pub fn WeekModel.new() -> WeekModel {
  var model = WeekModel { tonight: Model(:dishes) }
  model.transcript.push("The Dishes | {model.his_side()}")
  model
}

pub fn WeekModel.link(self) -> Text { "week1.{@links.size}.{@links.join(".")}" }

fn WeekModel.mood(self) -> Mood {
  (temper, hurt, warmth) = (@tonight.temper, @tonight.hurt, @tonight.warmth)
  if warmth > max(temper, hurt) {
    return if warmth < 8 { :thawing } else { :fond }
  }

  if hurt > temper {
    return if hurt < 8 { :glum } else { :wounded }
  }

  if temper < 8 { :cross } else { :furious }
}

pub fn WeekModel.ending(self) -> Text? {
  if @tonight.temper == 12 { return "slam" }
  if @tonight.hurt < 12 and @tonight.warmth == 12 and @sores.is_empty() { return "duet" }
  if @tonight.hurt == 12 or @said.size == 12 { "sulk" } else { none }
}

pub fn WeekModel.say(edit self, said: Tune, cuts_in: Bool) {
  (feature, sense) = @tonight.hear(said)
  column = match @mood() {
    :cross | :furious => 0
    :glum | :wounded => 1
    else => 2
  }

  var change = effects(sense)[column]
  var line = "{said.millis}:{letters(said)} {feature} {sense}"
  if cuts_in {
    line.add(", cuts in")
    change.0 += 1
  }

  if sense == @tonight.last_sense {
    line.add(", stale")
    if change.2 > 0 { change.2 /= 2 }
  }

  if @worn.has(sense) {
    line.add(", worn")
    change.2 = min(change.2, 0)
  }

  if @thrown.take() is some(mended) and sense is "plea" | "sympathy" {
    line.add(", mends {@name(mended)}")
    change.2 += 1
    @sores.retain(sore => sore != mended)
  }

  @tonight.temper = (@tonight.temper + change.0).clamp(0, 12)
  @tonight.hurt = (@tonight.hurt + change.1).clamp(0, 12)
  @tonight.warmth = (@tonight.warmth + change.2).clamp(0, 12)
  @tonight.last_sense = sense
  @senses.push(sense)
  @said.push(Subject { night: @night, number: @said.size + 1, said })
  @respond(sense is "protest" | "mockery" or (sense == "joke" and column < 2))
  @links[@night].add("-{said.millis}{if cuts_in { "~" } else { "_" }}{letters(said)}")
  @transcript.push("{line} | {@his_side()}")
  ending = @ending() else return
  @transcript.push(ending)
  if ending == "duet" { @duets += 1 }
  if @night == 3 {
    @transcript.push(if @duets > 2 { "renews_the_lease" } else { "moves_in_with_the_tuba" })
  }
}

fn WeekModel.respond(edit self, stings: Bool) {
  number = @said.size
  var older = copy @sores
  if number == 4 and @may_dredge { older.push(@said[0]) }
  fresh: List<Subject> = if stings { [@said[number - 1]] } else { [] }
  if stings { @may_dredge = false }
  @sores += fresh
  @tonight.his = answer(@mood(), (number - 1) % 3)
  if @ending() is not none or number % 2 == 1 or older.is_empty() { return }

  @thrown = older[0]
  @sores = older[1..] + older[..1] + fresh
  said = older[0].said
  var lift = @mood().lift
  while said.notes.any(note => note + lift > 24) { lift -= 1 }
  while said.notes.any(note => note + lift < 0) { lift += 1 }
  @tonight.his = Tune { notes: said.notes.map(note => note + lift), millis: said.millis }
}

pub fn WeekModel.sleep(edit self) {
  ending = @ending() else panic("the night isn't over")
  if ending == "duet" { @wear_out() }
  @night += 1
  opening = Opening.all[@night]
  @tonight = Model(opening)
  match ending {
    "duet" => @tonight.warmth += 2
    "slam" => @tonight.temper += 2
    else => @tonight.hurt += 2
  }

  @sores = @sores_by_age()
  @sores.truncate(2)
  @may_dredge = @sores.is_empty()
  @said = []
  @senses = []
  @links.push(opening.name)
  @transcript.push("{opening.title} | {@his_side()}")
}

fn WeekModel.wear_out(edit self) {
  fresh = ["question", "plea", "joke", "sympathy"].filter(tone => not @worn.has(tone))
  tired = fresh.max_by(
    tone => (
      @senses.count(sense => sense == tone),
      @senses.find_last_where(sense => sense == tone) else -1,
    )
  ) else panic("two tones are always fresh")
  @worn.push(tired)
  if @worn.size == 3 { @worn.remove(0) }
}

fn WeekModel.sores_by_age(self) -> List<Subject> {
  @sores.sorted_by(sore => 12 * sore.night + sore.number)
}

fn WeekModel.name(self, sore: Subject) -> Text {
  if sore.night == @night { "{sore.number}" } else { "{days[sore.night]}'s {sore.number}" }
}

fn WeekModel.his_side(self) -> Text {
  his = @tonight.his
  var line =
    "{@tonight.temper} {@tonight.hurt} {@tonight.warmth} {@mood().name} {his.millis}:{letters(his)}"
  if @thrown is some(sore) { line.add(", throws back {@name(sore)}") }
  "{line}, sore [{@sores_by_age().map(sore => @name(sore)).join(" ")}]"
}
