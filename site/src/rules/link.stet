// Writes a finished quarrel as text for a link, and a week for a link or a save. It holds only the
// topics and what the trumpet played, since everything else follows from those.
import ./phrase { Millis, Phrase, Pitch, note_count }
import ./quarrel { Quarrel, Remark }
import ./topics { Topic }
import ./week { Week }

pub fn encode(whole: Quarrel) -> Text {
  "{whole.topic.name}-{whole.turns.map(turn => encode_remark(turn.remark)).join("-")}"
}

// Gives none unless the text is a whole quarrel, with nothing said after its ending.
pub fn decode(text: Str) -> Quarrel? {
  (name, some(remarks)) = text.cut('-') else return none
  var whole = Quarrel(try Topic.from_name(name))
  for word in remarks.split('-') {
    if whole.ending is not none { return none }
    whole.say(try decode_remark(word))
  }

  if whole.ending is none { none } else { whole }
}

// The 1 is the version of the format and of the rules. The count keeps a link that's cut between
// two nights from passing for a shorter week.
pub fn encode_week(nights: [Quarrel]) -> Text {
  "week1.{nights.size}.{nights.map(encode).join(".")}"
}

// Gives a week at any point, as a save does. It plays whatever it can read, and then refuses the
// week unless that's exactly what the text said.
pub fn decode_week(text: Str) -> Week? {
  var week = Week()
  for night in text.split('.') {
    week.begin_next_night()
    for word in night.split('-') {
      if decode_remark(word) is some(remark) { week.say(remark) }
    }
  }

  if encode_week(week.nights) == text { week } else { none }
}

// A link holds only finished nights.
pub fn decode_finished_nights(text: Str) -> Week? {
  week = try decode_week(text)
  if week.tonight().ending is none { none } else { week }
}

// A remark is its milliseconds, "_" or else "~" if it cut in, and then a letter for each note.
fn encode_remark(remark: Remark) -> Text {
  letters = remark.phrase.notes.map(note => "{Char(u8('a' + note))}").join("")
  "{remark.phrase.millis}{if remark.cuts_in { "~" } else { "_" }}{letters}"
}

fn decode_remark(word: Str) -> Remark? {
  cuts_in = word.has('~')
  (digits, some(letters)) = word.cut(if cuts_in { '~' } else { '_' }) else return none
  millis = try Millis.of(try digits.to_int())
  var notes = List<Pitch>()
  for letter in letters.bytes { notes.push(try Pitch.of(Int(letter) - 'a')) }
  if notes.size != note_count { return none }
  Remark { phrase: Phrase { notes, millis }, cuts_in }
}
