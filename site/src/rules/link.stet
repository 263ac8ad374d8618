// Writes a finished quarrel as text for a link. It holds only the topic and what the trumpet
// played, since everything else follows from those.
import ./phrase { Millis, Phrase, Pitch, note_count }
import ./quarrel { Quarrel, Remark }
import ./topics { Topic }

pub fn encode(whole: Quarrel) -> Text {
  "{whole.topic.name}-{whole.turns.map(turn => encode_remark(turn.remark)).join("-")}"
}

// Gives none unless the text is a whole quarrel, with nothing said after its ending.
pub fn decode(text: Str) -> Quarrel? {
  (name, some(remarks)) = text.cut('-') else return none
  var whole = Quarrel(try Topic.from_name(name))
  for word in remarks.split('-') {
    if whole.ending is not none { return none }
    whole.say(try decode_remark(word))
  }

  if whole.ending is none { none } else { whole }
}

// A remark is its milliseconds, "_" or else "~" if it cut in, and then a letter for each note.
fn encode_remark(remark: Remark) -> Text {
  letters = remark.phrase.notes.map(note => "{Char(u8('a' + note))}").join("")
  "{remark.phrase.millis}{if remark.cuts_in { "~" } else { "_" }}{letters}"
}

fn decode_remark(word: Str) -> Remark? {
  cuts_in = word.has('~')
  (digits, some(letters)) = word.cut(if cuts_in { '~' } else { '_' }) else return none
  millis = try Millis.of(try digits.to_int())
  var notes = List<Pitch>()
  for letter in letters.bytes { notes.push(try Pitch.of(Int(letter) - 'a')) }
  if notes.size != note_count { return none }
  Remark { phrase: Phrase { notes, millis }, cuts_in }
}
