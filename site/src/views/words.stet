// The words with which the page describes a quarrel.
import ../rules/feelings { Sense }
import ../rules/quarrel { Hearing }

pub table name_of(sense: Sense) -> Str {
  :question => "A question"
  :protest  => "A protest"
  :plea     => "A plea"
  :joke     => "A joke"
  :sympathy => "Imitation, as sympathy"
  :mockery  => "Imitation, as mockery"
}

pub fn reason_for(heard: Hearing) -> Text {
  match heard.sense {
    :sympathy => "{heard.feature.reason} while he isn't angry"
    :mockery => "{heard.feature.reason} while he's angry"
    else => heard.feature.reason
  }
}
