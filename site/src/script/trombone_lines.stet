// What the trombone turns out to have been saying.
import ../rules/feelings { Feeling, Sense }
import ../rules/quarrel { Ending }
import ../rules/topics { Topic }
import ../rules/week { Outcome }

pub table complaint(topic: Topic) -> Str {
  :dishes    => "Would you care to explain the sink?"
  :solo      => "I saved you a seat, you know."
  :plunger   => "Is that OUR PLUNGER on your FACE?"
  :saxophone => "Whose. Reed. Is this."
}

// How he takes a remark, given what he mostly felt before it.
pub table reaction(strongest: Feeling, sense: Sense) -> Str {
  _       | :mockery  => "I do NOT sound like that."
  _       | :sympathy => "Yes. Exactly."
  :temper | :question => "Well, since you ask."
  :temper | :protest  => "Don't you blare at me."
  :temper | :plea     => "Spare me the vibrato."
  :temper | :joke     => "Oh, it's FUNNY, is it?"
  :hurt   | :question => "You have to ask?"
  :hurt   | :protest  => "Fine. Shout."
  :hurt   | :plea     => "You say that now."
  :hurt   | :joke     => "Everything's a bit with you."
  :warmth | :question => "Oh, never mind that."
  :warmth | :protest  => "And we were doing so well."
  :warmth | :plea     => "I know, I know."
  :warmth | :joke     => "Ha! That's terrible."
}

// How he takes a tone that's worn.
pub table heard_before(sense: Sense) -> Str {
  :question => "I've heard that question before."
  :plea     => "I've heard that plea before."
  :joke     => "I've heard that one before."
  else      => "I've heard it all before."
}

// He says these in order, as long as the feeling is his strongest.
pub fn thoughts(topic: Topic, strongest: Feeling) -> List<Text> {
  match strongest {
    :temper => accusations(topic) + [
      "You always have to have the melody.",
      "You never listen. You just count rests.",
      "Three valves, and not one conscience.",
    ]
    :hurt => sorrows(topic) + [
      "People only call me when something's gone wrong.",
      "Nobody ever hums my part.",
      "I'm hollow inside, you know.",
    ]
    :warmth => concessions(topic) + [
      "I do stretch things out.",
      "It's too quiet here when you're in your case.",
      "You ridiculous little bugle.",
    ]
  }
}

table accusations(topic: Topic) -> List<Text> {
  :dishes    => ["I ate my cereal out of a cymbal.", "Something in that pan waved at me.", "I made a chart. I LAMINATED it."]
  :solo      => ["I sat through your entire Haydn.", "Even the violas came.", "I reminded you in three clefs."]
  :plunger   => ["The cellos downstairs are WARPING.", "I've been bailing with my own bell.", "Do you know where that thing has BEEN?"]
  :saxophone => ["It was still damp.", "A woodwind. In our home.", "You came in smelling of cork grease."]
}

table sorrows(topic: Topic) -> List<Text> {
  :dishes    => ["I made that lasagna for your birthday.", "I feel like part of the plumbing.", "I just wanted you to notice."]
  :solo      => ["I counted two hundred bars of rest for that.", "I looked up, and there was your coat.", "I played the last note to an usher."]
  :plunger   => ["My sheet music was on that floor.", "I called for help, and you took a chorus.", "I liked your voice the way it was."]
  :saxophone => ["Thursday used to be our night.", "She has so many more buttons than I do.", "I can't do the fast bits. I've tried."]
}

table concessions(topic: Topic) -> List<Text> {
  :dishes    => ["I suppose I could dry.", "It is quite an impressive stack.", "The chart may have been a bit much."]
  :solo      => ["It did go rather well.", "The conductor very nearly looked at me.", "There's a matinee on Sunday."]
  :plunger   => ["The floor did need washing.", "It does give you a lovely tone.", "I never liked those cellos."]
  :saxophone => ["I suppose she does have a nice low end.", "I may have had lunch with a bassoon once.", "We could try a trio. Briefly."]
}

// These follow a quotation of the trumpet's words.
pub table reproaches(strongest: Feeling, was_imitation: Bool) -> List<Text> {
  :temper | false => ["Your words. Your EXACT notes.", "I'm having that engraved.", "Ring a bell?"]
  :hurt   | false => ["That's what you said. I keep hearing it.", "It's stuck in my head.", "That one left a dent."]
  :warmth | false => ["I haven't quite got over that, you know.", "It was the way you said it.", "You still owe me for that one."]
  :temper | true  => ["You said that. In MY voice.", "And you did it FLAT."]
  _       | true  => ["You did my voice. Is that really how I sound?", "It sounded so small when you played it."]
}

pub table last_word(ending: Ending, topic: Topic) -> Str {
  :duet | :dishes    => "Oh, come here. You wash, I'll harmonize."
  :duet | :solo      => "It always wanted a second part, anyway."
  :duet | :plunger   => "Keep it. The acoustics are better wet."
  :duet | :saxophone => "Well, no saxophone can slide like me. Count us in."
  :slam | :dishes    => "I'm going to Tuba's. He owns a SPONGE."
  :slam | :solo      => "Here's a solo you won't miss."
  :slam | :plunger   => "I hope you RUST."
  :slam | :saxophone => "I hope you'll be very smooth together."
  :sulk | :dishes    => "It's fine. I'll just stop eating."
  :sulk | :solo      => "It's fine. It was only eight bars."
  :sulk | :plunger   => "It's fine. I'll stand here and tarnish."
  :sulk | :saxophone => "It's fine. I like playing half a duet."
}

pub table closing_line(outcome: Outcome) -> Str {
  :renews_the_lease       => "Another year, then. From the top. And I'm having this LAMINATED."
  :moves_in_with_the_tuba => "He only knows two notes, but he means them both. Keep the plunger."
}
