// What the trumpet turns out to have been saying.
import ../rules/feelings { Sense }
import ../rules/topics { Topic }

pub type Register = low | middle | high

// How he begins, which depends on how high the line was drawn.
pub table opener(sense: Sense, register: Register) -> Str {
  _         | :middle => ""
  :question | :high   => "Wait, wait."
  :question | :low    => "Just quietly, now."
  :protest  | :high   => "Oh, come ON."
  :protest  | :low    => "Hmph."
  :plea     | :high   => "Oh, Bone."
  :plea     | :low    => "Look."
  :joke     | :high   => "Ooh, you'll like this."
  :joke     | :low    => "Ahem."
  :sympathy | _       => "Oh, pal."
  :mockery  | _       => "Wah wah wah."
}

pub fn questions(topic: Topic) -> List<Text> {
  particular: List<Text> = match topic {
    :dishes => [
      "Is this about the lasagna pan?",
      "Which Tuesday did I say?",
      "Was that mug always green inside?",
    ]
    :solo => ["That was tonight?", "Did you get the high B flat?", "Did you look for me?"]
    :plunger => [
      "Is the floor meant to be this wet?",
      "We only had the one plunger?",
      "What did you try to unblock it with?",
    ]
    :saxophone => [
      "Why were you inside the sofa?",
      "Is this about Thursdays?",
      "Did you think I was replacing you?",
    ]
  }

  particular + ["What's this really about?", "How long have you felt like this?", "What can I do?"]
}

pub fn protests(topic: Topic) -> List<Text> {
  particular: List<Text> = match topic {
    :dishes => ["They're SOAKING!", "One of those forks is yours!", "I have a system!"]
    :solo => [
      "It was only eight bars!",
      "You never wrote it on the calendar!",
      "I've heard you practice it nine hundred times!",
    ]
    :plunger => [
      "It's part of my SOUND!",
      "I rinsed it first!",
      "You're the one who poured slide grease down there!",
    ]
    :saxophone => [
      "It was ONE jam session!",
      "She's technically made of brass!",
      "I'm allowed to know woodwinds!",
    ]
  }

  particular + [
    "That is so unfair!",
    "You empty your spit valve on the rug!",
    "Don't point that slide at me!",
  ]
}

pub fn pleas(topic: Topic) -> List<Text> {
  particular: List<Text> = match topic {
    :dishes => [
      "I'll wash every one. Even the whisk.",
      "I'm sorry. The pan frightens me.",
      "Give me one more Tuesday.",
    ]
    :solo => [
      "I should have been there.",
      "Play it for me now. Please.",
      "I'm sorry. I never could count rests.",
    ]
    :plunger => [
      "I'm sorry. I just wanted to sound interesting.",
      "Let me get the mop.",
      "I'll apologize to the cellos myself.",
    ]
    :saxophone => [
      "I should have told you.",
      "It's no good without the low notes.",
      "There's only one horn I want beside me.",
    ]
  }

  particular + [
    "I hate it when we're out of tune.",
    "Can we take it from the top?",
    "I was sharp, and I'm sorry.",
  ]
}

pub fn jokes(topic: Topic) -> List<Text> {
  particular: List<Text> = match topic {
    :dishes => [
      "You always said this place needed more culture.",
      "At this point, the plates are load-bearing.",
      "Think of it as a percussion section.",
    ]
    :solo => [
      "I was there in spirit. It had a great seat.",
      "It was so low, I couldn't have heard it anyway.",
      "If I'd come, it wouldn't have been a solo.",
    ]
    :plunger => [
      "You did say you liked the Water Music.",
      "I'd say we're finally in sink.",
      "One of us had to take the plunge.",
    ]
    :saxophone => [
      "Don't reed too much into it.",
      "It was strictly pentatonic.",
      "She only came to borrow a tenor.",
    ]
  }

  particular + [
    "Can't you just let it slide?",
    "I see you've taken a position. Six to go.",
    "Let's get down to brass tacks.",
  ]
}

// These two follow a quotation of the trombone's own words.
pub const jeers: List<Text> = [
  "That's you. That's how you sound.",
  "Look at me, I'm nine feet of plumbing.",
  "Boo hoo, womp womp.",
]

pub const comforts: List<Text> = [
  "I hear you.",
  "Yes. I feel it too.",
  "I couldn't have played it better.",
]
