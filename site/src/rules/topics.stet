// The things that they can quarrel about.
import ./feelings { Feelings }
import ./phrase { Phrase, through }

pub table Topic | title: Str      | premise: Str {
  dishes        | "The Dishes"    | "You said you'd do them on Tuesday. It is now a different Tuesday."
  solo          | "The Solo"      | "He had eight bars to himself tonight. Your seat was empty."
  plunger       | "The Plunger"   | "The sink is overflowing, and he has just recognized your mute."
  saxophone     | "The Saxophone" | "He has found a reed in the sofa. Neither of you takes a reed."
}

// The nights of a week, in order.
pub table Night | title: Str  | topic: Topic {
  tuesday       | "Tuesday"   | :dishes
  wednesday     | "Wednesday" | :solo
  thursday      | "Thursday"  | :plunger
  friday        | "Friday"    | :saxophone
}

pub table first_feelings(topic: Topic) -> Feelings {
  :dishes    => Feelings { temper: 4, hurt: 2 }
  :solo      => Feelings { temper: 1, hurt: 7 }
  :plunger   => Feelings { temper: 8, hurt: 1 }
  :saxophone => Feelings { temper: 7, hurt: 7 }
}

// The complaint that he opens with.
pub table grievance(topic: Topic) -> Phrase {
  :dishes    => through([7, 18, 17, 7, 8, 19], 1600)
  :solo      => through([19, 10, 9, 17, 11, 4], 2100)
  :plunger   => through([5, 21, 10, 10, 22], 1300)
  :saxophone => through([16, 6, 7, 20, 19, 9], 1800)
}
