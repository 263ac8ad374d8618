// The trombone's own phrases. Each has at least three swings, so that a plain rise or fall is never
// mistaken for a copy of one.
import ./feelings { Mood }
import ./phrase { Phrase, through }

// He has three phrases for each mood, and goes through them as the turns pass.
pub fn line_for(mood: Mood, turn: Size) -> Phrase { line(mood, turn % 3) }

table line(mood: Mood, choice: Int) -> Phrase {
  :furious | 0 => through([24, 12, 23, 22, 6], 950)
  :furious | 1 => through([12, 23, 13, 24, 23, 7], 1150)
  :furious | _ => through([22, 21, 9, 24, 11], 1000)
  :cross   | 0 => through([18, 10, 19, 18, 7], 1300)
  :cross   | 1 => through([9, 19, 18, 8, 16], 1250)
  :cross   | _ => through([19, 18, 9, 17, 5], 1400)
  :wounded | 0 => through([15, 6, 12, 6, 2, 1], 2400)
  :wounded | 1 => through([11, 10, 4, 10, 2, 0], 2300)
  :wounded | _ => through([4, 14, 8, 2, 2, 7], 2200)
  :glum    | 0 => through([16, 8, 15, 9, 4], 2000)
  :glum    | 1 => through([6, 15, 10, 4, 11], 1900)
  :glum    | _ => through([14, 13, 6, 13, 8, 3], 2100)
  :thawing | 0 => through([8, 16, 9, 10, 17], 1600)
  :thawing | 1 => through([15, 8, 16, 17, 10], 1700)
  :thawing | _ => through([7, 14, 15, 8, 15], 1600)
  :fond    | 0 => through([10, 19, 12, 17, 21], 1500)
  :fond    | 1 => through([20, 13, 19, 11, 17, 10], 1400)
  :fond    | _ => through([17, 10, 19, 21, 13], 1600)
}

// How many semitones higher he plays a phrase of the trumpet's, when he throws it back.
pub table lift(mood: Mood) -> Int {
  :furious          => 5
  :cross            => 2
  :wounded          => -5
  :glum             => -3
  :thawing or :fond => -1
}
