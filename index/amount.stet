// A number that a caller chooses, of acts, words, uses or characters. It may be the largest Int.
pub type Amount = Int where it >= 0
