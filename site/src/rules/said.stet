// What the hero has said so far, as a list of marks that only the proofs use. Each method of `Day`
// claims how the list grows, and `utterance` claims to write it out.
import ./day { Day, Deed }
import ./errands { Word }

// A letter, with its word, that word's depth and its place in the word, or else a bracket.
pub spec type Mark = letter(letter: u8, word: Word, depth: Int, at: Int) | opening | closing

// The letter at which the active word was last started or resumed.
pub spec fn taken_up_at(deeds: [Deed]) -> Int {
  latest = deeds.last() else return 0
  match latest {
    :chased(_, _, _) => 0
    :caught(_, resumed, _) => resumed.typed
    :stumbled | :forgot(_) => taken_up_at(deeds[..deeds.size - 1])
  }
}

// The marks of some of a word's letters.
pub spec fn letter_marks(word: Word, depth: Int, from: Int, to: Int) -> [Mark] {
  decreases to

  if not 0 <= from < to <= word.size { return [] }
  letter_marks(word, depth, from, to - 1) + [Mark.letter(word[to - 1], word, depth, to - 1)]
}

pub spec fn marks_to_last_bracket(deeds: [Deed]) -> [Mark] {
  latest = deeds.last() else return []
  earlier = deeds[..deeds.size - 1]
  from = taken_up_at(earlier)
  match latest {
    :chased(_, suspended, depth) => marks_to_last_bracket(earlier)
      + letter_marks(suspended.word, depth - 1, from, suspended.typed)
      + [Mark.opening]
    :caught(word, _, depth) =>
      marks_to_last_bracket(earlier) + letter_marks(word, depth, from, word.size) + [Mark.closing]
    :stumbled | :forgot(_) => marks_to_last_bracket(earlier)
  }
}

// This is for a day that isn't yet won.
pub spec fn marks_so_far(day: Day) -> [Mark] {
  active = day.errands.stack.last() else return []
  depth = day.errands.stack.size - 1
  marks_to_last_bracket(day.deeds)
    + letter_marks(active.word, depth, taken_up_at(day.deeds), active.typed)
}
