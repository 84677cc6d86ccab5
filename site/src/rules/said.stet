// What the hero has said so far, for the proofs. Each method of `Day` claims how this grows, and
// `utterance` claims to write it out.
import ./day { Day, Deed }

// The letter at which the active word was last started or resumed.
pub spec fn taken_up_at(deeds: [Deed]) -> Int {
  latest = deeds.last() else return 0
  match latest {
    :chased(_, _, _) => 0
    :caught(_, resumed, _) => resumed.typed
    :stumbled | :forgot(_) => taken_up_at(deeds[..deeds.size - 1])
  }
}

spec fn letters(word: [u8], from: Int, to: Int) -> [u8] {
  if 0 <= from <= to <= word.size { word[from..to] } else { [] }
}

pub spec fn to_last_bracket(deeds: [Deed]) -> [u8] {
  latest = deeds.last() else return []
  earlier = deeds[..deeds.size - 1]
  from = taken_up_at(earlier)
  match latest {
    :chased(_, suspended, _) =>
      to_last_bracket(earlier) + letters(suspended.word, from, suspended.typed) + ['(']
    :caught(word, _, _) => to_last_bracket(earlier) + letters(word, from, word.size) + [')']
    :stumbled | :forgot(_) => to_last_bracket(earlier)
  }
}

// This is for a day that isn't yet won.
pub spec fn said(day: Day) -> [u8] {
  active = day.errands.stack.last() else return []
  to_last_bracket(day.deeds) + letters(active.word, taken_up_at(day.deeds), active.typed)
}
