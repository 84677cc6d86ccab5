// The Dragon's mist. The tiles and the one-breath line both ask here which typed letters it hides.
import ./day { Day }

// How many letters are hidden, from the first on, of the unfinished word at this depth. A word
// that's suspended or resumed keeps only its last typed letter.
pub fn letters_in_mist(day: Day, depth: Int) -> Int {
  require 0 <= depth < day.errands.stack.size

  if not day.quest.is_misty { return 0 }
  is_in_view = not day.is_from_memory and depth == day.errands.depth()
  if is_in_view { 0 } else { max(day.errands.stack[depth].typed - 1, 0) }
}
