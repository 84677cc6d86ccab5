// All that the hero said in a day, in one breath, such as "mag(goos(scone)e)nanimous!". Until the
// day is over, it keeps the Dragon's mist, as in "•n(•u(••d(doorknob)—".
import ./day { Day }
import ./errands { Word }
import ./mist { letters_in_mist }
import ./said { Mark, letter_marks, marks_so_far, marks_to_last_bracket, taken_up_at }
import ./tiles { active_tiles, suspended_tiles }

// Two phrases always meet at a bracket, so a line may break between them.
pub data Phrase { text: Text, depth: Int }

// The spec functions say what the line should be, and share nothing with the code that makes it.
spec fn bytes_of_phrases(phrases: [Phrase]) -> [u8] {
  phrases.flat_map(phrase => phrase.text.bytes)
}

// While the Dragon's day lasts, a suspended or resumed word keeps only its last typed letter.
spec fn is_in_mist(day: Day, word: Word, depth: Int, at: Int) -> Bool {
  errand = day.errands.stack.get(depth) else return false
  is_suspended = depth < day.errands.stack.size - 1
  day.quest == :dragon
    and day.ms_left > 0
    and errand.word == word
    and (is_suspended or day.is_from_memory)
    and at < errand.typed - 1
}

// How marks should be written, with a dot for each letter that's in the mist.
spec fn bytes_of_marks(day: Day, marks: [Mark]) -> [u8] {
  marks.flat_map(mark => match mark {
    :letter(letter, word, depth, at) => if is_in_mist(day, word, depth, at) {
      "•".bytes
    } else {
      [letter]
    }
    :opening => "(".bytes
    :closing => ")".bytes
  })
}

// The line hides just what the picture does: nothing of a hen who's been caught, and of the other
// words' typed letters, exactly those that their tiles leave out.
pub proof fn hides_what_the_picture_does(day: Day, at: Int) {
  require not day.is_over() and at >= 0
  claim every deed in day.deeds {
    if deed is :caught(word, _, depth) { not is_in_mist(day, word, depth, at) }
  }

  claim every depth, errand in day.errands.stack {
    tiles = if depth == day.errands.depth() {
      active_tiles(day)
    } else {
      suspended_tiles(day)[depth]
    }

    if at < errand.typed {
      is_in_mist(day, errand.word, depth, at) == (tiles[at].letter is none)
    }
  }
}

pub fn utterance(day: Day) -> List<Phrase> {
  claim if not day.is_won() {
    bytes_of_phrases(result) == bytes_of_marks(day, marks_so_far(day)) + "—".bytes
  }

  // `from` is where the active word was last started or resumed. A bracket opens one that's new.
  var phrases = List<Phrase>(), from = 0, bracket = ""
  for at, deed in day.deeds {
    invariant from == taken_up_at(day.deeds[..at])
    invariant bytes_of_phrases(phrases) + bracket.bytes
      == bytes_of_marks(day, marks_to_last_bracket(day.deeds[..at]))

    match deed {
      :chased(_, suspended, depth) => {
        text = bracket + spell_through_mist(day, suspended.word, depth - 1, from, suspended.typed)
        phrases.push(Phrase { text, depth: depth - 1 })
        from = 0
        bracket = "("
      }
      :caught(word, resumed, depth) => {
        text = bracket + spell_through_mist(day, word, depth, from, word.size) + ")"
        phrases.push(Phrase { text, depth })
        from = resumed.typed
        bracket = ""
      }
      :stumbled | :forgot(_) => continue
    }
  }

  text = match day.errands.active() {
    some(active) =>
      "{bracket}{spell_through_mist(day, active.word, day.errands.depth(), from, active.typed)}—"
    none => "{day.heroic_word[from..]}!"
  }

  phrases + [Phrase { text, depth: day.errands.depth() }]
}

// Some of a word's letters, with a dot for each that the mist hides.
fn spell_through_mist(day: Day, word: Word, depth: Int, from: Int, to: Int) -> Text {
  require 0 <= from <= to <= word.size
  claim result.bytes == bytes_of_marks(day, letter_marks(word, depth, from, to))

  // The line has all of a finished word, and of every word once the day is over.
  is_unfinished = day.errands.stack.get(depth)?.word == word
  hidden = if is_unfinished and not day.is_over() { letters_in_mist(day, depth) } else { 0 }
  var text = ""
  for at in from..to {
    invariant text.bytes == bytes_of_marks(day, letter_marks(word, depth, from, at))

    text.add(if at < hidden { "•" } else { word[at..at + 1] })
  }

  text
}

pub fn in_one_breath(day: Day) -> Text { utterance(day).map(phrase => phrase.text).join("") }
