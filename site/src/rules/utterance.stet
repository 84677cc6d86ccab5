// All that the hero said in a day, in one breath, such as "mag(goos(scone)e)nanimous!".
import ./day { Day }
import ./said { said, taken_up_at, to_last_bracket }

// Two phrases always meet at a bracket, so a line may break between them.
pub data Phrase { text: Text, depth: Int }

spec fn written(phrases: [Phrase]) -> [u8] { phrases.flat_map(phrase => phrase.text.bytes) }

pub fn utterance(day: Day) -> List<Phrase> {
  claim if not day.is_won() { written(result) == said(day) + "—".bytes }

  // `from` is where the active word was last started or resumed. A bracket opens one that's new.
  var phrases = List<Phrase>(), from = 0, bracket = ""
  for at, deed in day.deeds {
    invariant from == taken_up_at(day.deeds[..at])
    invariant written(phrases) + bracket.bytes == to_last_bracket(day.deeds[..at])

    match deed {
      :chased(_, suspended, depth) => {
        text = bracket + suspended.word[from..suspended.typed]
        phrases.push(Phrase { text, depth: depth - 1 })
        from = 0
        bracket = "("
      }
      :caught(word, resumed, depth) => {
        phrases.push(Phrase { text: "{bracket}{word[from..]})", depth })
        from = resumed.typed
        bracket = ""
      }
      :stumbled | :forgot(_) => continue
    }
  }

  text = match day.errands.active() {
    some(active) => "{bracket}{active.word[from..active.typed]}—"
    none => "{day.heroic_word[from..]}!"
  }

  phrases + [Phrase { text, depth: day.errands.depth() }]
}

pub fn in_one_breath(day: Day) -> Text { utterance(day).map(phrase => phrase.text).join("") }
