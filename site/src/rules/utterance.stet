// All that the hero said in a day, in one breath, such as "mag(goos(scone)e)nanimous!".
import ./day { Day }

pub data Phrase { text: Text, depth: Int }

pub fn utterance(day: Day) -> List<Phrase> {
  // `from` is where the active word was last started or resumed.
  var phrases = List<Phrase>(), from = 0
  for deed in day.deeds {
    match deed {
      :chased(_, suspended, depth) => {
        phrases.push(Phrase { text: suspended.word[from..suspended.typed], depth: depth - 1 })
        phrases.push(Phrase { text: "(", depth })
        from = 0
      }
      :caught(word, resumed, depth) => {
        phrases.push(Phrase { text: "{word[from..]})", depth })
        from = resumed.typed
      }
      :stumbled | :forgot(_) => continue
    }
  }

  text = match day.errands.active() {
    some(active) => "{active.word[from..active.typed]}—"
    none => "{day.heroic_word[from..]}!"
  }

  phrases + [Phrase { text, depth: day.errands.depth() }]
}

pub fn in_one_breath(day: Day) -> Text { utterance(day).map(phrase => phrase.text).join("") }
