// The days that there are to choose from.
import ./errands { Word }
import ./words { read_words }

// Chickens carry words from `shortest` to `longest`, and take `crossing_ms` to run past. In a mist,
// even the letters that have been typed are hidden when a word resumes.
pub table Quest | foe: Str | daylight_ms: Int | shortest: Int | longest: Int | crossing_ms: Int
    | is_misty: Bool {
  troll  | "Troll"  | 60_000 | 4 | 6  | 12_000 | false
  wizard | "Wizard" | 75_000 | 6 | 9  | 9_000  | false
  dragon | "Dragon" | 90_000 | 8 | 12 | 7_000  | true
}

const troll_words = read_words("magnanimous indomitable adventurous swashbuckling lionhearted")
const wizard_words = read_words("unconquerable stouthearted indefatigable unvanquishable")
const dragon_words = read_words("indestructibility incorruptibility unconquerableness")

pub fn Quest.heroic_words(self) -> List<Word> {
  match self {
    :troll => troll_words
    :wizard => wizard_words
    :dragon => dragon_words
  }
}

pub fn Quest.suits(self, word: Word) -> Bool { @shortest <= word.size <= @longest }
