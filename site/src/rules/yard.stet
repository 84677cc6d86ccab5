// The chickens that are running past.
import random { Rng }
import ./errands { Errand, Word }
import ./quests { Quest }
import ./words { chicken_words }

pub const lane_count = 3

// A chicken matches one of the next few letters, so that it's still in sight when the hero gets
// there.
const letters_of_notice = 5

// The chicken is gone once `run_ms` reaches the quest's `crossing_ms`.
pub data Chicken { word: Word, lane: Int, run_ms: Int = 0 }

pub fn Chicken.initial(self) -> u8 { @word[0] }

pub type Yard { pub readonly chickens: List<Chicken> }
  // A letter never leaves any doubt about which chicken is meant, and no two chickens overlap.
  claim every i, a in @chickens {
    every j, b in @chickens { i == j or (a.initial() != b.initial() and a.lane != b.lane) }
  }
  claim @chickens.size <= 3
  claim every chicken in @chickens { 0 <= chicken.lane < 3 and chicken_words.has(chicken.word) }

pub fn Yard.new() -> Yard {
  claim result.chickens.is_empty()

  Yard { chickens: [] }
}

pub fn Yard.has_initial(self, letter: u8) -> Bool {
  @chickens.any(chicken => chicken.initial() == letter)
}

// Lets out a chicken for the active word, unless every lane is taken or no word fits. It won't
// carry any of the words in `met`.
pub fn Yard.release(edit self, active: Errand, quest: Quest, met: [Word], edit rng: Rng) -> Bool {
  claim if not result { identical(self, old self) }
  claim if result {
    newcomer = @chickens[@chickens.size - 1]
    @chickens == old @chickens + [newcomer]
      and chicken_words.has(newcomer.word)
      and not met.has(newcomer.word)
      // Its letter is still ahead, and typing that letter leaves some of the word to suspend.
      and any at in active.typed..active.word.size - 1 { active.word[at] == newcomer.word[0] }
  }

  // She suits the quest, and has her whole run before her.
  claim if result {
    newcomer = @chickens[@chickens.size - 1]
    quest.shortest <= newcomer.word.size <= quest.longest and newcomer.run_ms == 0
  }

  // One does come, if there's room and the list has a word for one of the next five letters.
  claim result or @chickens.size == 3 or every word in chicken_words {
    met.has(word)
      or not (quest.shortest <= word.size <= quest.longest)
      or (any chicken in @chickens { chicken.word[0] == word[0] })
      or every at in max(active.typed, 1)..min(active.typed + 5, active.word.size - 1) {
        active.word[at] != word[0]
      }
  }

  lane = @free_lane() else return false
  near = near_letters(active)
  fitting = chicken_words.filter(word => {
    near.has(word[0]) and not @has_initial(word[0]) and quest.suits(word) and not met.has(word)
  })

  if fitting.is_empty() { return false }

  @chickens.push(Chicken { word: fitting[rng.below(fitting.size)], lane })
  true
}

// A word's first letter is passed over, or one hen would lead to another with the same initial, and
// the player would have nothing but that letter to remember them by.
fn near_letters(active: Errand) -> [u8] {
  openings = active.openings()
  openings[(if active.typed == 0 { 1 } else { 0 })..min(openings.size, letters_of_notice)]
}

fn Yard.free_lane(self) -> Int? {
  claim match result {
    some(lane) => @chickens.size < 3
      and 0 <= lane < 3
      and every chicken in @chickens { chicken.lane != lane }
    none => @chickens.size == 3
  }

  for lane in 0..lane_count {
    if @chickens.all(chicken => chicken.lane != lane) { return lane }
  }

  none
}

// Takes the chicken whose word begins with this letter out of the yard.
pub fn Yard.single_out(edit self, letter: u8) -> Chicken? {
  claim match result {
    some(chicken) => chicken.word[0] == letter
      and (old @chickens).has(chicken)
      and @chickens.size == old @chickens.size - 1
    none => identical(self, old self) and not @has_initial(letter)
  }

  // The others run on.
  claim every chicken in old @chickens { @chickens.has(chicken) == (chicken.word[0] != letter) }

  at = try @chickens.find_where(chicken => chicken.initial() == letter)
  @chickens.remove(at)
}

// Moves the chickens along. One that can be chased right now dawdles, which leaves time to decide.
// One whose letter isn't coming bolts, which frees its lane.
pub fn Yard.run(edit self, ms: Int, quest: Quest, just_typed: u8?, chances: [u8]) {
  claim every chicken in @chickens {
    any earlier in old @chickens { earlier.word == chicken.word }
  }

  // One that could be chased, now or further on, stays until her time to cross is up.
  claim every earlier in old @chickens {
    is_wanted = just_typed == earlier.word[0] or chances.has(earlier.word[0])
    if ms >= 0 and is_wanted and earlier.run_ms + ms < quest.crossing_ms {
      any chicken in @chickens {
        chicken.word == earlier.word and chicken.run_ms <= earlier.run_ms + ms
      }
    }
  }

  for edit chicken in @chickens {
    chicken.run_ms += if just_typed == chicken.initial() {
      ms / 2
    } else if chances.has(chicken.initial()) {
      ms
    } else {
      ms * 4
    }
  }

  @chickens.retain(chicken => chicken.run_ms < quest.crossing_ms)
}
