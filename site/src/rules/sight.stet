// All that the banner is told about a day. It's drawn from this alone, and so can't give away a
// letter that isn't here.
import ./day { Day, multiplier }
import ./errands { Errand, Word }
import ./quests { Quest }
import ./tiles { Tile, active_tiles, suspended_tiles }
import ./villagers { Villager, owner_of }

// A chase that Space would start.
pub data Offer { word: Word, multiplier: Int }

// `pile` has the suspended words, and `owner` is none for the heroic word.
pub data Sight {
  tiles: List<Tile>,
  pile: List<List<Tile>>,
  is_from_memory: Bool,
  owner: Villager?,
  multiplier: Int,
  offer: Offer?,
}

pub fn Sight.new(day: Day) -> Sight {
  require not day.is_won()
  claim result.tiles == active_tiles(day) and result.pile == suspended_tiles(day)

  // A word pays once for itself and once for each word under it (`Day.type_letter`).
  spec words = day.errands.stack.size
  claim result.multiplier == words
  claim match day.chicken_in_reach() {
    some(chicken) =>
      result.offer is some(offer) and offer.word == chicken.word and offer.multiplier == words + 1
    none => result.offer is none
  }

  depth = day.errands.depth()
  Sight {
    tiles: active_tiles(day),
    pile: suspended_tiles(day),
    is_from_memory: day.is_from_memory,
    owner: if depth == 0 { none } else { some(owner_of(day.errands.stack[depth].word)) },
    multiplier: multiplier(depth),
    offer: day.chicken_in_reach()
      .map(chicken => Offer { word: chicken.word, multiplier: multiplier(depth + 1) }),
  }
}

// Two words that differ only in their hidden letters. Those are the ones still to be typed and,
// against the Dragon, all that were typed but the last.
spec fn look_alike(a: Errand, b: Errand, quest: Quest) -> Bool {
  a.typed == b.typed and a.word.size == b.word.size and every at in 0..a.typed {
    a.word[at] == b.word[at] or (quest == :dragon and at < a.typed - 1)
  }
}

// Changing the hidden letters of the suspended words, and of a resumed one, changes nothing in
// sight. This covers any field that's added later. Whose hen it is may still be told.
pub proof fn keeps_hidden_letters(a: Day, b: Day) {
  require not a.is_over() and not b.is_over() and a.quest == b.quest
  require identical(a.yard, b.yard) and a.just_typed == b.just_typed
  require a.is_from_memory == b.is_from_memory and a.errands.stack.size == b.errands.stack.size
  require every depth, errand in a.errands.stack {
    look_alike(errand, b.errands.stack[depth], a.quest)
  }

  spec top = a.errands.stack.size - 1

  require owner_of(a.errands.stack[top].word) == owner_of(b.errands.stack[top].word)
  require a.is_from_memory or a.errands.stack[top] == b.errands.stack[top]

  claim Sight(a) == Sight(b)
}
