// What the player may see of each word. The page draws words only from these tiles.
import ./day { Day }
import ./errands { Errand }
import ./mist { letters_in_mist }
import ./quests { Quest }

// A hidden letter is none. `has_chicken` says that a chicken could be chased from this letter.
pub data Tile { letter: u8?, is_typed: Bool, has_chicken: Bool = false }

// A word that's suspended or resumed shows the letters that were typed, and no others. Against the
// Dragon it shows only the last of them.
spec fn is_remembered(tiles: [Tile], errand: Errand, quest: Quest) -> Bool {
  tiles.size == errand.word.size and every at, tile in tiles {
    is_shown = at == errand.typed - 1 or (at < errand.typed and quest != :dragon)
    tile.letter == (if is_shown { some(errand.word[at]) } else { none })
      and tile.is_typed == (at < errand.typed)
      and not tile.has_chicken
  }
}

// A word that's in view shows every letter, and an egg marks just those from which a chase could
// yet start. The heroic word's last letter ends the day, so it has none.
spec fn is_in_view(tiles: [Tile], errand: Errand, day: Day) -> Bool {
  tiles.size == errand.word.size and every at, tile in tiles {
    tile.letter == some(errand.word[at])
      and tile.is_typed == (at < errand.typed)
      and tile.has_chicken
        == (at >= errand.typed
          and (at < errand.word.size - 1 or day.errands.stack.size > 1)
          and any chicken in day.yard.chickens { chicken.word[0] == errand.word[at] })
  }
}

// The tiles of the active word.
pub fn active_tiles(day: Day) -> List<Tile> {
  require not day.is_won()
  spec active = day.errands.stack[day.errands.stack.size - 1]
  claim if day.is_from_memory {
    is_remembered(result, active, day.quest)
  } else {
    is_in_view(result, active, day)
  }

  if day.is_from_memory { return remembered_tiles(day, day.errands.depth()) }
  errand = day.errands.stack[day.errands.depth()]
  List.filled_by(errand.word.size, at => {
    letter = errand.word[at]
    is_chance = errand.typed <= at < errand.typed + day.errands.chances().size
    has_chicken = is_chance and day.yard.has_initial(letter)
    Tile { letter, is_typed: at < errand.typed, has_chicken }
  })
}

// The tiles of each suspended word, starting with the heroic one.
pub fn suspended_tiles(day: Day) -> List<List<Tile>> {
  claim result.size == day.errands.depth()
  claim every depth, tiles in result { is_remembered(tiles, day.errands.stack[depth], day.quest) }

  List.filled_by(day.errands.depth(), depth => remembered_tiles(day, depth))
}

fn remembered_tiles(day: Day, depth: Int) -> List<Tile> {
  (errand, hidden) = (day.errands.stack[depth], letters_in_mist(day, depth))
  List.filled_by(errand.word.size, at => {
    letter = if hidden <= at < errand.typed { some(errand.word[at]) } else { none }
    Tile { letter, is_typed: at < errand.typed }
  })
}

// The tiles as text, such as "MAGnanimous", "MAG________" or, in a mist, "••G________".
pub fn spell(tiles: [Tile]) -> Text { tiles.map(spell_tile).join("") }

fn spell_tile(tile: Tile) -> Text {
  letter = tile.letter else return if tile.is_typed { "•" } else { "_" }
  if tile.is_typed { "{Char(letter)}".upper_ascii() } else { "{Char(letter)}" }
}
