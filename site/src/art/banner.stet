// The active word on its banner, with the suspended words piled up behind it. Nothing here is given
// the Day, which has the hidden letters.
import ../rules/day { stumble_ms }
import ../rules/sight { Offer, Sight }
import ../rules/tiles { Tile, spell }
import ./brush { Brush, crimson, gold, ink, parchment }
import ./hues { hue_at }
import ./stage { Stage }

const half_height = 62.0
const tile_height = 60.0
const hidden_tile = "#e9d9b4"

// Only the latest few of the suspended words have room to be read.
const legible_cards = 3
const most_cards = 10

const pile_type = 16.0
const offer_type = 17.0
const multiplier_type = 21.0

// On a small stage, those three are enlarged to this many of the page's pixels.
const least_pixels = 10.0

pub fn banner_y(stage: Stage) -> F64 { max(stage.horizon() * 0.5 + 28.0, highest_banner_y(stage)) }

// Any higher than this, and the figures would lie over the pile's writing.
pub fn highest_banner_y(stage: Stage) -> F64 {
  stage.ceiling() + F64(legible_cards) * card_height(stage) + half_height
}

// Where the banner ends, or the offer that hangs under it.
pub fn banner_bottom(stage: Stage, has_offer: Bool) -> F64 {
  offer_height = 14.0 + 40.0 * stage.zoom(offer_type, least_pixels)
  banner_y(stage) + half_height + (if has_offer { offer_height } else { 0.0 })
}

fn card_type(stage: Stage) -> F64 { pile_type * stage.zoom(pile_type, least_pixels) }

fn card_height(stage: Stage) -> F64 { max(26.0, 1.35 * card_type(stage)) }

fn tile_width(stage: Stage, count: Int) -> F64 {
  min(48.0, min(stage.width - 52.0, 680.0) / F64(count))
}

// The middle of one tile of `count`, measured from the middle of the banner.
pub fn tile_place(stage: Stage, at: Int, count: Int) -> (F64, F64) {
  ((F64(at) - F64(count - 1) / 2.0) * tile_width(stage, count), 8.0)
}

// Draws with the origin at the middle of the banner.
pub fn draw_banner(brush: Brush, stage: Stage, sight: Sight, seconds: F64) {
  // A hen's word wears the multiplier that it will pay.
  claim if not sight.pile.is_empty() { Brush.write(text: "×{sight.multiplier}") called }

  tiles = sight.tiles
  color = hue_at(sight.pile.size).color
  width = max(tile_width(stage, tiles.size) * F64(tiles.size) + 32.0, 400.0)
  draw_pile(brush, stage, sight.pile)
  brush.box(-width / 2.0, 7.0 - half_height, width, 2.0 * half_height, 16.0, "rgb(53 35 31 / 0.25)")
  brush.card(-width / 2.0, -half_height, width, 2.0 * half_height, 16.0, parchment)
  brush.write(caption(sight), 0.0, 21.0 - half_height, 17.0, color)

  cursor = tiles.count(tile => tile.is_typed)
  for at, tile in tiles {
    (x, y) = tile_place(stage, at, tiles.size)
    brush.at(x, y, () => {
      draw_tile(brush, tile, tile_width(stage, tiles.size), color, at == cursor)
      if tile.has_chicken { draw_egg_mark(brush, seconds) }
    })
  }

  if sight.offer is some(offer) {
    zoom = stage.zoom(offer_type, least_pixels)
    brush.at(0.0, half_height + 14.0 + 20.0 * zoom, () => draw_offer(brush, offer), scale: zoom)
  }

  if not sight.pile.is_empty() {
    zoom = stage.zoom(multiplier_type, least_pixels)
    (x, y) = (width / 2.0 - 50.0 + 28.0 * zoom, 2.0 - half_height)
    brush.at(x, y, () => draw_multiplier(brush, sight.multiplier), scale: zoom, turn: 0.18)
  }
}

fn caption(sight: Sight) -> Text {
  match (sight.owner, sight.is_from_memory) {
    (none, false) => "The heroic word"
    (none, true) => "Now, where were we?"
    (some(owner), false) => "But first, the {owner.name}’s hen!"
    (some(owner), true) => "Back to the {owner.name}’s hen…"
  }
}

fn draw_tile(brush: Brush, tile: Tile, width: F64, color: Str, is_next: Bool) {
  (left, top, inner) = (1.5 - width / 2.0, -tile_height / 2.0, width - 3.0)
  if tile.is_typed {
    brush.box(left, top, inner, tile_height, 8.0, color)
  } else if is_next {
    brush.card(left, top, inner, tile_height, 8.0, gold)
  } else if tile.letter is none {
    brush.box(left, top, inner, tile_height, 8.0, hidden_tile)
  }

  size = min(width * 0.92, 42.0)
  match tile.letter {
    some(letter) =>
      brush.write("{Char(letter)}", 0.0, 1.0, size, if tile.is_typed { "white" } else { ink })
    none if tile.is_typed => brush.dot(0.0, 2.0, 4.0, "rgb(255 255 255 / 0.6)")
    none if is_next => brush.write("?", 0.0, 2.0, size * 0.8, "rgb(53 35 31 / 0.5)")
    none => {}
  }
}

// An egg rocks under each letter that a chicken is waiting for.
fn draw_egg_mark(brush: Brush, seconds: F64) {
  egg = "M0-22c6 0 9.5 9 9.5 13a9.5 9 0 0 1-19 0c0-4 3.5-13 9.5-13z"
  brush.at(0.0, 57.0, () => brush.shape(egg, gold), turn: 0.22 * (seconds * 7.0).sin())
}

fn draw_multiplier(brush: Brush, multiplier: Int) {
  brush.blob(0.0, 0.0, 28.0, 24.0, gold)
  brush.write("×{multiplier}", 0.0, 1.0, multiplier_type, ink)
}

fn draw_pile(brush: Brush, stage: Stage, pile: [List<Tile>]) {
  height = card_height(stage)
  for depth in max(pile.size - most_cards, 0)..pile.size {
    back = pile.size - depth
    rise = height * F64(min(back, legible_cards)) + 6.0 * F64(max(back - legible_cards, 0))
    width = 350.0 - 14.0 * F64(back)
    brush.card(-width / 2.0, -half_height - rise, width, rise + 20.0, 10.0, hue_at(depth).color)
    if back <= legible_cards {
      typed = spell(pile[depth].filter(tile => tile.is_typed)).lower_ascii()
      brush.write(
        "{typed}…",
        0.0,
        height / 2.0 + 1.0 - half_height - rise,
        card_type(stage),
        "white",
      )
    }
  }
}

// Says, under the banner, what a chase would be for.
fn draw_offer(brush: Brush, offer: Offer) {
  words = "chase “{offer.word}”  ×{offer.multiplier}"
  width = brush.width_of(words, 19.0) + 116.0
  left = -width / 2.0
  brush.box(left, -20.0, width, 40.0, 20.0, ink)
  brush.box(left + 7.0, -14.0, 82.0, 28.0, 14.0, gold)
  brush.write("Space", left + 48.0, 1.0, offer_type, ink)
  brush.write(words, 42.0, 1.0, 19.0, parchment)
}

// Says, under the banner, what a wrong letter has just cost.
pub fn draw_stumble(brush: Brush, was_charged: Bool) {
  words = if was_charged { "Oops! −{(F64(stumble_ms) / 1000.0).to_fixed(1)} s" } else { "Oops!" }
  brush.card(-80.0, half_height + 14.0, 160.0, 40.0, 20.0, crimson)
  brush.write(words, 0.0, half_height + 35.0, 19.0, "white")
}

// Takes the banner's place when the day is over. `said` is the heroic word, if it was finished.
pub fn draw_last_word(brush: Brush, stage: Stage, said: Str?) {
  shout = if said is some(word) { "{word.upper_ascii()}!" } else { "Sunset!" }
  size = 64.0 * min(1.0, (stage.width - 110.0) / brush.width_of(shout, 64.0))
  width = brush.width_of(shout, size) + 60.0
  brush.card(
    -width / 2.0,
    -size * 0.9,
    width,
    size * 1.8,
    20.0,
    if said is none { parchment } else { gold },
  )
  brush.write(shout, 0.0, size * 0.06, size, ink)
}
