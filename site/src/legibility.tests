// The words that a player has to read are large enough, and nothing lies over them.
import test_tabs { BoundingBox, BrowserTab, css, wait }
import ./art/banner { banner_y }
import ./art/lettering { Lettering }
import ./art/stage { Stage }
import ./faults { fits }
import ./marketgoer { blacksmiths_dragon, go_five_deep_at_the_blacksmiths }
import ./player {
  active_word, approach_chicken, chase_next, open_phone, open_title, start, start_over_until,
  text_of, type_keys,
}
import ./reader { Piece, Unwritten, read_frame }
import ./windows { WindowSize, every_window, expect_no_faults }

with test_tabs, Lettering = Unwritten {}

fn go_five_deep(tab: BrowserTab) {
  for _ in 0..5 { _ = chase_next(tab, patience: 200ms) }
  _ = approach_chicken(tab)
}

test "five chases deep on the smallest phone, three suspended words can be read" {
  set_time_limit(3m)
  tab = open_phone(320, 480)
  tab.tap("Face the Wizard")
  go_five_deep(tab)
  figures = tab.bounding_boxes(css(".chip"))
  pile = read_frame(200ms).filter(piece => piece.text.ends_with("…"))
  uncovered = pile.count(piece => not figures.any(figure => figure.overlaps(piece.box)))
  expect (uncovered, pile.count(piece => piece.type_size >= 10.0)) == (3, 3)
}

// Each pennant is two pieces, its first letter and the rest.
data Words {
  pennants: List<Piece>,
  pile: List<Piece>,
  tiles: List<Piece>,
  offer: List<Piece>,
  multiplier: List<Piece>,
}

// Sorts out the next frame of a word that's in view. writing.tests has the order of its pieces.
fn read_words(tab: BrowserTab) -> Words {
  frame = read_frame(20ms)
  notice = frame.find_where(piece => piece.text.starts_with("Oops!")) else panic("it's not a day")
  caption = notice + 1 + min(tab.count(css(".suspended li")), 3)
  word_end = caption + 1 + active_word(tab).size
  offer_end = word_end + 2 * tab.count(css(".in-reach"))
  Words {
    pennants: frame[1..1 + 2 * tab.count(css(".chickens li"))],
    pile: frame[notice + 1..caption],
    tiles: frame[caption + 1..word_end],
    offer: frame[word_end..offer_end],
    multiplier: frame[offer_end..],
  }
}

// Whatever would keep a player from reading the words, in the window as it is.
fn find_illegible_words(tab: BrowserTab, words: Words) -> List<Text> {
  var faults = List<Text>()
  canvas = tab.bounding_box(css("canvas"))
  covers = tab.bounding_boxes(css(".chip, .stage button, .practice"))
  parts = [
    (words.tiles, 11.0),
    (words.pennants, 11.0),
    (words.pile, 10.0),
    (words.offer, 10.0),
    (words.multiplier, 10.0),
  ]
  for at, (pieces, least_size) in parts {
    neighbors = covers + parts[..at].flat_map(part => part.0.map(piece => piece.box))
    for piece in pieces {
      if piece.type_size < least_size { faults.push("{piece.text} is too small") }
      if not fits(piece.box, canvas) { faults.push("{piece.text} is cut off") }
      if neighbors.any(box => box.overlaps(piece.box)) { faults.push("{piece.text} is covered") }
    }
  }

  // Each pennant will run the whole way across, so it has to pass under the offer.
  for offer in words.offer {
    if words.pennants.any(pennant => pennant.box.y < offer.box.y + 1.5 * offer.box.height) {
      faults.push("the offer reaches the hens")
    }
  }

  stage = Stage(canvas.width, canvas.height)
  above_banner = BoundingBox { ..canvas, height: (banner_y(stage) - 62.0) * stage.scale }
  for figure in tab.bounding_boxes(css(".chip, .stage button")) {
    if not fits(figure, above_banner) { faults.push("a figure reaches the banner") }
  }

  for cover in covers {
    if covers.count(other => other.overlaps(cover)) > 1 { faults.push("two figures overlap") }
  }

  faults
}

// With short frames, the hens hardly move while every window is tried.
fn shorten_frames(tab: BrowserTab) {
  tab.set_frame_rate(50)
  wait(200ms)
}

fn expect_legible_words(tab: BrowserTab, windows: [WindowSize]) {
  shorten_frames(tab)
  expect_no_faults(tab, windows, () => find_illegible_words(tab, read_words(tab)))
}

test "five chases deep, the words can be read in every window" {
  set_time_limit(10m)
  tab = open_phone(320, 480)
  tab.tap("Face the Wizard")
  go_five_deep(tab)
  expect_legible_words(tab, every_window)
  words = read_words(tab)
  expect (words.pile.size, words.offer.size, words.multiplier.size) == (3, 2, 1)
}

test "a computer's words can be read in every window too" {
  set_time_limit(10m)
  tab = start("Face the Wizard")
  go_five_deep(tab)
  expect_legible_words(tab, every_window)
}

// The orders take room from the picture, and the mark of practice lies over it.
fn expect_a_legible_market(tab: BrowserTab) {
  tab.click("Market Day")
  go_five_deep_at_the_blacksmiths(tab)
  expect text_of(tab, ".practice") == "Practice"
  expect_legible_words(tab, every_window)
}

test "so can a market's, on a touch screen" {
  set_time_limit(10m)
  expect_a_legible_market(open_phone(320, 480, address: blacksmiths_dragon))
}

test "so can a market's, on a computer" {
  set_time_limit(10m)
  expect_a_legible_market(open_title(address: blacksmiths_dragon))
}

fn fill_basket() -> BrowserTab {
  tab = open_phone(320, 480)
  tab.tap("Face the Wizard")
  var owed = ""
  _ = chase_next(tab, patience: 200ms)
  for _ in 0..15 { owed = chase_next(tab, patience: 200ms).rest + owed }

  // The bard brings the heroic word back into view, which `chase_next` needs.
  type_keys(tab, active_word(tab) + owed)
  tab.press("?")
  wait(1s)
  go_five_deep(tab)
  expect text_of(tab, ".eggs").size == "1,000 eggs".size
  tab
}

// As one test, these two would be more than the runner can record.
test "a basket of over 1,000 eggs hides no word in any narrower window" {
  set_time_limit(10m)
  expect_legible_words(fill_basket(), every_window.filter(((width, _)) => width < 600))
}

test "a basket of over 1,000 eggs hides no word in any wider window" {
  set_time_limit(10m)
  expect_legible_words(fill_basket(), every_window.filter(((width, _)) => width >= 600))
}

test "the pile stays clear of the figures while a resumed word drops into place" {
  set_time_limit(3m)
  tab = open_phone(568, 260)
  tab.tap("Face the Wizard")
  for _ in 0..4 { _ = chase_next(tab, patience: 200ms) }
  shorten_frames(tab)
  type_keys(tab, active_word(tab))
  clock = tab.bounding_box(css(".daylight"))
  pile = read_frame(20ms).filter(piece => piece.text.ends_with("…"))
  expect pile[0].box.y >= clock.y + clock.height
}

// There has to be parchment just beyond the word's first tile and its last.
fn find_overhang(tab: BrowserTab, tiles: [Piece]) -> List<Text> {
  (first, last) = (tiles[0].box, tiles[tiles.size - 1].box)
  (left, right) = (first.x + first.width / 2.0, last.x + last.width / 2.0)
  reach = 0.7 * (right - left) / F64(tiles.size - 1)
  is_on_parchment = [left - reach, right + reach].all(x => {
    color = tab.color_at(css("canvas"), x, first.y + first.height / 2.0)
    (color.r, color.g, color.b) == (0xff, 0xf6, 0xdf)
  })

  if is_on_parchment { [] } else { ["the word overhangs the banner"] }
}

test "the longest word fits on the banner in every window" {
  set_time_limit(10m)
  tab = open_phone(320, 480)
  tab.tap("Face the Dragon")
  start_over_until(tab, "unconquerableness")
  wait(3s)
  shorten_frames(tab)
  expect_no_faults(tab, every_window, () => {
    words = read_words(tab)
    expect words.tiles.map(tile => tile.text).join("") == "unconquerableness"
    find_illegible_words(tab, words) + find_overhang(tab, words.tiles)
  })
}
