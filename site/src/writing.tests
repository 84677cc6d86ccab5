// Reads back every piece of writing on the canvas, and compares it with all that should be there.
import test_tabs { BrowserTab, css, wait }
import ./art/lettering { Lettering }
import ./player {
  active_word, approach_chicken, chase_next, start, text_of, type_keys, wait_out_dusk,
}
import ./reader { Unwritten, read_frame }
import ./rules/errands { Word }
import ./rules/villagers { owner_of }

with test_tabs, Lettering = Unwritten {}

fn next_frame() -> List<Text> { read_frame(200ms).map(piece => piece.text) }

// The pieces of the next frame, with the pennants checked against the running hens and left out.
// "Oops!" is in every frame of a day, and is faded in at a stumble.
fn writing(tab: BrowserTab) -> Text {
  frame = next_frame()
  hens = tab.texts(css(".chickens li"))
  pennants = List.filled_by(hens.size, at => frame[1 + 2 * at] + frame[2 + 2 * at])
  expect pennants.sorted() == hens.sorted()
  ([frame[0]] + frame[1 + 2 * hens.size..]).join(" | ")
}

// This is how it reads once a stumble has cost some daylight.
const oops = "Oops! −0.5 s"

// Each tile's letter is written by itself.
fn tiles(letters: Str) -> Text { letters.chars.list().map(letter => "{letter}").join(" | ") }

fn owner(word: Str) -> Str { owner_of(Word.of(word) else panic("that's not a word")).name }

// A wrong letter puts any hen out of reach, and the wait lets a payout fade.
fn settle(tab: BrowserTab, next_letter: u8) {
  tab.press(if next_letter == 'q' { "z" } else { "q" })
  wait(1400ms)
}

test "the canvas writes a new word in full, and of the others only what has been typed" {
  set_time_limit(5m)
  tab = start()
  expect writing(tab) == "Speak, tin can! | Oops! | The heroic word | {tiles(active_word(tab))}"

  heroic = chase_next(tab)
  first = active_word(tab)
  expect writing(tab)
    == "Is that… a chicken? | Oops! | {heroic.typed}… | But first, the {owner(first)}’s hen!"
      + " | {tiles(first)} | ×2"

  outer = chase_next(tab)
  second = active_word(tab)
  expect writing(tab)
    == "Another one? | Oops! | {heroic.typed}… | {outer.typed}…"
      + " | But first, the {owner(second)}’s hen! | {tiles(second)} | ×3"

  type_keys(tab, second)
  settle(tab, outer.rest[0])
  expect writing(tab)
    == "Is that… a chicken? | {oops} | {heroic.typed}… | Back to the {owner(first)}’s hen…"
      + " | {tiles(outer.typed)} | ? | ×2"

  type_keys(tab, outer.rest)
  settle(tab, heroic.rest[0])
  expect writing(tab)
    == "You were saying? | {oops} | Now, where were we? | {tiles(heroic.typed)} | ?"

  tab.press("?")
  expect writing(tab)
    == "You were saying? | {oops} | The heroic word | {tiles(heroic.typed + heroic.rest)}"
}

test "the pile has writing on its latest three cards, and none on those behind" {
  set_time_limit(5m)
  tab = start()
  cards = List.filled_by(4, _ => "{chase_next(tab).typed}…")
  expect writing(tab).starts_with("I had plans, you know. | Oops! | {cards[1..].join(" | ")} | But")
}

test "the Dragon's mist leaves one letter of each word that's suspended or resumed" {
  set_time_limit(5m)
  tab = start("Face the Dragon")
  heroic = chase_next(tab)
  hen = active_word(tab)
  (dots, last) = ("•".repeat(heroic.typed.size - 1), heroic.typed[heroic.typed.size - 1..])
  expect not dots.is_empty()
  expect text_of(tab, ".suspended li") == dots + last.upper_ascii() + "_".repeat(heroic.rest.size)
  expect writing(tab)
    == "Is that… a chicken? | Oops! | {dots}{last}… | But first, the {owner(hen)}’s hen!"
      + " | {tiles(hen)} | ×2"

  next = heroic.rest[..1]
  type_keys(tab, hen + next)
  settle(tab, heroic.rest[1])
  expect active_word(tab) == "{dots}•{next.upper_ascii()}" + "_".repeat(heroic.rest.size - 1)
  expect writing(tab) == "You were saying? | {oops} | Now, where were we? | {next} | ?"
}

test "the multiplier that's offered, and the one on the badge, are the one that's paid" {
  set_time_limit(5m)
  tab = start()
  _ = chase_next(tab)
  _ = approach_chicken(tab)
  hen = text_of(tab, ".in-reach")
  expect writing(tab).ends_with(" | Space | chase “{hen}”  ×3 | ×2")
  tab.press("space")
  expect writing(tab).ends_with(" | {tiles(hen)} | ×3")
  type_keys(tab, hen)
  expect text_of(tab, ".eggs") == "{3 * hen.size} eggs"
  expect writing(tab).starts_with("Is that… a chicken? | +{3 * hen.size} | Oops!")
}

test "the heroic word is shouted when it's finished, and not when the sun sets on it" {
  set_time_limit(5m)
  tab = start()
  word = active_word(tab)
  type_keys(tab, word)
  expect next_frame() == ["{word.upper_ascii()}!"]

  wait_out_dusk()
  tab.click("Play again")
  type_keys(tab, active_word(tab)[..1])
  wait(61s)
  expect next_frame() == ["Sunset!"]
}

test "nothing around the canvas names a hidden word, even in a pause" {
  set_time_limit(5m)
  tab = start()
  heroic = chase_next(tab)
  outer = chase_next(tab)
  inner = active_word(tab)
  expect tab.screen().contains(inner)
  type_keys(tab, inner)
  playing = tab.screen()
  tab.press("escape")
  shown = (playing + tab.screen()).lower_ascii()
  for word in [heroic, outer] { expect not shown.contains(word.typed + word.rest) }
}

test "a wrong letter before the day's first isn't said to have cost anything" {
  set_time_limit(5m)
  tab = start()
  type_keys(tab, "z" + active_word(tab)[..1])
  expect text_of(tab, ".daylight") == "60 s" and next_frame().has("Oops!")
}

test "the notice of a wrong letter names a cost exactly if the sun lost time by it" {
  set_time_limit(5m)
  tab = start()

  // An "x" is a wrong letter, and a "." is a right one.
  for keys in ["x", "xx", "x.", "x..", ".x", ".x.", "x.x", "x.x."] {
    word = active_word(tab)
    var typed = 0
    for key in keys.bytes {
      tab.press(if key == 'x' { "z" } else { word[typed..typed + 1] })
      if key == '.' { typed += 1 }
    }

    // By the end of this wait, the clock has lost a second only if a stumble took half of it.
    frame = next_frame()
    wait(500ms)
    was_charged = text_of(tab, ".daylight") == "59 s"
    expect (keys, frame.has(oops), frame.has("Oops!")) == (keys, was_charged, not was_charged)
    tab.press("escape")
    tab.click("Start over")
  }
}
