import test_tabs { BrowserTab, css, role, wait }
import ./player {
  active_word, open_phone, start, start_over_until, text_of, type_keys, wait_out_dusk,
}

with test_tabs

fn tap_keys(tab: BrowserTab, letters: Str) {
  for letter in letters.chars { tab.tap(role(:button, "{letter}")) }
}

test "a chicken can be chased and caught by touch alone" {
  set_time_limit(2m)
  tab = open_phone(360, 700)
  tab.tap("Face the Troll")
  wait(3s)
  word = active_word(tab)
  var typed = 0
  while tab.count(css(".space.lit")) == 0 {
    tap_keys(tab, word[typed..typed + 1])
    typed += 1
  }

  tab.tap(css(".space"))
  chicken = active_word(tab)
  tap_keys(tab, chicken)
  expect text_of(tab, ".eggs") == "{2 * chicken.size} eggs"
  expect active_word(tab) == word[..typed].upper_ascii() + "_".repeat(word.size - typed)
}

test "every control is on a phone's screen, either way up" {
  set_time_limit(2m)
  for (width, height) in [(360, 640), (740, 360)] {
    tab = open_phone(width, height)
    tab.tap("Face the Dragon")
    expect tab.count(css(".keyboard button")) == 27
    for box in tab.bounding_boxes(css("button, .chip")) {
      expect box.x >= 0.0 and box.x + box.width <= F64(width) and box.y + box.height <= F64(height)
    }

    tab.close()
  }
}

test "a computer has no keys on its screen" { expect not start().is_visible(css(".keyboard")) }

const alphabet = "abcdefghijklmnopqrstuvwxyz"

test "a touch screen has one key for each letter, and Space" {
  tab = open_phone(320, 480)
  tab.tap("Face the Troll")
  expect tab.texts(css(".keyboard button")).sorted().join("") == "Space{alphabet}"
}

test "tapping out “unconquerable” wins its day with 13 eggs, and no stumble" {
  set_time_limit(2m)
  tab = open_phone(320, 480)
  tab.tap("Face the Wizard")
  start_over_until(tab, "unconquerable")
  tap_keys(tab, "unconquerable")
  expect text_of(tab, ".chip") == "13 eggs | 75 s"
  wait_out_dusk()
  expect text_of(tab, "h1") == "The Wizard is vanquished"
  tab.tap("Show the whole ballad")
  expect text_of(tab, ".verse").contains("And never a letter was out of its place")
}

type Way = touch | small | capital

fn give(tab: BrowserTab, way: Way, letter: Str) {
  match way {
    :touch => tap_keys(tab, letter)
    :small => type_keys(tab, letter)
    :capital => tab.press("shift+{letter}")
  }
}

// No time passes between keys, so the clock counts the wrong letters, at two to a second.
test "each of the 26 letters reaches the day once, by touch and by keyboard, small or capital" {
  set_time_limit(5m)
  for way in Way.all {
    tab = open_phone(320, 480)
    tab.tap("Face the Troll")
    start_over_until(tab, "magnanimous")
    give(tab, way, "m")
    for at in 1..26 {
      for _ in 0..2 { give(tab, way, alphabet[at..at + 1]) }
      expect (way, text_of(tab, ".daylight")) == (way, "{60 - at} s")
    }

    for _ in 0..2 { give(tab, way, "a") }
    expect (way, active_word(tab), text_of(tab, ".daylight")) == (way, "MAgnanimous", "35 s")
    tab.close()
  }
}
