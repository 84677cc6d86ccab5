import test_tabs { BrowserTab, css, role, wait }
import ./player { active_word, open_phone, start, text_of }

with test_tabs

fn tap_keys(tab: BrowserTab, letters: Str) {
  for letter in letters.chars { tab.tap(role(:button, "{letter}")) }
}

test "a chicken can be chased and caught by touch alone" {
  set_time_limit(2m)
  tab = open_phone(360, 700)
  tab.tap("Face the Troll")
  wait(3s)
  word = active_word(tab)
  var typed = 0
  while tab.count(css(".space.lit")) == 0 {
    tap_keys(tab, word[typed..typed + 1])
    typed += 1
  }

  tab.tap(css(".space"))
  chicken = active_word(tab)
  tap_keys(tab, chicken)
  expect text_of(tab, ".eggs") == "{2 * chicken.size} eggs"
  expect active_word(tab) == word[..typed].upper_ascii() + "_".repeat(word.size - typed)
}

test "every control is on a phone's screen, either way up" {
  set_time_limit(2m)
  for (width, height) in [(360, 640), (740, 360)] {
    tab = open_phone(width, height)
    tab.tap("Face the Dragon")
    expect tab.count(css(".keyboard button")) == 27
    for box in tab.bounding_boxes(css("button, .chip")) {
      expect box.x >= 0.0 and box.x + box.width <= F64(width) and box.y + box.height <= F64(height)
    }

    tab.close()
  }
}

test "a computer has no keys on its screen" { expect not start().is_visible(css(".keyboard")) }
