import test_tabs { wait }
import ./player { active_word, start, text_of, type_keys }

with test_tabs

test "the day begins at the first letter, and a wrong one costs half a second" {
  tab = start()
  word = active_word(tab)
  wait(3s)
  expect text_of(tab, ".daylight") == "60 s"

  type_keys(tab, word[..2])
  type_keys(tab, "zzzz")
  expect active_word(tab) == word[..2].upper_ascii() + word[2..]
  expect text_of(tab, ".daylight") == "58 s"
  wait(10_400ms)
  expect text_of(tab, ".daylight") == "48 s"
}

test "capitals count, but shortcuts, digits and a held key's repeats don't" {
  tab = start()
  word = active_word(tab)
  tab.press("shift+{word[..1]}")
  tab.press("ctrl+{word[1..2]}")
  expect active_word(tab) == word[..1].upper_ascii() + word[1..]

  tab.key_down(word[1..2])
  for _ in 0..4 { tab.key_repeat(word[1..2]) }
  tab.key_up(word[1..2])
  type_keys(tab, "1234")
  expect active_word(tab) == word[..2].upper_ascii() + word[2..]
  expect text_of(tab, ".daylight") == "60 s"
}
