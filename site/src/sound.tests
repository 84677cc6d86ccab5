import test_tabs
import ./player { active_word, start, type_keys }

expect [-5, 0, 4, 5].map(step => pitch(step).round()) == [131.0, 262.0, 440.0, 523.0]

test "muting is remembered, and the button doesn't keep the keys" with test_tabs {
  tab = start()
  word = active_word(tab)
  tab.click("Mute")
  tab.press("space")
  type_keys(tab, word[..1])
  expect active_word(tab) == word[..1].upper_ascii() + word[1..]
  tab.reload()
  expect tab.attribute("Mute", "aria-pressed") == "true"
}

test "a Space that comes just after the day's end doesn't turn the sound back on" with test_tabs {
  tab = start()
  tab.click("Mute")
  type_keys(tab, active_word(tab))
  tab.press("space")
  expect tab.attribute("Mute", "aria-pressed") == "true"
}
