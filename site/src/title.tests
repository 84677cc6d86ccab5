import test_tabs { css, open_tab, wait }
import ./player { active_word, start, text_of, type_keys }

with test_tabs

test "Enter starts the first quest" {
  tab = open_tab("/")
  expect text_of(tab, "h1") == "But First, the Chickens"
  tab.press("enter")
  expect text_of(tab, ".daylight") == "60 s" and tab.count(css("h1")) == 0
}

test "letters typed at the title don't start the day" {
  tab = open_tab("/")
  type_keys(tab, "mials")
  tab.click("The Dragon")
  expect text_of(tab, ".daylight") == "90 s"
  expect active_word(tab) == active_word(tab).lower_ascii()
}

test "the menu comes back to the quest that was last played" {
  tab = start("The Wizard")
  type_keys(tab, active_word(tab))
  wait(4s)
  tab.click("Quests")
  expect tab.is_focused("The Wizard")
}
