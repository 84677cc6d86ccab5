import test_tabs { css, open_tab }
import ./player { active_word, start, text_of, type_keys, wait_out_dusk }

with test_tabs

test "Enter starts the first quest" {
  tab = open_tab("/")
  expect text_of(tab, "h1") == "But First, the Chickens"
  tab.press("enter")
  expect text_of(tab, ".daylight") == "60 s" and tab.count(css("h1")) == 0
}

test "letters typed at the title don't start the day" {
  tab = open_tab("/")
  type_keys(tab, "mials")
  tab.click("Face the Dragon")
  expect text_of(tab, ".daylight") == "90 s"
  expect active_word(tab) == active_word(tab).lower_ascii()
}

test "the menu comes back to the quest that was last played" {
  tab = start("Face the Wizard")
  type_keys(tab, active_word(tab))
  wait_out_dusk()
  tab.click("Quests")
  expect tab.is_focused("Face the Wizard")
}

test "the menu gives each quest its stars, and survives records that can't be read" {
  tab = open_tab("/")
  tab.store(:local, "records", `{"eggs": {"troll": 400, "dragon": 400}}`)
  tab.reload()
  names = Quest.all.map(quest => tab.name_of(css("#about-{quest.name} .stars")))
  expect names == ["3 of 3 stars", "0 of 3 stars", "2 of 3 stars"]
  expect tab.count(css(".earned")) == 5

  tab.store(:local, "records", "scratched by hens")
  tab.reload()
  expect text_of(tab, ".best") == "Not yet won | Not yet won | Not yet won"
}

test "the quest that has the focus is the one that's shown" {
  tab = open_tab("/")
  tab.focus("Face the Dragon")
  expect text_of(tab, ".chosen strong") == "Face the Dragon"
}

test "moving the pointer over a choice gives it to Enter, even if it was shown already" {
  for (choice, daylight) in [("Face the Troll", "60 s"), ("Face the Dragon", "90 s")] {
    tab = open_tab("/")
    tab.click("Mute")
    tab.hover(choice)
    expect text_of(tab, ".chosen:focus strong") == choice
    tab.press("enter")
    expect text_of(tab, ".daylight") == daylight
    tab.close()
  }
}
