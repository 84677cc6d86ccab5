import test_tabs { BrowserTab, css, wait }
import ./marketgoer { clock_at, start_market }
import ./player { active_word, chase_next, open_title, text_of, type_keys, wait_out_dusk }

with test_tabs

test "the market is that of the player's own date" with Clock = clock_at("2027-01-09T23:30:00Z") {
  expect text_of(open_title(browser: "east", zone: "Asia/Tokyo"), ".date")
    == "2027-01-10, the Wizard"
  west = open_title(browser: "west", zone: "America/New_York")
  expect text_of(west, ".date") == "2027-01-09, the Dragon"
  west.click("Market Day")
  expect (active_word(west), text_of(west, ".daylight")) == ("undefeatable", "90 s")
  _ = chase_next(west)
  expect text_of(west, ".suspended li").starts_with("•")
}

test "an open title moves to the new date" with Clock = clock_at("2027-01-10T23:59:55Z") {
  tab = open_title()
  tab.focus("Market Day")
  expect text_of(tab, ".chosen .date") == "2027-01-10, the Wizard"
  wait(6s)
  expect text_of(tab, ".chosen .date") == "2027-01-11, the Troll"
  tab.press("enter")
  expect text_of(tab, ".daylight") == "60 s"
}

test "the market and its foe's own quest are chosen apart"
    with Clock = clock_at("2027-01-09T12:00:00Z") {
  tab = open_title()
  for choice in ["Face the Dragon", "Market Day", "Face the Dragon"] {
    tab.focus(choice)
    expect text_of(tab, ".chosen strong") == choice
  }
}

// Chases whatever comes, with keys that fall between the frames. Returns all that was in sight.
fn watch_play(tab: BrowserTab) -> List<Text> {
  var owed = active_word(tab), seen = List<Text>()
  for _ in 0..40 {
    wait(139ms)
    if tab.count(css(".in-reach")) == 1 {
      tab.press("space")
      owed = active_word(tab) + owed
    } else {
      tab.press(owed[..1])
      owed = owed[1..]
    }

    seen.push(text_of(tab, ".word, .chickens li"))
  }

  seen
}

test "the same play meets the same hens in any browser, at any frame rate, and on any try"
    with Clock = clock_at("2027-01-09T12:00:00Z") {
  set_time_limit(5m)
  first = start_market()
  seen = watch_play(first)
  first.close()

  second = open_title(browser: "other")
  second.click("Face the Troll")
  type_keys(second, active_word(second))
  wait_out_dusk()
  second.click("Quests")
  second.set_frame_rate(23)
  wait(77ms)
  second.click("Market Day")
  expect watch_play(second) == seen

  // A pause is no part of the play, however long it is.
  second.set_frame_rate(7)
  second.press("escape")
  second.click("Start over")
  second.press("escape")
  wait(1234ms)
  second.click("Carry on")
  expect watch_play(second) == seen
}

test "a late frame takes only a quarter of a second at the market too"
    with Clock = clock_at("2027-01-09T12:00:00Z") {
  tab = start_market()
  type_keys(tab, "u")
  tab.set_frame_rate(1)
  wait(18s)
  expect text_of(tab, ".daylight") == "86 s"
}
