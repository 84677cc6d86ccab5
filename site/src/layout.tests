// What a player has to read or press has to fit in the window.
import test_tabs { BrowserTab, css, wait }
import ./faults { expect_to_fit_every_window, fits, shows_whole }
import ./player { active_word, chase_next, couplet_gap, open_phone, type_keys, wait_out_dusk }
import ./windows { every_window, expect_no_faults }

with test_tabs

// Wins a day that has a full tally, and waits for the couplet about its chase.
fn reach_ballad(tab: BrowserTab) {
  tab.set_reduced_motion(true)
  tab.tap("Face the Dragon")
  heroic = chase_next(tab)
  type_keys(tab, active_word(tab) + heroic.rest)
  wait_out_dusk()
  wait(couplet_gap)
  expect tab.count(css(".verse")) == 2
}

test "a phone on its side shows how to play" {
  expect shows_whole(open_phone(667, 320), ".how", ".stage")
}

test "a phone on its side shows the couplet that's being sung" {
  set_time_limit(2m)
  tab = open_phone(667, 320)
  reach_ballad(tab)
  expect shows_whole(tab, ".verse:last-of-type", ".scroll")
}

test "the title fits every window" {
  set_time_limit(3m)
  tab = open_phone(360, 640)
  expect_to_fit_every_window(tab, [("h1", ".stage"), (".how", ".stage"), ("button", "main")])
}

test "a day's controls and its pause fit every window" {
  set_time_limit(3m)
  tab = open_phone(360, 640)
  tab.tap("Face the Dragon")
  expect_to_fit_every_window(tab, [("button, .chip, .coach", "main")])
  tab.tap("Pause")
  expect_to_fit_every_window(tab, [("dialog", "main"), ("dialog button", "dialog")])
}

test "all 27 keys are in every window, clear of the picture, and 30 pixels high or more" {
  set_time_limit(3m)
  tab = open_phone(360, 640)
  tab.tap("Face the Wizard")
  expect_no_faults(tab, every_window, () => {
    (page, stage) = (tab.bounding_box(css("main")), tab.bounding_box(css(".stage")))
    keys = tab.bounding_boxes(css(".keyboard button"))
    usable = keys.count(key => key.height >= 30.0 and fits(key, page) and not key.overlaps(stage))
    if usable == 27 { [] } else { ["{usable} keys can be used"] }
  })
}

test "the verdict, the couplet that's being sung and the buttons fit every window" {
  set_time_limit(3m)
  tab = open_phone(360, 640)
  reach_ballad(tab)
  expect_to_fit_every_window(tab, [
    (".recital", "main"),
    ("header, .scroll, footer button", ".recital"),
    (".verse:last-of-type", ".scroll"),
  ])
}
