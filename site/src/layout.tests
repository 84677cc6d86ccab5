// What a player has to read or press has to fit in the window.
import test_tabs { BoundingBox, BrowserTab, css, wait }
import ./player { active_word, chase_next, open_phone, type_keys }

with test_tabs

// Boxes are laid out in fractions of a pixel.
const rounding = 0.5

pub fn fits(box: BoundingBox, frame: BoundingBox) -> Bool {
  box.x >= frame.x - rounding
    and box.y >= frame.y - rounding
    and box.x + box.width <= frame.x + frame.width + rounding
    and box.y + box.height <= frame.y + frame.height + rounding
}

// Whether everything that matches `selector` lies inside `frame`, which would cut off the rest.
fn shows_whole(tab: BrowserTab, selector: Str, frame: Str) -> Bool {
  edges = tab.bounding_box(css(frame))
  tab.bounding_boxes(css(selector)).all(box => fits(box, edges))
}

// Wins a day that has a full tally, and waits for the couplet about its chase.
fn reach_ballad(tab: BrowserTab) {
  tab.set_reduced_motion(true)
  tab.tap("Face the Dragon")
  heroic = chase_next(tab)
  type_keys(tab, active_word(tab) + heroic.rest)
  wait(6s)
  expect tab.count(css(".verse")) == 2
}

test "a phone on its side shows how to play" {
  expect shows_whole(open_phone(667, 320), ".how", ".stage")
}

test "a phone on its side shows the couplet that's being sung" {
  set_time_limit(2m)
  tab = open_phone(667, 320)
  reach_ballad(tab)
  expect shows_whole(tab, ".verse:last-of-type", ".scroll")
}

// What's left of phones, either way up, once the browser has its bars, and then larger screens. A
// computer's window is as small as these when it's zoomed.
pub fn windows() -> List<(Int, Int)> {
  var sizes: List<(Int, Int)> = [(600, 500), (700, 560), (768, 950), (1024, 600), (1920, 950)]
  for width in [568, 640, 740, 932] {
    for height in [260, 320, 380, 440] { sizes.push((width, height)) }
  }

  for width in [320, 360, 430] {
    for height in [480, 560, 740] { sizes.push((width, height)) }
  }

  sizes
}

// Each part is a selector, and the frame that it has to be inside.
fn expect_to_fit_every_window(tab: BrowserTab, parts: [(Str, Str)]) {
  var cut_off = List<Text>()
  for (width, height) in windows() {
    tab.resize(width, height)
    for (selector, frame) in parts {
      if not shows_whole(tab, selector, frame) { cut_off.push("{selector} at {width}×{height}") }
    }
  }

  expect cut_off == []
}

test "the title fits every window" {
  set_time_limit(3m)
  expect_to_fit_every_window(open_phone(360, 640), [("h1, .how", ".stage"), ("button", "main")])
}

test "a day's controls and its pause fit every window" {
  set_time_limit(3m)
  tab = open_phone(360, 640)
  tab.tap("Face the Dragon")
  expect_to_fit_every_window(tab, [("button, .chip, .coach", "main")])
  tab.tap("Pause")
  expect_to_fit_every_window(tab, [("dialog", "main"), ("dialog button", "dialog")])
}

test "all 27 keys are in every window, clear of the picture, and 30 pixels high or more" {
  set_time_limit(3m)
  tab = open_phone(360, 640)
  tab.tap("Face the Wizard")
  for (width, height) in windows() + [(375, 553)] {
    tab.resize(width, height)
    (page, stage) = (tab.bounding_box(css("main")), tab.bounding_box(css(".stage")))
    keys = tab.bounding_boxes(css(".keyboard button"))
    usable = keys.count(key => key.height >= 30.0 and fits(key, page) and not key.overlaps(stage))
    expect (width, height, usable) == (width, height, 27)
  }
}

test "the verdict, the couplet that's being sung and the buttons fit every window" {
  set_time_limit(3m)
  tab = open_phone(360, 640)
  reach_ballad(tab)
  expect_to_fit_every_window(tab, [
    (".recital", "main"),
    ("header, .scroll, footer button", ".recital"),
    (".verse:last-of-type", ".scroll"),
  ])
}
