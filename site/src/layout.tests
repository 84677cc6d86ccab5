// What a player has to read or press has to fit in the window.
import test_tabs { BoundingBox, BrowserTab, css, wait }
import ./player { active_word, chase_next, open_phone, type_keys }

with test_tabs

// Boxes are laid out in fractions of a pixel.
const rounding = 0.5

fn fits(box: BoundingBox, frame: BoundingBox) -> Bool {
  box.x >= frame.x - rounding
    and box.y >= frame.y - rounding
    and box.x + box.width <= frame.x + frame.width + rounding
    and box.y + box.height <= frame.y + frame.height + rounding
}

// Whether everything that matches `selector` lies inside `frame`, which would cut off the rest.
fn shows_whole(tab: BrowserTab, selector: Str, frame: Str) -> Bool {
  edges = tab.bounding_box(css(frame))
  tab.bounding_boxes(css(selector)).all(box => fits(box, edges))
}

// Wins a day that has a full tally, and waits for the couplet about its chase.
fn reach_ballad(tab: BrowserTab) {
  tab.set_reduced_motion(true)
  tab.tap("Face the Dragon")
  heroic = chase_next(tab)
  type_keys(tab, active_word(tab) + heroic.rest)
  wait(6s)
  expect tab.count(css(".verse")) == 2
}

test "a phone on its side shows how to play" {
  expect shows_whole(open_phone(667, 320), ".how", ".stage")
}

test "a phone on its side shows the couplet that's being sung" {
  set_time_limit(2m)
  tab = open_phone(667, 320)
  reach_ballad(tab)
  expect shows_whole(tab, ".verse:last-of-type", ".scroll")
}
