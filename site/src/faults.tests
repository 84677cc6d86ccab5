// What can be wrong with the page's layout, in the window as it is. `expect_no_faults`, in
// windows.tests, looks for such faults in many windows.
import test_tabs { BoundingBox, BrowserTab, css }
import ./windows { every_window, expect_no_faults }

// Boxes are laid out in fractions of a pixel.
const rounding = 0.5

// A line of 10-pixel type is 12 pixels high.
const least_height = 11.95

pub fn fits(box: BoundingBox, frame: BoundingBox) -> Bool {
  box.x >= frame.x - rounding
    and box.y >= frame.y - rounding
    and box.x + box.width <= frame.x + frame.width + rounding
    and box.y + box.height <= frame.y + frame.height + rounding
}

// Whether the one thing that matches `selector` lies inside `frame`, which would cut off the rest.
pub fn shows_whole(tab: BrowserTab, selector: Str, frame: Str) -> Bool {
  fits(tab.bounding_box(css(selector)), tab.bounding_box(css(frame)))
}

// Each part is a selector, and the frame that it has to be inside. What one selector matches has to
// be there, be high enough to read, and not overlap.
pub fn find_misfits(tab: BrowserTab, parts: [(Str, Str)]) -> List<Text> {
  var faults = List<Text>()
  for (selector, frame) in parts {
    (boxes, edges) = (tab.bounding_boxes(css(selector)), tab.bounding_box(css(frame)))
    expect not boxes.is_empty()
    for at, box in boxes {
      name = "{selector} [{at}]"
      if not fits(box, edges) { faults.push("{name} is cut off") }
      if box.height < least_height { faults.push("{name} is too small") }
      if boxes[..at].any(other => other.overlaps(box)) { faults.push("{name} overlaps") }
    }
  }

  faults
}

pub fn expect_to_fit_every_window(tab: BrowserTab, parts: [(Str, Str)]) {
  expect_no_faults(tab, every_window, () => find_misfits(tab, parts))
}

// The pieces of the one-breath line that are cut in two, or run past its end.
pub fn find_broken_pieces(tab: BrowserTab) -> List<Text> {
  var faults = List<Text>()
  (line, boxes) = (tab.bounding_box(css(".utterance")), tab.bounding_boxes(css(".utterance span")))
  for at, box in boxes {
    if box.height > 1.5 * boxes[0].height or box.x + box.width > line.x + line.width + rounding {
      faults.push("piece {at} is broken")
    }
  }

  faults
}
