// The sizes of window that the game promises to fit, and the one way in which tests go through
// them.
import test_tabs { BrowserTab }

// A width and a height, in pixels.
pub type WindowSize = (Int, Int)

fn grid(widths: [Int], heights: [Int]) -> List<WindowSize> {
  widths.flat_map(width => heights.map(height => (width, height)))
}

// What's left of phones once the browser has its bars. A computer's window is as small as these
// when it's zoomed.
const upright_phones = grid([320, 360, 430], [480, 560, 740]) + [(375, 553)]
const phones_on_their_sides = grid([568, 640, 740, 932], [260, 320, 380, 440])

const larger_screens: List<WindowSize> = [
  (600, 500), (700, 560), (768, 950), (1024, 600), (1280, 720), (1920, 950),
]

// The tightest windows beside a step in pause.css or title.css.
const beside_the_steps: List<WindowSize> = [(400, 480), (568, 340), (568, 400), (1100, 480)]

// Every screen fits all of these.
pub const every_window = upright_phones + phones_on_their_sides + larger_screens + beside_the_steps

pub const smallest_windows: List<WindowSize> = [(320, 480), (568, 260)]

// In these, the ballad's one-breath line stays in sight, and leaves the least room for a couplet.
pub const wide_short_windows: List<WindowSize> = [
  (1920, 650), (1920, 601), (1600, 601), (1536, 601), (2560, 700),
]

// The longest couplets are tried in these as well, which are on either side of recital.css's steps.
pub const beside_the_ballads_steps =
  grid([568, 700, 800, 1280, 1920, 2560], [479, 480, 600, 601, 740])

// README.md gives this number.
expect Set.of(every_window).size == 36

// Gives the tab each size in turn, and fails with all the faults that were found, and where.
pub fn expect_no_faults(tab: BrowserTab, windows: [WindowSize], find_faults: fn() -> List<Text>) {
  var faults = List<Text>()
  for (width, height) in windows {
    tab.resize(width, height)
    for fault in find_faults() { faults.push("{fault} at {width}×{height}") }
  }

  expect faults == []
}
