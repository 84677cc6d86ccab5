// The writing that a player has to read shows in the picture's own pixels.
import test_tabs { BrowserTab, TestColor, css, wait }
import ./art/banner { banner_y, tile_place }
import ./art/meadow { runner_place }
import ./art/stage { Stage }
import ./player { active_word, approach_chicken, chase_next, start }

with test_tabs

// This and the ratio of 3 are WCAG's, for large or bold type.
fn luminance(color: TestColor) -> F64 {
  [(color.r, 0.2126), (color.g, 0.7152), (color.b, 0.0722)].sum(((channel, weight)) => {
    level = F64(channel) / 255.0
    weight * (if level <= 0.04045 { level / 12.92 } else { ((level + 0.055) / 1.055).pow(2.4) })
  })
}

// Whether light and dark both show on a line through some writing. The line has to stay on what the
// writing is written on, clear of any outline, so that a blank would be all one color.
fn stands_out(tab: BrowserTab, from: F64, to: F64, y: F64) -> Bool {
  var darkest = 1.0, lightest = 0.0, x = from
  while x <= to {
    light = luminance(tab.color_at(css("canvas"), x, y))
    darkest = min(darkest, light)
    lightest = max(lightest, light)
    x += 1.0
  }

  lightest + 0.05 >= 3.0 * (darkest + 0.05)
}

// Where a stretch of at least 40 matching pixels begins and ends, on one row of the picture.
fn find_stretch(tab: BrowserTab, y: F64, matches: fn(TestColor) -> Bool) -> (F64, F64) {
  var length = 0.0
  for step in reverse 0..640 {
    x = 2.0 * F64(step)
    if matches(tab.color_at(css("canvas"), x, y)) {
      length += 2.0
    } else if length >= 40.0 {
      return (x + 2.0, x + length)
    } else {
      length = 0.0
    }
  }

  panic("there's no such stretch")
}

fn is_gold(color: TestColor) -> Bool { (color.r, color.g, color.b) == (0xff, 0xc9, 0x3c) }

test "the word, the pile, the pennants, the offer and the multiplier stand out from their grounds" {
  set_time_limit(5m)
  tab = start()
  for _ in 0..2 { _ = chase_next(tab) }
  _ = approach_chicken(tab)

  // A hen who has only just been let out is still beyond the picture's edge.
  wait(1s)

  // In this window, the stage's units are the page's pixels.
  tab.resize(1280, 720)
  wait(200ms)
  stage = Stage(1280.0, tab.bounding_box(css("canvas")).height)
  expect stage.scale == 1.0 and tab.count(css(".chickens li")) == 3
  (x, y) = (stage.middle(), banner_y(stage))
  (key_left, key_right) = find_stretch(tab, y + 85.0, is_gold)
  var lines: List<(Text, F64, F64, F64)> = [
    ("the latest card", x - 30.0, x + 30.0, y - 73.0),
    ("the card behind it", x - 30.0, x + 30.0, y - 99.0),
    ("the offer's key", key_left + 4.0, key_right - 4.0, y + 98.0),
    ("the offer's words", x - 20.0, x + 100.0, y + 98.0),
    ("the multiplier", x + 160.0, x + 196.0, y - 59.0),
  ]

  word = active_word(tab)
  for at, letter in word.bytes {
    (across, down) = tile_place(stage, at, word.size)
    lines.push(("the tile {Char(letter)}", x + across - 18.0, x + across + 18.0, y + down + 4.0))
  }

  // A pennant is found by its top edge, which runs on across the first letter's disc if that's
  // dark.
  for lane in 0..3 {
    (_, feet) = runner_place(stage, lane, 0.5)
    (left, right) = find_stretch(tab, feet - 42.0, color => color.g < 135)
    is_lit = is_gold(tab.color_at(css("canvas"), right - 16.0, feet - 39.0))
    disc = left + (if is_lit { 9.0 } else { -5.0 })
    lines.push(("the first letter in lane {lane}", disc - 11.0, disc + 11.0, feet - 25.0))
    lines.push(("the rest in lane {lane}", disc + 23.0, right - 22.0, feet - 25.0))
  }

  blanks = lines.filter(((_, from, to, row)) => not stands_out(tab, from, to, row))
  expect blanks.map(line => line.0) == []
}
