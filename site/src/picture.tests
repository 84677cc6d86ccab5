import test_tabs { BrowserTab, TestColor, css, open_tab, wait }
import ./art/sky { sun_place }
import ./art/stage { Stage }

with test_tabs

fn stage_of(tab: BrowserTab) -> Stage {
  box = tab.bounding_box(css("canvas"))
  Stage(box.width, box.height)
}

// The color at a point that's given in the stage's units.
fn color_on_stage(tab: BrowserTab, x: F64, y: F64) -> TestColor {
  scale = stage_of(tab).scale
  tab.color_at(css("canvas"), x * scale, y * scale)
}

test "the sun is low in the east until the day begins" {
  tab = open_tab("/")
  tab.set_frame_rate(4)
  tab.click("The Troll")
  wait(5s)
  (x, y) = sun_place(stage_of(tab), 0.0)
  sun = color_on_stage(tab, x, y)
  expect x < 100.0 and sun.r > 250 and sun.b < 170
}
