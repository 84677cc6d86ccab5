// Where things stand. Drawings use the stage's units, and the stage stretches to any window's
// shape.

const least_width = 540.0
const least_height = 660.0

// `scale` is how many of the page's pixels one unit takes.
pub data Stage { width: F64, height: F64, scale: F64 }

pub fn Stage.new(page_width: F64, page_height: F64) -> Stage {
  scale = min(page_width / least_width, page_height / least_height)
  Stage { width: page_width / scale, height: page_height / scale, scale }
}

// How much to enlarge a drawing, so that its type is a little over `least_pixels` on the page.
pub fn Stage.zoom(self, type_size: F64, least_pixels: F64) -> F64 {
  max(1.0, (least_pixels + 0.2) / (type_size * @scale))
}

// How far down the figures and buttons of hud.css reach, over the middle of the stage. On a wide
// one they keep to the corners.
pub fn Stage.ceiling(self) -> F64 {
  (page_width, page_height) = ((@width * @scale).round(), (@height * @scale).round())
  if page_width < 520.0 { return 44.0 / @scale }
  has_large_figures = page_height >= 400.0
  if has_large_figures and page_width < 700.0 { 54.0 / @scale } else { 0.0 }
}

pub fn Stage.middle(self) -> F64 { @width / 2.0 }

pub fn Stage.horizon(self) -> F64 { @height - 290.0 }

pub fn Stage.road(self) -> F64 { @height - 196.0 }

// The foe waits here, further down the road.
pub fn Stage.lair(self) -> (F64, F64) { (min(@width * 0.88 - 20.0, @width - 96.0), @road() + 8.0) }

// The ballad covers the left of a wide stage, and the top of a tall one.
pub fn Stage.campfire(self) -> (F64, F64) {
  (if @width > @height * 1.25 { @width * 0.76 } else { @middle() }, @height - 96.0)
}
