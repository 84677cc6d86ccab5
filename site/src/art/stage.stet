// Where things stand. Drawings use the stage's units, and the stage stretches to any window's
// shape.

const least_width = 540.0
const least_height = 660.0

// `scale` is how many of the page's pixels one unit takes.
pub data Stage { width: F64, height: F64, scale: F64 }

pub fn Stage.new(page_width: F64, page_height: F64) -> Stage {
  scale = min(page_width / least_width, page_height / least_height)
  Stage { width: page_width / scale, height: page_height / scale, scale }
}

pub fn Stage.middle(self) -> F64 { @width / 2.0 }

pub fn Stage.horizon(self) -> F64 { @height - 290.0 }

pub fn Stage.road(self) -> F64 { @height - 196.0 }

// The foe waits here, further down the road.
pub fn Stage.lair(self) -> (F64, F64) { (min(@width * 0.88 - 20.0, @width - 96.0), @road() + 8.0) }

// The ballad covers the left of a wide stage, and the top of a tall one.
pub fn Stage.campfire(self) -> (F64, F64) {
  (if @width > @height * 1.25 { @width * 0.76 } else { @middle() }, @height - 96.0)
}
