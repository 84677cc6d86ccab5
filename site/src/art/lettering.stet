// All the writing on the canvas passes through here, so that a test can read it and a claim can say
// what it may be.
import browser

// Where a piece of writing lands, in the canvas's pixels: its middle, its width and the size of its
// type. A test is told this because it can't ask the pen.
pub data Footprint { x: F64, y: F64, width: F64, size: F64 }

pub port Lettering {
  write(pen: CanvasRenderingContext2D, text: Str, x: F64, y: F64, footprint: Footprint)
}

pub data CanvasLettering {}

pub CanvasLettering is Lettering {
  fn write(self, pen: CanvasRenderingContext2D, text: Str, x: F64, y: F64, _footprint: Footprint) {
    pen.fill_text(text, x, y)
  }
}
