// All the writing on the canvas passes through here, so that a test can read it and a claim can say
// what it may be.
import browser

pub port Lettering {
  write(pen: CanvasRenderingContext2D, text: Str, x: F64, y: F64)
}

pub data CanvasLettering {}

pub CanvasLettering is Lettering {
  fn write(self, pen: CanvasRenderingContext2D, text: Str, x: F64, y: F64) {
    pen.fill_text(text, x, y)
  }
}
