// How a test reads the canvas's writing, once it has said `with Lettering = Unwritten {}`.
import browser
import test_tabs { BoundingBox, wait }
import ./art/lettering { Footprint, Lettering }

pub data Unwritten {}

pub Unwritten is Lettering {
  fn write(
    self,
    _pen: CanvasRenderingContext2D,
    _text: Str,
    _x: F64,
    _y: F64,
    _footprint: Footprint,
  ) {}
}

// The canvas is in the window's top left corner, so `box` can be compared with an element's.
pub data Piece { text: Text, type_size: F64, box: BoundingBox }

// What a frame writes, from back to front. The wait may cover several, which all begin alike.
pub fn read_frame(time: Duration) -> List<Piece> {
  from = Lettering.write.calls.size
  wait(time)
  pieces = Lettering.write.calls[from..].map(call => {
    Footprint { x, y, width, size } = call.args.footprint
    box = BoundingBox { x: x - width / 2.0, y: y - size / 2.0, width, height: size }
    Piece { text: call.args.text, type_size: size, box }
  })

  last_start =
    pieces.find_last_where(piece => piece.text == pieces[0].text) else panic("nothing was written")
  pieces[last_start..]
}
