// Notes which tiles of a drawing are all one color. Reading a large drawing at random misses the
// cache at every pixel. Its tiles do fit there, and on a blank page they answer nearly every read.
import parallel
import ./canvases { Canvas, Plane, band_count, band_height }
import ./tracings { number_in }
import ./walkers { Place }

// A tile is this wide, and as high as a band.
const tile_width = 64

// A pixel has at most three bytes, so this is no pixel's number.
const uneven: u32 = 1 << 24

pub type Tiles {
  pub readonly drawing: read Canvas,
  bands: List<List<u32>>,  // The number that all of a tile's pixels have, or `uneven`.
}
  claim every y in 0..@drawing.side {
    every x in 0..@drawing.side {
      @bands.get(y / band_height) is some(band)
        and band.get(x / tile_width) is some(number)
        and (number == uneven or number == number_in(@drawing.planes, x, y))
    }
  }

pub fn Tiles.of(drawing: Canvas) -> Tiles {
  claim result.drawing == drawing

  bands = parallel.filled_by(band_count(drawing.side), band => tiles_of_band(drawing, band))
  Tiles { drawing, bands }
}

fn tiles_of_band(drawing: Canvas, band: Size) -> List<u32> {
  List.filled_by(drawing.side.ceil_div(tile_width), tile => {
    tile_number(drawing, tile * tile_width, band * band_height)
  })
}

fn tile_number(drawing: Canvas, left: Size, top: Size) -> u32 {
  (right, bottom) = (min(left + tile_width, drawing.side), min(top + band_height, drawing.side))
  for plane in drawing.planes {
    first = plane.row(top)[left]
    for y in top..bottom {
      if not is_all(plane.row(y)[left..right], first) { return uneven }
    }
  }

  canvases.number_at(drawing.planes, left, top)
}

// With no early exit, this is a few vector instructions.
inline fn is_all(bytes: [u8], first: u8) -> Bool {
  claim result == every byte in bytes { byte == first }

  var difference: u8 = 0
  for byte in bytes { difference |= byte ^ first }
  difference == 0
}

pub inline fn Tiles.have_one_color(self, one: Place, other: Place) -> Bool {
  proved require max(one.x, one.y) < @drawing.side, max(other.x, other.y) < @drawing.side
  claim result == (@drawing.color(one.x, one.y) == @drawing.color(other.x, other.y))

  @number_at(one.x, one.y) == @number_at(other.x, other.y)
}

inline fn Tiles.number_at(self, x: Size, y: Size) -> u32 {
  number = @bands[y / band_height][x / tile_width]
  if number == uneven { canvases.number_at(@drawing.planes, x, y) } else { number }
}
