// A copy of a picture that's laid out to be read at random, for a jump.
import masks
import parallel
import cpu/simd512
import ./canvases { Canvas, band_height }

// How many planes a canvas has.
pub type Depth = Int where 1 <= it <= 3

// The pixels that are marked as background together.
pub const strip = 64

// Each pixel's bytes are side by side, so that one read gets them all.
//
// Reading and writing at random is most of a jump's cost. So if a painting has a background, it's
// laid down first, and the strips that have nothing else aren't moved.
pub data Snapshot { depth: Depth, bytes: List<u8>, background: u8?, is_painted: List<Bool> }

// One plane's byte for a pixel, counting them row by row.
pub spec fn Snapshot.byte(self, pixel: Int, channel: Int) -> u8 {
  @bytes.get(@depth * pixel + channel) else 0
}

// A strip that isn't called painted has nothing but background.
pub spec fn Snapshot.hides_nothing(self, pixels: Int) -> Bool {
  if @background is some(number) {
    @depth == 1 and every pixel in 0..pixels {
      @is_painted.get(pixel / strip) != false or @byte(pixel, 0) == number
    }
  }
}

pub fn Snapshot.of(canvas: Canvas) -> Snapshot {
  spec side = canvas.side
  claim result.depth == canvas.planes.size and result.hides_nothing(side * side)
  claim every channel, plane in canvas.planes {
    every y in 0..side {
      every x in 0..side { result.byte(y * side + x, channel) == plane.at(x, y) }
    }
  }

  depth = canvas.planes.size
  size = depth * canvas.side * canvas.side
  var bytes = List.filled(size + 3, u8(0))  // Each read takes four bytes.
  copy_pixels(canvas, edit bytes[..size])

  background = if depth == 1 { common_number(bytes[..size]) } else { none }
  var is_painted = List<Bool>()
  if background is some(number) {
    is_painted.grow_to(size.ceil_div(strip), true)
    mark_all_painted(bytes, number, edit is_painted[..size / strip])
  }

  Snapshot { depth, bytes, background, is_painted }
}

// `bytes` has the rows of the canvas from `top` to `bottom`.
spec fn has_rows(bytes: [u8], canvas: Canvas, top: Int, bottom: Int) -> Bool {
  every y in top..bottom {
    every x in 0..canvas.side {
      pixel = (y - top) * canvas.side + x
      if canvas.planes.size == 1 {
        bytes.get(pixel) == canvas.planes[0].at(x, y)
      } else {
        every channel in 0..3 {
          bytes.get(3 * pixel + channel) == canvas.planes[channel].at(x, y)
        }
      }
    }
  }
}

inline fn copy_pixels(canvas: Canvas, edit bytes: [u8]) {
  proved require bytes.size == canvas.planes.size * canvas.side * canvas.side
  claim has_rows(bytes, canvas, 0, canvas.side)

  band_size = canvas.planes.size * canvas.side * band_height
  parallel.each_index(canvases.band_count(canvas.side), band => {
    invariant has_rows(bytes, canvas, 0, min(band * band_height, canvas.side))

    copy_band(canvas, band, edit bytes.chunk_up_to(band, band_size))
  })
}

inline fn copy_band(canvas: Canvas, band: Size, edit bytes: [u8]) {
  claim bytes.size == canvas.planes.size * canvases.band_size(canvas.side, band)
  claim has_rows(bytes, canvas, band * band_height, min((band + 1) * band_height, canvas.side))

  proof canvases.pixels_are_in_bands(canvas.side)
  if canvas.planes.size == 1 {
    bytes.copy_from(canvas.planes[0].bands[band])
  } else {
    canvas.write_levels(band, edit bytes)
  }
}

// Returns a number that a good part of the pixels have, judging by a scattered sample.
fn common_number(pixels: [u8]) -> u8? {
  var counts = [0; 256]
  for sample in 0..256 { counts[pixels[sample * 2_654_435_761 % pixels.size]] += 1 }
  number = try counts.find_max_by(count => count)
  if counts[number] >= 256 / 4 { u8(number) } else { none }
}

spec fn are_marked(is_painted: [Bool], strips: Int, pixels: [u8], background: u8) -> Bool {
  every pixel in 0..strips * strip {
    is_painted.get(pixel / strip) == true or pixels.get(pixel) == background
  }
}

inline fn mark_all_painted(pixels: [u8], background: u8, edit is_painted: [Bool]) {
  claim are_marked(is_painted, is_painted.size, pixels, background)

  is_painted.parallel_chunks(1 << 12, (first, edit part) => {
    mark_painted(pixels[first * strip..], background, edit part)
  })
}

simd fn mark_painted(pixels: [u8], background: u8, edit is_painted: [Bool]) {
  claim are_marked(is_painted, is_painted.size, pixels, background)

  simd512.enable()
  for number, edit mark in is_painted {
    own = pixels[number * strip..][..strip]
    mark = masks.bitmask_x64(k => own[k] != background) != 0
  }
}
