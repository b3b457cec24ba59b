// A copy of a picture that's laid out to be read at random, for a jump.
import masks
import cpu/simd512
import ./canvases { Canvas, band_height }

// How many planes a canvas has.
pub type Depth = Int where 1 <= it <= 3

// The pixels that are marked as background together.
pub const strip = 64

// Each pixel's bytes are side by side, so that one read gets them all.
//
// Reading and writing at random is most of a jump's cost. So if a painting has a background, it's
// laid down first, and the strips that have nothing else aren't moved.
pub data Snapshot { depth: Depth, bytes: List<u8>, background: u8?, is_painted: List<Bool> }

pub fn Snapshot.of(canvas: Canvas) -> Snapshot {
  depth = canvas.planes.size
  size = depth * canvas.side * canvas.side
  band_size = depth * canvas.side * band_height
  var bytes = List.filled(size + 3, u8(0))  // Each read takes four bytes.
  bytes[..size].parallel_chunks(band_size, (start, edit own) => {
    if depth == 1 {
      own.copy_from(canvas.planes[0].bands[start / band_size])
    } else {
      canvas.write_levels(start / band_size, edit own)
    }
  })

  background = if depth == 1 { common_number(bytes[..size]) } else { none }
  var is_painted = List<Bool>()
  if background is some(number) {
    is_painted.grow_to(size.ceil_div(strip), true)
    is_painted[..size / strip].parallel_chunks(
      1 << 12,
      (first, edit part) => mark_painted(bytes[first * strip..], number, edit part),
    )
  }

  Snapshot { depth, bytes, background, is_painted }
}

// Returns a number that a good part of the pixels have, judging by a scattered sample.
fn common_number(pixels: [u8]) -> u8? {
  var counts = [0; 256]
  for sample in 0..256 { counts[pixels[sample * 2_654_435_761 % pixels.size]] += 1 }
  number = try counts.find_max_by(count => count)
  if counts[number] >= 256 / 4 { u8(number) } else { none }
}

simd fn mark_painted(pixels: [u8], background: u8, edit is_painted: [Bool]) {
  simd512.enable()
  for number, edit mark in is_painted {
    own = pixels[number * strip..][..strip]
    mark = masks.bitmask_x64(k => own[k] != background) != 0
  }
}
