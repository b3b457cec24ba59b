// Writes an animated PNG that loops forever, a frame at a time. A frame is a list of rows, each
// with the red, green and blue of its pixels.
import crc
import gzip

pub type Writer {
  width: u32,
  height: u32,
  pub readonly frames_left: Size,
  sequence: u32 = 0,  // The next number, for the chunks that have one.
}

const signature: [u8; 8] = [0x89, 'P', 'N', 'G', '\r', '\n', 0x1a, '\n']

// 8 bits a channel, RGB, the only compression and filters that PNG has, and no interlacing.
const pixel_format: [u8; 5] = [8, 2, 0, 0, 0]

const plays_forever: u32 = 0

pub fn Writer.start<E>(width: u32, height: u32, frames: Size, add: fn([u8]) fails E) -> Writer {
  add(signature)
  add_chunk("IHDR", concat([width.be_bytes(), height.be_bytes(), pixel_format]), add)
  add_chunk("acTL", concat([u32(frames).be_bytes(), plays_forever.be_bytes()]), add)
  Writer { width, height, frames_left: frames }
}

pub fn Writer.add_frame<E: Copy>(
  edit self,
  rows: [List<u8>],
  duration: Duration,
  add: fn([u8]) fails E,
) {
  require @frames_left > 0
  require rows.size == @height, every row in rows { row.size == 3 * @width }

  // The first frame is also the picture that a viewer with no animation shows.
  is_first = @sequence == 0
  add_chunk("fcTL", concat([@next_number(), @frame_control(duration)]), add)
  gzip.Compressor.new(:zlib).compress_to(
    piece => if is_first {
      add_chunk("IDAT", piece, add)
    } else {
      add_chunk("fdAT", concat([@next_number(), piece]), add)
    },
    pack => add_scanlines(rows, pack),
  )

  @frames_left -= 1
}

pub fn Writer.finish<E>(self, add: fn([u8]) fails E) {
  require @frames_left == 0

  add_chunk("IEND", [], add)
}

fn Writer.next_number(edit self) -> [u8; 4] { replace(edit @sequence, @sequence + 1).be_bytes() }

// Every frame covers the whole picture, and replaces the one before.
fn Writer.frame_control(self, duration: Duration) -> List<u8> {
  var control = List<u8>()
  for size_or_offset in [@width, @height, 0, 0] { control.put_be32(size_or_offset) }
  control.put_be16(u16(duration.ms()))
  control.put_be16(1000)
  control.extend([0, 0])  // No disposal, and no blending.
  control
}

const unfiltered: u8 = 0
const less_row_above: u8 = 2

// Most rows of an enlarged picture repeat the one above, and as zeros they take almost no room.
fn add_scanlines<E>(rows: [List<u8>], add: fn([u8]) fails E) {
  for y, row in rows {
    if y > 0 and row == rows[y - 1] {
      add([less_row_above])
      add(List.filled(row.size, u8(0)))
    } else {
      add([unfiltered])
      add(row)
    }
  }
}

fn add_chunk<E>(kind: Str, body: [u8], add: fn([u8]) fails E) {
  add(u32(body.size).be_bytes())
  add(kind)
  add(body)
  add(crc.crc32(crc.crc32(0, kind), body).be_bytes())
}
