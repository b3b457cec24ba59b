// Reads an animated PNG back for tests, and checks its structure on the way.
import crc
import gzip

pub data Frame { rows: List<List<u8>>, duration: Duration }

fn number_at(bytes: [u8], at: Int) -> Int { Int(bytes.be32(at) else panic("the chunk is short")) }

fn chunks_of(file: [u8]) -> List<(Text, List<u8>)> {
  expect file[..8] == [137, 80, 78, 71, 13, 10, 26, 10]
  var chunks = List<(Text, List<u8>)>(), at = 8
  while at < file.size {
    end = at + 8 + number_at(file, at)
    expect file.be32(end) == crc.crc32(0, file[at + 4..end])
    chunks.push((file[at + 4..at + 8].utf8_lossy(), copy file[at + 8..end]))
    at = end + 4
  }

  chunks
}

fn rows_of(packed: [u8], width: Int) -> List<List<u8>> {
  var rows = List<List<u8>>()
  for line in gzip.decompress(packed, format: :zlib).chunks(1 + 3 * width) {
    if line[0] == 0 {
      rows.push(copy line[1..])
    } else {
      expect line[0] == 2 and line[1..] == List.filled(3 * width, u8(0))
      rows.push(rows[rows.size - 1])
    }
  }

  rows
}

pub fn frames_of(file: [u8]) -> List<Frame> {
  chunks = chunks_of(file)
  (header, animation) = (chunks[0], chunks[1])
  expect (header.0, animation.0, chunks[chunks.size - 1].0) == ("IHDR", "acTL", "IEND")
  expect header.1[8..] == [8, 2, 0, 0, 0] and number_at(animation.1, 4) == 0

  var packed = List<List<u8>>(), durations = List<Duration>(), sequence = 0
  for (kind, body) in chunks[2..chunks.size - 1] {
    if kind != "IDAT" {
      expect number_at(body, 0) == replace(edit sequence, sequence + 1)
    }

    if kind == "fcTL" {
      expect body[4..20] == concat([header.1[..8], [u8(0); 8]]) and body[24..] == [0, 0]
      (part, whole) = (number_at(body, 20) >> 16, number_at(body, 20) & 0xffff)
      durations.push(1s * part / whole)
      packed.push([])
    } else {
      expect kind == if packed.size == 1 { "IDAT" } else { "fdAT" }
      packed[packed.size - 1].extend(body[if kind == "IDAT" { 0 } else { 4 }..])
    }
  }

  expect packed.size == number_at(animation.1, 0)
  List.filled_by(packed.size, frame => {
    rows = rows_of(packed[frame], number_at(header.1, 0))
    expect rows.size == number_at(header.1, 4)
    Frame { rows, duration: durations[frame] }
  })
}
