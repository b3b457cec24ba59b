import random
import ./playback { Frame }

fn encode(frames: [Frame]) -> List<u8> {
  var file = List<u8>()
  (width, height) = (u32(frames[0].rows[0].size / 3), u32(frames[0].rows.size))
  var writer = Writer.start(width, height, frames.size, piece => file.extend(piece))
  for frame in frames {
    writer.add_frame(frame.rows, frame.duration, piece => file.extend(piece))
  }

  writer.finish(piece => file.extend(piece))
  file
}

// About every other row repeats the one above.
fn noise(width: Int, height: Int, edit rng: random.Rng) -> List<List<u8>> {
  var rows = List<List<u8>>()
  for y in 0..height {
    is_repeat = y > 0 and rng.below(2) == 0
    rows.push(
      if is_repeat { rows[y - 1] } else { List.filled_by(3 * width, _ => u8(rng.below(256))) }
    )
  }

  rows
}

test "frames are read back as they were written" {
  // The last is large enough to take several chunks.
  (width, height, count) = each((1, 1, 1), (2, 9, 3), (300, 400, 2))
  var rng = random.new(1)
  frames = List.filled_by(count, frame => {
    Frame { rows: noise(width, height, edit rng), duration: 400ms * (frame + 1) }
  })

  expect playback.frames_of(encode(frames)) == frames
}

test "a file ends with PNG's well-known last chunk" {
  expect encode([Frame { rows: [[1, 2, 3]], duration: 2s }])
    .ends_with([0, 0, 0, 0, 'I', 'E', 'N', 'D', 0xae, 0x42, 0x60, 0x82])
}
