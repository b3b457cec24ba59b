import sim

type SmallSide = Int where 1 <= it <= 50

fn check_round_trip(dough: Dough) {
  canvas = Canvas.of(dough)
  colors = Set.of(dough.pixels).size
  expect canvas.dough() == dough
  var levels = List.filled(3 * dough.pixels.size, u8(0))
  for band in 0..band_count(dough.side) {
    canvas.write_levels(band, edit levels.chunk_up_to(band, 3 * band_size(dough.side, 0)))
  }

  expect levels.chunks(3).map(pixel => (u32(pixel[0]) << 16) | u32(pixel.load_be16(1)))
    == dough.pixels
  expect canvas.palette?.size == if colors <= 255 { colors } else { none }
}

test "a canvas keeps every pixel, and has a palette if that's possible" (side: SmallSide) {
  // Some of these colors differ in only one of red, green and blue.
  step = sim.one_of([1, 1 << 8, 1 << 15, 12_345])
  colors = sim.one_of([1, 2, 16, 17, 300])
  check_round_trip(Dough {
    side,
    pixels: List.filled_by(side * side, _ => u32(step * Sim.below(colors))),
  })
}

test "bands have palettes of their own, which may be too many together" {
  colors = each(2, 254, 255, 256, 400, 4900)
  check_round_trip(Dough { side: 70, pixels: List.filled_by(4900, at => u32(at * colors / 4900)) })
}

test "a stretch is flat only if red, green and blue all are" {
  odd_color = each(1, 1 << 8, 1 << 16)
  odd_at = each(1, 1025, 2047)
  check_round_trip(Dough {
    side: 64,
    pixels: List.filled_by(4096, at => u32(odd_color * Int(at == odd_at))),
  })
}

test "a flat stretch can end at any pixel" {
  mark_at = each(0, 1023, 1024, 1025, 2047, 2048, 4095)
  check_round_trip(Dough { side: 64, pixels: List.filled_by(4096, at => u32(Int(at == mark_at))) })
}
