import sim

// Some lines are long enough for several vectors.
type LineSize = Int where 1 <= it <= 300

fn any_axis(size: Int) -> Axis {
  Axis { start: Sim.below(size), is_reversed: Sim.below(2) == 0 }
}

fn plain_pixels(strand: Strand) -> List<u8> {
  step = if strand.axis.is_reversed { -1 } else { 1 }
  size = strand.line.size
  List.filled_by(size, i => strand.line[(strand.axis.start + step * i).floor_mod(size)])
}

test "strands are read from any point, in either direction" (size: LineSize) {
  lines = List.filled_by(2, _ => List.filled_by(size, _ => u8(Sim.below(256))))
  (one, other) = (
    Strand { line: lines[0], axis: any_axis(size) },
    Strand { line: lines[1], axis: any_axis(size) },
  )

  (ones, others) = (plain_pixels(one), plain_pixels(other))
  count = 1 + Sim.below(size)
  var written = List.filled(count, u8(0))
  one.reversing(count).copy_to(edit written)
  expect written == ones[..count].reversed()

  interleave(one, other, edit written)
  expect written == List.filled_by(count, i => if i % 2 == 0 { ones[i / 2] } else { others[i / 2] })

  written.truncate(count.ceil_div(2))
  one.copy_alternate_to(edit written)
  expect written == List.filled_by(written.size, i => ones[2 * i])
}
