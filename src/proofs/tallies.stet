// Why the pixels that have no other color have color 0.
part of tallies

// How many pixels of a rectangle have the colors from 1 up to `colors`.
pub spec fn in_colors(tracing: Tracing, patch: Patch, colors: Int) -> Int {
  decreases colors

  if colors <= 1 {
    0
  } else {
    in_colors(tracing, patch, colors - 1) + tracing.count(patch, colors - 1)
  }
}

spec fn row_in_colors(tracing: Tracing, y: Int, left: Int, right: Int, colors: Int) -> Int {
  decreases colors

  if colors <= 1 {
    0
  } else {
    row_in_colors(tracing, y, left, right, colors - 1) + tracing.in_row(y, left, right, colors - 1)
  }
}

proof fn one_more_pixel(tracing: Tracing, y: Int, left: Int, right: Int, colors: Int) {
  decreases colors

  claim row_in_colors(tracing, y, left, right, colors)
    == if right <= left {
      0
    } else {
      row_in_colors(tracing, y, left, right - 1, colors)
        + Int(1 <= tracing.at(right - 1, y) < colors)
    }

  if colors > 1 { one_more_pixel(tracing, y, left, right, colors - 1) }
}

proof fn row_is_full(tracing: Tracing, y: Int, left: Int, right: Int, colors: Int) {
  require left <= right, every x in left..right { 0 <= tracing.at(x, y) < colors }
  decreases right - left

  claim tracing.in_row(y, left, right, 0) + row_in_colors(tracing, y, left, right, colors)
    == right - left

  one_more_pixel(tracing, y, left, right, colors)
  if left < right { row_is_full(tracing, y, left, right - 1, colors) }
}

proof fn one_more_row(tracing: Tracing, patch: Patch, colors: Int) {
  require patch.top >= 0
  decreases colors

  claim in_colors(tracing, patch, colors)
    == if patch.bottom <= patch.top {
      0
    } else {
      in_colors(tracing, Patch { ..patch, bottom: patch.bottom - 1 }, colors)
        + row_in_colors(tracing, patch.bottom - 1, patch.left, patch.right, colors)
    }

  if colors > 1 { one_more_row(tracing, patch, colors - 1) }
}

pub proof fn every_pixel_has_a_color(tracing: Tracing, patch: Patch, side: Int, colors: Int) {
  require patch.is_on(side), tracing.is_below(colors, side)
  decreases patch.bottom - patch.top

  claim tracing.count(patch, 0) + in_colors(tracing, patch, colors)
    == (patch.right - patch.left) * (patch.bottom - patch.top)

  one_more_row(tracing, patch, colors)
  if patch.top < patch.bottom {
    every_pixel_has_a_color(tracing, Patch { ..patch, bottom: patch.bottom - 1 }, side, colors)
    row_is_full(tracing, patch.bottom - 1, patch.left, patch.right, colors)
  }
}
