// Counts the pixels of each color in a rectangle of a board's planes.
part proofs/tallies

import ./bit_tallies { batch, block }
import ./boards { Patch }
import ./canvases { Plane }
import ./geometry { Side }
import ./tracings { Tracing, number_in }

// With more colors than this, it's quicker to count one pixel at a time.
const most_vector_colors = 128

pub spec fn are_square(planes: [Plane], side: Side) -> Bool {
  planes.size > 0 and every plane in planes { plane.side == side }
}

// Adds to `counts`, which has an item for each number that the planes hold.
pub fn add(planes: [Plane], patch: Patch, edit counts: [u32]) {
  proved require planes.size > 0
  spec side = planes[0].side
  spec stored = tracings.of_planes(planes, side)
  proved require are_square(planes, side), patch.is_on(side), stored.is_below(counts.size, side)
  claim every color, count in counts { count == (old counts)[color] + stored.count(patch, color) }

  if planes is [plane]
      and counts.size <= most_vector_colors
      and patch.width() >= block
      and patch.height() > 0 {
    add_by_bits(plane, patch, edit counts)
    return
  }

  for y in patch.top..patch.bottom { add_row(planes, y, patch.left, patch.right, edit counts) }
}

inline fn add_row(planes: [Plane], y: Int, left: Int, right: Int, edit counts: [u32]) {
  proved require planes.size > 0
  spec side = planes[0].side
  spec stored = tracings.of_planes(planes, side)
  proved require 0 <= y < side, 0 <= left <= right <= side
  claim every color, count in counts {
    count == (old counts)[color] + stored.in_row(y, left, right, color)
  }

  spec start = counts
  each_number(planes, y, left, right, (x, number) => {
    invariant every color, count in counts {
      count == start[color] + stored.in_row(y, left, x, color)
    }

    prove number == number_in(planes, x, y)
    counts[number] += 1
  })
}

// Calls `visit` with the column and the number of each pixel in a part of a row.
pub inline fn each_number(planes: [Plane], y: Int, left: Int, right: Int, visit: fn(Int, u32)) {
  match planes {
    [plane] => {
      bytes = plane.row(y)[..right]
      for x in left..right { visit(x, bytes[x]) }
    }
    [high, low] => {
      (highs, lows) = (high.row(y), low.row(y))
      for x in left..right { visit(x, u32(highs[x]) * 256 + u32(lows[x])) }
    }
    [high, middle, low] => {
      (highs, middles, lows) = (high.row(y), middle.row(y), low.row(y))
      for x in left..right {
        visit(x, (u32(highs[x]) * 256 + u32(middles[x])) * 256 + u32(lows[x]))
      }
    }
    else => for x in left..right { visit(x, canvases.number_at(planes, x, y)) }
  }
}

fn add_by_bits(plane: Plane, patch: Patch, edit counts: [u32]) {
  spec stored = tracings.of_planes([plane], plane.side)
  proved require patch.is_on(plane.side),
    patch.height() > 0,
    stored.is_below(counts.size, plane.side)
  proved require counts.size <= most_vector_colors
  claim every color, count in counts { count == (old counts)[color] + stored.count(patch, color) }

  spec start = counts
  var unaccounted = patch.width() * patch.height()
  for number in 0..counts.size.ceil_div(batch) {
    invariant every color, count in counts {
      count
        == start[color] + if 0 < color < number * batch { stored.count(patch, color) } else { 0 }
    }

    invariant unaccounted
      == patch.width() * patch.height() - in_colors(stored, patch, min(number * batch, counts.size))

    first = number * batch
    found = if counts.size <= batch {
      bit_tallies.count_only_batch(plane, patch)
    } else {
      bit_tallies.count_one_batch(plane, patch, first)
    }

    // A block is padded with zeros, so that color is counted as what's left.
    for color in max(first, 1)..min(first + batch, counts.size) {
      invariant unaccounted == patch.width() * patch.height() - in_colors(stored, patch, color)

      counts[color] += u32(found[color - first])
      unaccounted -= found[color - first]
    }
  }

  proof every_pixel_has_a_color(stored, patch, plane.side, counts.size)
  counts[0] += u32(unaccounted)
}
