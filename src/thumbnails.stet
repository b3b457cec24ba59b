// Shrinks a picture by averaging, so that fine layers blend as they would from across a room.
import cpu/simd512
import ./boards { Board }
import ./canvases { Rgb, pixels_per_part, small_table }
import ./pictures { Level }

// Returns `width` rows of `width` colors, scaled so that `brightest` becomes 255.
pub fn shrink(board: Board, palette: List<Rgb>?, width: Size, brightest: Level) -> List<List<Rgb>> {
  require 1 <= width <= board.side

  side = board.side
  edges = List.filled_by(width + 1, cell => cell * side / width)
  tables = palette.map(colors => List.filled_by(3, channel => canvases.channel_of(colors, channel)))
  var lines = List.filled(width, List.filled(width, [u8(0); 3]))
  lines.parallel_chunks(max(width * pixels_per_part / (side * side), 1), (first, edit part) => {
    for index, edit line in part {
      (from, to) = (edges[first + index], edges[first + index + 1])
      for cell, sums in sum_cells(board, tables, from, to, edges) {
        count = (to - from) * (edges[cell + 1] - edges[cell])
        for channel, sum in sums { line[cell][channel] = u8(sum * 255 / (count * brightest)) }
      }
    }
  })

  if not board.layout.is_transposed { return lines }
  List.filled_by(width, y => lines.map(column => column[y]))
}

// This many levels add up to no more than a u16 holds.
const rows_per_sum = 256

// Adds up the levels of the picture's lines `from..to`, between each pair of edges. `tables` has
// each channel of the palette, if there is one.
fn sum_cells(
  board: Board,
  tables: List<List<u8>>?,
  from: Int,
  to: Int,
  edges: [Int],
) -> List<[Int; 3]> {
  side = board.side
  var cells = List.filled(edges.size - 1, [0; 3])
  var columns = List.filled(side, u16(0))
  for first in from..to by rows_per_sum {
    for channel in 0..3 {
      plane = board.planes[if tables is none { channel } else { 0 }]
      rows = List.filled_by(min(rows_per_sum, to - first), line => {
        plane.row(board.layout.across().position(first + line, side))
      })

      if tables is some(table) {
        sum_entries(rows, table[channel], edit columns)
      } else {
        sum_levels(rows, edit columns)
      }

      for cell, edit sums in cells {
        for (start, end) in board.layout.along().spans(edges[cell], edges[cell + 1], side) {
          sums[channel] += columns[start..end].sum(sum => Int(sum))
        }
      }
    }
  }

  cells
}

simd fn sum_levels(rows: [[u8]], edit sums: [u16]) {
  simd512.enable()
  sum_columns(rows, edit sums, level => level)
}

simd fn sum_entries(rows: [[u8]], table: [u8], edit sums: [u16]) {
  simd512.enable()
  if table.size > small_table { return sum_columns(rows, edit sums, number => table[number]) }
  small = canvases.as_small_table(table)
  sum_columns(rows, edit sums, number => small[number % small_table])
}

inline fn sum_columns(rows: [[u8]], edit sums: [u16], level_of: fn(u8) -> u8) {
  require rows.size <= rows_per_sum

  sums.fill(0)
  for whole in rows {
    row = whole[..sums.size]
    for x in 0..sums.size { sums[x] += level_of(row[x]) }
  }
}
