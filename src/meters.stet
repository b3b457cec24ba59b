// Takes one reading of how evenly a board's colors are spread over a grid of regions.
part proofs/meters

import parallel
import ./boards { Board, Patch }
import ./canvases { Plane, pixels_per_part }
import ./gauges { Gauge, area_of, region }
import ./geometry { Side }
import ./mixing { Measure, Reading }
import ./tallies
import ./tracings { Tracing }

fn region_at(number: Int, side: Side, grid: Side) -> Patch {
  proved require 0 <= number < grid * grid, grid <= side
  claim result == region(number, side, grid) and result.is_on(side) and not result.is_empty()

  (row, column) = (number / grid, number % grid)
  Patch {
    left: side * column / grid,
    right: side * (column + 1) / grid,
    top: side * row / grid,
    bottom: side * (row + 1) / grid,
  }
}

// The regions are shared out in at most this many parts. Each needs a count for every color, and
// has to be worth handing to a core.
const most_parts = 16
const most_counts = 1 << 22

spec fn are_totals(totals: [u32], gauge: Gauge) -> Bool {
  totals.size == gauge.colors and every color, total in totals { total == gauge.total(color) }
}

spec fn is_blank(counts: [u32], colors: Int) -> Bool {
  counts.size == colors and every count in counts { count == 0 }
}

// What a reading is compared with.
type Scale {
  gauge: ProofOnly<Gauge>,
  measure: Measure,
  totals: List<u32>,  // The pixels of each color in the whole picture.
  unlike_pairs: Int,  // The ordered pairs of pixels whose colors differ.
}
  claim @gauge.measure == @measure and @measure.grid <= @gauge.side and are_totals(@totals, @gauge)
  claim @unlike_pairs == @gauge.unlike_pairs(@gauge.colors)

pub type Meter {
  scale: Scale,
  counts: List<List<u32>>,  // For each part. They're all zero between regions.
}
  claim 0 < @counts.size <= most_parts
    and every own in @counts { is_blank(own, @scale.gauge.colors) }

pub spec fn Meter.gauge(self) -> Gauge { @scale.gauge }

// `start` holds numbers from 0 up to `colors`.
pub fn Meter.new(start: [Plane], colors: Size, measure: Measure) -> Meter {
  proved require start.size > 0
  spec tracing = tracings.of_planes(start, start[0].side)
  proved require tallies.are_square(start, start[0].side),
    measure.grid <= start[0].side,
    tracing.is_below(colors, start[0].side)
  claim result.gauge() == Gauge { start: tracing, side: start[0].side, colors, measure }

  side = start[0].side
  spec gauge = Gauge { start: tracing, side, colors, measure }
  parts = min(side * side / pixels_per_part, max(most_counts / colors, 4)).clamp(1, most_parts)
  counts = parallel.filled_by(
    parts,
    part => count_rows(start, colors, cut_at(side, part, parts), cut_at(side, part + 1, parts)),
  )
  var totals = List.filled(colors, u32(0)), blanks = counts
  for part, edit own in blanks {
    invariant every color, total in totals {
      total == tracing.in_rows(0, cut_at(side, part, parts), 0, side, color)
    }

    move_counts(edit own, edit totals)
    prove every color, total in totals {
      total == tracing.in_rows(0, cut_at(side, part + 1, parts), 0, side, color)
    } by {
      tracings.rows_split(
        tracing,
        0,
        cut_at(side, part, parts),
        cut_at(side, part + 1, parts),
        0,
        side,
        color,
      )
    }
  }

  var unlike_pairs = 0
  for color, total in totals {
    invariant unlike_pairs == gauge.unlike_pairs(color)

    unlike_pairs += Int(total) * (side * side - total)
  }

  Meter { scale: Scale { gauge: proof_only(gauge), measure, totals, unlike_pairs }, counts: blanks }
}

// Returns where a part begins, when `count` things are shared out.
inline fn cut_at(count: Int, part: Int, parts: Int) -> Int {
  require 0 <= count <= 1 << 30, 0 <= part <= parts <= most_parts, parts > 0

  claim 0 <= result <= count and (part > 0 or result == 0) and (part < parts or result == count)

  count * part / parts
}

fn count_rows(planes: [Plane], colors: Size, top: Int, bottom: Int) -> List<u32> {
  proved require planes.size > 0
  spec tracing = tracings.of_planes(planes, planes[0].side)
  proved require tallies.are_square(planes, planes[0].side),
    0 <= top <= bottom <= planes[0].side,
    tracing.is_below(colors, planes[0].side)
  claim result.size == colors and every color, count in result {
    count == tracing.in_rows(top, bottom, 0, planes[0].side, color)
  }

  var counts = List.filled(colors, u32(0))
  tallies.add(planes, Patch { left: 0, right: planes[0].side, top, bottom }, edit counts)
  counts
}

fn move_counts(edit counts: [u32], edit totals: [u32]) {
  require counts.size == totals.size

  claim every color, total in totals {
    total == (old totals)[color] + (old counts)[color] and counts[color] == 0
  }

  for color in 0..totals.size { totals[color] += replace(edit counts[color], 0) }
}

spec fn Scale.can_read(self, board: Board) -> Bool {
  board.side == @gauge.side
    and tracings.of_planes(board.planes, board.side).is_below(@gauge.colors, board.side)
}

// Some regions in a row: whether each is mixed, and the sum of their scaled surpluses.
type Findings { is_mixed: List<Bool> = [], surplus: Int = 0 }

spec fn Findings.are_of(self, gauge: Gauge, now: Tracing, first: Int, end: Int) -> Bool {
  @is_mixed.size == end - first
    and @surplus == gauge.surplus_before(now, end) - gauge.surplus_before(now, first)
    and every i, mark in @is_mixed {
      mark == gauge.is_mixed(now, region(first + i, gauge.side, gauge.measure.grid))
    }
}

// Returns a reading whose `repeats_start` is false, and the sum of the scaled surpluses. The
// arithmetic is exact, so a region that's right at the tolerance is mixed on every machine.
pub fn Meter.read(edit self, board: Board) -> (Reading, Int) {
  proved require board.side == @gauge().side,
    tracings.of_board(board).is_below(@gauge().colors, board.side)
  claim @gauge() == (old self).gauge() and not result.0.repeats_start
  claim @gauge().gives(result.0.evenness, result.0.is_mixed, tracings.of_board(board))

  spec (gauge, now) = (@gauge(), tracings.of_board(board))
  proof tracings.planes_have_its_colors(board, gauge.colors)
  regions = @scale.measure.grid * @scale.measure.grid
  found = @scale.read_parts(board, edit @counts)
  var all = Findings {}
  for part, own in found {
    invariant all.are_of(gauge, now, 0, cut_at(regions, part, found.size))

    all.is_mixed.extend(own.is_mixed)
    all.surplus += own.surplus
  }

  Findings { is_mixed, surplus } = take all
  pairs = @scale.unlike_pairs
  evenness = if pairs == 0 { 100 } else { Int(i128(pairs - surplus) * 100 / pairs) }
  (Reading { evenness, is_mixed, repeats_start: false }, surplus)
}

fn Scale.read_parts(self, board: Board, edit counts: [List<u32>]) -> List<Findings> {
  require 0 < counts.size <= most_parts

  spec now = tracings.of_board(board)
  proved require @can_read(board), every own in counts { is_blank(own, @gauge.colors) }
  claim result.size == counts.size and every own in counts { is_blank(own, @gauge.colors) }
  claim every part, own in result {
    own.are_of(
      @gauge,
      now,
      cut_at(@gauge.region_count(), part, counts.size),
      cut_at(@gauge.region_count(), part + 1, counts.size),
    )
  }

  (regions, parts) = (@measure.grid * @measure.grid, counts.size)
  var found = List.filled(parts, Findings {})
  parallel.each_index(parts, part => {
    invariant every done in 0..part {
      found[done].are_of(
        @gauge,
        now,
        cut_at(regions, done, parts),
        cut_at(regions, done + 1, parts),
      )
    }

    found[part] = @read_regions(
      board,
      cut_at(regions, part, parts),
      cut_at(regions, part + 1, parts),
      edit counts[part],
    )
  })

  found
}

fn Scale.read_regions(self, board: Board, first: Int, end: Int, edit counts: [u32]) -> Findings {
  proved require @can_read(board),
    is_blank(counts, @gauge.colors),
    0 <= first <= end <= @gauge.region_count()
  claim is_blank(counts, @gauge.colors)
    and result.are_of(@gauge, tracings.of_board(board), first, end)

  side = board.side
  var found = Findings {}
  for number in first..end {
    invariant is_blank(counts, @gauge.colors)
      and found.are_of(@gauge, tracings.of_board(board), first, number)

    patch = region_at(number, side, @measure.grid)
    surplus = @scaled_surplus(board, patch, edit counts)
    allowed = i128(@unlike_pairs) * (patch.width() * patch.height()) * @measure.tolerance
    found.is_mixed.push(i128(surplus) * (side * side) * 100 <= allowed)
    found.surplus += surplus
  }

  found
}

// Returns a region's surplus times the picture's size, which makes it a whole number.
fn Scale.scaled_surplus(self, board: Board, part: Patch, edit counts: [u32]) -> Int {
  proved require @can_read(board),
    is_blank(counts, @gauge.colors),
    part.is_on(board.side),
    not part.is_empty()
  claim is_blank(counts, @gauge.colors)
    and result == @gauge.surplus(tracings.of_board(board), part, @gauge.colors)

  spec stored = tracings.of_planes(board.planes, board.side)
  patches = board.patches(part)
  for done, patch in patches {
    invariant every color, count in counts { count == in_patches(stored, patches, done, color) }

    proof empty_patch_has_nothing(stored, patch)
    if not patch.is_empty() { tallies.add(board.planes, patch, edit counts) }
  }

  (size, area) = (board.side * board.side, part.width() * part.height())
  spec counted = counts
  spec whole = excess_in(@gauge, counts, area, counts.size)
  proof excess_is_surplus(@gauge, counts, tracings.of_board(board), part, counts.size)

  // Visit the colors or the region's pixels, whichever are fewer.
  var surplus = 0
  if counts.size <= area {
    for color in 0..counts.size {
      invariant surplus + excess_in(@gauge, counts, area, counts.size) == whole
      invariant every done in 0..color { counts[done] == 0 }

      surplus += @take_excess(edit counts, color, size, area)
    }
  } else {
    for done, patch in patches {
      invariant surplus + excess_in(@gauge, counts, area, counts.size) == whole
      invariant every color, count in counts {
        count == 0 or (count == counted[color] and in_patches(stored, patches, done, color) == 0)
      }

      surplus += @take_patch(board.planes, patch, edit counts, size, area)
    }
  }

  proof blank_has_no_excess(@gauge, counts, area, counts.size)
  surplus
}

// Takes the excess of each color that's in a patch.
inline fn Scale.take_patch(
  self,
  planes: [Plane],
  patch: Patch,
  edit counts: [u32],
  size: Int,
  area: Int,
) -> Int {
  spec stored = tracings.of_planes(planes, @gauge.side)
  proved require size == @gauge.size(), area >= 0, patch.is_on(@gauge.side)
  claim result + excess_in(@gauge, counts, area, counts.size)
    == excess_in(@gauge, old counts, area, counts.size)
  claim every color, count in counts {
    count == 0 or (count == (old counts)[color] and stored.count(patch, color) == 0)
  }

  proof empty_patch_has_nothing(stored, patch)
  if patch.is_empty() { return 0 }
  spec start = counts
  var surplus = 0
  for y in patch.top..patch.bottom {
    invariant every color, count in counts {
      count == 0
        or (count == start[color]
          and stored.in_rows(patch.top, y, patch.left, patch.right, color) == 0)
    }

    spec before = counts
    tallies.each_number(planes, y, patch.left, patch.right, (x, number) => {
      invariant every color, count in counts {
        count == 0 or (count == before[color] and stored.in_row(y, patch.left, x, color) == 0)
      }

      prove number == tracings.number_in(planes, x, y)
      surplus += @take_excess(edit counts, number, size, area)
    })
  }

  surplus
}

// Clears a color's count, so a second call for it returns 0.
inline fn Scale.take_excess(self, edit counts: [u32], color: Int, size: Int, area: Int) -> Int {
  proved require size == @gauge.size(), area >= 0
  claim 0 <= color < counts.size and counts == (old counts).with_item_at(color, 0)
  claim result + excess_in(@gauge, counts, area, counts.size)
    == excess_in(@gauge, old counts, area, counts.size)

  spec before = counts
  count = replace(edit counts[color], 0)
  proof one_count_is_cleared(@gauge, before, counts, color, area, counts.size)
  max(Int(count) * size - Int(@totals[color]) * area, 0)
}
