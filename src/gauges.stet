// The measure of mixing, as README.md gives it. None of this is compiled.
//
// A region's surplus is the pixels that it has beyond its fair share of each color. Its unevenness
// is that surplus, as a part of what it would have on average if every region were all one color.
// The mean over the regions is the multigroup dissimilarity index, and evenness is 1 minus that.
part proofs/gauges

import ./boards { Patch }
import ./geometry { Side }
import ./mixing { Measure }
import ./tallies
import ./tracings { Tracing }

// A measure, for a picture that starts with numbers from 0 up to `colors`.
pub spec data Gauge { start: Tracing, side: Side, colors: Int, measure: Measure }

pub spec fn Gauge.size(self) -> Int { @side * @side }

pub spec fn Gauge.region_count(self) -> Int { @measure.grid * @measure.grid }

// The regions are numbered row by row. If the grid doesn't divide the side, they differ by a pixel.
pub spec fn region(number: Int, side: Side, grid: Side) -> Patch {
  opaque

  if not (0 <= number < grid * grid) { return Patch { left: 0, right: 0, top: 0, bottom: 0 } }
  (row, column) = (number / grid, number % grid)
  Patch {
    left: side * column / grid,
    right: side * (column + 1) / grid,
    top: side * row / grid,
    bottom: side * (row + 1) / grid,
  }
}

pub spec fn area_of(patch: Patch) -> Int { (patch.right - patch.left) * (patch.bottom - patch.top) }

// How many pixels of a color the whole picture has.
pub spec fn Gauge.total(self, color: Int) -> Int { @start.in_rows(0, @side, 0, @side, color) }

// A fair share is total * area / size. This is how far a count is above that, times the size.
pub spec fn Gauge.excess(self, count: Int, color: Int, area: Int) -> Int {
  max(count * @size() - @total(color) * area, 0)
}

// A rectangle's surplus in the colors below `colors`, times the picture's size.
pub spec fn Gauge.surplus(self, now: Tracing, patch: Patch, colors: Int) -> Int {
  decreases colors
  claim result >= 0

  if colors <= 0 { return 0 }
  @surplus(now, patch, colors - 1)
    + @excess(now.count(patch, colors - 1), colors - 1, area_of(patch))
}

// The ordered pairs of pixels whose colors differ, where the first's is below `colors`. If every
// region were one color, a region's surplus would be its area times these pairs / size², on
// average.
pub spec fn Gauge.unlike_pairs(self, colors: Int) -> Int {
  decreases colors

  if colors <= 0 { return 0 }
  @unlike_pairs(colors - 1) + @total(colors - 1) * (@size() - @total(colors - 1))
}

// The rectangle's unevenness is at most the tolerance.
pub spec fn Gauge.is_mixed(self, now: Tracing, patch: Patch) -> Bool {
  opaque

  @surplus(now, patch, @colors) * @size() * 100
    <= @unlike_pairs(@colors) * area_of(patch) * @measure.tolerance
}

// The surpluses of the regions before this one.
pub spec fn Gauge.surplus_before(self, now: Tracing, number: Int) -> Int {
  decreases number

  if number <= 0 { return 0 }
  @surplus_before(now, number - 1)
    + @surplus(now, region(number - 1, @side, @measure.grid), @colors)
}

// In percent, rounded down. One color is as even as can be.
pub spec fn Gauge.evenness(self, now: Tracing) -> Int {
  pairs = @unlike_pairs(@colors)
  if pairs == 0 {
    100
  } else {
    (pairs - @surplus_before(now, @region_count())) * 100 / pairs
  }
}

pub spec fn Gauge.gives(self, evenness: Int, is_mixed: [Bool], now: Tracing) -> Bool {
  opaque

  evenness == @evenness(now)
    and is_mixed.size == @region_count()
    and every number, mark in is_mixed {
      mark == @is_mixed(now, region(number, @side, @measure.grid))
    }
}

// Whatever the formula, a region that's all one color has to be called unmixed, unless the drawing
// is too or the tolerance is very loose.
pub proof fn flat_region_is_unmixed(gauge: Gauge, now: Tracing, patch: Patch, color: Int) {
  require gauge.start.is_below(gauge.colors, gauge.side), gauge.measure.tolerance <= 50
  require 0 <= color < gauge.colors, gauge.total(color) < gauge.size()
  require area_of(patch) > 0, now.count(patch, color) == area_of(patch)

  claim not gauge.is_mixed(now, patch)

  tallies.every_pixel_has_a_color(
    gauge.start,
    Patch { left: 0, right: gauge.side, top: 0, bottom: gauge.side },
    gauge.side,
    gauge.colors,
  )
  pairs_are_few(gauge, color, gauge.colors)
  surplus_has_each_excess(gauge, now, patch, color, gauge.colors)
  flat_is_over_half(
    gauge.size(),
    gauge.total(color),
    area_of(patch),
    gauge.surplus(now, patch, gauge.colors),
    gauge.unlike_pairs(gauge.colors),
    gauge.measure.tolerance,
  )
}

// And one that has no more than its fair share of any color has to be called mixed.
pub proof fn fair_region_is_mixed(gauge: Gauge, now: Tracing, patch: Patch) {
  require gauge.start.is_below(gauge.colors, gauge.side), area_of(patch) >= 0
  require every color in 0..gauge.colors {
    now.count(patch, color) * gauge.size() <= gauge.total(color) * area_of(patch)
  }

  claim gauge.is_mixed(now, patch)

  tallies.every_pixel_has_a_color(
    gauge.start,
    Patch { left: 0, right: gauge.side, top: 0, bottom: gauge.side },
    gauge.side,
    gauge.colors,
  )
  pairs_are_not_negative(gauge, gauge.colors)
  prove every colors in 0..=gauge.colors { gauge.surplus(now, patch, colors) == 0 }
}
