// Why a region of one color is more than half uneven.
part of gauges

// How many pixels have the colors below `colors`.
spec fn Gauge.in_colors(self, colors: Int) -> Int {
  if colors <= 0 { return 0 }
  @total(0)
    + tallies.in_colors(@start, Patch { left: 0, right: @side, top: 0, bottom: @side }, colors)
}

proof fn pairs_are_few(gauge: Gauge, color: Int, colors: Int) {
  require color >= 0
  decreases colors

  claim gauge.unlike_pairs(colors)
    <= gauge.size() * gauge.in_colors(colors)
      - if color < colors { gauge.total(color) * gauge.total(color) } else { 0 }

  if colors > 0 { pairs_are_few(gauge, color, colors - 1) }
}

proof fn pairs_are_not_negative(gauge: Gauge, colors: Int) {
  require gauge.in_colors(colors) <= gauge.size()
  decreases colors

  claim gauge.unlike_pairs(colors) >= 0 and gauge.in_colors(colors) >= 0

  if colors > 0 { pairs_are_not_negative(gauge, colors - 1) }
}

proof fn surplus_has_each_excess(
  gauge: Gauge,
  now: Tracing,
  patch: Patch,
  color: Int,
  colors: Int,
) {
  require 0 <= color < colors
  decreases colors

  claim gauge.surplus(now, patch, colors)
    >= gauge.excess(now.count(patch, color), color, area_of(patch))

  if color < colors - 1 {
    surplus_has_each_excess(gauge, now, patch, color, colors - 1)
  }
}

proof fn flat_is_over_half(
  size: Int,
  total: Int,
  area: Int,
  surplus: Int,
  pairs: Int,
  tolerance: Int,
) {
  require 0 <= total < size, area > 0, 0 <= tolerance <= 50
  require surplus >= area * size - total * area, pairs <= size * size - total * total

  claim surplus * size * 100 > pairs * area * tolerance

  least = area * (size - total)
  prove least > 0 and pairs * area <= least * (size + total)
}
