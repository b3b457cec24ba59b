// Why clearing each color's count once adds up a region's surplus.
part of meters

// How many pixels of a color are in the first few of a part's patches.
spec fn in_patches(stored: Tracing, patches: [Patch; 4], done: Int, color: Int) -> Int {
  (if done > 0 { stored.count(patches[0], color) } else { 0 })
    + (if done > 1 { stored.count(patches[1], color) } else { 0 })
    + (if done > 2 { stored.count(patches[2], color) } else { 0 })
    + (if done > 3 { stored.count(patches[3], color) } else { 0 })
}

proof fn empty_patch_has_nothing(stored: Tracing, patch: Patch) {
  claim every color: Int {
    if patch.is_empty() { stored.count(patch, color) == 0 }
  }
}

// The excess of these counts, for the colors below `colors`.
spec fn excess_in(gauge: Gauge, counts: [u32], area: Int, colors: Int) -> Int {
  decreases colors

  if colors <= 0 { return 0 }
  excess_in(gauge, counts, area, colors - 1)
    + gauge.excess(counts.get(colors - 1) else 0, colors - 1, area)
}

proof fn excess_is_surplus(gauge: Gauge, counts: [u32], now: Tracing, patch: Patch, colors: Int) {
  require colors <= counts.size, every color, count in counts { count == now.count(patch, color) }
  decreases colors

  claim excess_in(gauge, counts, area_of(patch), colors) == gauge.surplus(now, patch, colors)

  if colors > 0 { excess_is_surplus(gauge, counts, now, patch, colors - 1) }
}

proof fn blank_has_no_excess(gauge: Gauge, counts: [u32], area: Int, colors: Int) {
  require area >= 0, every count in counts { count == 0 }
  decreases colors

  claim excess_in(gauge, counts, area, colors) == 0

  if colors > 0 { blank_has_no_excess(gauge, counts, area, colors - 1) }
}

proof fn one_count_is_cleared(
  gauge: Gauge,
  before: [u32],
  now: [u32],
  color: Int,
  area: Int,
  colors: Int,
) {
  require area >= 0, 0 <= color < before.size, now == before.with_item_at(color, 0)
  decreases colors

  claim excess_in(gauge, before, area, colors)
    == excess_in(gauge, now, area, colors)
      + if color < colors { gauge.excess(before[color], color, area) } else { 0 }

  if colors > 0 {
    one_count_is_cleared(gauge, before, now, color, area, colors - 1)
  }
}
