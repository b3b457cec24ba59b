// Why the numbered planes stand for the colors, or for the regions.
part of tracers

pub proof fn palette_traces_colors(drawing: Canvas) {
  require drawing.palette is not none

  tracing = of_planes(drawing.planes, drawing.side)
  claim drawing.palette is some(palette) and tracing.is_below(palette.size, drawing.side)
  claim traces_colors(tracing, drawing)
}

proof fn levels_make_the_number(planes: [Plane], x: Int, y: Int, levels: canvases.Rgb) {
  require 1 <= planes.size <= 3, code_of(levels) < 1 << (8 * planes.size)
  require every i, plane in planes { plane.at(x, y) == levels[3 - planes.size + i] }

  claim number_in(planes, x, y) == code_of(levels)
}

proof fn bytes_make_the_number(planes: [Plane], x: Int, y: Int, number: Int) {
  require 1 <= planes.size <= 4, 0 <= number < 1 << (8 * planes.size)
  require every i, plane in planes { plane.at(x, y) == byte_of(number, planes.size - 1 - i) }

  claim number_in(planes, x, y) == number
}

// Which row or column of regions a row or column of pixels is in.
spec fn strip_of(index: Int, side: Side, grid: Side) -> Int { ((index + 1) * grid - 1) / side }

spec fn region_of(x: Int, y: Int, side: Side, grid: Side) -> Int {
  opaque

  claim if 0 <= x < side and 0 <= y < side { 0 <= result < 1 << 30 }

  (strip_of(y, side, grid) * grid + strip_of(x, side, grid)).clamp(0, (1 << 30) - 1)
}

proof fn strip_is_between_edges(side: Side, grid: Side, strip: Int) {
  require 0 <= strip < grid

  claim 0 <= side * strip / grid <= side * (strip + 1) / grid <= side
  claim every index in side * strip / grid..side * (strip + 1) / grid {
    strip_of(index, side, grid) == strip
  }
}

proof fn region_is_on_grid(x: Int, y: Int, side: Side, grid: Side) {
  require 0 <= x < side, 0 <= y < side

  claim region_of(x, y, side, grid) == strip_of(y, side, grid) * grid + strip_of(x, side, grid)
  claim region_of(x, y, side, grid) < grid * grid

  prove 0 <= strip_of(x, side, grid) < grid and 0 <= strip_of(y, side, grid) < grid
}

proof fn regions_are_traced(tracing: Tracing, side: Side, grid: Side) {
  require every y in 0..side {
    every x in 0..side { tracing.at(x, y) == region_of(x, y, side, grid) }
  }

  claim every y in 0..side {
    every x in 0..side { 0 <= tracing.at(x, y) < grid * grid }
  } by {
    region_is_on_grid(x, y, side, grid)
  }

  claim traces_regions(tracing, side, grid)

  prove every number in 0..grid * grid {
    part = region(number, side, grid)
    every y in part.top..part.bottom {
      every x in part.left..part.right { tracing.at(x, y) == number }
    }
  } by {
    strip_is_between_edges(side, grid, number / grid)
    strip_is_between_edges(side, grid, number % grid)
  }
}
