import ./plain_kneading { Dough }

test "a lone mark is told from the page, on either side of a tile's edges" {
  side = 70
  mark = Place { x: each(0, 63, 64, 69), y: each(0, 31, 32, 69) }
  colors = each(1, 300)  // With 300, the picture is three planes.
  pixels = List.filled_by(side * side, at => {
    if at == Int(mark.y) * side + mark.x {
      u32(0x100)
    } else if 40 * side <= at < 40 * side + colors {
      u32(at)
    } else {
      u32(0)
    }
  })

  drawing = Canvas.of(Dough { side, pixels })
  tiled = Tiles.of(drawing)
  for at, pixel in pixels {
    place = Place { x: u16(at % side), y: u16(at / side) }
    expect tiled.have_one_color(place, Place { x: 1, y: 1 }) == (pixel == 0)
    expect tiled.have_one_color(place, mark) == (place == mark)
  }
}
