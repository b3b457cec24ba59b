import sim

test "a tally matches a plain count" (extra: u8) {
  side: Int = 64 + extra % 80
  colors = sim.one_of([1, 2, 13, 16, 17, 33, 128, 129, 256])
  plane = Plane {
    side,
    bands: List.filled_by(canvases.band_count(side), band => {
      List.filled_by(
        canvases.band_size(side, band),
        at => u8((at * at / 7 + band + extra) % colors),
      )
    }),
  }

  (left, top) = (Sim.below(side - 62), Sim.below(side - 20))
  patch = Patch { left, right: side - Sim.below(2), top, bottom: top + Sim.below(20) }
  var counts = List.filled(colors, u32(1)), expected = List.filled(colors, u32(1))
  add([plane], patch, edit counts)
  for y in patch.top..patch.bottom {
    for x in patch.left..patch.right { expected[plane.row(y)[x]] += 1 }
  }

  expect counts == expected
}

test "a number can have up to four planes" {
  depth = each(1..=4)
  planes = List.filled_by(depth, byte => Plane { side: 2, bands: [[0, u8(byte + 1), 0, 0]] })
  var numbers = List<u32>()
  each_number(planes, 0, 0, 2, (_, number) => numbers.push(number))
  expect numbers == [0, u32(0x0102_0304 >> (32 - 8 * depth))]
}
