fn as_text(rows: [List<u8>]) -> List<Text> {
  rows.map(row => row.chunks(3).map(pixel => if pixel == ink { "#" } else { "." }).join(""))
}

test "a label is spelled in dots, and the mark follows it only after a skip" {
  strip = Strip { width: 55, longest_label: 6 }
  marked = as_text(strip.draw("home-1", true))
  expect marked[2..9] == [
    ".#...............................#.........##....##....",
    ".#..............................##.........###...###...",
    ".#.##...###..##.#...###..........#.........####..####..",
    ".##..#.#...#.#.#.#.#...#.........#.........#####.#####.",
    ".#...#.#...#.#.#.#.#####..###....#.........####..####..",
    ".#...#.#...#.#.#.#.#.............#.........###...###...",
    ".#...#..###..#.#.#..###.........###........##....##....",
  ]

  expect as_text(strip.draw("home-1", false)) == marked.map(row => row[..37].pad_end(55, '.'))
}

test "no two characters look alike" {
  looks = (digits + letters).char_list().map(letter => {
    Strip { width: 25, longest_label: 1 }.draw("{letter}", false)
  })

  expect Set.of(looks).size == 21
}

test "every label fits whole, in letters as large as the longest allows" {
  (width, label, letter_height) = each(
    (128, "round 999999999999", 7),
    (512, "round 999999999999", 28),
    (516, "round 9240", 42),
    (512, "round 2", 56),
  )

  strip = Strip { width, longest_label: label.size }
  rows = as_text(strip.draw(label, true))
  expect rows.count(row => row.has('#')) == letter_height
  expect rows.all(row => row.size == width and row.starts_with(".") and row.ends_with("."))
  expect rows.size == strip.height() and strip.draw("home", false).size == rows.size

  dots = List.filled_by(cell_height, row => dots_in_row("{label} >>", row)).join("").count("#")
  expect rows.join("").count("#") == dots * (letter_height / cell_height).pow(2)
}
