// The drawings that the tests of the commands knead.

pub const letters = "abcd\nefgh\nijkl\nmnop\n"
pub const face = ".####.\n#o..o#\n#....#\n#+..+#\n#.++.#\n.####.\n"
pub const smile = "......\n.#..#.\n......\n.o..o.\n.oooo.\n......\n"

// Folding this takes a count of 13 digits to bring it home.
pub const letter_f = "################....\n".repeat(3)
  + "###.................\n".repeat(5)
  + "############........\n".repeat(3)
  + "###.................\n".repeat(9)

// A blank page with a dot in the fourth column of its third row.
pub fn dot_on_page(side: Int) -> Text {
  blank = ".".repeat(side) + "\n"
  blank.repeat(2) + "...#{blank[4..]}" + blank.repeat(side - 3)
}

// A binary PPM whose every level is the byte of this character.
pub fn flat_ppm(side: Int, level: Str) -> Text {
  "P6\n{side} {side}\n255\n" + level.repeat(3 * side * side)
}
