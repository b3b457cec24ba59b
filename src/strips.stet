// Draws the strip below a film's picture, which has the frame's label in large square dots.
import ./canvases { Rgb }

// Each character's cell starts with a blank column.
const cell_width = 6
const cell_height = 7

const digits = "0123456789"

const digit_cells: [Str; cell_height] = [
  "  ###    #    ###   ###     #  #####   ##  #####  ###   ### ",
  " #   #  ##   #   # #   #   ##  #      #        # #   # #   #",
  " #   #   #       #     #  # #  ####  #        #  #   # #   #",
  " #   #   #      #    ##  #  #      # ####    #    ###   ####",
  " #   #   #     #       # #####     # #   #  #    #   #     #",
  " #   #   #    #    #   #    #  #   # #   #  #    #   #    # ",
  "  ###   ###  #####  ###     #   ###   ###   #     ###   ##  ",
]

// The rest of what labels are made of, and half of the fast-forward mark.
const letters = "roundhme- >"

const letter_cells: [Str; cell_height] = [
  "                             # #                             ##   ",
  "                             # #                             ###  ",
  " # ##   ###  #   # # ##   ## # # ##  ## #   ###              #### ",
  " ##  # #   # #   # ##  # #  ## ##  # # # # #   #             #####",
  " #     #   # #   # #   # #   # #   # # # # #####  ###        #### ",
  " #     #   # #  ## #   # #   # #   # # # # #                 ###  ",
  " #      ###   ## # #   #  #### #   # # # #  ###              ##   ",
]

const fast_forward = " >>"

const paper: Rgb = [24, 28, 56]
const ink: Rgb = [255, 255, 255]

// The rows of dots above the letters, and below them.
const margin = 2

// One strip serves a whole film, so that its height and its letters' size never change.
pub data Strip { width: Size, longest_label: Size }

// The dots that it takes to write the longest label and the mark, with a blank one at each end.
fn Strip.columns(self) -> Int { (@longest_label + fast_forward.size) * cell_width + 1 }

fn Strip.dot_size(self) -> Int { @width / @columns() }

pub fn Strip.height(self) -> Size { (cell_height + 2 * margin) * @dot_size() }

// Returns rows of red, green and blue.
pub fn Strip.draw(self, label: Str, follows_skip: Bool) -> List<List<u8>> {
  require label.size <= @longest_label, @columns() <= @width

  caption = label.pad_end(@longest_label) + if follows_skip { fast_forward } else { "" }
  dot = @dot_size()
  left = (@width - dot * @columns()) / 2
  List.filled_by(@height(), y => {
    dots = dots_in_row(caption, y / dot - margin)
    var row = List<u8>()
    for x in 0..@width {
      row.extend(if x >= left and dots.get((x - left) / dot) == '#' { ink } else { paper })
    }

    row
  })
}

// The rows of the margins have none.
fn dots_in_row(caption: Str, row: Int) -> Text {
  if not (0 <= row < cell_height) { return "" }
  (alphabet, cells) = (digits + letters, digit_cells[row] + letter_cells[row])
  var dots = ""
  for letter in caption.bytes {
    index = alphabet.find(letter) else panic("every character of a label has a cell")
    dots.add(cells[index * cell_width..][..cell_width])
  }

  dots
}
