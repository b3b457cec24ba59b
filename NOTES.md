# Notes

## Rules that must always hold
1. Kneading never changes how many pixels of each color my drawing has.
2. Running my recipe backward gives me my drawing back.
3. After the number of rounds that `predict` announces, every pixel is home, and that's true of no
   earlier round. `run` accepts that count, however long it is, and gives me my drawing back.
4. If my recipe leaves regions unmixed, I'm told so, and which. It's never said to mix when it doesn't.
5. A round is called "back" only if my drawing looks as it did at first.
6. My drawing's file is never changed, and a damaged one is refused with a reason. The shell and
   a cut P3 file can get past this, as README.md says.
7. Every frame of my film is exactly what `run` gives for its round, enlarged. No two of my colors
   become one, and a character that I listed has exactly the color that I chose.
8. The frames of `film` and `show --return` end on my drawing, at the round that `predict` announces.
   The frames shown and the rounds skipped add up to H+1, where H is that round.
9. Every frame that `show` draws stands whole under its own label.

## Other rules

### Reading a drawing
- A file that's a square of text is read as text, even if it starts like a PPM. Any other file that
  starts with `P3` or `P6` is judged as a PPM, where empty lines are no fault. A P3 file needs no blank
  after its last number.
- A text that isn't square is refused, and not padded. The reason is its first empty line, if it has
  one, as in `line 33 is empty`. A line of spaces isn't empty. A bad character is named instead if it's
  in or above the first line whose width isn't the text's height.
- A bad character is a tab or another control character, or one that's invisible or joins its neighbor:
  a loose accent, a skin tone, half of a flag, or the selector that makes a heart red. But the soft
  hyphen and the Hangul fillers U+3164 and U+FFA0 are accepted.
- A drawing that's saved again while it's being read is read afresh, and refused if that keeps
  happening. The change is seen by the file's size and time, so a write already under way is missed.

### Kneading
- If the side is odd, the bottom row has no partner to be stretched with. `fold` and `stack` put it
  between the two layers as it is.
- A cut's position is rounded down to a whole pixel, so on a tiny drawing it may do nothing. Its
  fraction's numbers go up to 65,535.

### The limit on rounds
- `show`, `chart` and `compare` allow fewer than a million rounds if that many wouldn't fit in a
  gigabyte, by a rough count. One round is always allowed.
- A round that's in both parts of `show --return` counts once. So its limit on `--rounds` is halved,
  unless the whole way home is within the limit.

### Charts
- If every region is even before kneading, as in a drawing of one color, there's no verdict.
- An unmixed verdict is called final only if a charted round is marked `back` or `loop`. It still
  exits with 0.
- Evenness is rounded down, so 100% is exact.
- If the grid doesn't divide the side, regions differ by a pixel. On a side under 4, the default grid
  is the side.

### `show`
- `show` averages a PPM down to 64 pixels or the terminal's width, and uses shades of text where
  there's no color. It never shrinks a text drawing. If one has a wide character, such as an emoji,
  its narrow ones are each shown with a space after them. No line ends with a space.
- `show --return` lays out each part by its own widest label, and prints the number of skipped rounds
  in full.

### Films
- Characters that are equally common get their usual colors in reading order.
- A named color gives way to a chosen one that's less than 50 from it in every channel. The unlisted
  characters that lose their usual colors get the first that are free, commonest character first.
- An entry of `--colors` whose character isn't in the drawing still has to be sound. One whose character
  no drawing can have, such as a tab, is malformed.
- Nothing in a list of colors is trimmed, and it can't end with a comma. If `--colors` is given twice,
  the last list is used, as with any option.
- A film's labels have the largest size at which the longest fits beside the fast-forward mark.

### Output
- `run` writes the format that it read, except that a PPM is always binary and loses its comments,
  and text always ends its lines with LF. `--out` replaces any file but the drawing itself.
- `film` prints its count after it has saved the film. If only that line is lost, it exits with 3, but
  the new film has already replaced any older file.
- With `-o /dev/stdout` or `-o /dev/fd/1`, that count goes to standard error, so that it doesn't end up
  in the film. A film that's saved through any other link to standard output is followed by its count.
- A command that a signal ends prints no message, and `film` no count, even if `--out` was saved. What
  has already gone to a pipe or a device stays there. A signal that was ignored at the start, as
  under `nohup`, stays ignored.
