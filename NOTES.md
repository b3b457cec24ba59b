# Notes

## Open questions
None.

## Rules that must always hold
1. Kneading never changes how many pixels of each color my drawing has.
2. Running my recipe backward gives me my drawing back.
3. After the announced number of rounds every pixel is home, and that's true of no earlier round.
4. If my recipe leaves regions unmixed, I'm told so, and which. It's never said to mix when it doesn't.
5. My drawing's file is never changed, and a damaged one is refused with a reason. The shell and
   a cut P3 file can get past this, as README.md says.
6. Every frame of my film is exactly what `run` gives for its round, enlarged, and no two of my colors
   become one.
7. The frames end on my drawing, at the round that `predict` announces. The frames shown and the rounds
   skipped add up to H+1, where H is that round.
8. In every frame of my film, a character that I listed has exactly the color that I chose.
9. Without `--colors`, my film is byte for byte what it was before that option existed.
10. Every frame that `show` draws stands whole under its own label.
11. `run` accepts every count that `predict` announces, and gives me my drawing back.
12. A round is called "back" only if my drawing looks as it did at first.

## Other rules
- The visitor chooses the measure of mixing, and there's a default.
- A recipe "leaves regions unmixed" if no round that was looked at has all regions mixed at once.
- Drawings are squares of text or PPM pictures, and PNG isn't read. A side is at most 32,768.
- A pixel of text is one code point.
- `show`, `chart` and `compare` hold every round until they print, so they refuse more than a million,
  or than would fit in a gigabyte by a rough count, which can let through about 3 GB. One round is
  always allowed.
- A P3 file needs no blank after its last number.
- If the side is odd, the bottom row has no partner to be stretched with. `fold` and `stack` put it
  between the two layers as it is.
- A cut's position is rounded down to a whole pixel, so on a tiny drawing it may do nothing. Its
  fraction's numbers go up to 65,535.
- `run` writes the format that it read, except that a PPM is always binary and loses its comments,
  and text always ends its lines with LF. `--out` replaces any file but the drawing itself.
- Text with short lines, tabs or other control characters is refused, and not padded. A file that's a
  square of text is read as text, even if it starts like a PPM. Any other file that starts with `P3`
  or `P6` is judged as a PPM, where empty lines are no fault.
- A text that isn't square is refused for its first empty line, if it has one, as in `line 33 is empty`.
  A line of spaces isn't empty. A bad character is named instead if it's in or above the first line
  whose width isn't the text's height.
- A character that's invisible or joins its neighbor is refused: a loose accent, a skin tone, half of
  a flag, or the selector that makes a heart red. But the soft hyphen and the Hangul fillers U+3164
  and U+FFA0 are accepted.
- A drawing that's saved again while it's being read is read afresh, and refused if that keeps
  happening. The change is seen by the file's size and time, so a write already under way is missed.
- If every region is even before kneading, as in a drawing of one color, there's no verdict.
- An unmixed verdict is called final only if a charted round is marked `back` or `loop`. It still
  exits with 0.
- A region that's exactly at the tolerance is mixed. Evenness is rounded down, so 100% is exact.
- If the grid doesn't divide the side, regions differ by a pixel. On a side under 4, the default grid
  is the side.
- `show` averages a PPM down to 64 pixels or the terminal's width, and uses shades of text where
  there's no color. It never shrinks a text drawing. If one has a wide character, such as an emoji,
  its narrow ones are each shown with a space after them. No line ends with a space.
- `show --return` and `film` show rounds 0 to N and H-N to H, or 0 to H if those meet or overlap. A
  round of more than 12 digits is labeled `home-K` or `home`.
- `show --return` lays out each part by its own widest label, and says between them how many rounds
  were skipped, in full.
- The limit on rounds counts both parts of `show --return`, and a round that's in both counts once. So
  the limit on `--rounds` is halved, unless the whole way home is within it.
- A film is 128 to 4,096 wide, and by default the least that's 512 or more. Its `--rounds` is 0 to 100.
- A film stretches a PPM's levels to 255, rounding to the nearest, halves up. A text drawing's
  characters get their usual colors in order of how common they are, and on a tie in reading order. The
  first is white, and the first ten are easy to tell apart.
- A character that `--colors` doesn't list keeps its usual color, unless that's taken. Then it gets the
  first that's free, commonest character first. A chosen color takes itself, and any of the ten named
  ones that's less than 50 from it in every channel. Two chosen colors may be as close as you like.
- One color for two characters that are both in the drawing, as in `#=black,o=000000`, is refused with
  exit 2.
- An entry whose character isn't in the drawing takes no color and clashes with none, but it still has
  to be sound. One whose character no drawing can have, such as a tab, is malformed.
- Nothing in a list of colors is trimmed, and it can't end with a comma. If `--colors` is given twice,
  the last list is used, as with any option.
- A film's labels are in a strip below the picture, at the largest size at which the longest fits beside
  the fast-forward mark. That mark is only on the first frame after a skip.
- A film's frames last 0.4 seconds. The first, the last and those on either side of a skip last 2.
- `film -o /dev/stdout` prints its count on standard error, so that it doesn't end up in the film.
  So does `-o /dev/fd/1`. A film that's saved through any other link to standard output is followed
  by its count.
- A command that a signal ends prints no message, and `film` no count, even if `--out` was saved. What
  has already gone to a pipe or a device stays there. A signal that was ignored at the start, as
  under `nohup`, stays ignored.
- `film` prints its count after it has saved the film. If only that line is lost, it exits with 3, but
  the new film has already replaced any older file.
