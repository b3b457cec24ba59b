# Notes

## Open questions
- SPEC.md doesn't say who chooses the measure of mixing. Here the visitor does, and there's a default.
- Every recipe unmixes the drawing again when it comes home, so "leaves regions unmixed" can't be
  about the last round. Here it means that no round that was looked at has all regions mixed at once.
- SPEC.md names no file format. Drawings are squares of text or PPM pictures, and PNG isn't read.
- SPEC.md gives no size. A side is at most 32,768, so that a coordinate fits in a 16-bit lane
  and the measure's arithmetic stays exact.
- SPEC.md gives no limit on rounds. `show`, `chart` and `compare` hold every round until they print,
  so they refuse more than a million, or than fit in about a gigabyte. One round is always allowed.
- A P3 file that's cut short inside its very last number is accepted, with a wrong level: `255` is
  read as `25`. Requiring a blank after it would catch that, but would refuse a sound file that has
  no final line end.
- Rule 5 can't be kept against the shell. `> drawing` empties the file before `knead` starts, and
  `cat drawing | knead run - fold -o drawing` hides where the drawing came from. `>> drawing` adds to
  it, which could be refused if `knead` were allowed to look at its standard output's file.
- SPEC.md doesn't say what a pixel of text is. Here it's one code point, so a red heart or a flag is
  refused. Each could be a color instead, if a text drawing kept a table of its characters.

## Rules that must always hold
1. Kneading never changes how many pixels of each color my drawing has.
2. Running my recipe backward gives me my drawing back.
3. After the announced number of rounds every pixel is home, and that's true of no earlier round.
4. If my recipe leaves regions unmixed, I'm told so, and which. It's never said to mix when it doesn't.
5. My drawing's file is never changed, and a damaged one is refused with a reason.

## Other rules
- If the side is odd, the bottom row has no partner to be stretched with. `fold` and `stack` put it
  between the two layers as it is.
- A cut's position is rounded down to a whole pixel, so on a tiny drawing it may do nothing. Its
  fraction's numbers go up to 65,535.
- `run` writes the format that it read, except that a PPM is always binary and loses its comments,
  and text always ends its lines with LF. `--out` replaces any file but the drawing itself.
- Text with short lines, tabs or other control characters is refused, and not padded. A file that's a
  square of text is read as text, even if it starts like a PPM.
- A character that's invisible or joins its neighbor is refused: a loose accent, a skin tone, half of
  a flag, or the selector that makes a heart red.
- A drawing that's saved again while it's being read is read afresh, and refused if that keeps
  happening. The change is seen by the file's size and time, so a write already under way is missed.
- If every region is even before kneading, as in a drawing of one color, there's no verdict.
- An unmixed verdict is called final only if the drawing came back within the charted rounds. It
  still exits with 0.
- A region that's exactly at the tolerance is mixed. Evenness is rounded down, so 100% is exact.
- If the grid doesn't divide the side, regions differ by a pixel. On a side under 4, the default grid
  is the side.
- `show` averages a PPM down to 64 pixels or the terminal's width, and uses shades of text where
  there's no color. It never shrinks a text drawing. If one has a wide character, such as an emoji,
  its narrow ones are each shown with a space after them.
