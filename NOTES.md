# Notes

## Open questions
- SPEC.md doesn't say who chooses the measure of mixing. Here the visitor does, and there's a default.
- Every recipe unmixes the drawing again when it comes home, so "leaves regions unmixed" can't be
  about the last round. Here it means that no round that was looked at has all regions mixed at once.
- SPEC.md names no file format. Drawings are squares of text or PPM pictures.

## Rules that must always hold
1. Kneading never changes how many pixels of each color my drawing has.
2. Running my recipe backward gives me my drawing back.
3. After the announced number of rounds every pixel is home, and that's true of no earlier round.
4. If my recipe leaves regions unmixed, I'm told so, and which. It's never said to mix when it doesn't.
5. My drawing's file is never changed, and a damaged one is refused with a reason.
