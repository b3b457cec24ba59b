// Why kneading one round at a time, and enlarging, gives each frame its round's picture.
part of films

proof fn one_more_round(
  drawing: Canvas,
  before: Canvas,
  after: Canvas,
  recipe: [Step],
  rounds: Int,
) {
  require rounds >= 0, is_kneading_of(before, drawing, recipe, rounds, :forward)
  require is_kneading_of(after, before, recipe, 1, :forward)

  claim is_kneading_of(after, drawing, recipe, rounds + 1, :forward)

  prove every spot: Spot {
    after_rounds(recipe, drawing.side, after_rounds(recipe, drawing.side, spot, rounds), 1)
      == after_rounds(recipe, drawing.side, spot, rounds + 1)
  }
}

proof fn frame_shows_round(
  rows: [List<u8>],
  drawing: Canvas,
  canvas: Canvas,
  recipe: [Step],
  rounds: Int,
  scale: Scale,
) {
  require is_kneading_of(canvas, drawing, recipe, rounds, :forward)
  require starts_with_enlarged(rows, canvas, scale)

  claim shows(rows, drawing, recipe, rounds, scale)
}
