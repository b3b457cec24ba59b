// Why kneading one round at a time, and enlarging, gives each frame its round's picture.
part of films

proof fn more_steps(start: Canvas, before: Canvas, after: Canvas, steps: [Step], done: Int) {
  require 0 <= done <= steps.size, is_kneading_of(before, start, steps[..done], 1, :forward)
  require is_kneading_of(after, before, steps[done..], 1, :forward)

  claim is_kneading_of(after, start, steps, 1, :forward)

  side = start.side
  prove every spot: Spot {
    after_rounds(steps[done..], side, after_rounds(steps[..done], side, spot, 1), 1)
      == after_rounds(steps, side, spot, 1)
  } by {
    steps_split(steps, side, spot, done)
  }
}

proof fn steps_split(steps: [Step], side: Side, spot: Spot, done: Int) {
  require 0 <= done <= steps.size

  claim after_steps(steps, side, spot)
    == after_steps(steps[done..], side, after_steps(steps[..done], side, spot))

  if done < steps.size { steps_split(steps[..steps.size - 1], side, spot, done) }
}

proof fn frame_shows_round(
  rows: [List<u8>],
  drawing: Canvas,
  canvas: Canvas,
  recipe: [Step],
  rounds: Int,
  scale: Scale,
) {
  require is_kneading_of(canvas, drawing, recipe, rounds, :forward)
  require starts_with_enlarged(rows, canvas, scale)

  claim shows(rows, drawing, recipe, rounds, scale)
}
