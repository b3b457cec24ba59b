import ./plain_kneading { Dough }

test "the default scale is the least that makes 512" {
  (side, scale) = each((1, 512), (6, 86), (32, 16), (511, 2), (512, 1), (4096, 1))
  expect choose_scale(side, none) == scale
}

test "a film is 128 to 4,096 wide" {
  expect choose_scale(1, 128) == 128 and choose_scale(1, 4096) == 4096
  expect choose_scale(6, 22) == 22 and choose_scale(6, 682) == 682
  expect choose_scale(6, each(Int.min_value(), -1, 0, 21, 683, Int.max_value())) fails :bad_scale(
    22,
    682,
  )
  expect choose_scale(4097, each(none, 0, 1)) fails :too_large
}

test "a round of a long recipe is kneaded in several goes, with a chance to stop before each" {
  (steps, goes) = each((1, 1), (128, 1), (129, 2), (300, 3))
  recipe = List.filled_by(steps, at => [Step.fold, :turn, :stack, :flip, :fold][at % 5])
  dough = Dough.numbered(7)
  var chances = 0
  kneaded = knead_round(Canvas.of(dough), recipe, () => { chances += 1 })
  expect kneaded.dough() == plain_kneading.knead(dough, recipe, 1)
  expect chances == goes
}
