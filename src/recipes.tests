expect parse("fold, cut:1/3 turn") == [:fold, :cut(Fraction { part: 1, whole: 3 }), :turn]
expect parse("stack,cut,flip") == [:stack, :cut(half), :flip]
expect parse(" , ") fails :empty
expect parse("fold,bake") fails :unknown_step("bake")

test "a cut has to be inside the dough" {
  fraction = each("", "3", "0/2", "2/2", "3/2", "1/0", "-1/2", "1/2/3", "1/65536")
  expect parse("cut:{fraction}") fails :bad_fraction(_)
}

test "a printed recipe reads back the same" (first: Step, rest: List<Step>) {
  recipe = [first] + rest
  expect parse(text(recipe)) == recipe
}

expect layered_by([:fold, :turn, :stack], :fold) == [:fold, :turn, :fold]
