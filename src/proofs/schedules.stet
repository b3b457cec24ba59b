// Why going backward from the drawing reaches the rounds just before home.
part of schedules

proof fn rest_leads_home(recipe: [Step], side: Side, first: Int, rest: Int) {
  require first >= 0, rest >= 0, are_all_home(recipe, side, first + rest)

  claim every spot: Spot {
    if is_inside(spot, side) {
      after_rounds(recipe, side, after_rounds(recipe, side, spot, first), rest) == spot
    }
  } by {
    geometry.rounds_add(recipe, side, spot, first, rest)
  }
}
