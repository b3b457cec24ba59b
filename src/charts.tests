import ./plain_kneading { Dough }
import ./verdicts { readings }

expect bar(0, 4) == "····"
expect bar(40, 4) == "█▌··"
expect bar(100, 4) == "████"

test "every bar fills its column" (length: Percent) { expect bar(length, 22).char_count() == 22 }

// The top half is already a fine pattern. The bottom has one color on each side.
const half_mixed = Dough { side: 4, pixels: [0, 1, 0, 1, 1, 0, 1, 0, 0, 0, 1, 1, 0, 0, 1, 1] }
const quarters = Measure { tracer: :colors, grid: 2, tolerance: 25 }

test "the unmixed regions are mapped" {
  expect chart(Canvas.of(half_mixed), [:flip], 2, quarters) == """
    Spread of colors over 2 x 2 regions of a 4 x 4 drawing
    A region is unmixed if it's more than 25% uneven.

    round  flip                                               even unmixed
        0  █████████████████████████·························  50%       2
        1  █████████████████████████·························  50%       2
        2  █████████████████████████·························  50%       2 back

    UNMIXED: at best, in round 1, it leaves 2 of 4 regions unmixed.
        . .
        # #
    (. mixed, + mixed only in other rounds, # mixed in no round)
    It's back after 2 rounds, so no more kneading could mix it.

    """
}

test "the map tells a region that's mixed in another round from one that never is" {
  expect verdict_text(readings("xx.. .xxx x.xx"), quarters).lines()[1..3] == ["    . +", "    # #"]
}

test "a verdict isn't final until the drawing is back" {
  expect chart(Canvas.of(half_mixed), [:flip], 1, quarters)
    .ends_with("That covers 1 round. More might still mix it.\n")
}

expect winner_text(:mixed(3), :mixed(5)) == "Folding mixes 2 rounds sooner."
expect winner_text(:mixed(3), :mixed(1203)) == "Folding mixes 1,200 rounds sooner."
expect winner_text(:mixed(3), :mixed(2)) == "Stacking mixes 1 round sooner."
expect winner_text(:mixed(3), :unmixed(2)).starts_with("Only folding")
expect winner_text(:unmixed(1), :mixed(2)).starts_with("Only stacking")
expect winner_text(:unmixed(1), :unmixed(2)).starts_with("Neither")
