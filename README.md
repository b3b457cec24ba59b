# Picture Kneading Exhibit

`knead` stretches and folds a square drawing like dough, charts how evenly its colors spread, and
predicts when it will come back. It always does, because every step only rearranges pixels.

    stet build -o tmp/knead

    tmp/knead show drawings/cat.ppm fold -n 11          # watch the cat dissolve and return
    tmp/knead chart drawings/cat.ppm stack,turn         # a recipe that never mixes, and where
    tmp/knead compare drawings/cat.ppm fold,cut:1/3     # folding beside stacking
    tmp/knead predict drawings/cat.txt stack,cut:1/7    # 65715300 rounds
    tmp/knead run drawings/cat.txt stack,cut:1/7 -n 65715300    # and there it is

    tmp/knead run drawings/cat.txt fold,cut:1/3 -n 20 -o tmp/mixed.txt
    tmp/knead run tmp/mixed.txt fold,cut:1/3 -n 20 --backward

A drawing is a square of text, where each character is a color, or a square PPM picture (P3 or P6,
up to 8 bits a channel). `-` reads standard input. The exit code is 1 for a drawing that can't be
read, 2 for a wrong recipe or option, and 3 if output was lost.

## Recipes

A recipe is steps with commas between them, and following it once is a *round*.

| Step | What it does | Rows `abcd efgh ijkl mnop` become |
|-|-|-|
| `stack` | Stretch to twice the width, cut in two, and lay the right half on top | `cgdh kolp aebf imjn` |
| `fold` | Stretch to twice the width, and fold the right half over on top | `plok hdgc aebf imjn` |
| `cut` | Cut down the middle, and swap the pieces | `cdab ghef klij opmn` |
| `cut:1/4` | The same, that far from the left | `bcda fghe jkli nopm` |
| `turn` | A quarter turn clockwise | `miea njfb okgc plhd` |
| `flip` | Turn over, left to right | `dcba hgfe lkji ponm` |

`compare` follows the recipe twice: with every `fold` and `stack` as a fold, and then as a stack.

## The measure of mixing

The picture is divided into regions, 4 x 4 unless `--grid` says otherwise. A region's *unevenness*
is how many of its pixels exceed its fair share of their color, where 100% is the average if every
region were all one color. It's *unmixed* above `--tolerance`, 25% by default. The chart's bar is
100% less the mean unevenness. A recipe mixes if some charted round leaves no region unmixed.
Otherwise you get a map of the regions that it missed.

`--measure origins` ignores the drawing, and gives each region a color of its own at the start. That
judges the recipe itself. Use it for a photograph too, whose colors may each be too rare to spread.

## How sure it is

Proved:
- For the shuffle that one round makes, repeating it the announced number of times brings every
  pixel home, and no smaller number does, however large the count. Getting that shuffle from the
  recipe, and printing the count, are only tested.
- Each step, as src/geometry.stet defines it, keeps every pixel on the board and never puts two in
  one place.
- The vector loops that interleave, separate and reverse rows put each pixel where they should.
- A recipe is called unmixed exactly when the start and every charted round have an unmixed region.
  If it's called mixed, the round named is the first with none. Measuring the regions is only tested.

Only tested:
- That whole steps in vector code match that definition, and so that each color's count never
  changes and that running backward restores the drawing.
- The earlier round at which a drawing may merely look the same, and jumping to a far round. Both are
  compared with kneading round by round.
- The measure, against a plain count. The file formats, the reports, and that the drawing isn't
  overwritten.

Checked at run time: whenever cycles are followed, that no pixel went to two places.

## Speed

Steps move eight pixels at a time with AVX2, and a turn is three rounds of interleaves on 8 x 8
blocks. These times are for `fold,cut:1/3,flip`, on one core of a Xeon.

| Side | `run` | `chart` | `predict` |
|-|-|-|-|
| 1,000 | 0.01 s | 0.06 s | 0.05 s |
| 4,096 | 0.2 s | 1.5 s | 3 s |

The largest side is 32,768, where `run` takes 14 s and 8 GB, and `chart` needs 16 GB. `predict` takes
78 s at half that side.
