# Picture Kneading Exhibit

`knead` stretches and folds a square drawing like dough, charts how evenly its colors spread, and
predicts when it will come back. It always does, because every step only rearranges pixels.

    stet build -o tmp/knead

    tmp/knead show drawings/cat.ppm fold -n 11          # watch the cat dissolve and return
    tmp/knead show drawings/cat.txt stack,cut:1/7 --return    # skip ahead to a return that's far off
    tmp/knead film drawings/cat.txt stack,cut:1/7 -o tmp/cat.png    # the same, to take home
    tmp/knead film drawings/cat.txt fold --colors o=orange -o tmp/ginger.png
    tmp/knead chart drawings/cat.ppm stack,turn         # a recipe that never mixes, and where
    tmp/knead compare drawings/cat.ppm fold,cut:1/3     # folding beside stacking
    tmp/knead predict drawings/cat.txt stack,cut:1/7    # 65715300 rounds
    tmp/knead run drawings/cat.txt stack,cut:1/7 -n 65715300    # and there it is

    tmp/knead run drawings/cat.txt fold,cut:1/3 -n 20 -o tmp/mixed.txt
    tmp/knead run tmp/mixed.txt fold,cut:1/3 -n 20 --backward

A drawing is a square of text, where each character is a color, or a square PPM picture (P3 or P6,
up to 8 bits a channel). PNG isn't read, and a side is at most 32,768. `-` reads standard input. The
exit code is 1 for a drawing that can't be read, 2 for a wrong recipe or option, 3 if output was lost,
and 102 if a drawing is too large for the machine's memory.

`run` takes any number of rounds, however many digits it has. `show`, `chart` and `compare` take up to
1,000,000, or fewer if the frames are large or the grid is fine. They refuse more, and say what the
limit is. Within it, the rounds can still take about 3 GB of memory.

`--out` is saved whole or not at all, by way of a hidden file beside it, such as `.cat.png.….saving~`.
After one Ctrl-C, or a signal to terminate or hang up, `run` and `film` remove that file, and end by
the signal. The file can still be left by a forced kill (`kill -9`) or another signal such as Ctrl-\,
a second Ctrl-C before it's removed, a crash, running out of memory, a power cut, or a disk that
doesn't answer for 5 seconds. It's then safe to delete, and the next save to the same name does so.

Three limits to know of:
- A P3 file that's cut short inside its last number isn't noticed, so `255` may be read as `25`.
- The shell can still overwrite a drawing, as `> drawing`, `>> drawing` and
  `cat drawing | knead run - fold -o drawing` do.
- A pixel of text is one code point, so a flag or a red heart is refused.

## Recipes

A recipe is steps with commas between them, and following it once is a *round*.

| Step | What it does | Rows `abcd efgh ijkl mnop` become |
|-|-|-|
| `stack` | Stretch to twice the width, cut in two, and lay the right half on top | `cgdh kolp aebf imjn` |
| `fold` | Stretch to twice the width, and fold the right half over on top | `plok hdgc aebf imjn` |
| `cut` | Cut down the middle, and swap the pieces | `cdab ghef klij opmn` |
| `cut:1/4` | The same, that far from the left | `bcda fghe jkli nopm` |
| `turn` | A quarter turn clockwise | `miea njfb okgc plhd` |
| `flip` | Turn over, left to right | `dcba hgfe lkji ponm` |

`compare` follows the recipe twice: with every `fold` and `stack` as a fold, and then as a stack.

## Watching the return

Most returns are too far off to sit through. If every pixel is first home in round H, and N is
`--rounds`, `show --return` draws rounds 0 to N, says how many it skips, and draws H-N to H. If the
two parts meet, it draws 0 to H. A round of more than 12 digits is labeled from the end, as `home-2`,
`home-1` and `home`. The limit on rounds counts both parts.

`film` saves the same rounds to `--out` as an animated PNG, which loops forever in a browser, and
prints a line such as `8 frames, 9233 rounds skipped`.

- `--rounds` is 0 to 100, and 12 by default.
- Each pixel becomes a block that's `--scale` on a side. A film is 128 to 4,096 wide, and by default
  the least that's 512 or more. So a drawing over 4,096 on a side can't be filmed.
- A PPM keeps its colors, with its levels stretched to 255. Each character of text gets a color of its
  own: white for the commonest, then black, red, blue and six more that are easy to tell apart.
  `--colors` chooses others.
- The label is in a strip below the picture, with a fast-forward mark on the first frame after a skip.
- Frames last 0.4 seconds. The first, the last and those on either side of a skip last 2.

### Choosing the colors

    tmp/knead film drawings/cat.txt fold --colors '#=black,o=orange,+=FF8FB0,.=cdeaff' -o tmp/cat.png

Each entry is one character, then `=`, then a color. The character may be any that a drawing can have,
even a space, a comma or `=`. A color is six hexadecimal digits in either case, or one of `white`,
`black`, `red`, `blue`, `yellow`, `green`, `magenta`, `cyan`, `orange` and `gray`.

- A character that you don't list keeps its usual color. If you chose that color for another, the
  character gets a free one. The ten named colors also give way to a chosen one that's very like them,
  but no others do. So with more than ten characters, an unlisted one may look like a listed one.
- A listed character that isn't in the drawing is ignored, so one list can serve all day.
- A malformed or empty list, an unknown color, a character that's listed twice and `--colors` with a
  PPM are refused with exit 2, and nothing is saved.
- So is one color for two characters that are both in the drawing, since no two colors may become one.
  For nearly the same look, use two that are close, such as `000000` and `000001`.

## The measure of mixing

The picture is divided into regions, 4 x 4 unless `--grid` says otherwise. A region's *unevenness*
is how many of its pixels exceed its fair share of their color, where 100% is the average if every
region were all one color. It's *unmixed* above `--tolerance`, 25% by default. The chart's bar is
100% less the mean unevenness. A recipe mixes if some charted round leaves no region unmixed.
Otherwise you get a map of the regions that it missed.

`--measure origins` ignores the drawing, and gives each region a color of its own at the start. That
judges the recipe itself. Use it for a photograph too, whose colors may each be too rare to spread.

A round is marked `back` if the drawing looks as it did at first. With `--measure origins` nothing is
called back. A round is marked `loop` if every pixel is in the region where it started, so the chart
repeats from there, though the drawing may still be scrambled.

## How sure it is

The proofs are about the tuned code that the commands run. They all share two gaps:
- They say that an answer is right if there is one. That a command finishes, and doesn't crash, is
  only tested.
- They take the steps as src/geometry.stet defines them. That those match the table above is only
  tested.

Proved:
- **Kneading.** The picture that `run` passes on to be written has every pixel where the recipe puts
  it, for any number of rounds, forward or backward, step by step or by a jump. So each color's count
  never changes, and as many rounds the other way restore the drawing (src/kneadings.stet).
- **The return.** The text that `predict` and `compare` print has the first round with every pixel
  home, however large. The search is proved to find only true cycles, and none twice. That it missed
  none is checked on every call, by adding up their lengths, and it panics if they fall short. Which
  of `compare`'s two counts is under which heading is only tested.
- **Long counts.** The parser for `run --rounds` reads the digits of any count as that count, however
  long. That the command line reaches it whole is only tested.
- **The lookalike.** The round at which `predict` says that the drawing reappears is the first that
  looks the same. That `compare` prints it too is only tested.
- **The measure.** Each round's evenness and mixed regions are those of the measure above
  (src/gauges.stet). With a tolerance up to 50%, a region that's all one color is never called mixed,
  unless the whole drawing is one color. One with just its fair share of each color always is.
- **Rounds that are marked.** In such a round the drawing looks as it did at first, or with
  `--measure origins`, every pixel is in the region where it started. That only the first kind is
  called `back`, and that no such round is missed, are only tested.
- **The verdict.** `chart` says UNMIXED exactly when the start and every charted round have an
  unmixed region. If it says MIXED, the round that it finds is the first with none. The map's regions
  are classed rightly as mixed, mixed only in other rounds, or never mixed. Printing the rounds, the
  bars and the map's symbols is only tested. `compare` measures and judges by the same code. That
  each of its bars and verdicts is for the right recipe is only tested, as is its choice of a winner.
- **Reading and writing.** A text drawing or a binary PPM is read to just the pixels that it has,
  with any number of colors. So is a large PPM that's read in bands, if nothing changes the file
  meanwhile. A PPM is written with just the picture's pixels, and a row of pixels becomes just its
  characters. PPM headers, P3's numbers and writing those rows out as lines are only tested.
- **The rounds shown.** `show --return` and `film` choose just the rounds described above, and end at
  the first with every pixel home. The frames and the rounds skipped add up to H+1 (src/schedules.stet).
  That `show` then draws those rounds, the labels, and printing the counts are only tested.
- **The film's frames.** `film` passes the PNG writer one frame for each of those rounds, in order. It
  has every pixel where the recipe puts it, as a block of the chosen scale, with nothing over it. Two
  pixels have the same color in the film exactly when they do in the drawing, and a PPM's levels are
  rounded to the nearest, halves up. A scale is refused exactly when the width would be out of range.
- **The chosen colors.** In each of those frames, a listed character has exactly its color. A
  well-formed list is refused exactly when the drawing is a PPM, or when the list gives one color to
  two characters that are both in the drawing (src/inks.stet). Reading the list, refusing a malformed
  one, and what the ten names stand for are only tested.

Only tested:
- Turning a film's frames into a PNG's bytes, their durations, the strip, which color an unlisted
  character gets, and a film's size and memory. test/film.py plays films with a decoder of its own, but
  none is tried in a browser. It also checks that three films without `--colors` keep their bytes.
- That the drawing's file is never changed, that a sound one is accepted, and that a damaged one is
  refused with the right reason.
- That `--out` is saved whole or not at all, that a signal leaves no partial file, and that a refused
  film leaves an older file as it was.
- Reading the recipe and the options, the limits on `--rounds` as the commands apply them, and
  getting the bytes to and from the disk or the terminal.
- `predict`'s table of cycles and its waiting time, and all that `show` draws.
- That the search does find every cycle. Its table of cycles, the lookalike's round and the jumps are
  also compared with those of src/plain_cycles.stet, a simple version that the commands don't use.

The lemmas are in src/proofs/. The gate doesn't run slow/largest.sh, which tries the largest picture,
or slow/interrupt.py, which interrupts films of very long recipes.

## Speed

The work is shared among all cores, and uses AVX-512 or AVX2 where there is one.

- A picture of up to 255 colors is held as one byte a pixel, and any other as three planes of bytes.
- Only a fold or a stack moves pixels. Cuts, flips and turns change how the next one reads them.
- Cycles are followed by working out where pixels go, 32 in a vector, with no table of positions.

These times are for `fold,cut:1/3,flip` on a painting, on four cores of a Xeon with AVX-512.

| Side | `run` | `chart` | `predict` | Most memory |
|-|-|-|-|-|
| 1,080 | 3 ms | 5 ms | 5 ms | under 15 MB |
| 4,096 | 16 ms | 35 ms | 20 ms | 60 MB |
| 32,768, the largest | 0.7 s | 3 s | 1.4 s | 3.3 GB |

They leave out the time that a disk takes to store `run`'s picture. Text, and a picture that comes
through a pipe, are read whole on one core. `predict` can take several times as long on a page that's
nearly blank, since it has to search the cycles for the paint. Some recipes take far more memory: on
the largest picture, `predict` with `flip,flip` has taken 9.3 GB.

`film` compresses on one core. The sample cat takes 20 ms and under 100 KB. A painting of 4,096 on a
side takes 5 s, or 35 s with `--rounds 100`, and 150 MB of memory either way. `show --return` keeps a
second copy of the picture, and finds the return as `predict` does.

`python3 bench/load.py OLD NEW` times builds on a queue of visitors' pictures, and checks that they
print the same. It takes 2.9 s and 77 MB, or 3.6 s without AVX-512, or 6.6 s on one core.
