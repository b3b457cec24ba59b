# Picture Kneading Exhibit

`knead` is a command for a science center's exhibit on mixing. It stretches and folds a visitor's
square drawing like dough, and charts how evenly the colors spread. Every step only rearranges pixels,
so the scrambled drawing always comes back in the end, and `knead` predicts exactly when.

## A first example

Build the program in the project's top folder. Then give it a small letter F, and ask it to show what
folding does. The `-` tells it to read the drawing from standard input.

    stet build -o tmp/knead
    printf '####\n#...\n###.\n#...\n' | tmp/knead show - fold

The second command prints the drawing after each fold. The F is scrambled at once, and it's whole
again after five.

    round 0  round 1  round 2  round 3  round 4  round 5
    ####     ...#     ..##     ###.     ##..     ####
    #...     .#.#     ##..     .#.#     #..#     #...
    ###.     ###.     ...#     .#.#     #.##     ###.
    #...     ###.     ####     .#.#     ..##     #...

## Recipes

A *recipe* says how to knead. It's a list of steps with commas between them, such as `fold,turn`, and
following it once is a *round*.

| Step | What it does | Rows `abcd efgh ijkl mnop` become |
|-|-|-|
| `stack` | Stretch to twice the width, cut in two, and lay the right half on top | `cgdh kolp aebf imjn` |
| `fold` | Stretch to twice the width, and fold the right half over on top | `plok hdgc aebf imjn` |
| `cut` | Cut down the middle, and swap the pieces | `cdab ghef klij opmn` |
| `cut:1/4` | The same, that far from the left | `bcda fghe jkli nopm` |
| `turn` | A quarter turn clockwise | `miea njfb okgc plhd` |
| `flip` | Turn over, left to right | `dcba hgfe lkji ponm` |

## Drawings

A drawing is a square of text, where each character is a pixel's color, or a square PPM picture. A PPM
may be binary (P6) or in decimal numbers (P3), with up to 8 bits a channel. PNG isn't read, and a side
is at most 32,768 pixels. The folder drawings/ has a cat in both forms.

## The commands

Each command takes a drawing and then a recipe. `-n`, or `--rounds`, says how many rounds to knead, and
`--help` after a command lists its options.

| Command | What it does |
|-|-|
| `show` | It draws each round in the terminal. |
| `predict` | It says when the drawing comes back. |
| `run` | It prints the kneaded drawing, or saves it to the file that `-o` or `--out` names. |
| `film` | It saves the drawing's scrambling and return as an animated PNG, to take home. |
| `chart` | It charts how evenly the colors spread, and says whether the recipe mixes. |
| `compare` | It charts folding beside stacking. |

## Predicting the return

    tmp/knead predict drawings/cat.txt stack,cut:1/7

That prints:

    Recipe stack,cut:1/7 on 32 x 32 pixels

    cycle length      cycles
             324           1
             266           1
             244           1
             175           1
              14           1
               1           1

    Every pixel is first home after 65715300 rounds.
    At a round a second, that's at least 2 years.
    The drawing doesn't reappear any sooner.

A pixel is *home* when it's where it started. Round by round, it visits a ring of places that leads it
home again, and that ring is a *cycle*. Every pixel is home at once when the number of rounds is a
multiple of every cycle's length. A drawing can *reappear* sooner than that, since pixels of one color
can swap places without changing how it looks.

You can check a prediction with `run`, which takes any number of rounds, however many digits it has.
This prints the cat as it was:

    tmp/knead run drawings/cat.txt stack,cut:1/7 -n 65715300

`--backward` undoes a recipe, so these two commands scramble the cat and then restore it:

    tmp/knead run drawings/cat.txt fold,cut:1/3 -n 20 -o tmp/mixed.txt
    tmp/knead run tmp/mixed.txt fold,cut:1/3 -n 20 --backward

## Watching the return

    tmp/knead show drawings/cat.txt stack,cut:1/7 --return
    tmp/knead film drawings/cat.txt stack,cut:1/7 -o tmp/cat.png

Most returns are too far off to sit through. If every pixel is first home in round H, and N is
`--rounds`, `show --return` draws rounds 0 to N, says how many it skips, and draws H-N to H. If the
two parts meet, it draws 0 to H. A round of more than 12 digits is labeled from the end, as `home-2`,
`home-1` and `home`. The limit on rounds counts both parts.

`film` saves the same rounds to `--out` as an animated PNG, which loops forever in a browser, and
prints a line such as `8 frames, 9233 rounds skipped`.

- `--rounds` is 0 to 100, and 12 by default.
- Each pixel becomes a block that's `--scale` on a side. A film is 128 to 4,096 pixels wide, and by
  default it has the least width that's 512 or more. So a drawing over 4,096 on a side can't be filmed.
- A PPM keeps its colors, with its levels of red, green and blue stretched so that the most it allows
  becomes 255.
- Each character of text gets a color of its own, commonest first: white, then black, red, blue and
  six more that are easy to tell apart. `--colors` chooses others.
- The label is in a strip below the picture, with a fast-forward mark on the first frame after a skip.
- Frames last 0.4 seconds. The first, the last and those on either side of a skip last 2.

### Choosing the colors

    tmp/knead film drawings/cat.txt fold --colors '#=black,o=orange,+=FF8FB0,.=cdeaff' -o tmp/cat.png

Each entry is one character, then `=`, then a color. The character may be any that a drawing can have,
even a space, a comma or `=`. A color is six hexadecimal digits in either case, or one of `white`,
`black`, `red`, `blue`, `yellow`, `green`, `magenta`, `cyan`, `orange` and `gray`.

- A character that you don't list keeps its usual color. If you chose that color for another, the
  character gets a free one. The ten named colors also give way to a chosen one that's very like them,
  but no others do. So with more than ten characters, an unlisted one may look like a listed one.
- A listed character that isn't in the drawing is ignored, so one list can serve all day.
- A malformed or empty list, an unknown color, a character that's listed twice and `--colors` with a
  PPM are refused with exit 2, and nothing is saved.
- So is one color for two characters that are both in the drawing, since no two colors may become one.
  For nearly the same look, use two that are close, such as `000000` and `000001`.

## The measure of mixing

    tmp/knead chart drawings/cat.ppm stack,turn
    tmp/knead compare drawings/cat.ppm fold,cut:1/3

`chart` prints a bar for each round, and then a verdict on whether the recipe mixes. The first recipe
above never does. `compare` follows the recipe twice, with every `fold` and `stack` as a fold and then
as a stack, and says which mixes sooner.

The picture is divided into regions, 4 x 4 unless `--grid` says otherwise. A region's *unevenness*
is how many of its pixels exceed its fair share of their color, where 100% is the average if every
region were all one color. It's *unmixed* above `--tolerance`, 25% by default. The chart's bar is
100% less the mean unevenness. A recipe mixes if some charted round leaves no region unmixed.
Otherwise you get a map of the regions that it missed.

`--measure origins` ignores the drawing, and gives each region a color of its own at the start. That
judges the recipe itself. Use it for a photograph too, whose colors may each be too rare to spread.

A round is marked `back` if the drawing looks as it did at first. With `--measure origins` nothing is
called back. A round is marked `loop` if every pixel is in the region where it started, so the chart
repeats from there, though the drawing may still be scrambled.

## What is proved, and what is only tested

A rule that's *proved* has been checked by Stet's compiler for every possible input, in the code that
the commands really run. A rule that's only *tested* has been tried on examples, many of them random.

All of the proofs leave two things to the tests. One is that a command finishes and doesn't crash, since
a proof only says that an answer is right if there is one. The other is that the steps, as
src/geometry.stet defines them, match the table of steps above.

### Proved
- **Kneading.** The picture that `run` makes has every pixel where the recipe puts it, for any number of
  rounds, forward or backward. So each color's count never changes, and as many rounds the other way
  restore the drawing.
- **The return.** `predict` and `compare` announce the first round with every pixel home, however large
  it is. The cycles that they work it out from are real, and none is counted twice. That none was missed
  is checked on every call, by adding up their lengths, and the program stops with an error if they fall
  short. Which of `compare`'s two counts is under which heading is only tested.
- **Reappearing sooner.** The round at which `predict` says that the drawing reappears is the first that
  looks the same. That `compare` prints it too is only tested.
- **Long counts.** The digits of a count for `run --rounds` are read as that count, however many there
  are. That they arrive whole from the command line is only tested.
- **The measure of mixing.** Each round's evenness, and which of its regions are mixed, are worked out
  as described above. With a tolerance up to 50%, a region that's all one color is never called mixed,
  unless the whole drawing is one color. One with just its fair share of each color always is.
- **Rounds marked `back` or `loop`.** In a marked round the drawing looks as it did at first, or with
  `--measure origins`, every pixel is in the region where it started. It's only tested that the right
  one of the two words is printed, and that no such round goes unmarked.
- **The verdict.** `chart` says UNMIXED exactly when the start and every charted round have an unmixed
  region. If it says MIXED, the round that it finds is the first with none. The map's regions are
  classed rightly as mixed, mixed only in other rounds, or never mixed. Printing the rounds, the bars
  and the map's symbols is only tested. `compare` measures and judges by the same code. That each of its
  bars and verdicts is for the right recipe is only tested, as is its choice of a winner.
- **Reading and writing.** A text drawing or a binary PPM is read to just the pixels that it has, with
  any number of colors. For a large PPM, which is read in pieces, that assumes that nothing changes the
  file meanwhile. A PPM is written with just the picture's pixels, and a row of a text drawing becomes
  just its characters. PPM headers, P3's numbers and writing those rows out as lines are only tested.
- **The rounds shown.** `show --return` and `film` choose just the rounds described above, and end at
  the first with every pixel home. Every round up to that one is either shown once or counted as
  skipped. That `show` then draws those rounds, the labels, and printing the counts are only tested.
- **The film's frames.** `film` makes one frame for each of those rounds, in order. The frame has every
  pixel where the recipe puts it, as a block of the chosen scale, with nothing over it. Two pixels have
  the same color in the film exactly when they do in the drawing, and a PPM's stretched levels are
  rounded to the nearest, halves up. A scale is refused exactly when the width would be out of range.
- **The chosen colors.** In each of those frames, a character that `--colors` lists has exactly its
  color. A well-formed list is refused exactly when the drawing is a PPM, or when the list gives one
  color to two characters that are both in the drawing. Reading the list, refusing a malformed one, and
  what the ten names stand for are only tested.

### Only tested
- A film's frames become a sound PNG, with the right durations and labels, and the right colors for
  unlisted characters. The sample cat's films stay under a megabyte, and more rounds take little more
  memory. The tests play films with a decoder of their own, but never in a browser.
- The drawing's file is never changed, a sound one is accepted, and a damaged one is refused with the
  right reason.
- `--out` is saved whole or not at all, a signal leaves no partial file, and a refused film leaves an
  older file as it was.
- The recipe and the options are read rightly, and the commands apply the limits on `--rounds`.
- The bytes get to and from the disk or the terminal unharmed.
- `predict` prints the right table of cycles and waiting time, and `show` draws the right pictures.
- `predict` doesn't stop for having missed a cycle. Its cycles, the round when a drawing reappears, and
  `run`'s picture after very many rounds are also compared with those of a slow, simple version.

## Limits and errors

The exit code is 1 for a drawing that can't be read, 2 for a wrong recipe or option, 3 if output was
lost, and 102 if a drawing is too large for the machine's memory.

`show`, `chart` and `compare` take up to 1,000,000 rounds, or fewer if the frames are large or the grid
is fine. They refuse more, and say what the limit is. Within it, the rounds can still take about 3 GB of
memory.

`--out` is saved whole or not at all, by way of a hidden file beside it, such as `.cat.png.….saving~`.
After one Ctrl-C, or a signal to terminate or hang up, `run` and `film` remove that file, and end by
the signal. The file can still be left by a forced kill (`kill -9`) or another signal such as Ctrl-\,
a second Ctrl-C before it's removed, a crash, running out of memory, a power cut, or a disk that
doesn't answer for 5 seconds. It's then safe to delete, and the next save to the same name does so.

There are three more limits to know of:
- A P3 file that's cut short inside its last number isn't noticed, so `255` may be read as `25`.
- The shell can still overwrite a drawing, as `> drawing`, `>> drawing` and
  `cat drawing | knead run - fold -o drawing` do.
- A pixel of text is one Unicode code point, so a flag or a red heart, which takes two, is refused.

## Speed

The work is shared among all cores, and uses the processor's vector instructions, AVX-512 or AVX2,
where it has them.

- A picture of up to 255 colors is held as one byte a pixel, and any other as three planes of bytes.
- Only a fold or a stack moves pixels. Cuts, flips and turns change how the next one reads them.
- Cycles are followed by working out where pixels go, 32 in a vector, with no table of positions.
- When `run` is asked for many rounds, it moves each pixel along its cycle in one go.

These times are for `fold,cut:1/3,flip` on a painting, on four cores of a Xeon with AVX-512.

| Side | `run` | `chart` | `predict` | Most memory |
|-|-|-|-|-|
| 1,080 | 3 ms | 5 ms | 5 ms | under 15 MB |
| 4,096 | 16 ms | 35 ms | 20 ms | 60 MB |
| 32,768, the largest | 0.7 s | 3 s | 1.4 s | 3.3 GB |

They leave out the time that a disk takes to store `run`'s picture. Text, and a picture that comes
through a pipe, are read whole on one core. `predict` can take several times as long on a page that's
nearly blank, since it has to search the cycles for the paint. Some recipes take far more memory: on
the largest picture, `predict` with `flip,flip` has taken 9.3 GB.

`film` compresses on one core. The sample cat takes 20 ms and under 100 KB. A painting of 4,096 on a
side takes 5 s, or 35 s with `--rounds 100`, and 150 MB of memory either way. `show --return` keeps a
second copy of the picture, and finds the return as `predict` does.

`python3 bench/load.py OLD NEW` times builds on a queue of visitors' pictures, and checks that they
print the same. It takes 2.9 s and 77 MB, or 3.6 s without AVX-512, or 6.6 s on one core.

## Working on the program

    stet prove --thorough
    stet test --thorough --scripts

Those two commands check the proofs and run the tests. NOTES.md has the rules that a change must keep.

- src/main.stet is the command line, and src/commands/ has the tests that run it on a simulated machine.
- What's proved is stated beside the code that it's about, and the longer proofs are in src/proofs/.
  src/kneadings.stet says what it means to have been kneaded, and src/gauges.stet defines the measure.
- src/plain_kneading.stet and src/plain_cycles.stet are the slow, simple versions that tests compare
  with. They share no shortcuts with the commands' code, and should stay that way.
- The scripts in test/ try the built program. test/film.py also holds three films to their checksums.
- The scripts in slow/ have to be run by hand, as each says at its top. One tries the largest picture,
  and the other interrupts films of very long recipes.
