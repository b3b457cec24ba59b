# Reviews

## 2027-01-08, after `film --colors`

### What was tried
- About 14,000 random drawings and recipes, in text, P3 and P6, with sides of 1 to 600 and up to 3,000
  colors. `run`, `predict`, the numbers of `chart` and `compare`, `show`'s shades, and every frame and
  duration of `film`, with and without `--colors`, were compared with a separate model in Python. The
  only differences were bug 1.
- Odd and malformed lists of colors, and the colors that unlisted characters get. 300 films without
  `--colors` have the same bytes as those from the build before that option.
- Damaged, cut and doubled files, a drawing replaced while it's read, `--out` as a link to the drawing,
  a full disk, an interrupted film, four films saved to one name at once, and five terminal settings.
- Sides of 4,095, 4,096 and 32,768, a million rounds, and a recipe of 900 steps. Nothing panicked, and
  the slowest took 11 s.

### Bugs, worst first

**1. Without color, `show` garbles a PPM that's white at its right edge.** Any picture on white paper
does it, if two frames fit side by side and the output is a pipe, a file, `NO_COLOR=1` or `TERM=dumb`.
`show --return` does it too. A terminal with color is fine. This is a black bar on white, 8 x 8:

    { echo P3 8 8 1; for y in 1 2 3 4 5 6 7 8; do echo 0 0 0; yes 1 1 1 | head -7; done; } > bar.ppm
    knead show bar.ppm flip -n 2 | cat

Each frame should be under its own label, and round 2 should be the drawing again:

    round 0   round 1   round 2
    @                @  @

It exits with 0, and prints this for each of the four lines:

    round 0   round 1   round 2
    @         @  @

So round 1 seems to have two bars, and round 2 none. Each line moves left by its own amount, so a
less regular picture is torn as well.

**2. With `--measure origins`, `chart` and `compare` say "It's back" when the drawing isn't.**

    knead chart drawings/cat.txt fold,turn,cut --measure origins -n 2
    knead compare drawings/cat.txt fold,turn,cut --measure origins -n 4

The cat is first back in round 4, as `predict` says, and `run -n 2` gives a scrambled one. NOTES.md
says that an unmixed verdict is called final only if the drawing came back within the charted rounds.
But both commands mark round 2 as `back`, and `compare` prints these three lines together:

    It's back after 2 rounds, so no more kneading could mix it.
    Every pixel is first home after 4 rounds.
    The drawing doesn't reappear any sooner.

This one is mild. In round 2 every pixel is in its own region again, so it's true that more kneading
couldn't mix it. But a visitor is given two different rounds for the return.

### For the owner to decide
Each of these was seen, and may be what you want.

- **A second `--colors` silently drops the first.** With `--colors o=red --colors '#=blue'`, the `o`
  isn't red, and the exit code is 0. A visitor who adds to the staff's list would lose it. Should the
  lists be joined, or the second refused?
- **An unlisted character can look just like a chosen one, if the drawing has more than ten.** With
  rows `abcd efgh ijkl mnop` and `--colors a=d1ab8c`, `k` keeps `d1ab8d`. README.md says that it gets a
  free color if you chose "one very like it". NOTES.md promises that only for the ten named colors.
- **One color for two drawn characters is refused,** as `#=black,o=000000` is. That's NOTES.md's open
  question. A list that staff keep all day can therefore work for one visitor and fail for the next.
- **The shell can destroy the drawing.** `knead run d fold > d` empties it, `>> d` doubles it, and
  `cat d | knead run - fold -o d` replaces it. The last two give no warning.
- **Two kinds of damaged drawing are read without a warning.** `P3 1 1 255 1 2 25`, cut from `255`, gets
  a blue of 25. A PPM whose writer has paused halfway through overwriting it in place comes out half
  old and half new.
- **`film` can exit with 3 after it has replaced an older film,** as with `-o old.png > /dev/full`.
- **The largest picture can take far more than README.md's 3.3 GB,** which is for one recipe.
  `predict` with `flip,flip` took 9.3 GB.
