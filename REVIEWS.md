# Reviews

## 2027-01-08, after `film --colors`

### What was tried
- About 14,000 random drawings and recipes, in text, P3 and P6, with sides of 1 to 600 and up to 3,000
  colors. `run`, `predict`, the numbers of `chart` and `compare`, `show`'s shades, and every frame and
  duration of `film`, with and without `--colors`, were compared with a separate model in Python. The
  only differences were bug 1.
- Odd and malformed lists of colors, and the colors that unlisted characters get. 300 films without
  `--colors` have the same bytes as those from the build before that option.
- Damaged, cut and doubled files, a drawing replaced while it's read, `--out` as a link to the drawing,
  a full disk, an interrupted film, four films saved to one name at once, and five terminal settings.
- Sides of 4,095, 4,096 and 32,768, a million rounds, and a recipe of 900 steps. Nothing panicked, and
  the slowest took 11 s.

### Bugs, worst first

**1. Without color, `show` garbles a PPM that's white at its right edge.** Any picture on white paper
does it, if two frames fit side by side and the output is a pipe, a file, `NO_COLOR=1` or `TERM=dumb`.
`show --return` does it too. A terminal with color is fine. This is a black bar on white, 8 x 8:

    { echo P3 8 8 1; for y in 1 2 3 4 5 6 7 8; do echo 0 0 0; yes 1 1 1 | head -7; done; } > bar.ppm
    knead show bar.ppm flip -n 2 | cat

Each frame should be under its own label, and round 2 should be the drawing again:

    round 0   round 1   round 2
    @                @  @

It exits with 0, and prints this for each of the four lines:

    round 0   round 1   round 2
    @         @  @

So round 1 seems to have two bars, and round 2 none. Each line moves left by its own amount, so a
less regular picture is torn as well.

**2. With `--measure origins`, `chart` and `compare` say "It's back" when the drawing isn't.**

    knead chart drawings/cat.txt fold,turn,cut --measure origins -n 2
    knead compare drawings/cat.txt fold,turn,cut --measure origins -n 4

The cat is first back in round 4, as `predict` says, and `run -n 2` gives a scrambled one. NOTES.md
says that an unmixed verdict is called final only if the drawing came back within the charted rounds.
But both commands mark round 2 as `back`, and `compare` prints these three lines together:

    It's back after 2 rounds, so no more kneading could mix it.
    Every pixel is first home after 4 rounds.
    The drawing doesn't reappear any sooner.

This one is mild. In round 2 every pixel is in its own region again, so it's true that more kneading
couldn't mix it. But a visitor is given two different rounds for the return.

### For the owner to decide
Each of these was seen, and may be what you want.

- **A second `--colors` silently drops the first.** With `--colors o=red --colors '#=blue'`, the `o`
  isn't red, and the exit code is 0. A visitor who adds to the staff's list would lose it. Should the
  lists be joined, or the second refused?
- **An unlisted character can look just like a chosen one, if the drawing has more than ten.** With
  rows `abcd efgh ijkl mnop` and `--colors a=d1ab8c`, `k` keeps `d1ab8d`. README.md says that it gets a
  free color if you chose "one very like it". NOTES.md promises that only for the ten named colors.
- **One color for two drawn characters is refused,** as `#=black,o=000000` is. That's NOTES.md's open
  question. A list that staff keep all day can therefore work for one visitor and fail for the next.
- **The shell can destroy the drawing.** `knead run d fold > d` empties it, `>> d` doubles it, and
  `cat d | knead run - fold -o d` replaces it. The last two give no warning.
- **Two kinds of damaged drawing are read without a warning.** `P3 1 1 255 1 2 25`, cut from `255`, gets
  a blue of 25. A PPM whose writer has paused halfway through overwriting it in place comes out half
  old and half new.
- **`film` can exit with 3 after it has replaced an older film,** as with `-o old.png > /dev/full`.
- **The largest picture can take far more than README.md's 3.3 GB,** which is for one recipe.
  `predict` with `flip,flip` took 9.3 GB.

## 2027-01-08, a second look

The code hasn't changed since the review above, so its two bugs and its questions are still open.

### What was tried
- About 3,400 random PPMs and recipes, with sides up to 2,500, on one, three and four cores, built with
  and without AVX-512. `predict`, `run`'s jumps both ways, and every cell that `show --return` draws on
  a full-color terminal 1 to 300 wide were compared with a separate model in C. None differed.
- Giving `predict`'s count back to `run`, on sides of 1,000 to 32,766. That found the bug below.
- Every code point as a pixel, a drawing of a million different characters, a byte order mark, CRLF,
  odd PPM headers, and odd numbers for `--rounds` and `--scale`.
- `--out` as a hard link, a dangling link, a loop of links, a named pipe or a standard stream, names that
  aren't UTF-8, and closed standard streams.
- About 2,200 recipes on a nearly blank page, in search of a slow one, and `show`, `chart` and `compare`
  at their limits on rounds. Nothing panicked. The slowest `predict` took 22 s, on the largest side,
  and the slowest command took 35 s, for a million rounds of `compare`.

### Bugs

**1. `run` refuses a count of more than 5,000 digits, even one that `predict` has just announced.**
It takes a large picture. With plain `fold`, a side of 9,600 works, but 10,800, 12,000 and 20,000 don't.
This count has 5,253 digits:

    { printf 'P6\n10000 10000\n255\n'; head -c 300000000 /dev/zero; } > page.ppm
    home=$(knead predict page.ppm fold,cut | sed -n 's/.*first home after \([0-9]*\) .*/\1/p')
    knead run page.ppm fold,cut -n $home -o back.ppm

It should save the drawing as it was. README.md says that `run` takes any number of rounds, and shows
this very way to check a prediction. But it saves nothing, exits with 2, and gives a false reason:

    knead: --rounds must be a whole number, 0 or more (see --help)

Any drawing shows the limit: `knead run drawings/cat.txt fold -n $(printf '1%05000d' 0)` is refused,
and one zero fewer works. The longest count seen had 16,636 digits, for `fold` on a side of 32,766.

### For the owner to decide
Each of these was seen, and may be what you want.

- **A recipe that only slides the drawing can be called MIXED.** With 16 rows of `####....####....`,
  `chart` with `cut:1/8` gives 100% and MIXED in round 1, though the stripes are as wide as ever. They
  now straddle the regions, so that's right by the measure. `--measure origins` says UNMIXED.
- **The limit of "about a gigabyte" can let through nearly three.** `show -n 1000000` took 3.0 GB on
  16 x 16 emoji, and `compare drawings/cat.txt fold,cut:1/3 -n 1000000 --grid 32` took 2.7 GB.
- **The count can end up in a film.** If `-o` is a link to /dev/stdout, or is /proc/self/fd/1, the line
  `12 frames, 0 rounds skipped` follows the PNG's last chunk. `-o /dev/stdout` itself is fine.
- **The shell has one more way to replace the drawing,** with no warning: `knead run - fold -o d <> d`.
- **Three invisible characters are accepted,** though NOTES.md says that those are refused: the soft
  hyphen, and the Hangul fillers U+3164 and U+FFA0.
- **Two small slips in `chart`'s text.** A recipe of more than 50 characters pushes the headings `even`
  and `unmixed` off their columns. And NO VERDICT says "Try --measure origins" when that's in use.
