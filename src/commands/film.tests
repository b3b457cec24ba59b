// Tests the frames that `film` saves, and then `--colors`.
import codec
import system
import server/scenarios { read_file, read_file_bytes, run_command, write_file }
import /src/main { printed, with_tool }
import /src/playback { Frame }
import /src/strips
import ./drawings { face, letter_f, letters, smile }

fn saved_frames(path: Str) -> List<Frame> {
  playback.frames_of(read_file_bytes(path) else panic("the film was saved"))
}

test "film counts its frames, and the rounds that it skips" with scenarios {
  (arguments, input, count) = each(
    ("fold -n 3", face, "8 frames, 9233 rounds skipped"),
    ("flip", "P3\n2 2\n15\n15 0 0  15 0 0\n0 7 15  0 7 15\n", "3 frames, 0 rounds skipped"),
    ("fold,turn -n 1 --scale 32", letters, "4 frames, 1 round skipped"),
    ("fold --scale 22", face, "26 frames, 9215 rounds skipped"),
    ("fold -n 0 --scale 7", letter_f, "2 frames, 1308697097399 rounds skipped"),
    ("fold -n 100 --scale 128", "x", "2 frames, 0 rounds skipped"),
  )

  with_tool(() => {
    expect run_command("film - {arguments} -o film.png", input: input) == printed(count)
    expect count.starts_with("{saved_frames("film.png").size} frames")
  })
}

test "each frame is what run gives, enlarged, above its label" with scenarios {
  // Each frame's round, its duration, and whether it has the mark.
  with_skip: List<(Int, Duration, Bool)> = [
    (0, 2s, false),
    (1, 400ms, false),
    (2, 2s, false),
    (9238, 2s, true),
    (9239, 400ms, false),
    (9240, 2s, false),
  ]

  without_skip = List.filled_by(5, round => (round, if round % 4 == 0 { 2s } else { 400ms }, false))
  (recipe, expected) = each(("fold", with_skip), ("turn", without_skip))
  strip = strips.Strip { width: 132, longest_label: "round {expected[expected.size - 1].0}".size }
  with_tool(() => {
    write_file("drawing", "P3 6 6 255 {List.filled_by(3 * 36, at => "{2 * at}").join(" ")}")
    expect run_command("film drawing {recipe} -n 2 --scale 22 -o film.png").exit_code == 0
    expect saved_frames("film.png") == expected.map(((round, duration, is_marked)) => {
      expect run_command("run drawing {recipe} -n {round} -o still").exit_code == 0
      still = read_file_bytes("still") else panic("the picture was saved")
      rows = still.last_items(3 * 36).chunks(3 * 6).list().flat_map(row => {
        List.filled(
          22,
          row.chunks(3).list().flat_map(pixel => List.filled(22, copy pixel).flatten()),
        )
      })

      Frame { rows: rows + strip.draw("round {round}", is_marked), duration }
    })
  })
}

test "a film that's refused prints no count, and changes no file" with scenarios {
  (arguments, exit_code, reason) = each(
    ("face fold --scale 683 -o older", 2, "--scale has to be from 22 to 682"),
    ("face fold --scale 0 -o older", 2, "--scale"),
    ("face fold --scale 99999999999999999999 -o older", 2, "--scale"),
    ("face fold -n 101 -o older", 2, "--rounds"),
    ("face fold", 2, "--out"),
    ("face fold -o face", 2, "overwrite"),
    ("face knit -o older", 2, "isn't a step"),
    ("older fold -o face", 1, "isn't square"),
    ("face fold -o nowhere/film.png", 3, "no such file or folder"),
  )

  with_tool(() => {
    write_file("face", face)
    write_file("older", "an older film")
    outcome = run_command("film {arguments}")
    expect (outcome.exit_code, outcome.stdout) == (exit_code, "")
    expect outcome.stderr.contains(reason)
    expect read_file("face") == face and read_file("older") == "an older film"
  })
}

test "in every frame, a listed character has the color that was chosen" with scenarios {
  // The colors are those of the drawing's characters, in the order that they first appear.
  (drawing, arguments, count, colors) = each(
    (
      smile,
      "fold -n 2 --colors '#=black,o=orange,.=cdeaff'",
      "6 frames, 9235 rounds skipped",
      "cdeaff 000000 ff8000",
    ),
    (smile, "turn --colors o=8B4513", "5 frames, 0 rounds skipped", "ffffff d20000 8b4513"),
    (
      "== ,\n= ,,\n é,=\né  =\n",
      "stack -n 1 --colors ',=green,==magenta, =f0e0d0,é=gray'",
      "4 frames, 5 rounds skipped",
      "f032e6 f0e0d0 009628 8c8c8c",
    ),
    (
      smile,
      "flip --colors z=123456,#=7a1fa2",
      "3 frames, 0 rounds skipped",
      "ffffff 7a1fa2 000000",
    ),
    ("-|\n|-\n", "flip --colors -=red", "3 frames, 0 rounds skipped", "d20000 000000"),
  )

  with_tool(() => {
    write_file("drawing", drawing)
    expect run_command("film drawing {arguments} -o chosen.png") == printed(count)
    expect run_command("film drawing {arguments.cut_text(" --colors").0} -o usual.png")
      == printed(count)

    // It's the usual film, with the same strip and timing, and one color in place of another.
    (side, usual) = (drawing.lines().size, saved_frames("usual.png"))
    height = side * 512.ceil_div(side)
    var swaps = Map<List<u8>, List<u8>>()
    for pixel in usual[0].rows[..height].flatten().chunks(3) {
      if not swaps.has(pixel) {
        swaps[copy pixel] = codec.from_hex(colors[7 * swaps.size..][..6]) else panic("it's hex")
      }
    }

    expect saved_frames("chosen.png") == usual.map(frame => {
      rows = frame.rows[..height].map(row => row.chunks(3).map(pixel => swaps[pixel]).flatten())
      Frame { ..frame, rows: rows + frame.rows[height..] }
    })
  })
}

test "colors that are refused save nothing" with scenarios {
  (arguments, reason) = each(
    (
      "smile --colors o=teal",
      "white, black, red, blue, yellow, green, magenta, cyan, orange, gray",
    ),
    ("smile --colors z=teal", "unknown color, teal"),
    ("smile --colors o=orange,#=cyan,o=green", "lists o twice"),
    ("smile --colors z=red,z=red", "lists z twice"),
    ("smile --colors o=orange,#", "takes entries"),
    ("smile --colors ''", "takes entries"),
    ("smile --colors {system.decode_file_name([0xe9])}=red", "takes entries"),
    ("smile --colors o=black,#=000000", "the same color"),
    ("dots --colors o=orange", "a PPM has colors of its own"),
  )

  with_tool(() => {
    write_file("smile", smile)
    write_file("dots", "P3\n2 2\n255\n255 0 0  0 255 0\n0 0 255  9 9 9\n")
    write_file("older", "an older film")
    for out in ["older", "new", "/dev/stdout"] {
      outcome = run_command("film {arguments} fold -o {out}")
      expect (outcome.exit_code, outcome.stdout) == (2, "")
      expect outcome.stderr.contains("--colors") and outcome.stderr.contains(reason)
    }

    expect read_file("older") == "an older film" and read_file("new") is none
  })
}

test "film's help shows --colors" with scenarios {
  with_tool(() => {
    expect run_command("film --help").stdout.contains("--colors LIST")
  })
}
