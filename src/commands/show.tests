// Tests what `show` draws, with and without `--return`.
import server/scenarios { run_command }
import /src/main { printed, with_tool }
import ./drawings { face, letter_f }

test "show draws each round" with scenarios {
  with_tool(() => {
    expect run_command("show letters stack -n 1") == printed("""
      round 0  round 1
      abcd     cgdh
      efgh     kolp
      ijkl     aebf
      mnop     imjn
      """)
  })
}

test "show widens the narrow characters of a drawing that has a wide one" with scenarios {
  with_tool(() => {
    expect run_command("show - fold -n 2", input: "🟥🟥..\n🟥...\n....\n...o\n") == printed("""
      round 0   round 1   round 2
      🟥🟥. .   o . . .   . . . 🟥
      🟥. . .   . . . .   . . . .
      . . . .   🟥🟥🟥.   o . . .
      . . . o   . . . .   🟥. 🟥.
      """)
  })
}

test "frames stay under their labels when a picture is white at its right edge" with scenarios {
  (black, white) = ("0 0 0  ", "1 1 1  ")
  bar = "P3\n8 8\n1\n" + "{black}{white.repeat(7)}\n".repeat(8)
  marks = "P3\n5 5\n1\n"
    + [2, 1, 0, 0, 3].map(width => "{black.repeat(width)}{white.repeat(5 - width)}\n").join("")
  with_tool(() => {
    expect run_command("show - flip -n 2", input: bar) == printed("""
      round 0   round 1   round 2
      @                @  @
      @                @  @
      @                @  @
      @                @  @
      """)

    expect run_command("show - fold --return -n 2", input: marks) == printed("""
      round 0  round 1  round 2
      @+                    +
               @@@
      @@@               @@@@@

      115 rounds skipped

      round 118  round 119  round 120
      + @            +      @+
                 @+  @
      @@  @                 @@@
      """)
  })
}

test "show --return skips to the last rounds, and lays out each part by itself" with scenarios {
  with_tool(() => {
    expect run_command("show - fold --return -n 1", input: face) == printed("""
      round 0  round 1
      .####.   .##.#+
      #o..o#   ##+...
      #....#   #.o#.#
      #+..+#   .##o#.
      #.++.#   ##.+..
      .####.   #..#+#

      9237 rounds skipped

      round 9239  round 9240
      #.+#..      .####.
      +.#..#      #o..o#
      #+.#.o      #....#
      .+#o.#      #+..+#
      .##.##      #.++.#
      ##.##.      .####.
      """)

    expect run_command("show letters fold,turn --return -n 1") == printed("""
      round 0  round 1
      abcd     iahp
      efgh     medl
      ijkl     jbgo
      mnop     nfck

      1 round skipped

      round 3  round 4
      bjog     abcd
      fnkc     efgh
      aiph     ijkl
      emld     mnop
      """)
  })
}

test "show --return draws each round once if the parts meet, and none past home" with scenarios {
  rounds = each(2, 3, 5, 1_000_000)
  with_tool(() => {
    expect run_command("show letters fold --return -n {rounds}") == printed("""
      round 0  round 1  round 2  round 3  round 4  round 5
      abcd     plok     nfjb     mdel     ikhf     abcd
      efgh     hdgc     ckgo     obgj     jlge     efgh
      ijkl     aebf     phld     ncfk     modb     ijkl
      mnop     imjn     aiem     pahi     npca     mnop
      """)
  })
}

test "show --return counts down to a home that's far off" with scenarios {
  with_tool(() => {
    expect run_command("show - fold --return -n 1", input: letter_f) == printed("""
      round 0               round 1
      ################....  ....................
      ################....  ....................
      ################....  ....................
      ###.................  ....................
      ###.................  .................#.#
      ###.................  ................####
      ###.................  ....................
      ###.................  ....................
      ############........  .........#.#.#.#.#.#
      ############........  ........############
      ############........  ####################
      ###.................  #######.#.#.#.#.#.#.
      ###.................  ######..............
      ###.................  ######..............
      ###.................  ####################
      ###.................  #######.#.#.#.#.#.#.
      ###.................  ######..............
      ###.................  ######..............
      ###.................  ######..............
      ###.................  ######..............

      1308697097397 rounds skipped

      home-1                home
      ######........######  ################....
      ######........######  ################....
      ##............######  ################....
      #.............######  ###.................
      ##.................#  ###.................
      #.................##  ###.................
      ##.................#  ###.................
      #.................##  ###.................
      ##.................#  ############........
      #.................##  ############........
      ##.................#  ############........
      #.................##  ###.................
      ##.................#  ###.................
      #.................##  ###.................
      ##..........########  ###.................
      #...........########  ###.................
      ##..........########  ###.................
      #...........########  ###.................
      ##..........########  ###.................
      #...........########  ###.................
      """)
  })
}
