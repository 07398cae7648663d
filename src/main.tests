// These tests run the real main on a simulated machine.
import server/scenarios { CommandResult, run_command, write_file }

fn with_tool(scene: fn()) { scenarios.run(main, autostart: false, scene) }

test "it prints the same on any number of threads" with scenarios {
  with_tool(() => {
    alone = run_command("cube --particles 64 --steps 20 -j 1")
    expect alone.exit_code == 0 and alone.stdout.contains("\nBits     1f5bcb2b27f1aaa2\n")
    for threads in [2, 5, 1000] {
      expect run_command("cube --particles 64 --steps 20 -j {threads}") == alone
    }
  })
}

test "a runaway step or an overflow stops the run with an explanation, and no verdict"
    with scenarios {
  with_tool(() => {
    command = "cube --particles 512 --views 0 -j {each(1, 3)}"
    (runaway, overflow) = (run_command("{command} --step 5ms"), run_command("{command} --step 8ms"))
    for stopped in [runaway, overflow] {
      expect stopped.exit_code == 3 and stopped.stdout.lines().size == 2
    }

    expect overflow.stderr
      == "jelly: overflow in step 3: a stress grew too large for its fixed-point number. The longest safe step is 2032us.\n"
    expect runaway.stderr
      == "jelly: runaway in step 16: some jelly would swell or shrink by over a quarter in one step. The longest safe step is 2032us.\n"
  })
}

test "a setup that can't be run is refused" with scenarios {
  with_tool(() => {
    expect run_command("--particles 10") == CommandResult {
      exit_code: 2,
      stderr: "jelly: there aren't enough particles for 4 across the mould and 4 up it\n",
    }

    for arguments in ["teapot", "-f 0", "--steps 0", "-j 0", "--step 2s", "--height -1"] {
      refused = run_command(arguments)
      expect refused.exit_code == 2 and refused.stdout == "" and refused.stderr != ""
    }
  })
}

fn run_dessert(file: Str, options: Str = "") -> CommandResult {
  write_file("own.txt", file)
  run_command("--dessert own.txt {options}")
}

test "a dessert's volumes and particles are given layer by layer" with scenarios {
  with_tool(() => {
    crown =
      "round 40 160 140 firmness 12000 hole 50\nsquare 40 90 90\nround 40 80 0 firmness 2000\n"
    alone = run_dessert(crown, "--particles 420 --steps 5 --views 0 -j 1")
    expect alone.exit_code == 0 and alone.stdout.starts_with("""
      Mould: own.txt, 160 mm wide and 120 mm tall. Volume: 1,020 ml
      Layer 1: 40 mm, 12,000 Pa, 629 ml
      Layer 2: 40 mm, 5,000 Pa, 324 ml
      Layer 3: 40 mm, 2,000 Pa, 67 ml
      388 particles, 5 steps of 1,791 us
      """)

    expect alone.stdout.contains("""
      Torn     0 of 388 particles
               layer 1: 0 of 260
               layer 2: 0 of 108
               layer 3: 0 of 20
      Grid
      """)

    expect run_dessert(crown, "--particles 420 --steps 5 --views 0 -j 3") == alone
  })
}

test "a straight square dessert has the cube's bits, in one layer or in several" with scenarios {
  with_tool(() => {
    file = each("square 100 100 100", "square 30 100 100\nsquare 70 100 100 firmness 5000")
    expect run_dessert(file, "--particles 64 --steps 20").stdout
      .contains("\nBits     1f5bcb2b27f1aaa2\n")
  })
}

fn refusal(message: Str) -> CommandResult {
  CommandResult { exit_code: 2, stderr: "jelly: {message}\n" }
}

test "a dessert that can't be run is refused, with the reason" with scenarios {
  with_tool(() => {
    expect run_command("--dessert lost.txt")
      == refusal("can't read lost.txt: no such file or folder")
    expect run_dessert("# nothing yet\n") == refusal("the dessert's file has no layers")
    expect run_dessert("# the top would fall through\nround 40 160 160 hole 60\n\nround 40 60 80\n")
      == refusal("line 4: this layer's bottom has to be wider than the hole in the layer below")

    glazed = "square 50 100 100\nsquare 1 100 100 firmness 30000\nsquare 49 100 100\n"
    expect run_dessert(glazed, "--particles 1000") == refusal(
      "line 2: this layer is too fine for the lattice, since its particles would make under half of its volume. Try more --particles."
    )

    for options in ["--particles 10", "--step 1us", "--step 1s"] {
      expect run_dessert(glazed, options) == run_command("cube {options}")
    }
  })
}

test "a soft filling or base that the lattice would hold up is refused" with scenarios {
  with_tool(() => {
    reason = "this layer is too fine for the lattice, since it's soft, and would be held stiff, with fewer than 7 rows of particles between far firmer jelly above and such jelly or the plate below. Try more --particles."
    filled = "round 48 100 100\nround 8 100 100 firmness 1\nround 48 100 100\n"
    expect run_dessert(filled, "--firmness 30000 --steps 1 --views 0")
      == refusal("line 2: {reason}")

    base = "square 60 70 70 firmness 2000\nsquare 20 70 70 firmness 10001\n"
    expect run_dessert(base, "--particles 392 --steps 1 --views 0") == refusal("line 1: {reason}")
  })
}

test "a dessert's file can have 1,000,000 bytes, and no more" with scenarios {
  with_tool(() => {
    (file, options) = ("square 100 100 100 #".pad_end(1_000_000), "--particles 64 --steps 1")
    expect run_dessert(file, options).exit_code == 0
    expect run_dessert(file + " ", options)
      == refusal("the dessert's file is too large, at over 1,000,000 bytes")
  })
}

test "a dessert can't be given a mould or a size" with scenarios {
  with_tool(() => {
    refused = run_dessert("square 100 100 100", each("dome", "cube", "--width 100", "--height 120"))
    expect refused.exit_code == 2 and refused.stdout == ""
    expect refused.stderr.contains("--dessert can't be used with")
  })
}

test "the first tear is given from the step in which it happens, and not before" with scenarios {
  set_time_limit(120s)
  with_tool(() => {
    command = "cube --firmness 3000 --particles 343 --views 0 -j {each(1, 3)}"
    expect run_command("{command} --steps 53").stdout
      .contains("\nTorn     0 of 343 particles\nGrid ")
    expect run_command("{command} --steps 54").stdout.contains("""
      Torn     1 of 343 particles
      First    tear in step 54, at 0.132 s, 21 mm up and 29 mm out
      Grid
      """)
  })
}
