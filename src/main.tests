// These tests run the real main on a simulated machine.
import server/scenarios { CommandResult, run_command }

fn with_tool(scene: fn()) { scenarios.run(main, autostart: false, scene) }

test "it prints the same on any number of threads" with scenarios {
  with_tool(() => {
    alone = run_command("cube --particles 64 --steps 20 -j 1")
    expect alone.exit_code == 0 and alone.stdout.contains("\nBits     1f5bcb2b27f1aaa2\n")
    for threads in [2, 5, 1000] {
      expect run_command("cube --particles 64 --steps 20 -j {threads}") == alone
    }
  })
}

test "a runaway step or an overflow stops the run with an explanation, and no verdict"
    with scenarios {
  with_tool(() => {
    command = "cube --particles 512 --views 0 -j {each(1, 3)}"
    (runaway, overflow) = (run_command("{command} --step 5ms"), run_command("{command} --step 8ms"))
    for stopped in [runaway, overflow] {
      expect stopped.exit_code == 3 and stopped.stdout.lines().size == 2
    }

    expect overflow.stderr
      == "jelly: overflow in step 3: a stress grew too large for its fixed-point number. The longest safe step is 2032us.\n"
    expect runaway.stderr
      == "jelly: runaway in step 16: some jelly would swell or shrink by over a quarter in one step. The longest safe step is 2032us.\n"
  })
}

test "a setup that can't be run is refused" with scenarios {
  with_tool(() => {
    expect run_command("--particles 10") == CommandResult {
      exit_code: 2,
      stderr: "jelly: there aren't enough particles for 4 across the mould and 4 up it\n",
    }

    for arguments in ["teapot", "-f 0", "--steps 0", "-j 0", "--step 2s", "--height -1"] {
      refused = run_command(arguments)
      expect refused.exit_code == 2 and refused.stdout == "" and refused.stderr != ""
    }
  })
}
