// These tests run the real main on a simulated machine.
import server/scenarios { CommandResult, run_command }

fn with_tool(scene: fn()) {
  scenarios.run(main, autostart: false, files: [("script", "write 25\nread 2\n")], scene)
}

// With no loss and a delay of one tick, every operation takes four ticks.
const steady = "-n 3 --loss 0 --delay 1"

test "a script from a file or from standard input prints a timeline" with scenarios {
  expected = CommandResult {
    stdout: "     4  wrote 25 as L1.1\n     8  controller 2 read 25\n"
      + "    10  the run ends, and reads are trustworthy\n\n"
      + "Writes: 1, with 0 new labels\nReads: 1 right, 0 uncertain, 0 wrong\n",
  }

  with_tool(() => {
    expect run_command("{steady} play script") == expected
    expect run_command("play - {steady}", input: "write 25\nread 2") == expected
  })
}

test "bad input is refused before anything runs" with scenarios {
  with_tool(() => {
    expect run_command("play x")
      == CommandResult { exit_code: 2, stderr: "meters: \"x\": no such file or folder\n" }
    expect run_command("play -", input: "write 1\nread 5") == CommandResult {
      exit_code: 2,
      stderr: "meters: line 2: there's no such controller (they're numbered from 0)\n",
    }

    for option in ["-n 1", "-n 16", "--loss 100", "--delay 0", "--delay 1001"] {
      expect run_command("play script {option}").exit_code == 2
    }
  })
}
