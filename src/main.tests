// These tests run the real main on a simulated machine.
import server/scenarios { CommandResult, run_command, write_file }
import ./events { Answer, Reading }

fn with_tool(scene: fn()) {
  scenarios.run(main, autostart: false, files: [("script", "write 25\nread 2\n")], scene)
}

// With no loss and a delay of one tick, every operation takes four ticks.
const steady = "-n 3 --loss 0 --delay 1"

test "a script from a file or from standard input prints a timeline" with scenarios {
  expected = CommandResult {
    stdout: "     4  wrote 25 as L1.1\n     8  controller 2 read 25 (began at 4)\n"
      + "    10  the run ends, and reads are trustworthy\n\n"
      + "Writes: 1, with 0 new labels\nReads while trustworthy: 1 right, 0 uncertain, 0 wrong\n",
  }

  with_tool(() => {
    expect run_command("{steady} play script") == expected
    expect run_command("play - {steady}", input: "write 25\nread 2") == expected
  })
}

test "bad input is refused before anything runs" with scenarios {
  with_tool(() => {
    write_file("latin1", concat(["write 25 # caf", [u8(0xe9)]]))
    expect run_command("play x")
      == CommandResult { exit_code: 2, stderr: "meters: \"x\": no such file or folder\n" }
    expect run_command("play -", input: "write 1\nread 5") == CommandResult {
      exit_code: 2,
      stderr: "meters: line 2: there's no such controller (they're numbered from 0)\n",
    }

    expect run_command("play -", input: "idle 0\nidle soon\n") == CommandResult {
      exit_code: 2,
      stderr: "meters: line 2: expected a count, which is a whole number from 0 to 2^56\n",
    }

    expect run_command("play latin1")
      == CommandResult { exit_code: 2, stderr: "meters: the script isn't UTF-8\n" }

    for option in ["-n 1", "-n 16", "--loss 100", "--delay 0", "--delay 1001", "--patrol -1"] {
      expect run_command("play script {option}").exit_code == 2
    }
  })
}

test "the summary says when reads became trustworthy again" with scenarios {
  input = "write 25\nmax-counter 0\nmax-counter 1\nread 1\nwrite 30\nread 2"
  with_tool(() => {
    expect run_command("{steady} play -", input: input) == CommandResult {
      stdout: """
             4  wrote 25 as L1.1
             4  FAULT: controller 0's counter is set to its maximum
             4  FAULT: controller 1's counter is set to its maximum
             8  controller 1 read 25 (began at 4)
            10  L1.15 is full, so the writer makes label L2
            12  wrote 30 as L2.0
            12  RECOVERED: reads that begin from now on are trustworthy
            16  controller 2 read 30 (began at 12)
            18  the run ends, and reads are trustworthy

        Writes: 2, with 1 new label
        Reads while trustworthy: 1 right, 0 uncertain, 0 wrong
        Reads while in doubt: 1 right, 0 uncertain, 0 wrong
        In doubt from tick 4, and after 1 write, trustworthy again at tick 12

        """,
    }
  })
}

test "the summary says why reads aren't trustworthy yet" with scenarios {
  with_tool(() => {
    expect run_command("{steady} -q play -", input: "unplug 2\nscramble 2\nwrite 25").stdout
      .ends_with(
        "tick 0, and after 1 write, NOT trustworthy yet, since controller 2 has a leftover version\n"
      )
    expect not run_command("{steady} -q play -", input: "garble 5").stdout.contains("doubt")
  })
}

test "a storm ends in recovery" (seed: u64) with scenarios {
  with_tool(() => {
    result = run_command("storm --after 15 --seed {seed}")
    expect result.exit_code == 0
    expect result.stdout.count("FAULT") == 5 and result.stdout.count("RECOVERED") == 1
  })
}

test "a storm can't corrupt more controllers than there are" with scenarios {
  with_tool(() => {
    expect run_command("storm -n 3 --scramble 4")
      == CommandResult { exit_code: 2, stderr: "meters: there are only 3 controllers to corrupt\n" }
  })
}

test "the exit code is 1 once a trustworthy read has failed, whatever follows it" {
  answer: Answer = each(:right(1), :wrong(1), :uncertain)
  was_trusted = each(false, true)
  var output = Report(false)
  with Journal = edit output {
    Journal.note(1, :answered(Reading { reader: 1, began_at: 0, answer, was_trusted }))
    Journal.note(2, :corrupted(:scramble(1)))
    Journal.note(3, :trusted)
    Journal.note(4, :answered(Reading {
      reader: 1,
      began_at: 3,
      answer: :right(1),
      was_trusted: true,
    }))
  }

  expect conclude(output) == if was_trusted and answer != :right(1) { 1 } else { 0 }
}

test "the timeline shows a controller that's cut off, and then its read" with scenarios {
  input = "unplug 1\nread 1\nstart read 1\nplug 1"
  with_tool(() => {
    expect run_command("{steady} play -", input: input).stdout.lines()[..5] == [
      "     0  controller 1 is unplugged",
      "     0  controller 1 is waiting for a majority",
      "     0  controller 1 is still waiting for a majority, and takes nothing new",
      "     0  controller 1 is plugged in",
      "     6  controller 1 read 0 (began at 0)",
    ]
  })
}

test "each option reaches the simulation" with scenarios {
  with_tool(() => {
    usual = run_command("play script")
    for option in ["-n 9", "--seed 2", "--loss 60", "--delay 9"] {
      changed = run_command("play script {option}")
      expect changed.exit_code == 0 and changed.stdout != usual.stdout
    }

    expect run_command("play script -q").stdout
      == "Writes: 1, with 0 new labels\nReads while trustworthy: 1 right, 0 uncertain, 0 wrong\n"
  })
}

test "the seed chooses a storm's victims" with scenarios {
  with_tool(() => {
    var timelines = ""
    for seed in 1..=12 {
      timelines += run_command("{steady} storm --scramble 1 --seed {seed}").stdout
    }

    for id in 0..3 {
      expect timelines.contains("FAULT: controller {id}'s memory is scrambled")
    }
  })
}

const hidden_rival: [u8] = embed "../examples/hidden-rival.txt"

test "the example does what its comments say" with scenarios {
  with_tool(() => {
    write_file("example", hidden_rival)
    timeline = run_command("play example -n 3").stdout.lines()
    expect timeline.filter(line => not line.contains("plugged"))[..12] == [
      "    16  wrote 25 as L1.1",
      "    16  FAULT: controller 2's memory is scrambled",
      "    46  wrote 30 as L1.2",
      "    70  controller 1 read 30 (began at 46)",
      "    85  controller 2 finished an operation that nobody asked for",
      "    95  controller 1 read 22994, which is WRONG (began at 70)",
      "   121  L1.2 has a rival, so the writer makes label L2",
      "   127  wrote 35 as L2.0",
      "   134  RECOVERED: reads that begin from now on are trustworthy",
      "   139  controller 1 read 35 (began at 127)",
      "   162  wrote 40 as L2.1",
      "   175  controller 2 read 40 (began at 162)",
    ]
  })
}

test "the timeline says when the writer has lost its tariff" with scenarios {
  with_tool(() => {
    timeline = run_command("{steady} play - --patrol 50", input: "scramble 0\nwait 200").stdout
    expect timeline.lines().filter(line => line.contains("lost"))
      == ["    50  the writer has lost its tariff, and needs a new write"]
    expect not run_command("{steady} play -", input: "scramble 0\nwait 200").stdout.contains("lost")
  })
}
