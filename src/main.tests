// These tests run the real main on a simulated machine, as do some in runs/, with these helpers.
import random
import server/scenarios { CommandResult, run_command, write_file }
import ./events { Answer, Reading }
import ./helpers { steady }

// The options that give `steady` its network.
pub const steady_network = "--loss {steady.conditions.loss} --delay {steady.conditions.max_delay}"

pub fn with_tool(scene: fn()) {
  scenarios.run(main, autostart: false, files: [("script", "write 25\nread 2\n")], scene)
}

pub fn expect_played(options: Str, script: Str, stdout: Str) {
  with_tool(() => {
    expect run_command("play - {steady_network} {options}", input: script)
      == CommandResult { stdout }
  })
}

// A script's lines that write each of these tariffs in turn.
pub fn writes(from: Int, to: Int) -> Text {
  List.filled_by(to - from + 1, at => "write {from + at}\n").join("")
}

// Scripts and options.

test "a script from a file or from standard input prints a timeline" with scenarios {
  expected = CommandResult {
    stdout: "     4  wrote 25 as L1.1\n     8  controller 2 read 25 (began at 4)\n"
      + "    10  the run ends, and reads are trustworthy\n\n"
      + "Writes: 1, with 0 new labels\nReads while trustworthy: 1 right, 0 uncertain, 0 wrong\n",
  }

  with_tool(() => {
    expect run_command("-n 3 {steady_network} play script") == expected
    expect run_command("play - -n 3 {steady_network}", input: "write 25\nread 2") == expected
  })
}

test "a script may have comments, blank lines, tabs and CR LF, and overlap operations"
    with scenarios {
  script = "# The evening tariff goes out while a meter is reading.\r\nwrite 25\r\n\r\n"
    + "  start write\t4294967295   # the largest\r\nstart read 1\r\nwait 3\r\nread 2\r\n"
  with_tool(() => {
    write_file("day.txt", script)
    expect run_command("play day.txt -n 3 {steady_network}") == CommandResult {
      stdout: """
             4  wrote 25 as L1.1
             8  wrote 4294967295 as L1.2
             8  controller 1 read 25 (began at 4)
            11  controller 2 read 4294967295 (began at 7)
            13  the run ends, and reads are trustworthy

        Writes: 2, with 0 new labels
        Reads while trustworthy: 2 right, 0 uncertain, 0 wrong

        """,
    }
  })
}

test "the timeline shows a controller that's cut off, and then its read" with scenarios {
  input = "unplug 1\nread 1\nstart read 1\nplug 1"
  with_tool(() => {
    expect run_command("-n 3 {steady_network} play -", input: input).stdout.lines()[..5] == [
      "     0  controller 1 is unplugged",
      "     0  controller 1 is waiting for a majority",
      "     0  controller 1 is still waiting for a majority, and takes nothing new",
      "     0  controller 1 is plugged in",
      "     6  controller 1 read 0 (began at 0)",
    ]
  })
}

test "each option reaches the simulation" with scenarios {
  with_tool(() => {
    usual = run_command("play script")
    for option in ["-n 9", "--seed 2", "--loss 60", "--delay 9"] {
      changed = run_command("play script {option}")
      expect changed.exit_code == 0 and changed.stdout != usual.stdout
    }

    expect run_command("play script -q").stdout
      == "Writes: 1, with 0 new labels\nReads while trustworthy: 1 right, 0 uncertain, 0 wrong\n"
  })
}

// Storms.

test "a storm ends in recovery" (seed: u64) with scenarios {
  with_tool(() => {
    result = run_command("storm --after 15 --seed {seed}")
    expect result.exit_code == 0
    expect result.stdout.count("FAULT") == 5 and result.stdout.count("RECOVERED") == 1
  })
}

test "the seed chooses a storm's victims" with scenarios {
  with_tool(() => {
    var timelines = ""
    for seed in 1..=12 {
      timelines += run_command("-n 3 {steady_network} storm --scramble 1 --seed {seed}").stdout
    }

    for id in 0..3 {
      expect timelines.contains("FAULT: controller {id}'s memory is scrambled")
    }
  })
}

// Exit codes.

test "bad input is refused before anything runs" with scenarios {
  with_tool(() => {
    write_file("latin1", concat(["write 25 # caf", [u8(0xe9)]]))
    expect run_command("play x")
      == CommandResult { exit_code: 2, stderr: "meters: \"x\": no such file or folder\n" }
    expect run_command("play -", input: "write 1\nread 5") == CommandResult {
      exit_code: 2,
      stderr: "meters: line 2: there's no such controller (they're numbered from 0)\n",
    }

    expect run_command("play -", input: "idle 0\nidle soon\n") == CommandResult {
      exit_code: 2,
      stderr: "meters: line 2: expected a count, which is a whole number from 0 to 2^56\n",
    }

    expect run_command("play latin1")
      == CommandResult { exit_code: 2, stderr: "meters: the script isn't UTF-8\n" }

    for option in ["-n 1", "-n 16", "--loss 100", "--delay 0", "--delay 1001", "--patrol -1"] {
      expect run_command("play script {option}").exit_code == 2
    }
  })
}

test "only a reader that exists can be replaced" with scenarios {
  with_tool(() => {
    expect run_command("play -", input: "write 25\nreplace 0\n") == CommandResult {
      exit_code: 2,
      stderr: "meters: line 2: controller 0 is the writer, and can't be replaced\n",
    }

    expect run_command("play - -n 3", input: "replace 3\n") == CommandResult {
      exit_code: 2,
      stderr: "meters: line 1: there's no such controller (they're numbered from 0)\n",
    }
  })
}

test "a storm can't corrupt more controllers than there are" with scenarios {
  fault = each("--scramble", "--max-counters")
  with_tool(() => {
    expect run_command("storm -n 3 {fault} 4")
      == CommandResult { exit_code: 2, stderr: "meters: there are only 3 controllers to corrupt\n" }
  })
}

test "the exit code is 1 once a trustworthy read has failed, whatever follows it" {
  answer: Answer = each(:right(1), :wrong(1), :uncertain)
  was_trusted = each(false, true)
  var output = Report(false)
  with Journal = edit output {
    Journal.note(1, :answered(Reading { reader: 1, began_at: 0, answer, was_trusted }))
    Journal.note(2, :corrupted(:scrambled(1)))
    Journal.note(3, :trusted)
    Journal.note(4, :answered(Reading {
      reader: 1,
      began_at: 3,
      answer: :right(1),
      was_trusted: true,
    }))
  }

  expect conclude(output, 0) == if was_trusted and answer != :right(1) { 1 } else { 0 }
}

// Writes that weren't done.

test "the summary counts a write that was refused" with scenarios {
  script = "unplug 1\nunplug 2\nwrite 25\nwrite 30\nplug 1\nplug 2\nwait 50\nread 1"
  expect_played("-n 3", script, """
         0  controller 1 is unplugged
         0  controller 2 is unplugged
         0  controller 0 is waiting for a majority
         0  controller 0 is still waiting for a majority, and takes nothing new
         0  controller 0 is waiting for a majority
         0  controller 1 is plugged in
         0  controller 2 is plugged in
         4  wrote 25 as L1.1
        54  controller 1 read 25 (began at 50)
        56  the run ends, and reads are trustworthy

    Writes: 1, with 0 new labels
    Writes not done: 1
    Reads while trustworthy: 1 right, 0 uncertain, 0 wrong

    """)
}

test "the summary counts a write that's still open, and traffic that stops early" with scenarios {
  script = "write 20\nunplug 1\nunplug 2\nwrite 25\ntraffic 1000"
  expect_played("-n 3 --patrol 10 -q", script, """
    Writes: 1, with 0 new labels
    Writes not done: 1001
    Repairs: 0
    Reads while trustworthy: 0 right, 0 uncertain, 0 wrong

    """)
}

test "the summary counts a write that was forgotten in a scramble" (seed: u64) with scenarios {
  with_tool(() => {
    result = run_command("play - -q --seed {seed}", input: "start write 25\nscramble 0\nwait 100")
    expect result.exit_code == 0 and result.stdout.lines()[1] == "Writes not done: 1"
  })
}

test "the count of writes not done can outgrow 64 bits" with scenarios {
  script = "unplug 1\nunplug 2\n" + "traffic 72057594037927936\n".repeat(300)
  expect_played("-n 3 -q", script, """
    Writes: 0, with 0 new labels
    Writes not done: 21617278211378380800
    Reads while trustworthy: 0 right, 0 uncertain, 0 wrong

    """)
}

// The number that follows these words in the summary, if they begin one of its lines.
fn count_after(words: Str, stdout: Str) -> Int? {
  line = try stdout.lines().first_where(line => line.starts_with(words))
  line.trim_prefix(words).cut(',').0.to_int()
}

test "writes done and not done add up to those that the script asked for" (seed: u64)
    with scenarios {
  var rng = random.new(seed), input = "", asked = 0
  for _ in 0..rng.below(40) {
    id = rng.below(3)
    count = rng.below(4)
    (line, asks) = match rng.below(10) {
      0 => ("write {count}", 1)
      1 => ("start write {count}", 1)
      2 => ("traffic {count}", count)
      3 => ("idle {10 * count}", 0)
      4 => ("unplug {id}", 0)
      5 => ("plug {id}", 0)
      6 => ("scramble {id}", 0)
      7 => ("max-counter {id}", 0)
      8 => ("garble {count}", 0)
      else => ("replace {1 + id % 2}", 0)
    }

    input.add("{line}\n")
    asked += asks
  }

  patrol = each(0, 7)
  with_tool(() => {
    result = run_command("play - -n 3 --seed {seed} --patrol {patrol}", input: input)
    done = result.stdout.count("  wrote ")
    expect result.exit_code == 0 and done <= asked
    expect count_after("Writes: ", result.stdout) == done
    expect count_after("Writes not done: ", result.stdout)
      == if done == asked { none } else { some(asked - done) }
  })
}

// The examples.

const hidden_rival: [u8] = embed "../examples/hidden-rival.txt"

test "the example does what its comments say" with scenarios {
  with_tool(() => {
    write_file("example", hidden_rival)
    timeline = run_command("play example -n 3").stdout.lines()
    expect timeline.filter(line => not line.contains("plugged"))[..12] == [
      "    16  wrote 25 as L1.1",
      "    16  FAULT: controller 2's memory is scrambled",
      "    46  wrote 30 as L1.2",
      "    70  controller 1 read 30 (began at 46)",
      "    85  controller 2 finished an operation that nobody asked for",
      "    95  controller 1 read 22994, which is WRONG (began at 70)",
      "   121  L1.2 has a rival, so the writer makes label L2",
      "   127  wrote 35 as L2.0",
      "   134  RECOVERED: reads that begin from now on are trustworthy",
      "   139  controller 1 read 35 (began at 127)",
      "   162  wrote 40 as L2.1",
      "   175  controller 2 read 40 (began at 162)",
    ]
  })
}

test "the storm in README.md heals with no new write" with scenarios {
  storm = "storm -n 3 --before 1 --scramble 1 --max-counters 1 --idle 60 --after 0 --seed 4"
  with_tool(() => {
    expect run_command("{storm} --patrol 20").stdout.lines()[7..14] == [
      "    48  controller 0 reports rival L3.15, so the writer starts a repair",
      "    51  controller 1 read 35377, which is WRONG (began at 25)",
      "    56  L1.1 has a rival, so the writer makes label L3",
      "    60  repaired 1 as L3.0",
      "    60  RECOVERED: reads that begin from now on are trustworthy",
      "    79  controller 2 read 1 (began at 64)",
      "    95  the run ends, and reads are trustworthy",
    ]

    unpatrolled = run_command(storm)
    expect unpatrolled.stdout.contains("after 0 writes, NOT trustworthy yet, since a new write")
    expect run_command("{storm} --patrol 0") == unpatrolled
  })
}

const readme: Str = embed "../README.md"

test "the scripts in README.md print all that's shown, and no more" with scenarios {
  (input, command) = each(
    ("write 25\nmax-counter 0\nmax-counter 1\nread 1\nwrite 30\nread 2", "play - -n 3"),
    ("write 25\nreplace 1\nread 1\nreplace 2\nreplace 1\nread 2", "play - -n 3 --loss 0 --delay 1"),
  )

  with_tool(() => {
    lines = run_command(command, input: input).stdout.lines()
    indented = lines.map(line => if line.is_empty() { "\n" } else { "    {line}\n" }).join("")
    expect readme.contains("tmp/main {command}\n{indented}\n")
  })
}
