// Reads a script, which has one instruction on each line. README.md lists them.
import ./controller { writer_id }
import ./register { Tariff }
import ./rounds { ClusterSize }
import ./scenario { Step }

pub table Problem | message: Str {
  unknown         | "this isn't an instruction, or it has the wrong number of words"
  bad_tariff      | "a tariff is a whole number from 0 to 4294967295"
  bad_count       | "expected a count, which is a whole number from 0 to 2^56"
  bad_controller  | "there's no such controller (they're numbered from 0)"
  writer_reads    | "controller 0 is the writer, and only the others read"
  writer_replaced | "controller 0 is the writer, and can't be replaced"
}

pub data Mistake { line: Int, problem: Problem }

pub fn parse(text: Str, controllers: ClusterSize) -> List<Step> {
  var steps = List<Step>()
  for index, line in text.lines() {
    (instruction, _) = line.cut('#')
    parsed = parse_instruction(instruction.words().list(), controllers) catch problem {
      fail Mistake { line: index + 1, problem }
    }

    steps.append(parsed)
  }

  steps
}

fn parse_instruction(words: [Str], controllers: ClusterSize) -> List<Step> {
  match words {
    [] => []
    ["write", tariff] => [:start_write(parse_tariff(tariff)), :finish(writer_id)]
    ["start", "write", tariff] => [:start_write(parse_tariff(tariff))]
    ["read", word] => {
      id = parse_reader(word, controllers)
      [:start_read(id), :finish(id)]
    }
    ["start", "read", id] => [:start_read(parse_reader(id, controllers))]
    ["traffic", writes] => [:traffic(parse_count(writes))]
    ["wait", ticks] => [:wait(parse_count(ticks))]
    ["idle", ticks] => [:idle(parse_count(ticks))]
    ["unplug", id] => [:unplug(parse_controller(id, controllers))]
    ["plug", id] => [:plug(parse_controller(id, controllers))]
    ["replace", word] => {
      id = parse_controller(word, controllers)
      if id == writer_id { fail Problem.writer_replaced }
      [:replace(id)]
    }
    ["max-counter", id] => [:corrupt(:max_counter(parse_controller(id, controllers)))]
    ["scramble", id] => [:corrupt(:scramble(parse_controller(id, controllers)))]
    ["garble", messages] => [:corrupt(:garble(parse_count(messages)))]
    else => fail Problem.unknown
  }
}

fn parse_tariff(word: Str) -> Tariff {
  number = word.to_int() else fail Problem.bad_tariff
  u32.of(number) else fail Problem.bad_tariff
}

fn parse_count(word: Str) -> Size {
  number = word.to_int() else fail Problem.bad_count
  Size.of(number) else fail Problem.bad_count
}

fn parse_controller(word: Str, controllers: ClusterSize) -> Size {
  if word.to_int() is some(id) and 0 <= id < controllers { return id }
  fail Problem.bad_controller
}

fn parse_reader(word: Str, controllers: ClusterSize) -> Size {
  id = parse_controller(word, controllers)
  if id == writer_id { fail Problem.writer_reads }
  id
}
