// Prints a simulation's events as a timeline, and then a summary.
import ./events { Answer, Event, Journal, Reading }
import ./trust { Doubt, Place }
import ./versions { Version }

type Tally { right: Size = 0, uncertain: Size = 0, wrong: Size = 0 }

fn Tally.add(edit self, answer: Answer) {
  match answer {
    :right(_) => @right += 1
    :uncertain => @uncertain += 1
    :wrong(_) => @wrong += 1
  }
}

fn Tally.summary(self) -> Text { "{@right} right, {@uncertain} uncertain, {@wrong} wrong" }

// A period in which reads aren't trustworthy, with how many writes and repairs came before it.
type Outage { began_at: Int, writes_before: Int, repairs_before: Int }

pub type Report {
  shows_timeline: Bool,
  shows_repairs: Bool,
  writes: Int = 0,
  repairs: Int = 0,
  new_labels: Int = 0,
  trusted_reads: Tally = Tally {},
  other_reads: Tally = Tally {},
  outage: Outage? = none,
  past_outages: List<Text> = [],
}

pub fn Report.new(shows_timeline: Bool, shows_repairs: Bool = false) -> Report {
  claim not result.has_broken_trust()

  Report { shows_timeline, shows_repairs }
}

pub Report is Journal {
  fn note(edit self, tick: Int, event: Event) {
    // One trustworthy read that isn't right breaks trust for good, and nothing else does.
    claim @has_broken_trust()
      == ((old self).has_broken_trust()
        or (event is :answered(reading)
          and reading.was_trusted
          and reading.answer is not :right(_)))

    if @shows_timeline { Console.print("{"{tick}".pad_start(6)}  {describe(event)}") }
    match event {
      :relabeled(_, _) => @new_labels += 1
      :wrote(_) => @writes += 1
      :repaired(_) => @repairs += 1
      :answered(reading) if reading.was_trusted => @trusted_reads.add(reading.answer)
      :answered(reading) => @other_reads.add(reading.answer)
      :corrupted(_) | :doubted(_) => {
        @outage = @outage
          else Outage { began_at: tick, writes_before: @writes, repairs_before: @repairs }
      }
      :trusted => @end_outage("trustworthy again at tick {tick}")
      :ended(some(doubt)) => @end_outage("NOT trustworthy yet, since {explain(doubt)}")
      :ended(none) | :nothing_garbled | :rival_reported(_, _) | :lost_tariff | :strayed(_) => {}
      :stuck(_) | :skipped(_) | :unplugged(_) | :plugged(_) | :replaced(_) => {}
    }
  }
}

fn Report.end_outage(edit self, ending: Str) {
  outage = @outage.take() else panic("trust is only lost by a fault or a doubt")
  writes = counted(@writes - outage.writes_before, "write", "writes")
  repairs = counted(@repairs - outage.repairs_before, "repair", "repairs")
  done = if @shows_repairs { "{writes} and {repairs}" } else { writes }
  @past_outages.push("In doubt from tick {outage.began_at}, and after {done}, {ending}")
}

// This would be a bug in the controllers' rules, or in how trust is decided.
pub fn Report.has_broken_trust(self) -> Bool { @trusted_reads.uncertain + @trusted_reads.wrong > 0 }

pub fn Report.print_summary(self, writes_asked: i128) {
  if @shows_timeline { Console.print("") }
  Console.print("Writes: {@writes}, with {counted(@new_labels, "new label", "new labels")}")
  if writes_asked != @writes { Console.print("Writes not done: {writes_asked - @writes}") }
  if @shows_repairs { Console.print("Repairs: {@repairs}") }
  Console.print("Reads while trustworthy: {@trusted_reads.summary()}")
  if @past_outages.is_empty() { return }
  Console.print("Reads while in doubt: {@other_reads.summary()}")
  for line in @past_outages { Console.print(line) }
}

fn counted(count: Int, singular: Str, plural: Str) -> Text {
  "{count} {if count == 1 { singular } else { plural }}"
}

fn version_name(version: Version) -> Text { "L{version.label.id}.{version.counter}" }

fn describe_leftover(place: Place) -> Text {
  match place {
    :controller(id) => "controller {id} has a leftover version"
    :network => "a queued message has a leftover version"
  }
}

fn explain(doubt: Doubt) -> Text {
  match doubt {
    :risk(:leftover(place)) => describe_leftover(place)
    :risk(:too_few_copies) => "too few controllers hold the latest tariff"
    :needs_write => "a new write has to finish first"
    :needs_patrol => "a patrol, a repair or a write has to come first"
    :needs_repair => "the repair, or a write in its place, has to finish first"
    :late_replies => "replies from before the fault may still arrive"
  }
}

// Reads overlap, so one that ends later may rightly have an older tariff, if it began earlier.
fn describe_reading(reading: Reading) -> Text {
  result = match reading.answer {
    :right(tariff) => "read {tariff}"
    :wrong(tariff) => "read {tariff}, which is WRONG"
    :uncertain => "is UNCERTAIN: no single newest version"
  }

  "controller {reading.reader} {result} (began at {reading.began_at})"
}

fn describe(event: Event) -> Text {
  match event {
    :relabeled(before, after) => {
      why = if before.counter == versions.max_counter { "is full" } else { "has a rival" }
      "{version_name(before)} {why}, so the writer makes label L{after.label.id}"
    }
    :wrote(entry) => "wrote {entry.tariff} as {version_name(entry.version)}"
    :rival_reported(id, rival) =>
      "controller {id} reports rival {version_name(rival)}, so the writer starts a repair"
    :repaired(entry) => "repaired {entry.tariff} as {version_name(entry.version)}"
    :lost_tariff => "the writer has lost its tariff, and needs a new write"
    :answered(reading) => describe_reading(reading)
    :corrupted(:filled_counter(id)) => "FAULT: controller {id}'s counter is set to its maximum"
    :corrupted(:scrambled(id)) => "FAULT: controller {id}'s memory is scrambled"
    :corrupted(:garbled(count)) =>
      "FAULT: {counted(count, "queued message is", "queued messages are")} garbled"
    :nothing_garbled => "FAULT: 0 queued messages are garbled"
    :trusted => "RECOVERED: reads that begin from now on are trustworthy"
    :doubted(:too_few_copies) => "DOUBT: after a swap, a read could miss the latest tariff"
    :doubted(:leftover(place)) =>
      "DOUBT: the writer's record no longer covers everyone: {describe_leftover(place)}"
    :ended(none) => "the run ends, and reads are trustworthy"
    :ended(some(doubt)) => "the run ends, and reads aren't trustworthy: {explain(doubt)}"
    :strayed(id) => "controller {id} finished an operation that nobody asked for"
    :stuck(id) => "controller {id} is waiting for a majority"
    :skipped(id) => "controller {id} is still waiting for a majority, and takes nothing new"
    :unplugged(id) => "controller {id} is unplugged"
    :plugged(id) => "controller {id} is plugged in"
    :replaced(id) => "controller {id} is replaced"
  }
}
