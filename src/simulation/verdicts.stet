// Reports each operation as it ends, and judges the reads against the history.
part of simulation

fn Simulation.finish_call(edit self, id: Size, outcome: Outcome) {
  call = @nodes[id].call.take() else return @note(:strayed(id))
  answer: Answer = match outcome {
    :written(entry) if call.is_repair => return @note(:repaired(entry))
    :written(entry) => {
      @history.finish_write()
      return @note(:wrote(entry))
    }
    :tariff(tariff) => @judge(call, tariff)
    :uncertain => :uncertain
  }

  was_trusted = @trust.covers(call.began_at)
  @note(:answered(Reading { reader: id, began_at: call.began_at, answer, was_trusted }))
}

fn Simulation.judge(edit self, call: Call, tariff: Tariff) -> Answer {
  // A read is right exactly if its tariff was written, and wasn't out of date when it began.
  claim result
    == if @history.writes[call.floor..].has(tariff) { Answer.right(tariff) } else { :wrong(tariff) }

  // Later reads are then held to that write, unless they're already held to a newer one.
  claim @history.writes == old @history.writes
  spec oldest = min(call.floor, old @history.lookback_floor)
  spec began_in_past_doubt = old @trust.since is some(since) and call.began_at < since
  spec earliest = if began_in_past_doubt { oldest } else { call.floor }
  claim @history.floor
    == if result is :right(_) {
      max(old @history.floor, @history.source(tariff, earliest) else 0)
    } else {
      old @history.floor
    }

  if @history.source(tariff, call.floor) is none { return :wrong(tariff) }

  // A read that began before trust came back may be right by luck, with an out-of-date write of the
  // same tariff. That write can't be a leftover from before the fault, so the read holds trusted
  // ones to the first write of its tariff since then.
  may_be_lucky = @trust.since is not none and not @trust.covers(call.began_at)
  floor = if may_be_lucky { min(call.floor, @history.lookback_floor) } else { call.floor }
  write = @history.source(tariff, floor) else panic("a lower floor allows the same writes")
  @history.mark_seen(write)
  :right(tariff)
}
