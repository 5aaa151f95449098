// Runs a cluster of controllers on the simulated network, one tick at a time. This file starts
// their operations and moves their messages, and each other job has a part of its own.
part simulation/faults
part simulation/patrols
part simulation/swaps
part simulation/reviews
part simulation/verdicts

import random
import ./controller { Controller, writer_id }
import ./events { Answer, Damage, Journal, MessageCount, Reading }
import ./history { History }
import ./network { Conditions, Envelope, Network }
import ./noise { Noise }
import ./register { Entry, Tariff }
import ./rounds { ClusterSize, Outcome }
import ./writer { Writer }
import ./trust { Activity, Outlook, Sighting, Snapshot, Trust }
import ./versions { Version }

// `patrol` is the number of ticks from one patrol to the next. With 0, there are none.
pub data Setup { controllers: ClusterSize, conditions: Conditions, seed: u64, patrol: Size = 0 }

// An operation that a controller was asked for, or a repair, with the history's floor when it
// began.
data Call { began_at: Int, floor: Size, is_repair: Bool }

// A controller, with what the simulator keeps about it. `serial` tells it from the others that have
// had its place on the network.
data Node { controller: Controller, serial: Int = 0, call: Call? = none, sent_at: Int = 0 }

pub type Simulation {
  now: Int = 0,
  nodes: List<Node>,
  network: Network,
  history: History,
  trust: Trust = Trust(),
  needs_review: Bool = false,  // Whether this tick has changed the entries in use, or what's sound.
  last_serial: Int = 0,        // Of the newest controller, in any place.
  has_swapped: Bool = false,   // Until then there can't be too few copies, so nothing checks.
  patrol_period: Size,
  is_script_over: Bool = false,
  has_reported_loss: Bool = false,  // Of the writer's tariff, since it was last scrambled.
}
  // There's a single writer.
  claim every id, node in @nodes { (node.controller.role is :writer(_)) == (id == writer_id) }

  // While reads are trusted, no controller or message has a leftover, even between reviews.
  claim every pub method {
    if (old self).is_trust_earned() { @is_trust_earned() }
  }

  // The writer's memo has no tariff but the last one asked for. `corrupt` has its own claim on
  // this.
  claim every pub method except [corrupt] {
    if (old self).is_memo_true() { @is_memo_true() }
  }

  // Nothing cuts short the wait that a fault began.
  claim every pub method except [corrupt] { @trust.drained_at == old @trust.drained_at }

pub fn Simulation.new(setup: Setup) -> Simulation {
  claim result.is_trust_earned() and result.is_memo_true()

  Simulation {
    nodes: List.filled_by(setup.controllers, id => Node {
      controller: Controller(id, setup.controllers),
    }),
    network: Network(setup.conditions, setup.seed),
    history: History(register.factory_entry.tariff),
    patrol_period: setup.patrol,
  }
}

pub fn Simulation.size(self) -> Size { @nodes.size }
pub fn Simulation.round_trip(self) -> Int { @network.round_trip() }
pub fn Simulation.latest_tariff(self) -> Tariff { @history.latest() }
fn Simulation.is_idle(self, id: Size) -> Bool { @nodes[id].controller.request() is none }
pub fn Simulation.is_repairing(self, id: Size) -> Bool { @nodes[id].call?.is_repair == true }

// Whether a new operation would have to wait. A repair holds nothing up, since a write replaces it.
pub fn Simulation.is_busy(self, id: Size) -> Bool { not @is_idle(id) and not @is_repairing(id) }

fn Simulation.writer(self) -> read Writer {
  :writer(role) = @nodes[writer_id].controller.role else panic("controller 0 is the writer")
  role
}

pub fn Simulation.can_reach_majority(self, id: Size) -> Bool {
  plugged = List.filled_by(@size(), other => @network.is_plugged(other))
  plugged[id] and 2 * plugged.count(is_plugged => is_plugged) > @size()
}

pub fn Simulation.note(self, event: events.Event) { Journal.note(@now, event) }

pub fn Simulation.unplug(edit self, id: Size) {
  @network.unplug(id)
  @note(:unplugged(id))
}

pub fn Simulation.plug(edit self, id: Size) {
  @network.plug(id)
  @note(:plugged(id))
}

pub fn Simulation.start_write(edit self, tariff: Tariff) {
  require not @is_busy(writer_id)

  @nodes[writer_id].controller.start_write(tariff)
  @history.begin_write(tariff)
  @begin_call(writer_id)
}

pub fn Simulation.start_read(edit self, id: Size) {
  require not @is_busy(id)

  @nodes[id].controller.start_read()
  @begin_call(id)
}

fn Simulation.begin_call(edit self, id: Size, is_repair: Bool = false) {
  claim @nodes[id].call == Call { began_at: @now, floor: @history.floor, is_repair }

  @nodes[id].call = Call { began_at: @now, floor: @history.floor, is_repair }
  @broadcast(id)
}

fn Simulation.broadcast(edit self, id: Size) {
  // It only sends what the controller already has.
  claim every entry: Entry {
    if @has_anywhere(entry) { (old self).has_anywhere(entry) }
  }

  request = @nodes[id].controller.request() else return
  for recipient in 0..@size() {
    @network.send(@now, id, recipient, request, @nodes[id].serial)
  }

  @nodes[id].sent_at = @now
}

pub fn Simulation.tick(edit self) {
  // Trust comes back at the first tick that ends with everything in order, and no sooner.
  claim if old @trust.since is none {
    @trust.since == if @has_recovered() { some(@now) } else { none }
  }

  @now += 1
  floor = @history.floor
  arrived = @network.deliver(@now)
  for envelope in arrived {
    // This is why a trusted tick with no new version needs no review.
    invariant @only_copies(old self)

    @hand_over(envelope)
  }

  for id in 0..@size() {
    if @now - @nodes[id].sent_at >= @round_trip() { @broadcast(id) }
  }

  if @is_patrol_due() { @patrol() }

  // Apart from a fault or a swap, only a new version can end a trusted period, or the end of an
  // operation, which may have counted a controller that's since been replaced.
  may_be_short = @has_swapped and @history.floor != floor
  if replace(edit @needs_review, false) or may_be_short or @trust.since is none { @review_trust() }
}

fn Simulation.hand_over(edit self, envelope: Envelope) {
  // A message brings in no entry but its own, unless the writer makes a version.
  claim if not @needs_review {
    not old @needs_review and identical(@trust, old @trust) and every entry: Entry {
      if @has_anywhere(entry) {
        (old self).has_anywhere(entry) or envelope.message.carries(entry)
      }
    }
  }

  claim if (old self).is_memo_true() { @is_memo_true() }

  // An idle writer stays idle and makes no version, unless a reply shows it a rival.
  spec was = (old self).writer()
  spec shows_rival = envelope.message is :reply(seen)
    and was.memo.last_entry() is some(last)
    and not last.covers(seen.held)
  claim if was.phase == :idle and not shows_rival {
    @writer().phase == :idle and @writer().issuer.latest == was.issuer.latest
  }

  // A reply to a controller that has been replaced changes nothing.
  claim if envelope.message is :reply(_)
      and envelope.asker != (old @nodes)[envelope.recipient].serial {
    identical(self, old self)
  }

  id = envelope.recipient
  if envelope.message is :reply(_) and envelope.asker != @nodes[id].serial { return }

  before = @writer().issuer.latest
  match @nodes[id].controller.receive(envelope.sender, envelope.message) {
    :nothing => if @may_patrol_or_repair() and envelope.message is :reply(reply) {
      @repair_if_rival(id, envelope.sender, reply.held)
    }
    :answer(reply) => @network.send(@now, id, envelope.sender, reply, envelope.asker)
    :broadcast => {
      if id == writer_id { @note_issued(before) }
      @broadcast(id)
    }
    :finished(outcome) => @finish_call(id, outcome)
  }
}

fn Simulation.note_issued(edit self, before: Version) {
  :storing(entry) = @writer().phase else panic("the writer's new round is always a store")
  if entry.version.label != before.label { @note(:relabeled(before, entry.version)) }
  if @nodes[writer_id].call is not none { @trust.note_sound(entry) }
  @needs_review = true
}

// Unless a review has become due since then, trust is as it was, and each entry is a copy of
// one that was there.
spec fn Simulation.only_copies(self, before: Simulation) -> Bool {
  if not @needs_review {
    identical(@trust, before.trust) and every entry: Entry {
      if @has_anywhere(entry) { before.has_anywhere(entry) }
    }
  }
}

// Lets the last messages arrive, and says whether any doubt is left.
pub fn Simulation.end(edit self) {
  for _ in 0..@round_trip() { @tick() }
  @note(:ended(@trust.doubt(@now, @snapshot())))
}
