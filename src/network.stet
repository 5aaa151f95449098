// A simulated network, which loses, delays and reorders messages. Time is counted in ticks.
import random
import ./controller { Message }

// A round takes at least two ticks, unless it's a repair's that a write cuts short. So a controller
// doesn't use a tag again until long after a message's last tick.
pub type Delay = Int where 1 <= it <= 1000
pub type LossPercent = Int where 0 <= it <= 99
pub data Conditions { max_delay: Delay, loss: LossPercent }

// `asker` is the serial number of the controller that made the request, and a reply repeats it. A
// new controller uses the same tags as the one that it replaces, so only this tells their replies
// apart. The addresses are bytes because an envelope of more than 128 bytes is slower to move.
pub data Envelope { sender: u8, recipient: u8, due: Int, message: Message, asker: Int = 0 }

pub type Network {
  pub readonly conditions: Conditions,
  rng: random.Rng,
  unplugged: Set<Size> = Set(),
  pub queue: List<Envelope> = [],
}

pub fn Network.new(conditions: Conditions, seed: u64) -> Network {
  Network { conditions, rng: random.new(seed) }
}

// By this many ticks after a request was sent, every reply to it has arrived or been lost.
pub fn Network.round_trip(self) -> Int { 2 * @conditions.max_delay }

pub fn Network.unplug(edit self, id: Size) { @unplugged.add(id) }
pub fn Network.plug(edit self, id: Size) { _ = @unplugged.swap_remove(id) }
pub fn Network.is_plugged(self, id: Size) -> Bool { not @unplugged.has(id) }

pub fn Network.send(
  edit self,
  now: Int,
  sender: Size,
  recipient: Size,
  message: Message,
  asker: Int = 0,
) {
  // The message is lost, or else it's queued as it is, and is due within the longest delay.
  claim @queue == old @queue
    or (@queue.last() is some(sent)
      and @queue
        == old @queue + [
          Envelope { sender: u8(sender), recipient: u8(recipient), due: sent.due, message, asker },
        ]
      and now < sent.due <= now + @conditions.max_delay)

  if not @is_plugged(sender) or @rng.below(100) < @conditions.loss { return }
  due = now + @rng.between(1, @conditions.max_delay)
  @queue.push(Envelope { sender: u8(sender), recipient: u8(recipient), due, message, asker })
}

// Removes the messages that are due, and returns those whose recipient is plugged in.
pub fn Network.deliver(edit self, now: Int) -> List<Envelope> {
  claim every envelope in result { (old @queue).has(envelope) }
  claim every envelope in @queue { (old @queue).has(envelope) and envelope.due > now }

  arrived = @queue.filter(envelope => envelope.due <= now and @is_plugged(envelope.recipient))
  @queue.retain(envelope => envelope.due > now)
  arrived
}
