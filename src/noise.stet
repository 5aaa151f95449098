// Makes the garbage that corruption leaves behind.
//
// Random bits alone would be a weak attack, since such a label almost never beats another. So most
// garbage is a near miss of a real version, and may beat it, tie with it or form a cycle with it.
import random
import ./controller { Controller, Message, Role }
import ./labels { Label, capacity }
import ./memo { Memo, Note }
import ./reader { Reader }
import ./register { Entry, Tariff }
import ./rounds { Reply, Round }
import ./versions { Issuer, Version, max_counter }
import ./writer { Writer }

pub data Noise { rng: random.Rng, real: Version }

fn Noise.one_in(edit self, odds: Int) -> Bool { @rng.below(odds) == 0 }
fn Noise.bits(edit self) -> u16 { u16(@rng.below(1 << 16)) }
fn Noise.nearby(edit self, number: u16) -> u16 { number +% u16.wrap(@rng.between(-2, 6)) }
fn Noise.tariff(edit self) -> Tariff { u32(@bits()) }

fn Noise.tag(edit self, real: u16) -> u16 {
  if @one_in(4) { @bits() } else { @nearby(real) }
}

fn Noise.label(edit self) -> Label {
  real = @real.label
  match @rng.below(4) {
    0 => real
    1 => {
      var garbage = Label { ..real, id: @bits() }
      for edit listed in garbage.beaten { listed = @bits() }
      garbage
    }
    else => {
      var beaten = [real.id; capacity]
      if @one_in(2) { beaten.fill(@nearby(real.id)) }
      for slot in 0..3 { beaten[slot] = @nearby(real.id) }
      Label { id: @nearby(real.id), beaten }
    }
  }
}

fn Noise.version(edit self) -> Version {
  if @one_in(8) { return @real }
  Version {
    label: @label(),
    counter: if @one_in(3) { max_counter } else { @rng.below(max_counter) },
  }
}

fn Noise.entry(edit self) -> Entry { Entry { version: @version(), tariff: @tariff() } }

fn Noise.issuer(edit self) -> Issuer {
  var issuer = Issuer { latest: @version() }
  for edit rival in issuer.rivals { rival = @label() }
  issuer
}

fn Noise.memo(edit self) -> Memo {
  note: Note = if @one_in(2) { :asked(@tariff()) } else { :written(@entry()) }
  Memo { note, checksum: @rng.next() }
}

// Replaces all of a controller's memory. Only its role and the cluster's size are left, since those
// are part of its firmware.
pub fn Noise.controller(edit self, real: Controller) -> Controller {
  claim (result.role is :writer(_)) == (real.role is :writer(_))
  claim result.round().replies.size == real.round().replies.size

  round = Round {
    tag: @tag(real.round().tag),
    replies: real.round().replies.map(_ => if @one_in(2) { some(@entry()) } else { none }),
  }

  var role: Role = match real.role {
    :writer(_) => :writer(Writer {
      round,
      phase: match @rng.below(3) {
        0 => :idle
        1 => :collecting(@tariff())
        else => :storing(@entry())
      },
      issuer: @issuer(),
    })
    :reader(_) => :reader(Reader {
      round,
      phase: match @rng.below(3) {
        0 => :idle
        1 => :collecting
        else => :confirming(@entry())
      },
    })
  }

  // The order of the draws decides what garbage a seed gives. Drawing the memo any sooner would
  // change what a seed prints after a scramble of the writer, with or without patrols.
  held = @entry()
  if edit role is :writer(scrambled) { scrambled.memo = @memo() }
  Controller { held, role }
}

// Half of the time the tag survives, so that a garbled reply can be counted in a real quorum.
pub fn Noise.message(edit self, real: Message) -> Message {
  // A message that's reported as garbled has really changed.
  claim result != real

  var tag = match real {
    :request(real_tag, _) => real_tag
    :reply(reply) => reply.tag
  }

  if @one_in(2) { tag = @tag(tag) }
  garbage: Message = match @rng.below(5) {
    0 => :request(tag, :query)
    1 | 2 => :request(tag, :store(@entry()))
    else => :reply(Reply { tag, held: @entry() })
  }

  if garbage == real { :request(tag +% 1, :query) } else { garbage }
}
