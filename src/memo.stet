// What the writer remembers of its own tariff, for patrols and repairs. It never comes from another
// controller, and it has a checksum, so that the writer notices when its memory has been scrambled.
import ./register { Entry, Tariff }

// The last write that was asked for, which gets its version once it, or a repair of it, is done.
pub type Note = asked(Tariff) | written(Entry)

// The fields are public because corruption can set them to anything. Only one of the 2^64 checksums
// fits a note.
pub data Memo { note: Note, checksum: u64 }

pub const factory_memo = Memo(:written(register.factory_entry))

pub fn Memo.new(note: Note) -> Memo {
  claim result.note == note and result.is_intact()

  Memo { note, checksum: checksum_of(note) }
}

pub fn Memo.is_intact(self) -> Bool { @checksum == checksum_of(@note) }

// The tariff that the writer was last asked to write, or none if that has been lost.
pub fn Memo.tariff(self) -> Tariff? {
  if not @is_intact() { return none }
  match @note {
    :asked(tariff) => tariff
    :written(entry) => entry.tariff
  }
}

// The entry of its last finished write or repair, unless that's lost or another write is open.
pub fn Memo.last_entry(self) -> Entry? {
  claim if result is some(entry) { entry.tariff == @tariff() }

  if @note is :written(entry) and @is_intact() { entry } else { none }
}

fn checksum_of(note: Note) -> u64 {
  match note {
    :asked(tariff) => stir(1, tariff)
    :written(entry) => {
      var sum = stir(stir(2, entry.tariff), u64(entry.version.counter))
      for listed in entry.version.label.beaten { sum = stir(sum, listed) }
      stir(sum, entry.version.label.id)
    }
  }
}

// The factor is odd, so a change to any one number always changes the checksum.
fn stir(sum: u64, number: u64) -> u64 { sum *% 0x9e37_79b9_7f4a_7c15 +% number }
